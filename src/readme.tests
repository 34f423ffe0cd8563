// The steps under "Trying it" in README.md. If this has to change, so do they.
import test_tabs { css, open_tab }
import server/scenarios { becomes_true }
import ./helpers/reviewing { lines }
import ./helpers/users { join_by_form, sign_in_by_form }
import ./main { play }

test "README.md's example goes from joining to a public quote" with scenarios, test_tabs {
  play(() => {
    ann = open_tab("/")
    ann.click("Write a review")
    join_by_form(ann, "Ann")
    ann.type("Your review", "Lovely stairs, but a week late")
    ann.click("Send privately")

    firm = open_tab("/sign-in", browser: "private")
    sign_in_by_form(firm, "admin", "a-password")
    firm.click("Ann")
    for word in ["but", "a", "week", "late"] { firm.click(word) }
    expect firm.has_text(css(".caution-warning"), "“but”")
    firm.click("Send for approval")
    firm.click("Send it anyway")

    expect becomes_true(15s, () => ann.is_visible("Approve this excerpt"))
    expect ann.has_text(css(".caution-warning"), "“but”")
    ann.click("Approve this excerpt")
    ann.click("Publish it")
    expect lines(open_tab("/", browser: "visitor"), ".wall")[..3]
      == ["Lovely stairs, …", "Ann", "Written in March 2027"]
  })
}
