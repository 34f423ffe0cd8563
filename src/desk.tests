import test_tabs { css, open_tab }
import server/scenarios { anonymous, wait }
import ./helpers/reviewing { review_at, rewrite, written }
import ./helpers/users { joined, marketer, sign_in_by_form }
import ./main { play }

test "staff land on the desk, which has the latest change first, and can sort and search it"
    with scenarios, test_tabs {
  play(() => {
    (bo, _) = (joined("bo"), marketer("mo"))
    first = written(bo, "Fine stairs.")
    _ = (written(joined("ann"), "A fine café counter."), written(joined("cy"), "Dusty."))
    wait(1h)
    rewrite(bo, first, "Fine stairs, but dear.")

    tab = open_tab("/sign-in")
    sign_in_by_form(tab, "mo", "a-password")
    expect tab.texts(css(".row-link")) == ["bo", "cy", "ann"]
    tab.click(css("th button", text: "Customer"))
    expect tab.texts(css(".row-link")) == ["ann", "bo", "cy"]
    tab.type(css("input[type=search]"), "FINE cafe")
    wait(1s)
    expect tab.texts(css(".snippet")) == ["A fine café counter."] and tab.is_visible("All (3)")
    tab.type(css("input[type=search]"), "cy")
    wait(1s)
    expect tab.texts(css(".snippet")) == ["Dusty."]
  })
}

test "each tab counts and lists the reviews at its stage" with scenarios, test_tabs {
  play(() => {
    (ann, mo) = (joined("ann"), marketer("mo"))
    for (stage, texts) in [
      (Stage.uncut, "a b c d"),
      (:waiting, "e f g"),
      (:public, "h i"),
      (:withdrawn, "j"),
    ] {
      for text in texts.words() { _ = review_at(stage, ann, mo, text, "+") }
    }

    tab = mo.open_tab("/desk")
    expect tab.texts(css("[role=tab]")) == [
      "All (10)",
      "To cut (4)",
      "With the customer (3)",
      "Public (2)",
      "Refused (0)",
      "Withdrawn (1)",
    ]
    tab.click("Public (2)")
    expect tab.texts(css(".snippet")) == ["i", "h"]
    tab.click("Withdrawn (1)")
    expect tab.texts(css(".snippet")) == ["j"] and tab.texts(css("td .badge")) == ["Withdrawn"]
  })
}

test "the second page starts where the first one ends" with scenarios {
  play(() => {
    ann = joined("ann")
    for number in 1..=12 { _ = written(ann, "{number}") }
    page = marketer("mo").send(Server.desk.list(none, Query { page: 2, page_size: 10 })).page
    expect page.total == 12 and page.rows.map(row => row.text) == ["2", "1"]
  })
}

test "customers and visitors can't see the desk" with scenarios, test_tabs {
  play(() => {
    (ann, listing) = (joined("ann"), Server.desk.list(none, Query {}))
    expect ann.send(listing) fails e and e.kind is :forbidden
    expect anonymous().send(listing) fails e and e.kind is :signed_out
    expect ann.open_tab("/").texts(css("nav a")) == ["Testimonials", "My reviews"]
  })
}

test "a sort is read as the table reads it" {
  query = Query { sort: each("", "customer", "-stage,customer", ",-,stage", "x,stage") }
  expect first_order(query) == query.order("-changed_at")
}
