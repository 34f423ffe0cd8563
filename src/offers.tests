import test_tabs { css }
import server/scenarios { wait }
import ../share/helpers { as_text }
import ./helpers/reviewing { accept, cut, published, review_at }
import ./helpers/showcasing { created, picked }
import ./helpers/users { joined, marketer }
import ./main { play }

test "a search finds public quotes by their kept words or their signature" with scenarios {
  play(() => {
    (ann, mo) = (joined("ann"), marketer("mo"))
    _ = published(ann, mo, "Slow, lovely kitchen", "-++", "Zoë")
    _ = published(ann, mo, "Tidy kitchen fitters", "+++", "Bo")
    _ = review_at(:withdrawn, ann, mo, "Withdrawn kitchen", "++")
    _ = review_at(:waiting, ann, mo, "Waiting kitchen", "++")

    (lovely, tidy) = ("[…] lovely kitchen", "Tidy kitchen fitters")
    expected: List<(Str, List<Text>)> = [
      ("", [tidy, lovely]),
      ("KITCHEN", [tidy, lovely]),
      ("zoe", [lovely]),
      ("bo fitters", [tidy]),
      ("… lovely", [lovely]),
      ("slow", []),
    ]
    for (typed, quotes) in expected {
      found = mo.send(Server.offers.search(Query { search: typed }))
      expect found.rows.map(it => as_text(it.quote.pieces)) == quotes
    }
  })
}

test "a marketer pages, searches and picks, and is told why a 13th is refused"
    with scenarios, test_tabs {
  play(() => {
    (ann, mo) = (joined("ann"), marketer("mo"))
    id = created(mo, "Home")
    tab = mo.open_tab("/showcases")
    tab.click("Home")
    tab.click("Add quotes")
    expect tab.is_visible("No quote is public yet.")
    for number in 1..=13 { _ = published(ann, mo, "q{number}", "+", "Ann") }
    wait(2s)

    for number in 4..=13 { tab.click("Add q{number}, by Ann") }
    expect tab.count(css("button", text: "Added")) == 10
    tab.click("Next page")
    tab.click("Add q1, by Ann")
    tab.type("Search by words or signature", "q3")
    wait(1s)
    expect tab.texts(css("td blockquote")) == ["q3"]
    tab.click("Add q3, by Ann")
    tab.type("Search by words or signature", "q2")
    wait(1s)
    tab.click("Add q2, by Ann")
    expect tab.has_text(css("dialog"), "This showcase is full, at 12 quotes. Remove one first.")
    tab.click("Done")
    expect tab.texts(css(".picks blockquote")).join(" ")
      == "q4 q5 q6 q7 q8 q9 q10 q11 q12 q13 q1 q3"
  })
}

test "picks that are made faster than the network all count" with scenarios, test_tabs {
  play(() => {
    (ann, mo) = (joined("ann"), marketer("mo"))
    for text in ["A", "B"] { _ = published(ann, mo, text, "+", "Ann") }
    id = created(mo, "Home")
    tab = mo.open_tab("/showcases/{id}")
    tab.click("Add quotes")
    tab.set_network(each(:late_reply(1s), :lost_reply(1)))
    tab.click("Add A, by Ann")
    tab.click("Add B, by Ann")
    tab.click("Done")
    wait(10s)
    expect picked(mo, id) == ["A", "B"]
  })
}

test "a press on a quote that has just been recut doesn't pick the new one"
    with scenarios, test_tabs {
  play(() => {
    (bo, mo) = (joined("bo"), marketer("mo"))
    (id, review_id) = (created(mo, "Home"), published(bo, mo, "Really great value", "-++", "Bo"))
    tab = mo.open_tab("/showcases/{id}")
    tab.click("Add quotes")
    tab.set_network(:late_request(1s))
    tab.click("Add … great value, by Bo")
    cut(mo, review_id, "++-")
    accept(bo, review_id)
    wait(5s)
    expect tab.has_text(css("dialog"), "That quote has come down since you saw it.")
    expect tab.texts(css("td blockquote")) == ["Really great …"] and picked(mo, id).is_empty()
  })
}
