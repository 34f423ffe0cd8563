import test_tabs { css }
import server/scenarios { becomes_true }
import ./helpers/reviewing { accept, cut, own, review_at, written }
import ./helpers/users { joined, marketer, signed_in }
import ./main { play }

test "a customer compares both versions, approves, withdraws and approves again"
    with scenarios, test_tabs {
  play(() => {
    ann = joined("ann")
    id = written(ann, "Good wood, bad glue, good people.")
    _ = written(ann, "A newer review.")
    cut(marketer("mo"), id, "++--++")

    tab = ann.open_tab("/reviews")
    expect tab.texts(css(".badge")) == ["Needs your answer", "Private"]
    tab.click("Compare and answer")
    expect tab.texts(css("blockquote"))
      == ["Good wood, bad glue, good people.", "Good wood, … good people."]
    expect tab.texts(css("mark")) == ["Good wood,", "good people."]
    expect tab.texts(css("del")) == ["bad glue,"] and tab.is_visible("2 of 6 words cut")
    tab.hover(css(".ellipsis"))
    expect becomes_true(2s, () => tab.is_visible("Words were cut here"))

    tab.click("Approve this excerpt")
    expect own(ann, id).stage is :public
    tab.click("Withdraw my approval")
    expect own(ann, id).stage is :withdrawn
    tab.click("Approve this excerpt")
    tab.click("Publish it")
    expect tab.texts(css(".badge")) == ["Public"]
  })
}

test "a customer refuses with a note, which the marketer reads" with scenarios, test_tabs {
  play(() => {
    (ann, mo) = (joined("ann"), marketer("mo"))
    id = review_at(:waiting, ann, mo, "Good wood, bad glue.", "++--")
    tab = ann.open_tab("/reviews/{id}")
    tab.click("Refuse")
    tab.type("What would make it fair? (optional)", "Mention the glue.")
    tab.click("Refuse it")
    expect own(ann, id).stage is :refused
    expect mo.open_tab("/desk/{id}").is_visible("They said: “Mention the glue.”")
  })
}

test "the marketer's screen follows each answer" with scenarios, test_tabs {
  play(() => {
    (ann, mo) = (joined("ann"), marketer("mo"))
    id = review_at(:waiting, ann, mo, "Good wood.", "++")
    (tab, heading) = (mo.open_tab("/desk/{id}"), css(".sent h2"))
    expect tab.has_text(heading, "Waiting for the customer's answer")
    accept(ann, id)
    expect becomes_true(15s, () => tab.has_text(heading, "On the public page now"))
    ann.send(Server.answers.withdraw(id))
    expect becomes_true(15s, () => tab.has_text(heading, "The customer withdrew"))
  })
}

test "nobody but its author can answer an excerpt" with scenarios {
  play(() => {
    (ann, admin) = (joined("ann"), signed_in("admin"))
    id = review_at(:waiting, ann, admin, "Good wood.", "++")
    seen = Seen.of(own(ann, id))
    for other in [joined("bo"), admin] {
      for call in [
        Server.answers.approve(seen),
        Server.answers.refuse(seen, ""),
        Server.answers.withdraw(id),
      ] {
        expect other.send(call) fails e and e.kind is :not_found
      }
    }
  })
}

test "a review can't be approved before there's an excerpt" with scenarios {
  play(() => {
    ann = joined("ann")
    expect accept(ann, written(ann, "Good wood.")) fails e
      and e.message == "There's no excerpt to answer."
  })
}
