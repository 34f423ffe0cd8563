// When one press of Approve publishes an excerpt, and when the page asks first.
import test_tabs { BrowserTab, css }
import server/scenarios { becomes_true, wait }
import ./answers
import ./excerpts
import ./helpers/reviewing { accept, cut, on_desk, own, public_quotes, published, review_at }
import ./helpers/users { joined, marketer }
import ./main { play }
import ./review { Stage }

test "Approve asks first if the excerpt has just changed on the screen" with scenarios, test_tabs {
  play(() => {
    (ann, mo) = (joined("ann"), marketer("mo"))
    id = review_at(:waiting, ann, mo, "Good wood, bad glue.", "++++")
    tab = ann.open_tab("/reviews/{id}")
    cut(mo, id, "+--+")
    expect becomes_true(15s, () => tab.texts(css(".excerpt")) == ["Good … glue."])
    tab.click("Approve this excerpt")
    expect tab.is_visible("Publish this new excerpt?") and own(ann, id).stage is :waiting
    tab.click("Publish it")
    expect own(ann, id).stage is :public
  })
}

test "a yes to publishing after all doesn't go to a cut that came while it was being asked"
    with scenarios, test_tabs {
  play(() => {
    (ann, mo) = (joined("ann"), marketer("mo"))
    id = review_at(:withdrawn, ann, mo, "Far from good.", "+++")
    tab = ann.open_tab("/reviews/{id}")
    tab.click("Approve this excerpt")
    cut(mo, id, "--+")
    wait(15s)
    tab.click("Publish it")
    expect tab.has_text(css("body"), "has changed since") and own(ann, id).stage is :waiting
  })
}

test "a press that was meant for Withdraw doesn't approve a cut that has just come"
    with scenarios, test_tabs {
  play(() => {
    (ann, mo) = (joined("ann"), marketer("mo"))
    id = published(ann, mo, "Far from good.", "+++")
    tab = ann.open_tab("/reviews/{id}")
    cut(mo, id, "--+")
    expect becomes_true(15s, () => tab.texts(css(".excerpt")) == ["… good."])

    // Approve is now where Withdraw was.
    tab.click(css(".answer button:last-child"))
    expect tab.is_visible("Publish this new excerpt?") and own(ann, id).stage is :waiting
    tab.click("Publish it")
    expect own(ann, id).stage is :public
  })
}

test "a press meant for Withdraw doesn't approve a recut, after an approval on the same screen"
    with scenarios, test_tabs {
  play(() => {
    (ann, mo) = (joined("ann"), marketer("mo"))
    id = review_at(:waiting, ann, mo, "Far from good.", "+++")
    tab = ann.open_tab("/reviews/{id}")
    tab.click("Approve this excerpt")
    cut(mo, id, "--+")
    expect becomes_true(15s, () => tab.texts(css(".excerpt")) == ["… good."])
    tab.click(css(".answer button:last-child"))
    expect tab.is_visible("Publish this new excerpt?") and own(ann, id).stage is :waiting
  })
}

test "a second press on Withdraw doesn't approve a cut that came with the reply to the first"
    with scenarios, test_tabs {
  play(() => {
    (ann, mo) = (joined("ann"), marketer("mo"))
    id = review_at(:waiting, ann, mo, "Far from good.", "+++")
    tab = ann.open_tab("/reviews/{id}")
    tab.click("Approve this excerpt")
    tab.set_network(:late_request(2s))
    tab.click("Withdraw my approval")
    cut(mo, id, "--+")
    wait(5s)
    tab.set_network(:ok)
    tab.click(css(".answer button:last-child"))
    expect own(ann, id).stage is :waiting
  })
}

// Holds back the review's next result, so that Back has only the old one to show.
fn hold_back_review(tab: BrowserTab, is_offline: Bool) {
  if is_offline {
    tab.set_network(:offline, optional: true)
  } else {
    tab.set_network(:late_reply(2s), only: "/_calls/reviews/one", optional: true)
  }
}

test "Approve asks first if a recut replaced the excerpt that Back showed"
    with scenarios, test_tabs {
  play(() => {
    (ann, mo, text) = (joined("ann"), marketer("mo"), "Really good work, shame about the price")
    id = review_at(each(:public, :waiting), ann, mo, text, "+++++++")
    tab = ann.open_tab("/reviews/{id}")
    tab.click("My reviews")
    cut(mo, id, "+++----")
    hold_back_review(tab, is_offline: each(false, true))
    tab.back()
    expect tab.texts(css(".excerpt")) == [text]

    tab.set_network(:ok)
    wait(20s)
    expect tab.texts(css(".excerpt")) == ["Really good work, …"]
    tab.click("Approve this excerpt")
    expect tab.is_visible("Publish this new excerpt?") and public_quotes().is_empty()
    tab.click("Publish it")
    expect public_quotes() == ["Really good work, […]"]
  })
}

test "one press publishes a recut that's the first excerpt that the screen draws"
    with scenarios, test_tabs {
  play(() => {
    (ann, mo) = (joined("ann"), marketer("mo"))
    id = published(ann, mo, "Really good work, shame about the price", "+++++++")
    tab = ann.open_tab("/reviews/{id}")
    tab.click("My reviews")
    cut(mo, id, "+++----")
    wait(15s)
    if each(true, false) { tab.visit("/reviews/{id}") } else { tab.click("Compare and answer") }
    tab.click("Approve this excerpt")
    expect public_quotes() == ["Really good work, […]"]
  })
}

type Arrival = link | back | forward | reload
type Meanwhile = nothing | recut | same_cut_again | dont_ask_again

test "however a screen is reached, one press publishes just what was waiting at its first draw" (
  left_at: Stage,
  arrival: Arrival,
  meanwhile: Meanwhile,
  is_offline: Bool,
  is_recut_later: Bool,
) with scenarios, test_tabs {
  set_time_limit(5m)
  play(() => {
    (ann, mo) = (joined("ann"), marketer("mo"))
    id = review_at(left_at, ann, mo, "Far from good.", "+++")
    tab = ann.open_tab("/reviews")
    tab.click(css("li a"))
    if arrival is :forward { tab.back() } else if arrival is not :reload { tab.click("My reviews") }
    match meanwhile {
      :nothing => {}
      :recut => cut(mo, id, "--+")
      :same_cut_again => {
        mo.send(Server.excerpts.retract(on_desk(mo, id)))
        cut(mo, id, "+++")
      }
      :dont_ask_again => {
        for is_on in [true, false] { ann.send(Server.answers.set_dont_ask_again(id, is_on)) }
      }
    }

    wait(15s)
    if arrival is :back | :forward { hold_back_review(tab, is_offline) }
    match arrival {
      :link => tab.click(css("li a"))
      :back => tab.back()
      :forward => tab.forward()
      :reload => tab.reload()
    }

    expect tab.title() == "Your review"
    first = tab.texts(css(".badge, .excerpt"))
    tab.set_network(:ok)
    if is_recut_later { cut(mo, id, "+-+") }
    wait(45s)
    if own(ann, id).stage is :uncut | :public { return }

    // The same words, sent again, look no different. But they haven't been waiting all along.
    was_resent = meanwhile is :same_cut_again and arrival is :back | :forward
    is_unchanged = tab.texts(css(".badge, .excerpt")) == first and not was_resent
    has_waited = first[0] == "Needs your answer" and is_unchanged
    tab.click("Approve this excerpt")
    expect public_quotes().size == if has_waited { 1 } else { 0 }
    expect tab.is_visible("Publish it") != has_waited
  })
}

test "a double click on Withdraw doesn't put the excerpt back up" with scenarios, test_tabs {
  play(() => {
    ann = joined("ann")
    id = published(ann, marketer("mo"), "Good wood.", "++")
    tab = ann.open_tab("/reviews/{id}")

    // The second click lands on whichever button has taken the first one's place.
    for _ in 0..2 { tab.click(css(".answer button")) }
    expect own(ann, id).stage is :withdrawn
  })
}

// What happens while a customer's screen is open. A press is on the answer bar's last button.
type Happening = recut | answer_elsewhere | press | press_and_recut
type Line = good | slow | lossy | down
type Happenings = List<(Happening, Line)> where 2 <= it.size <= 6

test "one press only publishes the excerpt that was waiting when the screen opened" (
  opens_waiting: Bool,
  happenings: Happenings,
) with scenarios, test_tabs {
  set_time_limit(5m)
  play(() => {
    (ann, mo) = (joined("ann"), marketer("mo"))
    id = review_at(if opens_waiting { :waiting } else { :uncut }, ann, mo, "Far from good.", "+++")
    (tab, button) = (ann.open_tab("/reviews/{id}"), css(".answer button:last-child"))

    var recuts = 0
    for (happening, line) in happenings {
      was_public = own(ann, id).stage is :public
      match line {
        :good => {}
        :slow => tab.set_network(:late_request(2s), optional: true)
        :lossy => tab.set_network(:lost_reply(1), optional: true)
        :down => tab.set_network(:offline, optional: true)
      }

      if happening is :press | :press_and_recut and tab.count(button) == 1 { tab.click(button) }
      if happening is :recut | :press_and_recut {
        cut(mo, id, ["--+", "+-+"][recuts % 2])
        recuts += 1
      }

      if happening is :answer_elsewhere and own(ann, id).stage is not :uncut {
        if was_public { ann.send(Server.answers.withdraw(id)) } else { accept(ann, id) }
      }

      wait(5s)
      tab.set_network(:ok)
      wait(45s)
      if tab.is_visible("Publish it") { tab.press("escape") }
      if not was_public and happening is not :answer_elsewhere {
        expect public_quotes().all(quote => quote == "Far from good.")
      }
    }
  })
}
