import test_tabs { BrowserTab, css }
import server/scenarios { anonymous, becomes_true, checkpoint, wait }
import ./excerpts
import ./helpers/reviewing {
  accept, cut, decline, on_desk, own, public_quotes, published, review_at, rewrite, written,
}
import ./helpers/scenes { restart }
import ./helpers/users { id_of, joined, marketer, signed_in }
import ./main { play }
import ./people
import ./review { Stage }
import ./wall

test "a customer compares both versions, approves, withdraws and approves again"
    with scenarios, test_tabs {
  play(() => {
    ann = joined("ann")
    id = written(ann, "Good wood, bad glue, good people.")
    _ = written(ann, "A newer review.")
    cut(marketer("mo"), id, "++--++")

    tab = ann.open_tab("/reviews")
    expect tab.texts(css(".badge")) == ["Needs your answer", "Private"]
    tab.click("Compare and answer")
    expect tab.texts(css("blockquote"))
      == ["Good wood, bad glue, good people.", "Good wood, … good people."]
    expect tab.texts(css("mark")) == ["Good wood,", "good people."]
    expect tab.texts(css("del")) == ["bad glue,"] and tab.is_visible("2 of 6 words cut")
    tab.hover(css(".ellipsis"))
    expect becomes_true(2s, () => tab.is_visible("Words were cut here"))

    tab.click("Approve this excerpt")
    expect own(ann, id).stage is :public
    tab.click("Withdraw my approval")
    expect own(ann, id).stage is :withdrawn
    tab.click("Approve this excerpt")
    tab.click("Publish it")
    expect tab.texts(css(".badge")) == ["Public"]
  })
}

test "a customer refuses with a note, which the marketer reads" with scenarios, test_tabs {
  play(() => {
    (ann, mo) = (joined("ann"), marketer("mo"))
    id = review_at(:waiting, ann, mo, "Good wood, bad glue.", "++--")
    tab = ann.open_tab("/reviews/{id}")
    tab.click("Refuse")
    tab.type("What would make it fair? (optional)", "Mention the glue.")
    tab.click("Refuse it")
    expect own(ann, id).stage is :refused
    expect mo.open_tab("/desk/{id}").is_visible("They said: “Mention the glue.”")
  })
}

test "the marketer's screen follows each answer" with scenarios, test_tabs {
  play(() => {
    (ann, mo) = (joined("ann"), marketer("mo"))
    id = review_at(:waiting, ann, mo, "Good wood.", "++")
    (tab, heading) = (mo.open_tab("/desk/{id}"), css(".sent h2"))
    expect tab.has_text(heading, "Waiting for the customer's answer")
    accept(ann, id)
    expect becomes_true(15s, () => tab.has_text(heading, "On the public page now"))
    ann.send(Server.answers.withdraw(id))
    expect becomes_true(15s, () => tab.has_text(heading, "The customer withdrew"))
  })
}

test "Approve asks first if the excerpt has just changed on the screen" with scenarios, test_tabs {
  play(() => {
    (ann, mo) = (joined("ann"), marketer("mo"))
    id = review_at(:waiting, ann, mo, "Good wood, bad glue.", "++++")
    tab = ann.open_tab("/reviews/{id}")
    cut(mo, id, "+--+")
    expect becomes_true(15s, () => tab.texts(css(".excerpt")) == ["Good … glue."])
    tab.click("Approve this excerpt")
    expect tab.is_visible("Publish this new excerpt?") and own(ann, id).stage is :waiting
    tab.click("Publish it")
    expect own(ann, id).stage is :public
  })
}

test "a yes to publishing after all doesn't go to a cut that came while it was being asked"
    with scenarios, test_tabs {
  play(() => {
    (ann, mo) = (joined("ann"), marketer("mo"))
    id = review_at(:withdrawn, ann, mo, "Far from good.", "+++")
    tab = ann.open_tab("/reviews/{id}")
    tab.click("Approve this excerpt")
    cut(mo, id, "--+")
    wait(15s)
    tab.click("Publish it")
    expect tab.has_text(css("body"), "has changed since") and own(ann, id).stage is :waiting
  })
}

test "a press that was meant for Withdraw doesn't approve a cut that has just come"
    with scenarios, test_tabs {
  play(() => {
    (ann, mo) = (joined("ann"), marketer("mo"))
    id = published(ann, mo, "Far from good.", "+++")
    tab = ann.open_tab("/reviews/{id}")
    cut(mo, id, "--+")
    expect becomes_true(15s, () => tab.texts(css(".excerpt")) == ["… good."])

    // Approve is now where Withdraw was.
    tab.click(css(".answer button:last-child"))
    expect tab.is_visible("Publish this new excerpt?") and own(ann, id).stage is :waiting
    tab.click("Publish it")
    expect own(ann, id).stage is :public
  })
}

test "nor does it if the old cut was approved on the same screen" with scenarios, test_tabs {
  play(() => {
    (ann, mo) = (joined("ann"), marketer("mo"))
    id = review_at(:waiting, ann, mo, "Far from good.", "+++")
    tab = ann.open_tab("/reviews/{id}")
    tab.click("Approve this excerpt")
    cut(mo, id, "--+")
    expect becomes_true(15s, () => tab.texts(css(".excerpt")) == ["… good."])
    tab.click(css(".answer button:last-child"))
    expect tab.is_visible("Publish this new excerpt?") and own(ann, id).stage is :waiting
  })
}

test "nor does a second press, if the cut came with the answer to the first"
    with scenarios, test_tabs {
  play(() => {
    (ann, mo) = (joined("ann"), marketer("mo"))
    id = review_at(:waiting, ann, mo, "Far from good.", "+++")
    tab = ann.open_tab("/reviews/{id}")
    tab.click("Approve this excerpt")
    tab.set_network(:late_request(2s))
    tab.click("Withdraw my approval")
    cut(mo, id, "--+")
    wait(5s)
    tab.set_network(:ok)
    tab.click(css(".answer button:last-child"))
    expect own(ann, id).stage is :waiting
  })
}

// Holds back the review's next result, so that Back has only the old one to show.
fn hold_back_review(tab: BrowserTab, is_offline: Bool) {
  if is_offline {
    tab.set_network(:offline, optional: true)
  } else {
    tab.set_network(:late_reply(2s), only: "/_calls/reviews/one", optional: true)
  }
}

test "Approve asks first if a recut replaced the excerpt that Back showed"
    with scenarios, test_tabs {
  play(() => {
    (ann, mo, text) = (joined("ann"), marketer("mo"), "Really good work, shame about the price")
    id = review_at(each(:public, :waiting), ann, mo, text, "+++++++")
    tab = ann.open_tab("/reviews/{id}")
    tab.click("My reviews")
    cut(mo, id, "+++----")
    hold_back_review(tab, is_offline: each(false, true))
    tab.back()
    expect tab.texts(css(".excerpt")) == [text]

    tab.set_network(:ok)
    wait(20s)
    expect tab.texts(css(".excerpt")) == ["Really good work, …"]
    tab.click("Approve this excerpt")
    expect tab.is_visible("Publish this new excerpt?") and public_quotes().is_empty()
    tab.click("Publish it")
    expect public_quotes() == ["Really good work, […]"]
  })
}

test "one press publishes a recut that's the first excerpt that the screen draws"
    with scenarios, test_tabs {
  play(() => {
    (ann, mo) = (joined("ann"), marketer("mo"))
    id = published(ann, mo, "Really good work, shame about the price", "+++++++")
    tab = ann.open_tab("/reviews/{id}")
    tab.click("My reviews")
    cut(mo, id, "+++----")
    wait(15s)
    if each(true, false) { tab.visit("/reviews/{id}") } else { tab.click("Compare and answer") }
    tab.click("Approve this excerpt")
    expect public_quotes() == ["Really good work, […]"]
  })
}

type Arrival = link | back | forward | reload
type Meanwhile = nothing | recut | same_cut_again | dont_ask_again

test "however she gets there, one press publishes just what was waiting at the screen's first draw" (
  left_at: Stage,
  arrival: Arrival,
  meanwhile: Meanwhile,
  is_offline: Bool,
  is_recut_later: Bool,
) with scenarios, test_tabs {
  set_time_limit(5m)
  play(() => {
    (ann, mo) = (joined("ann"), marketer("mo"))
    id = review_at(left_at, ann, mo, "Far from good.", "+++")
    tab = ann.open_tab("/reviews")
    tab.click(css("li a"))
    if arrival is :forward { tab.back() } else if arrival is not :reload { tab.click("My reviews") }
    match meanwhile {
      :nothing => {}
      :recut => cut(mo, id, "--+")
      :same_cut_again => {
        mo.send(Server.excerpts.retract(on_desk(mo, id)))
        cut(mo, id, "+++")
      }
      :dont_ask_again => {
        for is_on in [true, false] { ann.send(Server.answers.set_dont_ask_again(id, is_on)) }
      }
    }

    wait(15s)
    if arrival is :back | :forward { hold_back_review(tab, is_offline) }
    match arrival {
      :link => tab.click(css("li a"))
      :back => tab.back()
      :forward => tab.forward()
      :reload => tab.reload()
    }

    expect tab.title() == "Your review"
    first = tab.texts(css(".badge, .excerpt"))
    tab.set_network(:ok)
    if is_recut_later { cut(mo, id, "+-+") }
    wait(45s)
    if own(ann, id).stage is :uncut | :public { return }

    // The same words, sent again, look no different. But they haven't been waiting all along.
    was_resent = meanwhile is :same_cut_again and arrival is :back | :forward
    is_unchanged = tab.texts(css(".badge, .excerpt")) == first and not was_resent
    has_waited = first[0] == "Needs your answer" and is_unchanged
    tab.click("Approve this excerpt")
    expect public_quotes().size == if has_waited { 1 } else { 0 }
    expect tab.is_visible("Publish it") != has_waited
  })
}

test "a double click on Withdraw doesn't put the excerpt back up" with scenarios, test_tabs {
  play(() => {
    ann = joined("ann")
    id = published(ann, marketer("mo"), "Good wood.", "++")
    tab = ann.open_tab("/reviews/{id}")

    // The second click lands on whichever button has taken the first one's place.
    for _ in 0..2 { tab.click(css(".answer button")) }
    expect own(ann, id).stage is :withdrawn
  })
}

// What happens while a customer's screen is open. A press is on the answer bar's last button.
type Happening = recut | answer_elsewhere | press | press_and_recut
type Line = good | slow | lossy | down
type Happenings = List<(Happening, Line)> where 2 <= it.size <= 6

test "one press only publishes the excerpt that was waiting when the screen opened" (
  opens_waiting: Bool,
  happenings: Happenings,
) with scenarios, test_tabs {
  set_time_limit(5m)
  play(() => {
    (ann, mo) = (joined("ann"), marketer("mo"))
    id = review_at(if opens_waiting { :waiting } else { :uncut }, ann, mo, "Far from good.", "+++")
    (tab, button) = (ann.open_tab("/reviews/{id}"), css(".answer button:last-child"))

    var recuts = 0
    for (happening, line) in happenings {
      was_public = own(ann, id).stage is :public
      match line {
        :good => {}
        :slow => tab.set_network(:late_request(2s), optional: true)
        :lossy => tab.set_network(:lost_reply(1), optional: true)
        :down => tab.set_network(:offline, optional: true)
      }

      if happening is :press | :press_and_recut and tab.count(button) == 1 { tab.click(button) }
      if happening is :recut | :press_and_recut {
        cut(mo, id, ["--+", "+-+"][recuts % 2])
        recuts += 1
      }

      if happening is :answer_elsewhere and own(ann, id).stage is not :uncut {
        if was_public { ann.send(Server.answers.withdraw(id)) } else { accept(ann, id) }
      }

      wait(5s)
      tab.set_network(:ok)
      wait(45s)
      if tab.is_visible("Publish it") { tab.press("escape") }
      if not was_public and happening is not :answer_elsewhere {
        expect public_quotes().all(quote => quote == "Far from good.")
      }
    }
  })
}

test "nobody but its author can answer an excerpt" with scenarios {
  play(() => {
    (ann, admin) = (joined("ann"), signed_in("admin"))
    id = review_at(:waiting, ann, admin, "Good wood.", "++")
    seen = Seen.of(own(ann, id))
    for other in [joined("bo"), admin] {
      for call in [
        Server.answers.approve(seen),
        Server.answers.refuse(seen, ""),
        Server.answers.withdraw(id),
      ] {
        expect other.send(call) fails e and e.kind is :not_found
      }
    }
  })
}

test "a review can't be approved before there's an excerpt" with scenarios {
  play(() => {
    ann = joined("ann")
    expect accept(ann, written(ann, "Good wood.")) fails e
      and e.message == "There's no excerpt to answer."
  })
}

// ## Don't ask again

test "Don't ask again stops every excerpt of that review, until its author lifts it"
    with scenarios {
  play(() => {
    (ann, bo, mo) = (joined("ann"), joined("bo"), marketer("mo"))
    id = written(ann, "Not good at all")
    cut(mo, id, "-+--", ["not"])
    wait(1m)
    since = checkpoint()
    decline(ann, id)
    ann.send(Server.answers.set_dont_ask_again(id, true))
    mo.send(Server.excerpts.retract(on_desk(mo, id)))
    for pattern in ["-+--", "-+++"] {
      expect cut(mo, id, pattern, ["not"]) fails e and e.message.contains("Don't ask again")
    }

    rewrite(ann, id, "Not good at first")
    for is_disabled in [true, false] {
      mo.send(Server.people.set_disabled(id_of(mo, "ann"), is_disabled))
    }

    restart()
    lifting = Server.answers.set_dont_ask_again(id, false)
    for other in [mo, signed_in("admin"), bo] {
      reply = other.post_call(lifting)
      missing = other.post_call(Server.answers.set_dont_ask_again("no-such-id", false))
      expect reply.status() == 404 and missing.status() == 404 and reply.body == missing.body
    }

    ann_again = signed_in("ann")
    expect own(ann_again, id).dont_ask_again
    ann_again.send(lifting)
    wait(1m)
    expect since.outgoing_calls("MAIL").is_empty()
    cut(mo, id, "++++")
    wait(1m)
    expect since.outgoing_calls("MAIL ann@example.com").size == 1
  })
}

test "it leaves a public quote up, and the author's other reviews open" with scenarios {
  play(() => {
    (ann, mo) = (joined("ann"), marketer("mo"))
    (id, _) = (published(ann, mo, "Good wood.", "++"), published(ann, mo, "Tidy.", "+"))
    (wall, earlier_screen) = (anonymous().post_call(Server.wall.page(1)), on_desk(mo, id))
    wait(1h)
    ann.send(Server.answers.set_dont_ask_again(id, true))
    expect cut(mo, id, "+-") fails e and e.kind is :forbidden
    expect mo.send(Server.excerpts.send(earlier_screen, [true, false], [])) fails e
      and e.code == "changed_elsewhere"
    expect anonymous().post_call(Server.wall.page(1)).body == wall.body
    cut(mo, written(ann, "Bad glue."), "++")
  })
}

test "it drops a mail that's held up for good, and the excerpt can still be approved"
    with scenarios {
  play(() => {
    (ann, mo) = (joined("ann"), marketer("mo"))
    id = written(ann, "Good wood.")
    scenarios.set_peer("smtp", :down)
    cut(mo, id, "++")
    wait(1m)
    ann.send(Server.answers.set_dont_ask_again(id, true))
    ann.send(Server.answers.set_dont_ask_again(id, each(true, false)))
    since = checkpoint()
    scenarios.set_peer("smtp", :ok)
    wait(2h)
    expect since.outgoing_calls("MAIL").is_empty()
    accept(ann, id)
    expect public_quotes() == ["Good wood."]
  })
}

test "its box is on the author's screen at every stage, and the history has each change"
    with scenarios, test_tabs {
  play(() => {
    (ann, stage) = (joined("ann"), each(Stage.all))

    // She withdraws or refuses on the screen that she then ticks.
    opens_at: Stage = match stage {
      :withdrawn => :public
      :refused => :waiting
      else => stage
    }

    id = review_at(opens_at, ann, marketer("mo"), "Good wood.", "++")
    tab = ann.open_tab("/reviews/{id}")
    if stage is :withdrawn { tab.click("Withdraw my approval") }
    if stage is :refused {
      tab.click("Refuse")
      tab.click("Refuse it")
    }

    expect not tab.is_checked("Don't ask again")
    for is_on in [true, false] {
      tab.click("Don't ask again")
      expect tab.is_checked("Don't ask again") == is_on
      expect own(ann, id).dont_ask_again == is_on and own(ann, id).stage == stage
    }

    expect tab.texts(css(".history p"))[..2]
      == ["You turned off “Don't ask again”", "You turned on “Don't ask again”"]
  })
}

test "ticking it doesn't get in the way of an answer on the same screen" with scenarios, test_tabs {
  play(() => {
    (ann, approves) = (joined("ann"), each(true, false))
    id = review_at(:waiting, ann, marketer("mo"), "Good wood.", "++")
    tab = ann.open_tab("/reviews/{id}")
    tab.click("Don't ask again")
    if approves {
      tab.click("Approve this excerpt")
    } else {
      tab.click("Refuse")
      tab.click("Refuse it")
    }

    expect own(ann, id).stage == if approves { :public } else { :refused }
    expect tab.is_checked("Don't ask again")
  })
}

test "staff see it on the desk and above the words, and an open screen keeps its ticks"
    with scenarios, test_tabs {
  play(() => {
    (ann, mo) = (joined("ann"), marketer("mo"))
    (id, _) = (written(ann, "Good wood."), written(ann, "Bad glue."))
    (tab, notice) = (mo.open_tab("/desk/{id}"), css("header + .alert"))
    tab.click("wood.")
    expect tab.count(notice) == 0

    ann.send(Server.answers.set_dont_ask_again(id, true))
    expect becomes_true(15s, () => tab.is_disabled("Send for approval"))
    expect tab.has_text(notice, "ann has said “Don't ask again”")
    expect tab.texts(css(".history p"))[0] == "The customer turned on “Don't ask again”"
    expect mo.open_tab("/desk", browser: "phone").texts(css("td .badge"))
      == ["To cut", "Don't ask again", "To cut"]

    ann.send(Server.answers.set_dont_ask_again(id, false))
    expect becomes_true(15s, () => not tab.is_disabled("Send for approval"))
    expect tab.count(notice) == 0 and tab.is_visible("1 of 2 words kept")
  })
}
