// A review's "Don't ask again": what it stops, what it leaves alone, and who sees it.
import test_tabs { css }
import server/scenarios { anonymous, becomes_true, checkpoint, wait }
import ./answers
import ./excerpts
import ./helpers/reviewing {
  accept, cut, decline, on_desk, own, public_quotes, published, review_at, rewrite, written,
}
import ./helpers/scenes { restart }
import ./helpers/users { id_of, joined, marketer, signed_in }
import ./main { play }
import ./people
import ./review { Stage }
import ./wall

test "Don't ask again stops every excerpt of that review, until its author lifts it"
    with scenarios {
  play(() => {
    (ann, bo, mo) = (joined("ann"), joined("bo"), marketer("mo"))
    id = written(ann, "Not good at all")
    cut(mo, id, "-+--", ["not"])
    wait(1m)
    since = checkpoint()
    decline(ann, id)
    ann.send(Server.answers.set_dont_ask_again(id, true))
    mo.send(Server.excerpts.retract(on_desk(mo, id)))
    for pattern in ["-+--", "-+++"] {
      expect cut(mo, id, pattern, ["not"]) fails e and e.message.contains("Don't ask again")
    }

    rewrite(ann, id, "Not good at first")
    for is_disabled in [true, false] {
      mo.send(Server.people.set_disabled(id_of(mo, "ann"), is_disabled))
    }

    restart()
    lifting = Server.answers.set_dont_ask_again(id, false)
    for other in [mo, signed_in("admin"), bo] {
      reply = other.post_call(lifting)
      missing = other.post_call(Server.answers.set_dont_ask_again("no-such-id", false))
      expect reply.status() == 404 and missing.status() == 404 and reply.body == missing.body
    }

    ann_again = signed_in("ann")
    expect own(ann_again, id).dont_ask_again
    ann_again.send(lifting)
    wait(1m)
    expect since.outgoing_calls("MAIL").is_empty()
    cut(mo, id, "++++")
    wait(1m)
    expect since.outgoing_calls("MAIL ann@example.com").size == 1
  })
}

test "Don't ask again leaves a public quote up, and the author's other reviews open"
    with scenarios {
  play(() => {
    (ann, mo) = (joined("ann"), marketer("mo"))
    (id, _) = (published(ann, mo, "Good wood.", "++"), published(ann, mo, "Tidy.", "+"))
    (wall, earlier_screen) = (anonymous().post_call(Server.wall.page(1)), on_desk(mo, id))
    wait(1h)
    ann.send(Server.answers.set_dont_ask_again(id, true))
    expect cut(mo, id, "+-") fails e and e.kind is :forbidden
    expect mo.send(Server.excerpts.send(earlier_screen, [true, false], [])) fails e
      and e.code == "changed_elsewhere"
    expect anonymous().post_call(Server.wall.page(1)).body == wall.body
    cut(mo, written(ann, "Bad glue."), "++")
  })
}

test "Don't ask again drops a mail that's held up for good, and the excerpt can still be approved"
    with scenarios {
  play(() => {
    (ann, mo) = (joined("ann"), marketer("mo"))
    id = written(ann, "Good wood.")
    scenarios.set_peer("smtp", :down)
    cut(mo, id, "++")
    wait(1m)
    ann.send(Server.answers.set_dont_ask_again(id, true))
    ann.send(Server.answers.set_dont_ask_again(id, each(true, false)))
    since = checkpoint()
    scenarios.set_peer("smtp", :ok)
    wait(2h)
    expect since.outgoing_calls("MAIL").is_empty()
    accept(ann, id)
    expect public_quotes() == ["Good wood."]
  })
}

test "Don't ask again is on the author's screen at every stage, and the history has each change"
    with scenarios, test_tabs {
  play(() => {
    (ann, stage) = (joined("ann"), each(Stage.all))

    // She withdraws or refuses on the screen that she then ticks.
    opens_at: Stage = match stage {
      :withdrawn => :public
      :refused => :waiting
      else => stage
    }

    id = review_at(opens_at, ann, marketer("mo"), "Good wood.", "++")
    tab = ann.open_tab("/reviews/{id}")
    if stage is :withdrawn { tab.click("Withdraw my approval") }
    if stage is :refused {
      tab.click("Refuse")
      tab.click("Refuse it")
    }

    expect not tab.is_checked("Don't ask again")
    for is_on in [true, false] {
      tab.click("Don't ask again")
      expect tab.is_checked("Don't ask again") == is_on
      expect own(ann, id).dont_ask_again == is_on and own(ann, id).stage == stage
    }

    expect tab.texts(css(".history p"))[..2]
      == ["You turned off “Don't ask again”", "You turned on “Don't ask again”"]
  })
}

test "ticking Don't ask again doesn't get in the way of an answer on the same screen"
    with scenarios, test_tabs {
  play(() => {
    (ann, approves) = (joined("ann"), each(true, false))
    id = review_at(:waiting, ann, marketer("mo"), "Good wood.", "++")
    tab = ann.open_tab("/reviews/{id}")
    tab.click("Don't ask again")
    if approves {
      tab.click("Approve this excerpt")
    } else {
      tab.click("Refuse")
      tab.click("Refuse it")
    }

    expect own(ann, id).stage == if approves { :public } else { :refused }
    expect tab.is_checked("Don't ask again")
  })
}

test "staff see Don't ask again on the desk and above the words, and an open screen keeps its ticks"
    with scenarios, test_tabs {
  play(() => {
    (ann, mo) = (joined("ann"), marketer("mo"))
    (id, _) = (written(ann, "Good wood."), written(ann, "Bad glue."))
    (tab, notice) = (mo.open_tab("/desk/{id}"), css("header + .alert"))
    tab.click("wood.")
    expect tab.count(notice) == 0

    ann.send(Server.answers.set_dont_ask_again(id, true))
    expect becomes_true(15s, () => tab.is_disabled("Send for approval"))
    expect tab.has_text(notice, "ann has said “Don't ask again”")
    expect tab.texts(css(".history p"))[0] == "The customer turned on “Don't ask again”"
    expect mo.open_tab("/desk", browser: "phone").texts(css("td .badge"))
      == ["To cut", "Don't ask again", "To cut"]

    ann.send(Server.answers.set_dont_ask_again(id, false))
    expect becomes_true(15s, () => not tab.is_disabled("Send for approval"))
    expect tab.count(notice) == 0 and tab.is_visible("1 of 2 words kept")
  })
}
