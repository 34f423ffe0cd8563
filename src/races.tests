// What happens when people change one review at the same moment, or from an out-of-date screen.
import calls { Edit, Seen }
import tasks
import test_tabs { css }
import server/scenarios { wait }
import ../share/helpers { ticks }
import ./answers
import ./excerpts
import ./helpers/reviewing { cut, on_desk, own, public_quotes, review_at, rewrite, written }
import ./helpers/users { id_of, joined, marketer }
import ./main { play }
import ./people
import ./review { Wording }
import ./reviews

test "an approval that a recut overtakes doesn't publish the new excerpt"
    with scenarios, test_tabs {
  play(() => {
    (ann, mo) = (joined("ann"), marketer("mo"))
    id = review_at(:waiting, ann, mo, "Far from good.", "+++")
    tab = ann.open_tab("/reviews/{id}")
    tab.set_network(:late_request(2s))
    tab.click("Approve this excerpt")
    cut(mo, id, "--+")
    wait(5s)
    expect tab.has_text(css("body"), "your answer wasn't saved") and public_quotes().is_empty()
  })
}

test "an old approval can't be replayed, even when the same excerpt is waiting again"
    with scenarios {
  play(() => {
    (ann, mo) = (joined("ann"), marketer("mo"))
    id = review_at(:waiting, ann, mo, "Good.", "+")
    approval = Server.answers.approve(Seen.of(own(ann, id)))
    ann.send(approval)
    ann.send(Server.answers.withdraw(id))
    expect ann.send(approval) fails e and e.code == "changed_elsewhere"

    mo.send(Server.excerpts.retract(on_desk(mo, id)))
    cut(mo, id, "+")
    expect ann.send(approval) fails e and e.code == "changed_elsewhere"
  })
}

test "a screen that's out of date can't refuse, delete or overwrite" with scenarios {
  play(() => {
    (ann, mo) = (joined("ann"), marketer("mo"))
    stale = own(ann, written(ann, "Good."))
    rewrite(ann, stale.id, "Great.")
    cut(mo, stale.id, "+")
    for call in [Server.answers.refuse(Seen.of(stale), ""), Server.reviews.delete(Seen.of(stale))] {
      expect ann.send(call) fails e and e.code == "changed_elsewhere"
    }

    change = Edit.of(stale.wording, Wording { text: "Fair.", signature: "A." })
    expect ann.send(Server.reviews.reword(stale.id, change)) fails e
      and e.code == "changed_elsewhere"
  })
}

test "of an approval and two recuts at the same moment, just one is saved" with scenarios {
  play(() => {
    simulate(only: [], () => {
      callers = [joined("ann"), marketer("mo"), marketer("max")]
      id = written(callers[0], "Far from good.")
      cut(callers[1], id, "+++")
      seen = on_desk(callers[1], id)
      racing = [
        Server.answers.approve(seen),
        Server.excerpts.send(seen, ticks("--+"), []),
        Server.excerpts.send(seen, ticks("+-+"), []),
      ]
      saved = tasks.map_index(3, i => callers[i].post_call(racing[i]).status() == 200)
      expect saved.count(is_saved => is_saved) == 1
      expect public_quotes().join("") == if saved[0] { "Far from good." } else { "" }
    })
  })
}

test "an approval that races an edit, or its account being disabled, leaves nothing up"
    with scenarios {
  play(() => {
    simulate(only: [], () => {
      (ann, bo, mo) = (joined("ann"), joined("bo"), marketer("mo"))
      (anns, bos) = (written(ann, "Good."), written(bo, "Fine."))
      for id in [anns, bos] { cut(mo, id, "+") }
      change = Edit.of(own(ann, anns).wording, Wording { text: "Bad.", signature: "A." })
      racing = [
        ann.new_call(Server.answers.approve(on_desk(mo, anns))),
        ann.new_call(Server.reviews.reword(anns, change)),
        mo.new_call(Server.people.set_disabled(id_of(mo, "bo"), true)),
        bo.new_call(Server.answers.approve(on_desk(mo, bos))),
      ]
      _ = tasks.map_index(racing.size, i => racing[i].send())
      expect public_quotes().is_empty()
    })
  })
}

test "Don't ask again wins against a cut at the same moment, or comes after it" with scenarios {
  play(() => {
    simulate(only: [], () => {
      (ann, mo) = (joined("ann"), marketer("mo"))
      id = written(ann, "Good.")
      racing = [
        mo.new_call(Server.excerpts.send(on_desk(mo, id), ticks("+"), [])),
        ann.new_call(Server.answers.set_dont_ask_again(id, true)),
      ]
      _ = tasks.map_index(racing.size, i => racing[i].send())
      expect own(ann, id).dont_ask_again and own(ann, id).history.last()?.step == :stopped_asking
    })
  })
}
