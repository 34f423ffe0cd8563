// What happens between people, and when the network or the server lets them down.
import calls { Edit, Seen }
import tasks
import test_tabs { css }
import server/scenarios { count_writes_containing, stored_rows, wait }
import ../share/helpers { ticks }
import ./helpers/reviewing {
  accept, cut, idle_save, on_desk, own, public_quotes, published, review_at, rewrite, use_up_saves,
  written,
}
import ./helpers/scenes { restart }
import ./helpers/users { id_of, joined, marketer, signed_in }
import ./main { play }
import ./review { Wording }

test "an approval that a recut overtakes doesn't publish the new excerpt"
    with scenarios, test_tabs {
  play(() => {
    (ann, mo) = (joined("ann"), marketer("mo"))
    id = review_at(:waiting, ann, mo, "Far from good.", "+++")
    tab = ann.open_tab("/reviews/{id}")
    tab.set_network(:late_request(2s))
    tab.click("Approve this excerpt")
    cut(mo, id, "--+")
    wait(5s)
    expect tab.has_text(css("body"), "your answer wasn't saved") and public_quotes().is_empty()
  })
}

test "an old approval can't be replayed, even when the same excerpt is waiting again"
    with scenarios {
  play(() => {
    (ann, mo) = (joined("ann"), marketer("mo"))
    id = review_at(:waiting, ann, mo, "Good.", "+")
    approval = Server.answers.approve(Seen.of(own(ann, id)))
    ann.send(approval)
    ann.send(Server.answers.withdraw(id))
    expect ann.send(approval) fails e and e.code == "changed_elsewhere"

    mo.send(Server.excerpts.retract(on_desk(mo, id)))
    cut(mo, id, "+")
    expect ann.send(approval) fails e and e.code == "changed_elsewhere"
  })
}

test "a screen that's out of date can't refuse, delete or overwrite" with scenarios {
  play(() => {
    (ann, mo) = (joined("ann"), marketer("mo"))
    stale = own(ann, written(ann, "Good."))
    rewrite(ann, stale.id, "Great.")
    cut(mo, stale.id, "+")
    for call in [Server.answers.refuse(Seen.of(stale), ""), Server.reviews.delete(Seen.of(stale))] {
      expect ann.send(call) fails e and e.code == "changed_elsewhere"
    }

    change = Edit.of(stale.wording, Wording { text: "Fair.", signature: "A." })
    expect ann.send(Server.reviews.reword(stale.id, change)) fails e
      and e.code == "changed_elsewhere"
  })
}

test "of an approval and two recuts at the same moment, just one is saved" with scenarios {
  play(() => {
    simulate(only: [], () => {
      callers = [joined("ann"), marketer("mo"), marketer("max")]
      id = written(callers[0], "Far from good.")
      cut(callers[1], id, "+++")
      seen = on_desk(callers[1], id)
      racing = [
        Server.answers.approve(seen),
        Server.excerpts.send(seen, ticks("--+"), []),
        Server.excerpts.send(seen, ticks("+-+"), []),
      ]
      saved = tasks.map_index(3, i => callers[i].post_call(racing[i]).status() == 200)
      expect saved.count(is_saved => is_saved) == 1
      expect public_quotes().join("") == if saved[0] { "Far from good." } else { "" }
    })
  })
}

test "an approval that races an edit, or its account being disabled, leaves nothing up"
    with scenarios {
  play(() => {
    simulate(only: [], () => {
      (ann, bo, mo) = (joined("ann"), joined("bo"), marketer("mo"))
      (anns, bos) = (written(ann, "Good."), written(bo, "Fine."))
      for id in [anns, bos] { cut(mo, id, "+") }
      change = Edit.of(own(ann, anns).wording, Wording { text: "Bad.", signature: "A." })
      racing = [
        ann.new_call(Server.answers.approve(on_desk(mo, anns))),
        ann.new_call(Server.reviews.reword(anns, change)),
        mo.new_call(Server.people.set_disabled(id_of(mo, "bo"), true)),
        bo.new_call(Server.answers.approve(on_desk(mo, bos))),
      ]
      _ = tasks.map_index(racing.size, i => racing[i].send())
      expect public_quotes().is_empty()
    })
  })
}

test "Don't ask again wins against a cut at the same moment, or comes after it" with scenarios {
  play(() => {
    simulate(only: [], () => {
      (ann, mo) = (joined("ann"), marketer("mo"))
      id = written(ann, "Good.")
      racing = [
        mo.new_call(Server.excerpts.send(on_desk(mo, id), ticks("+"), [])),
        ann.new_call(Server.answers.set_dont_ask_again(id, true)),
      ]
      _ = tasks.map_index(racing.size, i => racing[i].send())
      expect own(ann, id).dont_ask_again and own(ann, id).history.last()?.step == :stopped_asking
    })
  })
}

test "a review is written once and approved once, whatever the network does"
    with scenarios, test_tabs {
  play(() => {
    (ann, mo) = (joined("ann"), marketer("mo"))
    tab = ann.open_tab("/write")
    tab.type("Your review", "Good.")
    tab.set_network(each(:lost_request(1), :lost_reply(1)))
    tab.click("Send privately")
    wait(45s)
    expect ann.send(Server.reviews.mine()).size == 1

    id = copy ann.send(Server.reviews.mine())[0].id
    cut(mo, id, "+")
    wait(15s)
    tab.click("Approve this excerpt")
    tab.set_network(:lost_reply(1))
    tab.click("Publish it")
    wait(45s)
    expect tab.texts(css(".history p"))
      == ["You approved the excerpt", "mo sent an excerpt", "You wrote the review"]
  })
}

test "an approval and a withdrawal both outlast a restart" with scenarios {
  play(() => {
    (ann, mo) = (joined("ann"), marketer("mo"))
    _ = published(ann, mo, "Kept up.", "+-")
    _ = review_at(:withdrawn, ann, mo, "Taken down.", "++")
    restart()
    expect public_quotes() == ["Kept […]"]
  })
}

test "a withdrawal that was confirmed holds, even if the server crashes or its disk fails"
    with scenarios {
  play(() => {
    ann = joined("ann")
    withdrawal = Server.answers.withdraw(published(ann, marketer("mo"), "Good.", "+"))
    reply = simulate(() => ann.post_call(withdrawal))
    if reply.end is not :status(200) { ann.send(withdrawal) }
    expect public_quotes().is_empty()
  })
}

// ## The limit on saves

// The server remembers each save for a day, even one that changes nothing.
test "one account can save 2,000 times in a day, and no more" with scenarios {
  set_time_limit(2m)
  play(() => {
    (ann, bo) = (joined("ann"), joined("bo"))
    idle = idle_save(ann, written(ann, "Good."))
    for _ in 1..2_000 { _ = ann.send(idle) }
    expect ann.post_call(idle).status() == 429
    _ = written(bo, "Fine.")
    wait(25h)
    _ = ann.send(idle)
  })
}

test "a customer who has used up their saves can withdraw, but not approve again"
    with scenarios, test_tabs {
  set_time_limit(5m)
  play(() => {
    (ann, mo) = (joined("ann"), marketer("mo"))
    ids = ["Good.", "Tidy."].map(text => published(ann, mo, text, "+"))
    use_up_saves(ann, ids[0])
    for id in ids {
      tab = signed_in("ann").open_tab("/reviews/{id}")
      tab.click("Withdraw my approval")
      expect tab.texts(css(".badge")) == ["Withdrawn"]
    }

    expect public_quotes().is_empty()
    restart()
    expect public_quotes().is_empty()
    expect ann.post_call(Server.answers.approve(Seen.of(own(ann, ids[0])))).status() == 429
  })
}

type Obstacle = nothing_else | lost_request | lost_reply | refused_save | restart | full_disk

test "Withdraw takes a quote down whatever is in its way, with saves left or with none"
    with scenarios, test_tabs {
  set_time_limit(5m)
  has_saves = each(true, false)
  play(() => {
    (ann, mo) = (joined("ann"), marketer("mo"))
    ids = Obstacle.all.map(obstacle => published(ann, mo, obstacle.name, "+"))
    if not has_saves { use_up_saves(ann, ids[0]) }

    for at, obstacle in Obstacle.all {
      tab = ann.open_tab("/reviews/{ids[at]}", browser: obstacle.name)
      match obstacle {
        :lost_request => tab.set_network(:lost_request(1))
        :lost_reply => tab.set_network(:lost_reply(1))
        :refused_save if not has_saves => {
          tab.click("Delete")
          tab.click("Delete it")
        }
        :restart => { restart() }
        :full_disk => scenarios.main_host().edit_disk(disk => { disk.free_bytes = 0 })
        :nothing_else | :refused_save => {}
      }

      tab.click("Withdraw my approval")
      wait(45s)
      expect not public_quotes().has(obstacle.name)
      expect tab.texts(css(".badge")) == ["Withdrawn"]
      tab.close()
    }
  })
}

test "past the limit, a withdrawal that takes nothing down stores nothing" with scenarios {
  set_time_limit(5m)
  play(() => {
    ann = joined("ann")
    id = published(ann, marketer("mo"), "Good.", "+")
    use_up_saves(ann, id)
    ann.send(Server.answers.withdraw(id))
    (rows, writes) = (stored_rows().size, count_writes_containing(id))
    for _ in 0..100 { ann.send(Server.answers.withdraw(id)) }
    expect stored_rows().size == rows and count_writes_containing(id) == writes
  })
}

test "a late copy of a withdrawal doesn't undo the approval that followed it" with scenarios {
  play(() => {
    ann = joined("ann")
    id = published(ann, marketer("mo"), "Good.", "+")
    with_one_key = ann.with_header("idempotency-key", "7f3a1c52-9be4-4d06-8a71-c20e5d94b618")
    with_one_key.send(Server.answers.withdraw(id))
    accept(ann, id)
    with_one_key.send(Server.answers.withdraw(id))
    expect public_quotes() == ["Good."]
  })
}
