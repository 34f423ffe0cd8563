// The limit of 2,000 saves a day, and withdrawing once they're used up.
import calls { Seen }
import test_tabs { css }
import server/scenarios { count_writes_containing, stored_rows, wait }
import ./answers
import ./helpers/reviewing { idle_save, own, public_quotes, published, use_up_saves, written }
import ./helpers/scenes { restart }
import ./helpers/users { joined, marketer, signed_in }
import ./main { play }

// The server remembers each save for a day, even one that changes nothing.
test "one account can save 2,000 times in a day, and no more" with scenarios {
  set_time_limit(2m)
  play(() => {
    (ann, bo) = (joined("ann"), joined("bo"))
    idle = idle_save(ann, written(ann, "Good."))
    for _ in 1..2_000 { _ = ann.send(idle) }
    expect ann.post_call(idle).status() == 429
    _ = written(bo, "Fine.")
    wait(25h)
    _ = ann.send(idle)
  })
}

test "a customer who has used up their saves can withdraw, but not approve again"
    with scenarios, test_tabs {
  set_time_limit(5m)
  play(() => {
    (ann, mo) = (joined("ann"), marketer("mo"))
    ids = ["Good.", "Tidy."].map(text => published(ann, mo, text, "+"))
    use_up_saves(ann, ids[0])
    for id in ids {
      tab = signed_in("ann").open_tab("/reviews/{id}")
      tab.click("Withdraw my approval")
      expect tab.texts(css(".badge")) == ["Withdrawn"]
    }

    expect public_quotes().is_empty()
    restart()
    expect public_quotes().is_empty()
    expect ann.post_call(Server.answers.approve(Seen.of(own(ann, ids[0])))).status() == 429
  })
}

type Obstacle = nothing_else | lost_request | lost_reply | refused_save | restart | full_disk

test "Withdraw takes a quote down whatever is in its way, with saves left or with none"
    with scenarios, test_tabs {
  set_time_limit(5m)
  has_saves = each(true, false)
  play(() => {
    (ann, mo) = (joined("ann"), marketer("mo"))
    ids = Obstacle.all.map(obstacle => published(ann, mo, obstacle.name, "+"))
    if not has_saves { use_up_saves(ann, ids[0]) }

    for at, obstacle in Obstacle.all {
      tab = ann.open_tab("/reviews/{ids[at]}", browser: obstacle.name)
      match obstacle {
        :lost_request => tab.set_network(:lost_request(1))
        :lost_reply => tab.set_network(:lost_reply(1))
        :refused_save if not has_saves => {
          tab.click("Delete")
          tab.click("Delete it")
        }
        :restart => { restart() }
        :full_disk => scenarios.main_host().edit_disk(disk => { disk.free_bytes = 0 })
        :nothing_else | :refused_save => {}
      }

      tab.click("Withdraw my approval")
      wait(45s)
      expect not public_quotes().has(obstacle.name)
      expect tab.texts(css(".badge")) == ["Withdrawn"]
      tab.close()
    }
  })
}

test "past the limit, a withdrawal that takes nothing down stores nothing" with scenarios {
  set_time_limit(5m)
  play(() => {
    ann = joined("ann")
    id = published(ann, marketer("mo"), "Good.", "+")
    use_up_saves(ann, id)
    ann.send(Server.answers.withdraw(id))
    (rows, writes) = (stored_rows().size, count_writes_containing(id))
    for _ in 0..100 { ann.send(Server.answers.withdraw(id)) }
    expect stored_rows().size == rows and count_writes_containing(id) == writes
  })
}
