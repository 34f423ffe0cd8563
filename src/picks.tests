import calls { Edit }
import tasks
import test_tabs { css }
import extra/data_table { Query }
import server/scenarios { anonymous, becomes_true, checkpoint, wait }
import ./answers
import ./helpers/reviewing { accept, cut, decline, public_quotes, published, rewrite }
import ./helpers/showcasing {
  add_pick, created, give_name, is_marked, on_screen, pick_of, picked, picks_at, rearrange,
  showcase_of,
}
import ./helpers/users { joined, marketer, signed_in }
import ./main { play }
import ./offers
import ./reviews
import ./showcases { Naming }
import ./wall

test "picking, moving and removing mail nobody, and change no review or public page"
    with scenarios {
  play(() => {
    (ann, mo) = (joined("ann"), marketer("mo"))
    ids = ["A", "B", "C"].map(text => published(ann, mo, text, "+"))
    ann.send(Server.answers.set_dont_ask_again(ids[0], true))
    wait(1m)
    (since, mine) = (checkpoint(), ann.send(Server.reviews.mine()))
    wall = anonymous().send(Server.wall.page(1))

    id = created(mo, "Home")
    for review_id in ids { add_pick(mo, id, review_id) }
    expect picked(mo, id) == ["A", "B", "C"]
    rearrange(mo, id, [2, 0, 1])
    expect picked(mo, id) == ["C", "A", "B"]
    rearrange(mo, id, [0, 2])
    expect picked(mo, id) == ["C", "B"] and not is_marked(mo, id)

    wait(1m)
    expect since.outgoing_calls("MAIL ann@example.com").is_empty()
    expect ann.send(Server.reviews.mine()) == mine and anonymous().send(Server.wall.page(1)) == wall
  })
}

test "a quote stays in a showcase for as long as its approval does" with scenarios {
  play(() => {
    (ann, mo) = (joined("ann"), marketer("mo"))
    (id, ids) = showcase_of(ann, mo, ["A"])
    accept(ann, ids[0])
    rewrite(ann, ids[0], "A")
    ann.send(Server.answers.set_dont_ask_again(ids[0], true))
    expect picked(mo, id) == ["A"] and not is_marked(mo, id)
  })
}

test "a pick is refused unless the approval that the marketer saw still stands" with scenarios {
  play(() => {
    (bo, mo) = (joined("bo"), marketer("mo"))
    (id, review_id) = (created(mo, "Home"), published(bo, mo, "Really great value", "-++"))
    var unwanted = [pick_of(mo, review_id)].list()
    cut(signed_in("admin"), review_id, "++-")
    for step in ["refuse", "approve", "withdraw", "approve"] {
      current = pick_of(mo, review_id)
      if public_quotes().is_empty() {
        expect mo.send(Server.picks.add(on_screen(mo, id), current)) fails _
      }

      unwanted.push(current)
      match step {
        "refuse" => decline(bo, review_id)
        "withdraw" => bo.send(Server.answers.withdraw(review_id))
        else => accept(bo, review_id)
      }

      for pick in unwanted {
        expect mo.send(Server.picks.add(on_screen(mo, id), pick)) fails e
          and e.message == "That quote has come down since you saw it."
      }
    }

    add_pick(mo, id, review_id)
    expect picked(mo, id) == ["Really great […]"]
  })
}

test "a showcase holds 12 quotes, each once, and one that comes down frees its place"
    with scenarios {
  play(() => {
    (ann, mo) = (joined("ann"), marketer("mo"))
    (id, ids) = showcase_of(ann, mo, "A B C D E F G H I J K L".words().list())
    another = published(ann, mo, "M", "+")
    expect add_pick(mo, id, ids[3]) fails e and e.message == "This showcase already has that quote."
    expect add_pick(mo, id, another) fails e
      and e.message == "This showcase is full, at 12 quotes. Remove one first."

    ann.send(Server.answers.withdraw(ids[1]))
    add_pick(mo, id, another)
    expect picked(mo, id).join("") == "ACDEFGHIJKLM"
  })
}

test "a new order can't add or repeat a quote" with scenarios {
  play(() => {
    (ann, mo) = (joined("ann"), marketer("mo"))
    (id, _) = showcase_of(ann, mo, ["A", "B"])
    (seen, other) = (on_screen(mo, id), pick_of(mo, published(ann, mo, "C", "+")))
    for wanted in [picks_at(seen, [0, 0]), picks_at(seen, [0]) + [other]] {
      expect mo.send(Server.picks.arrange(seen, wanted)) fails e and e.kind is :invalid
    }
  })
}

test "the mark of a lost quote stays until staff change the picks or dismiss it" with scenarios {
  play(() => {
    (ann, mo) = (joined("ann"), marketer("mo"))
    (id, ids) = showcase_of(ann, mo, ["A", "B", "C"])
    ann.send(Server.answers.withdraw(ids[1]))
    accept(ann, ids[1])
    give_name(mo, id, "Front page")
    rearrange(mo, id, [0, 1])
    expect picked(mo, id) == ["A", "C"] and is_marked(mo, id)

    expected = each("ACB", "CA", "A", "AC")
    match expected {
      "ACB" => add_pick(mo, id, ids[1])
      "CA" => rearrange(mo, id, [1, 0])
      "A" => rearrange(mo, id, [0])
      else => mo.send(Server.picks.dismiss_mark(on_screen(mo, id)))
    }

    expect picked(mo, id).join("") == expected and not is_marked(mo, id)
  })
}

type Missed = withdrawal_and_pick | withdrawal | move | pick_and_removal

test "a screen that missed a change can't pick, move, remove, dismiss or delete" with scenarios {
  play(() => {
    (ann, mo, admin) = (joined("ann"), marketer("mo"), signed_in("admin"))
    (id, ids) = showcase_of(ann, mo, ["A", "B", "C"])
    (stale, d) = (on_screen(mo, id), published(ann, mo, "D", "+"))
    (missed, expected): (Missed, Str) = each(
      (:withdrawal_and_pick, "ACD"),
      (:withdrawal, "AC"),
      (:move, "BAC"),
      (:pick_and_removal, "ABC"),
    )

    if missed is :withdrawal_and_pick | :withdrawal { ann.send(Server.answers.withdraw(ids[1])) }
    if missed is :withdrawal_and_pick | :pick_and_removal { add_pick(admin, id, d) }
    if missed is :move { rearrange(admin, id, [1, 0, 2]) }
    if missed is :pick_and_removal { rearrange(admin, id, [0, 1, 2]) }

    for call in [
      Server.picks.arrange(stale, picks_at(stale, [2, 0, 1])),
      Server.picks.arrange(stale, picks_at(stale, [1, 2])),
      Server.picks.dismiss_mark(stale),
      Server.showcases.delete(stale),
    ] {
      expect mo.send(call) fails e and e.message == has_changed
    }

    expect mo.send(Server.picks.add(stale, pick_of(mo, d))) fails _
    expect picked(mo, id).join("") == expected
  })
}

test "of picks, a move and a withdrawal at the same moment, none that's accepted is lost"
    with scenarios {
  play(() => {
    simulate(only: [], () => {
      (ann, mo, max) = (joined("ann"), marketer("mo"), marketer("max"))
      (id, _) = showcase_of(ann, mo, ["A", "B"])
      (c, d) = (published(ann, mo, "C", "+"), published(ann, mo, "D", "+"))
      seen = on_screen(mo, id)
      racing = [
        mo.new_call(Server.picks.add(seen, pick_of(mo, c))),
        max.new_call(Server.picks.add(seen, pick_of(mo, d))),
        mo.new_call(Server.picks.arrange(seen, picks_at(seen, [1, 0]))),
        ann.new_call(Server.answers.withdraw(c)),
      ]
      saved = tasks.map_index(racing.size, i => racing[i].send().status() == 200)
      expect saved[3] and saved[..3].count(is_saved => is_saved) == 1
      expect picked(mo, id).join("")
        == if saved[1] { "ABD" } else if saved[2] { "BA" } else { "AB" }
      expect is_marked(mo, id) == saved[0]
    })
  })
}

test "a customer and a visitor can't list, create, rename, change or delete showcases"
    with scenarios {
  play(() => {
    (ann, mo) = (joined("ann"), marketer("mo"))
    (id, _) = showcase_of(ann, mo, ["A"])
    (seen, pick) = (on_screen(mo, id), pick_of(mo, published(ann, mo, "B", "+")))
    renaming = Edit.of(Naming { name: "Home" }, Naming { name: "Mine" })
    for (outsider, status) in [(ann, 403), (anonymous(), 401)] {
      replies = [
        outsider.post_call(Server.showcases.list()),
        outsider.post_call(Server.showcases.create("Mine")),
        outsider.post_call(Server.showcases.rename(id, renaming)),
        outsider.post_call(Server.showcases.delete(seen)),
        outsider.post_call(Server.offers.search(Query {})),
        outsider.post_call(Server.picks.open(id)),
        outsider.post_call(Server.picks.add(seen, pick)),
        outsider.post_call(Server.picks.arrange(seen, [])),
        outsider.post_call(Server.picks.dismiss_mark(seen)),
      ]
      for reply in replies { expect reply.status() == status }
    }

    expect mo.send(Server.showcases.list()) == [seen.value]
  })
}

// ## The screens

test "a marketer moves quotes by the keys, faster than the network, and removes one"
    with scenarios, test_tabs {
  set_time_limit(2m)
  play(() => {
    mo = marketer("mo")
    (id, _) = showcase_of(joined("ann"), mo, ["A", "B", "C"])
    tab = mo.open_tab("/showcases/{id}")
    tab.set_network(each(:ok, :late_reply(1s), :lost_reply(1)))
    for (name, keys) in [("C", "space up up space"), ("A", "space down space")] {
      tab.focus("Move {name}, by Ann B.")
      for key in keys.words() { tab.press(key) }
    }

    expect tab.texts(css(".picks blockquote")) == ["C", "B", "A"]
    tab.double_click("Remove B, by Ann B.")
    wait(10s)
    expect tab.texts(css(".picks blockquote")) == ["C", "A"] and picked(mo, id) == ["C", "A"]
  })
}

test "a marketer moves a quote by tapping, on a phone" with scenarios, test_tabs {
  set_time_limit(2m)
  play(() => {
    mo = marketer("mo")
    (id, _) = showcase_of(joined("ann"), mo, ["A", "B", "C"])
    tab = mo.open_tab("/showcases/{id}")
    tab.resize(320, 900)
    tab.tap("Move C, by Ann B.")
    tab.tap(css(".picks blockquote", text: "A"))
    expect becomes_true(2s, () => picked(mo, id) == ["C", "A", "B"])
    expect not tab.overflows_horizontally(css("html"))
  })
}

test "a move that colleagues overtake goes back, and says why" with scenarios, test_tabs {
  play(() => {
    (ann, mo, admin) = (joined("ann"), marketer("mo"), signed_in("admin"))
    (id, ids) = showcase_of(ann, mo, ["A", "B", "C"])
    (tab, d) = (mo.open_tab("/showcases/{id}"), published(ann, mo, "D", "+"))
    tab.set_network(:late_request(1s))
    tab.focus("Move C, by Ann B.")
    for key in "space up up space".words() { tab.press(key) }
    ann.send(Server.answers.withdraw(ids[1]))
    add_pick(admin, id, d)
    wait(5s)
    expect tab.has_text(css("body"), has_changed)
    expect tab.texts(css(".picks blockquote")) == ["A", "C", "D"]
  })
}

test "the Showcases screen marks just those that have lost a quote, until that's dismissed"
    with scenarios, test_tabs {
  play(() => {
    (ann, mo) = (joined("ann"), marketer("mo"))
    (_, ids) = showcase_of(ann, mo, ["A", "B"])
    add_pick(mo, created(mo, "Stairs"), ids[0])
    tab = mo.open_tab("/showcases")
    expect tab.texts(css("li hgroup p")) == ["2 quotes", "1 quote"]
      and tab.count(css(".alert")) == 0
    ann.send(Server.answers.withdraw(ids[1]))
    wait(2s)
    expect tab.texts(css("li hgroup p")) == ["1 quote", "1 quote"] and tab.count(css(".alert")) == 1
    tab.click("Dismiss the mark on Home")
    expect tab.count(css(".alert")) == 0
  })
}
