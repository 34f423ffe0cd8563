import calls { Seen }
import test_tabs { css, open_tab }
import server/scenarios { TestClient, anonymous, becomes_true, kill, start, wait }
import ./answers
import ./excerpts
import ./helpers/reviewing {
  accept, cut, decline, on_desk, own, public_quotes, published, review_at, rewrite, use_up_saves,
}
import ./helpers/scenes { restart }
import ./helpers/showcasing {
  add_pick, created, give_name, is_marked, on_screen, rearrange, showcase_of, showcased,
}
import ./helpers/users { id_of, joined, marketer, signed_in }
import ./main { play }
import ./people
import ./reviews
import ./showcases

// A tab's screen, after the line for its address.
fn drawn(tab: test_tabs.BrowserTab) -> Text { tab.screen().lines()[1..].join("\n") }

test "a visitor reads a showcase in its own order, even after a new name and a restart"
    with scenarios, test_tabs {
  play(() => {
    (mo, admin) = (marketer("mo"), signed_in("admin"))
    id = created(mo, "Home")
    add_pick(mo, id, published(joined("ann"), mo, "Tidy fitters, late", "++-", "Ann"))
    add_pick(mo, id, published(joined("bo"), mo, "Really great value", "-++", "Bo"))
    wait(24h)
    add_pick(mo, id, published(joined("cy"), mo, "Lovely kitchen", "++", "Cy"))
    rearrange(mo, id, [2, 0, 1])
    give_name(mo, id, "Front page")
    restart()

    tab = open_tab("/embed/{id}")
    expect tab.texts(css("blockquote")) == ["Lovely kitchen", "Tidy fitters, …", "… great value"]
    expect tab.texts(css("figcaption")) == ["Cy", "Ann", "Bo"] and tab.count(css(".ellipsis")) == 2
    expect tab.texts(css(".seal"))
      == [2, 1, 1].map(day => Text("Approved by its author on Mar {day}, 2027"))
    expect tab.texts(css("a, button, input")) == ["How these quotes are made"]
    expect tab.attribute(css("a"), "href") == "/" and tab.attribute(css("a"), "target") == "_blank"
    expect not tab.received_text().contains("Front page")
    expect admin.open_tab("/embed/{id}").screen() == tab.screen()
    expect public_quotes() == ["Lovely kitchen", "[…] great value", "Tidy fitters, […]"]
  })
}

test "whatever takes a quote down takes it out of a showcase, and leaves a visitor no trace of it"
    with scenarios {
  play(() => {
    (mo, names) = (marketer("mo"), ["ann", "bo", "cy", "di", "ed", "fay", "gus", "hal"])
    (id, authors) = (created(mo, "Home"), names.map(name => joined(name)))
    ids = List.filled_by(8, i => published(authors[i], mo, "By {names[i]}", "++"))
    for review_id in ids { add_pick(mo, id, review_id) }

    cut(mo, ids[0], "-+")
    accept(authors[0], ids[0])
    mo.send(Server.excerpts.retract(on_desk(mo, ids[1])))
    rewrite(authors[2], ids[2], "By cy", "C.")
    authors[3].send(Server.reviews.delete(Seen.of(own(authors[3], ids[3]))))
    for is_disabled in [true, false] {
      mo.send(Server.people.set_disabled(id_of(mo, "ed"), is_disabled))
    }

    decline(authors[6], ids[6])
    authors[7].send(Server.answers.withdraw(ids[7]))
    for at in [6, 7] { accept(authors[at], ids[at]) }

    plain = created(mo, "Stairs")
    add_pick(mo, plain, ids[5])
    expect showcased(id) == ["By fay"]
    sent = [id, plain].map(it => {
      (anonymous().get("/embed/{it}").body, anonymous().post_call(Server.embed.quotes(it)).body)
    })

    expect sent[0] == sent[1]
  })
}

test "an empty, deleted or unknown showcase shows nothing" with scenarios, test_tabs {
  play(() => {
    mo = marketer("mo")
    (deleted, ids) = showcase_of(joined("ann"), mo, ["A"])
    mo.send(Server.showcases.delete(on_screen(mo, deleted)))
    again = created(mo, "Home")
    add_pick(mo, again, ids[0])
    expect showcased(again) == ["A"]

    for id in [created(mo, "Empty"), deleted, "made-up", "{again}/more", "", "%ff", "/desk"] {
      expect drawn(open_tab("/embed/{id}")) == ""
    }
  })
}

test "a showcase that's on a screen catches up within a minute" with scenarios, test_tabs {
  play(() => {
    (ann, mo) = (joined("ann"), marketer("mo"))
    (id, ids) = showcase_of(ann, mo, ["A", "B"])
    tab = each(anonymous(), signed_in("ann")).open_tab("/embed/{id}")
    for review_id in ids { ann.send(Server.answers.withdraw(review_id)) }
    expect becomes_true(1m, () => drawn(tab) == "")

    // It's no different for someone whose session has ended.
    add_pick(mo, id, published(joined("bo"), mo, "C", "+"))
    mo.send(Server.people.set_disabled(id_of(mo, "ann"), true))
    wait(1m)
    expect drawn(tab) == drawn(open_tab("/embed/{id}")) and tab.texts(css("blockquote")) == ["C"]

    tab.hide()
    rearrange(mo, id, [])
    wait(1h)
    tab.show()
    expect drawn(tab) == ""
  })
}

test "a showcase that can't reach the server shows no error or old quote, and then comes back"
    with scenarios, test_tabs {
  play(() => {
    (id, _) = showcase_of(joined("ann"), marketer("mo"), ["A"])
    (tab, fault) = (open_tab("/embed/{id}"), each("offline", "down", "silent"))
    whole = drawn(tab)
    match fault {
      "offline" => tab.set_network(:offline)
      "down" => kill()
      else => tab.set_network(:lost_reply(1_000), only: "/_calls/")
    }

    for seconds in 1..=120 {
      wait(1s)
      expect drawn(tab) == "" or (drawn(tab) == whole and seconds < 60)
    }

    if fault == "down" { start([]) } else { tab.set_network(:ok) }
    expect becomes_true(1m, () => drawn(tab) == whole)
  })
}

fn who_may_frame(client: TestClient, path: Str) -> Text {
  policy = client.get(path).header("content-security-policy")
  (policy.cut_text("frame-ancestors ").1 else "").cut(',').0
}

test "another site may frame a showcase, and no other screen" with scenarios {
  play(() => {
    mo = marketer("mo")
    (id, ids) = showcase_of(joined("ann"), mo, ["A"])
    client = each(anonymous(), copy mo)
    expect who_may_frame(client, "/embed/{id}") == "'self' *"
    for path in [
      "/", "/desk", "/desk/{ids[0]}", "/reviews/{ids[0]}", "/showcases", "/showcases/{id}",
      "/sign-in", "/embedded", "/desk?/embed/{id}", "/desk/embed/{id}",
    ] {
      expect who_may_frame(client, path) == "'self'"
    }
  })
}

test "staff get a preview, and a snippet that has no quote or name in it"
    with scenarios, test_tabs {
  play(() => {
    (ann, mo) = (joined("ann"), marketer("mo"))
    (id, ids) = showcase_of(ann, mo, ["Lovely", "Tidy"])
    tab = mo.open_tab("/showcases/{id}")
    expect tab.texts(css(".frame figure")) == open_tab("/embed/{id}").texts(css("figure"))
    ann.send(Server.answers.withdraw(ids[0]))
    wait(2s)
    expect tab.texts(css(".frame blockquote")) == ["Tidy"]

    tab.click("Copy code")
    style = "width: 100%; height: 480px; border: 0; color-scheme: light"
    expect tab.copied()
      == "<iframe src=\"https://page.test/embed/{id}\" title=\"Testimonials\" style=\"{style}\"></iframe>"
  })
}

// ## The customer

const own_site = "The firm may also show an approved quote on its own site."

test "a customer is told of the firm's own site before each way of approving"
    with scenarios, test_tabs {
  play(() => {
    ann = joined("ann")
    id = review_at(:waiting, ann, marketer("mo"), "Good.", "+")
    tab = ann.open_tab("/reviews/{id}")
    for press in ["Approve this excerpt", "Withdraw my approval", "Approve this excerpt"] {
      expect tab.has_text(css(".answer"), own_site)
      wait(1s)
      tab.click(press)
    }

    expect tab.has_text(css("dialog"), own_site)
  })
}

test "a withdrawal past the limit leaves every showcase, and a new approval returns to none"
    with scenarios, test_tabs {
  set_time_limit(5m)
  play(() => {
    (ann, bo, mo) = (joined("ann"), joined("bo"), marketer("mo"))
    (anns, bos) = (published(ann, mo, "A", "+"), published(bo, mo, "B", "+"))
    (front, kitchens) = (created(mo, "Front page"), created(mo, "Kitchens"))
    for id in [published(joined("cy"), mo, "C", "+"), anns, bos] { add_pick(mo, front, id) }
    add_pick(mo, kitchens, anns)
    expect bo.open_tab("/reviews/{bos}").texts(css(".showcases li")) == ["Front page"]

    use_up_saves(ann, anns)
    tab = ann.open_tab("/reviews/{anns}")
    expect tab.texts(css(".showcases li")) == ["Front page", "Kitchens"]
    tab.click("Withdraw my approval")
    expect showcased(front) == ["C", "B"] and showcased(kitchens).is_empty()
    expect is_marked(mo, front) and is_marked(mo, kitchens)
    expect not tab.is_visible("On the firm's own site")
    tab.close()

    wait(48h, jumps: 4)
    accept(ann, anns)
    expect public_quotes() == ["A", "C", "B"]
    expect showcased(front) == ["C", "B"] and showcased(kitchens).is_empty()
    expect ann.send(Server.reviews.showcase_names(anns)).is_empty()

    add_pick(mo, front, anns)
    expect showcased(front) == ["C", "B", "A"]
    expect not is_marked(mo, front) and is_marked(mo, kitchens)
    expect ann.send(Server.reviews.showcase_names(anns)) == ["Front page"]
  })
}

test "a pick doesn't get its author's deletion refused, and a visitor sees the quote go"
    with scenarios, test_tabs {
  play(() => {
    (ann, mo) = (joined("ann"), marketer("mo"))
    (id, review_id) = (created(mo, "Home"), published(ann, mo, "Good.", "+"))
    ann.send(Server.answers.set_dont_ask_again(review_id, true))
    (tab, seen) = (ann.open_tab("/reviews/{review_id}"), Seen.of(own(ann, review_id)))
    add_pick(mo, id, review_id)
    visitor = open_tab("/embed/{id}")
    expect visitor.texts(css("blockquote")) == ["Good."]

    if each(true, false) {
      ann.send(Server.reviews.delete(seen))
    } else {
      expect becomes_true(2s, () => tab.texts(css(".showcases li")) == ["Home"])
      tab.click("Delete")
      tab.click("Delete it")
    }

    expect ann.send(Server.reviews.mine()).is_empty()
    expect becomes_true(1m, () => drawn(visitor) == "")
  })
}
