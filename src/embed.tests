import calls { Seen }
import test_tabs { css, open_tab }
import server/scenarios { TestClient, anonymous, becomes_true, kill, start, wait }
import ../share/cutting { as_text }
import ./account { joined, signed_in }
import ./answers { accept }
import ./excerpts { cut, on_desk }
import ./main { play }
import ./people { id_of, marketer }
import ./picks { add_pick, rearrange, showcase_of }
import ./reviews { own, rewrite }
import ./showcases { created, give_name, on_screen }
import ./wall { public_quotes, published }

// What a visitor can read in a showcase.
pub fn showcased(id: Str) -> List<Text> {
  anonymous().send(Server.embed.quotes(id)).map(it => as_text(it.quote.pieces))
}

// A tab's screen, after the line for its address.
fn drawn(tab: test_tabs.BrowserTab) -> Text { tab.screen().lines()[1..].join("\n") }

test "a visitor reads a showcase in its own order, even after a new name and a restart"
    with scenarios, test_tabs {
  play(() => {
    (mo, admin) = (marketer("mo"), signed_in("admin"))
    id = created(mo, "Home")
    add_pick(mo, id, published(joined("ann"), mo, "Tidy fitters, late", "++-", "Ann"))
    add_pick(mo, id, published(joined("bo"), mo, "Really great value", "-++", "Bo"))
    wait(24h)
    add_pick(mo, id, published(joined("cy"), mo, "Lovely kitchen", "++", "Cy"))
    rearrange(mo, id, [2, 0, 1])
    give_name(mo, id, "Front page")
    kill()
    start([])

    tab = open_tab("/embed/{id}")
    expect tab.texts(css("blockquote")) == ["Lovely kitchen", "Tidy fitters, …", "… great value"]
    expect tab.texts(css("figcaption")) == ["Cy", "Ann", "Bo"] and tab.count(css(".ellipsis")) == 2
    expect tab.texts(css(".seal"))
      == [2, 1, 1].map(day => Text("Approved by its author on Mar {day}, 2027"))
    expect tab.texts(css("a, button, input")) == ["How these quotes are made"]
    expect tab.attribute(css("a"), "href") == "/" and tab.attribute(css("a"), "target") == "_blank"
    expect not tab.received_text().contains("Front page")
    expect admin.open_tab("/embed/{id}").screen() == tab.screen()
    expect public_quotes() == ["Lovely kitchen", "[…] great value", "Tidy fitters, […]"]
  })
}

test "whatever takes a quote down takes it out, and leaves a visitor no trace of it"
    with scenarios {
  play(() => {
    (mo, names) = (marketer("mo"), ["ann", "bo", "cy", "di", "ed", "fay", "gus", "hal"])
    (id, authors) = (created(mo, "Home"), names.map(name => joined(name)))
    ids = List.filled_by(8, i => published(authors[i], mo, "By {names[i]}", "++"))
    for review_id in ids { add_pick(mo, id, review_id) }

    cut(mo, ids[0], "-+")
    accept(authors[0], ids[0])
    mo.send(Server.excerpts.retract(on_desk(mo, ids[1])))
    rewrite(authors[2], ids[2], "By cy", "C.")
    authors[3].send(Server.reviews.delete(Seen.of(own(authors[3], ids[3]))))
    for is_disabled in [true, false] {
      mo.send(Server.people.set_disabled(id_of(mo, "ed"), is_disabled))
    }

    authors[6].send(Server.answers.refuse(Seen.of(own(authors[6], ids[6])), ""))
    authors[7].send(Server.answers.withdraw(ids[7]))
    for at in [6, 7] { accept(authors[at], ids[at]) }

    plain = created(mo, "Stairs")
    add_pick(mo, plain, ids[5])
    expect showcased(id) == ["By fay"]
    sent = [id, plain].map(it => {
      (anonymous().get("/embed/{it}").body, anonymous().post_call(Server.embed.quotes(it)).body)
    })

    expect sent[0] == sent[1]
  })
}

test "an empty, deleted or unknown showcase shows nothing" with scenarios, test_tabs {
  play(() => {
    mo = marketer("mo")
    (deleted, ids) = showcase_of(joined("ann"), mo, ["A"])
    mo.send(Server.showcases.delete(on_screen(mo, deleted)))
    again = created(mo, "Home")
    add_pick(mo, again, ids[0])
    expect showcased(again) == ["A"]

    for id in [created(mo, "Empty"), deleted, "made-up", "{again}/more", "", "%ff", "/desk"] {
      expect drawn(open_tab("/embed/{id}")) == ""
    }
  })
}

test "a showcase that's on a screen catches up within a minute" with scenarios, test_tabs {
  play(() => {
    (ann, mo) = (joined("ann"), marketer("mo"))
    (id, ids) = showcase_of(ann, mo, ["A", "B"])
    tab = each(anonymous(), signed_in("ann")).open_tab("/embed/{id}")
    for review_id in ids { ann.send(Server.answers.withdraw(review_id)) }
    expect becomes_true(1m, () => drawn(tab) == "")

    // It's no different for someone whose session has ended.
    add_pick(mo, id, published(joined("bo"), mo, "C", "+"))
    mo.send(Server.people.set_disabled(id_of(mo, "ann"), true))
    wait(1m)
    expect drawn(tab) == drawn(open_tab("/embed/{id}")) and tab.texts(css("blockquote")) == ["C"]

    tab.hide()
    rearrange(mo, id, [])
    wait(1h)
    tab.show()
    expect drawn(tab) == ""
  })
}

test "a showcase that can't reach the server shows no error or old quote, and then comes back"
    with scenarios, test_tabs {
  play(() => {
    (id, _) = showcase_of(joined("ann"), marketer("mo"), ["A"])
    (tab, fault) = (open_tab("/embed/{id}"), each("offline", "down", "silent"))
    whole = drawn(tab)
    match fault {
      "offline" => tab.set_network(:offline)
      "down" => kill()
      else => tab.set_network(:lost_reply(1_000), only: "/_calls/")
    }

    for seconds in 1..=120 {
      wait(1s)
      expect drawn(tab) == "" or (drawn(tab) == whole and seconds < 60)
    }

    if fault == "down" { start([]) } else { tab.set_network(:ok) }
    expect becomes_true(1m, () => drawn(tab) == whole)
  })
}

fn who_may_frame(client: TestClient, path: Str) -> Text {
  policy = client.get(path).header("content-security-policy")
  (policy.cut_text("frame-ancestors ").1 else "").cut(',').0
}

test "another site may frame a showcase, and no other screen" with scenarios {
  play(() => {
    mo = marketer("mo")
    (id, ids) = showcase_of(joined("ann"), mo, ["A"])
    client = each(anonymous(), copy mo)
    expect who_may_frame(client, "/embed/{id}") == "'self' *"
    for path in [
      "/", "/desk", "/desk/{ids[0]}", "/reviews/{ids[0]}", "/showcases", "/showcases/{id}",
      "/sign-in", "/embedded", "/desk?/embed/{id}", "/desk/embed/{id}",
    ] {
      expect who_may_frame(client, path) == "'self'"
    }
  })
}

test "staff get a preview, and a snippet that has no quote or name in it"
    with scenarios, test_tabs {
  play(() => {
    (ann, mo) = (joined("ann"), marketer("mo"))
    (id, ids) = showcase_of(ann, mo, ["Lovely", "Tidy"])
    tab = mo.open_tab("/showcases/{id}")
    expect tab.texts(css(".frame figure")) == open_tab("/embed/{id}").texts(css("figure"))
    ann.send(Server.answers.withdraw(ids[0]))
    wait(2s)
    expect tab.texts(css(".frame blockquote")) == ["Tidy"]

    tab.click("Copy code")
    style = "width: 100%; height: 480px; border: 0; color-scheme: light"
    expect tab.copied()
      == "<iframe src=\"https://page.test/embed/{id}\" title=\"Testimonials\" style=\"{style}\"></iframe>"
  })
}
