// The line that says in which month a quote's review was written, on each screen that has it.
import calls { Seen }
import test_tabs { BrowserTab, css, open_blank_tab, open_tab }
import extra/data_table { Query }
import server/scenarios
import ./answers
import ./cautions
import ./helpers/reviewing { accept, cut, lines, own, published, rewrite, written }
import ./helpers/scenes { restart, wait_until }
import ./helpers/showcasing { add_pick, created }
import ./helpers/users { joined, marketer, signed_in }
import ./main { play }
import ./offers
import ./reviews

fn months(tab: BrowserTab) -> List<Text> { tab.texts(css(".written")) }

test "both previews, the public page and a showcase give the month, even after a restart"
    with scenarios, test_tabs {
  play(() => {
    wait_until("2027-03-10T15:00:00Z")
    id = written(joined("ann"), "Tidy fitters, mostly", "Ann")
    offered: List<Text> = ["Tidy fitters, …", "Ann", "Written in March 2027"]

    wait_until("2027-05-02T10:00:00Z")
    mo = marketer("mo")
    desk = mo.open_tab("/desk/{id}")
    desk.click("mostly")
    expect lines(desk, ".preview figure") == offered
    desk.click("Send for approval")
    desk.close()

    wait_until("2027-05-03T12:00:00Z")
    comparison = signed_in("ann").open_tab("/reviews/{id}")
    expect lines(comparison, ".offered") == offered
    comparison.click("Approve this excerpt")
    showcase = created(mo, "Home")
    add_pick(mo, showcase, id)
    if each(false, true) { restart() }

    approved = offered + ["Approved by its author on May 3, 2027"]
    expect lines(open_tab("/"), ".wall") == approved
    expect lines(mo.open_tab("/showcases/{showcase}"), ".frame") == approved
    expect lines(open_tab("/embed/{showcase}"), ".showcase") == approved
  })
}

test "every reader sees the same month, wherever they are" with scenarios, test_tabs {
  set_time_limit(5m)
  play(() => {
    wait_until("2027-12-31T23:00:00Z")
    (bo, cy, mo) = (joined("bo"), joined("cy"), marketer("mo"))
    wait_until("2027-12-31T23:59:00Z")
    bos = written(bo, "Great value", "Bo")
    wait_until("2028-01-01T00:01:00Z")
    cys = written(cy, "Lovely kitchen", "Cy")

    wait_until("2028-01-05T12:00:00Z")
    for (author, id) in [(cy, cys), (bo, bos)] {
      cut(mo, id, "++")
      accept(author, id)
    }

    // The marketer's page works the month out for itself, so their browser is tried too.
    mo.open_tab("/", browser: "office").close()
    (visitor, desk) = (open_blank_tab(), open_blank_tab("office"))
    (zone, language) = each(("Pacific/Auckland", "en-NZ"), ("America/Los_Angeles", "es-US"))
    for tab in [visitor, desk] {
      tab.set_time_zone(zone)
      tab.set_language(language)
      tab.visit("/")
    }

    expected: List<Text> = ["Written in December 2027", "Written in January 2028"]
    expect visitor.texts(css("figcaption")) == ["Bo", "Cy"] and months(visitor) == expected
    for at, id in [bos, cys] {
      desk.visit("/desk/{id}")
      expect months(desk) == [expected[at]]
    }
  })
}

test "editing a review doesn't move its month, but deleting it and writing it again does"
    with scenarios, test_tabs {
  play(() => {
    wait_until("2027-03-10T15:00:00Z")
    id = published(joined("ann"), marketer("mo"), "Tidy fitters, mostly", "++-")

    wait_until("2027-06-20T10:00:00Z")
    (ann, mo) = (signed_in("ann"), signed_in("mo"))

    // This many edits push the writing out of the history.
    for number in 1..=30 { rewrite(ann, id, "Very tidy fitters", "Ann {number}") }
    expect months(open_tab("/")).is_empty()
    cut(mo, id, "-++")
    accept(ann, id)
    expect months(open_tab("/")) == ["Written in March 2027"]

    wait_until("2027-07-02T10:00:00Z")
    ann.send(Server.reviews.delete(Seen.of(own(ann, id))))
    _ = published(ann, mo, "Very tidy fitters", "-++", "Ann 30")
    expect months(open_tab("/")) == ["Written in July 2027"]
  })
}

test "the month isn't sorted by, searched, counted or warned of" with scenarios, test_tabs {
  play(() => {
    anns = written(joined("ann"), "Tidy fitters, mostly", "Ann")
    wait_until("2027-04-10T10:00:00Z")
    cys = written(joined("cy"), "Lovely kitchen", "Cy")

    wait_until("2027-05-20T10:00:00Z")
    mo = marketer("mo")
    for word in ["written", "march"] { mo.send(Server.cautions.add(word)) }
    for (name, id, pattern) in [("cy", cys, "++"), ("ann", anns, "++-")] {
      cut(mo, id, pattern)
      accept(signed_in(name), id)
    }

    wall = open_tab("/")
    expect wall.texts(css("blockquote")) == ["Tidy fitters, …", "Lovely kitchen"]
    expect months(wall) == ["Written in March 2027", "Written in April 2027"]
    for (search, total) in [("March", 0), ("written", 0), ("2027", 0), ("tidy", 1)] {
      expect mo.send(Server.offers.search(Query { search })).total == total
    }

    desk = mo.open_tab("/desk/{anns}")
    expect desk.is_visible("2 of 3 words kept") and desk.count(css(".alert")) == 0
  })
}

test "the month fits beside a Hebrew quote at 320 pixels, and goes when that's withdrawn"
    with scenarios, test_tabs {
  set_time_limit(5m)
  play(() => {
    wait_until("2027-09-14T10:00:00Z")
    (dan, mo) = (joined("dan"), marketer("mo"))
    (showcase, id) =
      (created(mo, "Home"), published(dan, mo, "עבודה נקייה ומהירה, בערך", "+++-", "דן"))
    add_pick(mo, showcase, id)
    tab = open_tab(each("/", "/embed/{showcase}"))
    tab.resize(320, 640)
    expect months(tab) == ["Written in September 2027"]
    expect not tab.overflows_horizontally(css("html"))
    (signature, month) = (tab.bounding_box(css("figcaption")), tab.bounding_box(css(".written")))
    expect signature.y + signature.height <= month.y
    expect month.y + month.height <= tab.bounding_box(css(".seal")).y
    expect tab.received_text().contains("2027-09")

    dan.send(Server.answers.withdraw(id))
    later = open_tab(tab.address(), browser: "phone")
    expect months(later).is_empty()
    for gone in ["עבודה", "2027-09", "September 2027"] {
      expect not later.received_text().contains(gone)
    }
  })
}
