import calls { Seen }
import test_tabs { css, open_tab }
import server/scenarios { anonymous, becomes_true, wait }
import ./answers
import ./excerpts
import ./helpers/reviewing {
  accept, cut, decline, on_desk, own, public_quotes, published, review_at, rewrite, written,
}
import ./helpers/users { joined, marketer }
import ./main { play }
import ./reviews

test "visitors read just the approved excerpts, with the latest approval first"
    with scenarios, test_tabs {
  play(() => {
    (ann, bo, mo) = (joined("ann"), joined("bo"), marketer("mo"))
    oldest = written(bo, "Dear, slow, beautiful work.", "Bo, Leeds")
    cut(mo, oldest, "--++")
    _ = published(ann, mo, "Fine oak stairs, mostly.", "+-+-")
    _ = written(ann, "Uncut.")
    _ = review_at(:waiting, ann, mo, "Unanswered.", "+")
    wait(24h)
    accept(bo, oldest)

    tab = open_tab("/")
    expect tab.texts(css("blockquote")) == ["… beautiful work.", "Fine … stairs, …"]
    expect tab.texts(css("figcaption")) == ["Bo, Leeds", "Ann B."]
    expect tab.texts(css(".seal"))
      == ["Approved by its author on Mar 2, 2027", "Approved by its author on Mar 1, 2027"]
    expect tab.is_visible("2 approved quotes")
  })
}

type Takedown = withdraw | refuse | edit_text | edit_signature | delete | recut | retract

test "an excerpt comes down when its approval ends, even from a page that's open"
    with scenarios, test_tabs {
  play(() => {
    (ann, mo) = (joined("ann"), marketer("mo"))
    id = published(ann, mo, "Slow, lovely work.", "-++")
    tab = open_tab("/")
    expect tab.texts(css("blockquote")) == ["… lovely work."]

    match each(Takedown.all) {
      :withdraw => ann.send(Server.answers.withdraw(id))
      :refuse => decline(ann, id)
      :edit_text => rewrite(ann, id, "Glacial, lovely work.")
      :edit_signature => rewrite(ann, id, "Slow, lovely work.", "A.")
      :delete => ann.send(Server.reviews.delete(Seen.of(own(ann, id))))
      :recut => cut(mo, id, "-+-")
      :retract => mo.send(Server.excerpts.retract(on_desk(mo, id)))
    }

    expect public_quotes().is_empty()
    expect becomes_true(15s, () => tab.is_visible("There are no approved quotes yet."))
  })
}

test "saving no change leaves an excerpt up, but undoing an edit doesn't bring one back"
    with scenarios {
  play(() => {
    ann = joined("ann")
    id = published(ann, marketer("mo"), "Lovely.", "+")
    rewrite(ann, id, "Lovely.")
    expect public_quotes() == ["Lovely."]
    rewrite(ann, id, "Poor.")
    rewrite(ann, id, "Lovely.")
    expect public_quotes().is_empty()
  })
}

test "both sides are told before their change takes an excerpt down" with scenarios, test_tabs {
  play(() => {
    (ann, mo) = (joined("ann"), marketer("mo"))
    id = published(ann, mo, "Lovely work.", "++")
    expect ann.open_tab("/reviews/{id}/edit")
      .is_visible("Saving a change takes your excerpt off the public page.")

    tab = mo.open_tab("/desk/{id}")
    tab.click("work.")
    tab.click("Send for approval")
    tab.press("escape")
    expect public_quotes() == ["Lovely work."]
    tab.click("Send for approval")
    tab.click("Replace it")
    expect public_quotes().is_empty()
  })
}

test "the 25th quote is on a second page, and a page that doesn't exist gives the nearest"
    with scenarios, test_tabs {
  play(() => {
    (authors, mo) = ([joined("ann"), joined("bo")], marketer("mo"))
    for number in 1..=25 { _ = published(authors[number % 2], mo, "{number}", "+") }
    tab = open_tab("/")
    expect tab.texts(css("blockquote")) == List.filled_by(24, i => Text("{25 - i}"))
    tab.click("Next page")
    expect tab.texts(css("blockquote")) == ["1"] and tab.is_disabled("Next page")
    expect tab.is_visible("25 approved quotes")
    expect anonymous().send(Server.wall.page(9_000_000_000)).number == 2
    expect anonymous().send(Server.wall.page(-1)).number == 1
  })
}
