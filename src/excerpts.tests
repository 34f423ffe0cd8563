import test_tabs { css }
import server/scenarios { becomes_true }
import ../share/helpers { as_text, ticks }
import ./helpers/reviewing { cut, on_desk, own, review_at, rewrite, written }
import ./helpers/users { id_of, joined, marketer, signed_in }
import ./main { play }
import ./people

test "a customer is sent the excerpt that was ticked, until it's retracted" with scenarios {
  play(() => {
    (ann, mo) = (joined("ann"), marketer("mo"))
    id = review_at(:waiting, ann, mo, "Slow, careful and very tidy.", "-++-+")
    expect own(ann, id).quote is some(quote)
      and as_text(quote.pieces) == "[…] careful and […] tidy."
    expect own(ann, id).stage is :waiting
    mo.send(Server.excerpts.retract(on_desk(mo, id)))
    expect own(ann, id).quote is none
  })
}

test "ticks for an earlier wording are refused, even if they'd fit the new one" with scenarios {
  play(() => {
    (ann, mo) = (joined("ann"), marketer("mo"))
    id = written(ann, "Really good work.")
    seen = on_desk(mo, id)
    rewrite(ann, id, "Really poor work.")
    expect mo.send(Server.excerpts.send(seen, ticks("-++"), [])) fails e
      and e.code == "changed_elsewhere"
  })
}

test "a marketer can't replace or retract a colleague's excerpt without seeing it" with scenarios {
  play(() => {
    (mo, id) = (marketer("mo"), written(joined("ann"), "Really good work."))
    seen = on_desk(mo, id)
    cut(marketer("max"), id, "-++")
    for call in [Server.excerpts.send(seen, ticks("+++"), []), Server.excerpts.retract(seen)] {
      expect mo.send(call) fails e and e.code == "changed_elsewhere"
    }
  })
}

test "a customer can't cut their own review, even after joining the staff" with scenarios {
  play(() => {
    (ann, admin) = (joined("ann"), signed_in("admin"))
    id = written(ann, "Really good work.")
    sending = Server.excerpts.send(Seen.of(own(ann, id)), ticks("+++"), [])
    expect ann.send(sending) fails e and e.kind is :forbidden

    admin.send(Server.people.set_role(id_of(admin, "ann"), :marketer))
    expect ann.send(Server.account.me())?.is_reviewer == true
    expect not ann.send(Server.excerpts.open(id)).may_cut
    expect ann.send(sending) fails e and e.message.contains("a colleague has to cut it")
  })
}

// ## Through the page

test "a marketer ticks words and sentences, and sends just what the preview shows"
    with scenarios, test_tabs {
  play(() => {
    ann = joined("ann")
    id = written(ann, "Started late. The stairs are truly lovely. Recommended!")
    (tab, preview) = (marketer("mo").open_tab("/desk"), css(".preview blockquote"))
    tab.click("ann")
    expect tab.is_visible("8 of 8 words kept")

    tab.click("Keep sentence 1")
    tab.click("truly")
    tab.click("Recommended!")
    expect tab.texts(preview) == ["… The stairs are … lovely. …"]
    tab.click("Undo")
    expect tab.texts(preview) == ["… The stairs are … lovely. Recommended!"]
    expect tab.is_visible("5 of 8 words kept")

    tab.click("Send for approval")
    expect own(ann, id).excerpt?.ticks == ticks("--+++-++")
    expect tab.texts(css(".sent blockquote")) == tab.texts(preview)
    expect tab.is_disabled("Send for approval")

    tab.click("Retract")
    tab.click("Retract it")
    expect tab.texts(css(".history p"))
      == ["mo retracted the excerpt", "mo sent an excerpt", "The customer wrote the review"]
  })
}

test "words can be ticked by the keys, and in runs with Shift" with scenarios, test_tabs {
  play(() => {
    id = written(joined("ann"), "one two three four five six")
    (tab, preview) = (marketer("mo").open_tab("/desk/{id}"), css(".preview blockquote"))
    tab.click("Clear")
    expect tab.is_visible("Tick at least one word.") and tab.is_disabled("Send for approval")

    tab.click("four")
    tab.key_down("shift")
    tab.click("two")
    tab.key_up("shift")
    expect tab.texts(preview) == ["… two three four …"]

    tab.press("right")
    tab.press("space")
    expect tab.texts(preview) == ["… two … four …"]
  })
}

test "if the customer edits while a marketer is cutting, the ticks start over"
    with scenarios, test_tabs {
  play(() => {
    ann = joined("ann")
    id = written(ann, "Really good work.")
    tab = marketer("mo").open_tab("/desk/{id}")
    tab.click("Really")
    new_text = each("Poor.", "Good until it fell down.")
    rewrite(ann, id, new_text)
    expect becomes_true(15s, () => tab.texts(css(".preview blockquote")) == [new_text])
    tab.click("Send for approval")
    expect tab.has_text(css("body"), "has changed since") and own(ann, id).stage is :uncut
  })
}

test "a look at the caution list doesn't silently lose a marketer's ticks"
    with scenarios, test_tabs {
  play(() => {
    id = written(joined("ann"), "Really good work.")
    tab = marketer("mo").open_tab("/desk/{id}")
    tab.click("Really")
    tab.click("Caution list")  // A test's tab says no when it's asked whether to leave.
    expect tab.is_visible("2 of 3 words kept")
  })
}

type Exit = link | back | reload | sign_out
type Progress = untouched | ticked | undone | sent | sent_and_changed

test "every way off the cutting screen asks first, just if there are unsent ticks"
    with scenarios, test_tabs {
  play(() => {
    _ = written(joined("ann"), "Really good work.")
    (tab, progress) = (marketer("mo").open_tab("/desk"), each(Progress.all))
    tab.click("ann")
    if progress is not :untouched { tab.click("Really") }
    if progress is :undone { tab.click("Undo") }
    if progress is :sent | :sent_and_changed { tab.click("Send for approval") }
    if progress is :sent_and_changed { tab.click("work.") }

    (preview, exit) = (tab.texts(css(".preview blockquote")), each(Exit.all))
    match exit {
      :link => tab.click("People")
      :back => tab.back()
      :reload => tab.reload()
      :sign_out => {
        tab.click("Account menu")
        tab.click("Sign out")
      }
    }

    is_unsent = progress is :ticked | :sent_and_changed
    expect tab.browser_messages().is_empty() != is_unsent

    // A test's tab says no, except at a reload.
    if is_unsent and exit is not :reload { expect tab.texts(css(".preview blockquote")) == preview }
  })
}
