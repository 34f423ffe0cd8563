import json
import test_tabs { css, open_tab }
import server/scenarios { TestClient, anonymous }
import ../share/helpers { blank_runs }
import ../share/words { words_of }
import ./excerpts
import ./firm
import ./helpers/reviewing { cut, own, written }
import ./helpers/users { join_by_form, joined, marketer, signed_in }
import ./main { play }
import ./people

test "a visitor who wants to write joins, and lands on the form" with scenarios, test_tabs {
  play(() => {
    tab = open_tab("/")
    tab.click("Write a review")
    join_by_form(tab, "ann")
    expect tab.is_visible("Send privately")
    tab.click("My reviews")
    expect tab.is_visible("You haven't written a review yet.")
  })
}

test "a customer sees their own reviews, newest first" with scenarios, test_tabs {
  play(() => {
    (ann, bo) = (joined("ann"), joined("bo"))
    _ = (written(ann, "Quick work."), written(bo, "Slow work."))
    tab = ann.open_tab("/reviews")
    tab.click("Write a review")
    tab.type("Your review", "Tidy, too.")
    expect tab.is_visible("10 of 2,000 characters") and tab.value("Sign it as") == "ann"
    tab.click("Send privately")
    expect tab.texts(css("blockquote, figcaption")) == ["Tidy, too.", "ann"]
    tab.click("My reviews")
    expect tab.texts(css("li p")) == ["Tidy, too.", "Quick work."]
  })
}

test "neither a visitor nor the firm's staff can write a review" with scenarios {
  play(() => {
    expect written(anonymous(), "Superb.") fails e and e.kind is :signed_out
    expect written(signed_in("admin"), "Superb.") fails e
      and e.message == "The firm's own staff can't review it."
  })
}

test "a form isn't shown to someone who couldn't send it" with scenarios, test_tabs {
  play(() => {
    expect open_tab("/account").is_visible("Create an account")
    expect signed_in("admin").open_tab("/write").is_visible("The firm's own staff can't review it.")
  })
}

test "a customer has at most 20 reviews" with scenarios, test_tabs {
  play(() => {
    ann = joined("ann")
    for number in 1..=19 { _ = written(ann, "Visit {number}") }
    tab = ann.open_tab("/write")
    tab.type("Your review", "Visit 20")
    tab.click("Send privately")
    expect tab.texts(css("blockquote")) == ["Visit 20"]
    expect written(ann, "One more") fails e and e.message.starts_with("You have 20 reviews")
    _ = written(joined("bo"), "My first")
  })
}

test "a review that's blank or too long is explained, and stays in the form"
    with scenarios, test_tabs {
  play(() => {
    tab = joined("ann").open_tab("/write")
    for text in [Text(" \u{a0} "), "é".repeat(2_001)] {
      tab.type("Your review", text)
      tab.click("Send privately")
      expect tab.is_visible("Write a review of up to 2,000 characters.")
        and tab.value("Your review") == text
    }
  })
}

test "a customer edits a review, and then deletes it" with scenarios, test_tabs {
  play(() => {
    ann = joined("ann")
    tab = ann.open_tab("/reviews/{written(ann, "Quick work.")}")
    tab.click("Edit")
    tab.type("Your review", "Hasty work.")
    tab.click("Save")
    expect tab.texts(css("blockquote")) == ["Hasty work."]
    expect tab.texts(css(".history p")) == ["You edited the review", "You wrote the review"]

    tab.click("Delete")
    tab.click("Delete it")
    expect tab.address() == "/reviews" and ann.send(Server.reviews.mine()).is_empty()
  })
}

test "the time of each step can be read without a mouse" with scenarios, test_tabs {
  play(() => {
    ann = joined("ann")
    tab = ann.open_tab("/reviews/{written(ann, "Quick work.")}")
    expect tab.has_text(css(".history li"), "Mar 1, 2027, 9:00")
  })
}

test "nobody else can open, edit or delete a review as their own" with scenarios {
  play(() => {
    ann = joined("ann")
    seen = own(ann, written(ann, "Slow work."))
    change = Edit.of(seen.wording, Wording { text: "Superb.", signature: "Ann B." })
    for other in [joined("bo"), signed_in("admin")] {
      expect own(other, seen.id) fails e and e.kind is :not_found
      expect other.send(Server.reviews.reword(seen.id, change)) fails e and e.kind is :not_found
      expect other.send(Server.reviews.delete(Seen.of(seen))) fails e and e.kind is :not_found
    }
  })
}

// ## Text that can't be seen

test "an invisible review or signature is refused as an empty one is" with scenarios, test_tabs {
  play(() => {
    ann = joined("ann")
    tab = ann.open_tab(each("/write", "/reviews/{written(ann, "👍")}/edit"))
    for (text, signature, field, message) in [
      ("\u{200b} \u{2060}", "Ann", "Your review", "Write a review of up to 2,000 characters."),
      ("Good.", "\u{200b}", "Sign it as", "Sign with up to 100 characters."),
    ] {
      tab.type("Your review", text)
      tab.type("Sign it as", signature)
      tab.click(css("form .primary"))
      expect tab.is_visible(message) and tab.attribute(field, "aria-invalid") == "true"
    }
  })
}

test "an excerpt of just an invisible word is refused as an empty one is"
    with scenarios, test_tabs {
  play(() => {
    (mo, id) = (marketer("mo"), written(joined("ann"), "bad \u{200b}"))
    expect cut(mo, id, "-+") fails e and e.message == "Tick at least one word to keep."
    tab = mo.open_tab("/desk/{id}")
    tab.click("bad")
    expect tab.is_visible("Tick at least one word.") and tab.is_disabled("Send for approval")
  })
}

// Each pair picks a run of blank characters, and one from that run.
type Blanks = List<(u8, u8)> where 1 <= it.size <= 4

test "wherever text is required, blanks are refused, and one visible character is enough" (
  blanks: Blanks,
) with scenarios {
  set_time_limit(5m)
  var blank = ""
  for (run, offset) in blanks {
    (first, last) = blank_runs[Int(run) % blank_runs.size]
    blank.push_char(Char.of(first + u32(offset) % (last - first + 1)) else panic("it's in a run"))
  }

  play(() => {
    (ann, admin) = (joined("ann"), signed_in("admin"))
    for (text, status) in [(copy blank, 400), (blank + "👍", 200)] {
      good = Wording { text: "Good.", signature: "A." }
      for wording in [Wording { ..good, text: "HERE" }, Wording { ..good, signature: "HERE" }] {
        expect status_with(text, ann, Server.reviews.write(wording)) == status
        id = ann.send(Server.reviews.write(good))
        expect status_with(text, ann, Server.reviews.reword(id, Edit.of(good, wording))) == status
      }

      seen = Seen.of(own(ann, written(ann, "bad {text}")))
      all_but_first = List.filled_by(words_of(text).size + 1, at => at > 0)
      expect admin.post_call(Server.excerpts.send(seen, all_but_first, [])).status() == status

      profile = admin.send(Server.firm.profile())
      renaming = Server.firm.describe(Edit.of(profile, firm.Profile { ..profile, name: "HERE" }))
      expect status_with(text, admin, renaming) == status
      inviting = Server.people.invite("HERE", "bo@example.com", :customer)
      expect status_with(text, admin, inviting) == status
      joining = Server.account.join("HERE", "cy@example.com", "a-password", none)
      expect status_with(text, anonymous(), joining) == status
    }
  })
}

// Sends a call with this text in place of "HERE", even if the argument's type would refuse it.
fn status_with<T: Owned>(text: Text, caller: TestClient, call: calls.ExportCall<T>) -> Int {
  body = call.body.replace(`"HERE"`, json.encode(text))
  caller.post_call(calls.ExportCall { ..call, body }).status()
}
