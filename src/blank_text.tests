// Text that can't be seen is refused wherever empty text is.
import calls { Edit, Seen }
import json
import test_tabs { css }
import server/scenarios { TestClient, anonymous }
import ../share/helpers { blank_runs }
import ../share/words { words_of }
import ./account
import ./excerpts
import ./firm
import ./helpers/reviewing { cut, own, written }
import ./helpers/users { joined, marketer, signed_in }
import ./main { play }
import ./people
import ./review { Wording }
import ./reviews

test "an invisible review or signature is refused as an empty one is" with scenarios, test_tabs {
  play(() => {
    ann = joined("ann")
    tab = ann.open_tab(each("/write", "/reviews/{written(ann, "👍")}/edit"))
    for (text, signature, field, message) in [
      ("\u{200b} \u{2060}", "Ann", "Your review", "Write a review of up to 2,000 characters."),
      ("Good.", "\u{200b}", "Sign it as", "Sign with up to 100 characters."),
    ] {
      tab.type("Your review", text)
      tab.type("Sign it as", signature)
      tab.click(css("form .primary"))
      expect tab.is_visible(message) and tab.attribute(field, "aria-invalid") == "true"
    }
  })
}

test "an excerpt of just an invisible word is refused as an empty one is"
    with scenarios, test_tabs {
  play(() => {
    (mo, id) = (marketer("mo"), written(joined("ann"), "bad \u{200b}"))
    expect cut(mo, id, "-+") fails e and e.message == "Tick at least one word to keep."
    tab = mo.open_tab("/desk/{id}")
    tab.click("bad")
    expect tab.is_visible("Tick at least one word.") and tab.is_disabled("Send for approval")
  })
}

// Each pair picks a run of blank characters, and one from that run.
type Blanks = List<(u8, u8)> where 1 <= it.size <= 4

test "wherever text is required, blanks are refused, and one visible character is enough" (
  blanks: Blanks,
) with scenarios {
  set_time_limit(5m)
  var blank = ""
  for (run, offset) in blanks {
    (first, last) = blank_runs[Int(run) % blank_runs.size]
    blank.push_char(Char.of(first + u32(offset) % (last - first + 1)) else panic("it's in a run"))
  }

  play(() => {
    (ann, admin) = (joined("ann"), signed_in("admin"))
    for (text, status) in [(copy blank, 400), (blank + "👍", 200)] {
      good = Wording { text: "Good.", signature: "A." }
      for wording in [Wording { ..good, text: "HERE" }, Wording { ..good, signature: "HERE" }] {
        expect status_with(text, ann, Server.reviews.write(wording)) == status
        id = ann.send(Server.reviews.write(good))
        expect status_with(text, ann, Server.reviews.reword(id, Edit.of(good, wording))) == status
      }

      seen = Seen.of(own(ann, written(ann, "bad {text}")))
      all_but_first = List.filled_by(words_of(text).size + 1, at => at > 0)
      expect admin.post_call(Server.excerpts.send(seen, all_but_first, [])).status() == status

      profile = admin.send(Server.firm.profile())
      renaming = Server.firm.describe(Edit.of(profile, firm.Profile { ..profile, name: "HERE" }))
      expect status_with(text, admin, renaming) == status
      inviting = Server.people.invite("HERE", "bo@example.com", :customer)
      expect status_with(text, admin, inviting) == status
      joining = Server.account.join("HERE", "cy@example.com", "a-password", none)
      expect status_with(text, anonymous(), joining) == status
    }
  })
}

// Sends a call with this text in place of "HERE", even if the argument's type would refuse it.
fn status_with<T: Owned>(text: Text, caller: TestClient, call: calls.ExportCall<T>) -> Int {
  body = call.body.replace(`"HERE"`, json.encode(text))
  caller.post_call(calls.ExportCall { ..call, body }).status()
}
