// How long a note, a signature and the firm's profile may be. Each "é" counts once, in two bytes.
import test_tabs { css }
import server/scenarios
import ./firm
import ./helpers/reviewing { own, review_at }
import ./helpers/users { joined, marketer, signed_in }
import ./main { play }
import ./reviews

test "a refusal's note may have 300 characters, and no more" with scenarios, test_tabs {
  play(() => {
    (ann, field) = (joined("ann"), "What would make it fair? (optional)")
    id = review_at(:waiting, ann, marketer("mo"), "Good.", "+")
    tab = ann.open_tab("/reviews/{id}")
    tab.click("Refuse")
    tab.type(field, "é".repeat(301))
    tab.click("Refuse it")
    expect tab.is_visible("Keep the note to 300 characters.") and own(ann, id).stage is :waiting
    tab.type(field, "é".repeat(300))
    tab.click("Refuse it")
    expect own(ann, id).excerpt?.answer is some(:refused(note)) and note == "é".repeat(300)
  })
}

test "a signature may have 100 characters, and no more" with scenarios, test_tabs {
  play(() => {
    ann = joined("ann")
    tab = ann.open_tab("/write")
    tab.type("Your review", "Good.")
    tab.type("Sign it as", "é".repeat(101))
    tab.click("Send privately")
    expect tab.is_visible("Sign with up to 100 characters.")
    expect ann.send(Server.reviews.mine()).is_empty()
    tab.type("Sign it as", "é".repeat(100))
    tab.click("Send privately")
    expect tab.texts(css("figcaption")) == ["é".repeat(100)]
  })
}

test "the firm's name may have 60 characters, and its introduction 300" with scenarios, test_tabs {
  (field, longest, reason) = each(
    ("Name", 60, "Enter a name of up to 60 characters."),
    ("Introduction", 300, "Keep it to 300 characters."),
  )

  play(() => {
    admin = signed_in("admin")
    (tab, first) = (admin.open_tab("/firm"), admin.send(Server.firm.profile()))
    tab.type(field, "é".repeat(longest + 1))
    tab.click("Save")
    expect tab.is_visible(reason) and admin.send(Server.firm.profile()) == first
    tab.type(field, "é".repeat(longest))
    tab.click("Save")
    saved = admin.send(Server.firm.profile())
    expect "é".repeat(longest)
      == if field == "Name" { saved.name[..] } else { saved.introduction[..] }
  })
}
