// Starts the server on data that an earlier release saved.
import test_tabs { css, open_tab }
import server/scenarios { day, wait }
import ./account { listed_as, signed_in, try_to_join }
import ./embed { showcased }
import ./main { play_with, wait_until }
import ./picks { add_pick }
import ./reviews
import ./showcases { created }
import ./wall { public_quotes }

// A scene saved these files with the types of saved/0002, in its first minute. Ann has three public
// quotes, in which the signature, the review and the excerpt are each just U+200B. The admin has
// invited bo@example.com as a marketer called Robert.
const old_state: [u8] = embed "../test/old_data/state.0"
const old_spare: [u8] = embed "../test/old_data/state.1"

fn play_on_old_data(scene: fn()) {
  play_with([("data/state.0", old_state), ("data/state.1", old_spare)], scene)
}

test "blank quotes that were saved earlier load, and can be withdrawn, rewritten or deleted"
    with scenarios, test_tabs {
  play_on_old_data(() => {
    (ann, ending) = (signed_in("ann"), each("Withdraw my approval", "Edit", "Delete"))
    expect public_quotes() == ["[…] \u{200b}", "\u{200b}", "Good."]
    for review in ann.send(Server.reviews.mine()) {
      tab = ann.open_tab("/reviews/{review.id}")
      expect not tab.is_checked("Don't ask again")
      tab.click(ending)
      if ending == "Delete" { tab.click("Delete it") }
      if ending == "Edit" {
        tab.type("Your review", "Fine.")
        tab.type("Sign it as", "Ann")
        tab.click("Save")
      }
    }

    expect public_quotes().is_empty()
  })
}

test "an invitation that was sent earlier frees its address after its own week" with scenarios {
  play_on_old_data(() => {
    wait(day * 7 - 2m, jumps: 2)
    expect try_to_join("bo").text_at("code") == "invited"
    wait(4m)
    expect try_to_join("bo").status() == 200 and listed_as() == [("bo", :customer)]
  })
}

test "earlier data has no showcases, and its public quotes can be picked" with scenarios {
  play_on_old_data(() => {
    // Every scene uses the same idempotency keys, so this waits for the saved ones to expire.
    wait(day * 2, jumps: 2)
    admin = signed_in("admin")
    expect admin.send(Server.showcases.list()).is_empty()
    id = created(admin, "Home")
    for review in signed_in("ann").send(Server.reviews.mine()) { add_pick(admin, id, review.id) }
    expect showcased(id) == ["[…] \u{200b}", "\u{200b}", "Good."]
  })
}

test "quotes that were approved earlier say when they were written" with scenarios, test_tabs {
  play_on_old_data(() => {
    wait_until("2029-05-01T09:00:00Z")
    expect open_tab("/").texts(css(".written")) == List.filled(3, Text("Written in March 2027"))
  })
}
