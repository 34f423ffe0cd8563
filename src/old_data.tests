// Starts the server on data that earlier releases saved. Each folder in test/old_data/ is named
// after the file in saved/ that has its types.
import test_tabs { css, open_tab }
import server/scenarios { anonymous, checkpoint, day, wait }
import ./helpers/reviewing { lines, public_quotes }
import ./helpers/scenes { restart, wait_until }
import ./helpers/showcasing { add_pick, created, showcased }
import ./helpers/users { bring_down, id_of, invited, link_works, listed, signed_in, try_to_join }
import ./main { play_with }
import ./people
import ./reviews
import ./roles { Role }
import ./showcases
import ./wall

fn play_on(saved: [(Str, [u8])], scene: fn()) {
  paths = saved.map(((name, _)) => Text("data/{name}"))
  play_with(List.filled_by(saved.size, i => (paths[i][..], saved[i].1)), scene)
}

// Every scene uses the same idempotency keys, so this waits for the saved ones to expire.
fn play_two_days_after(saved: [(Str, [u8])], scene: fn()) {
  play_on(saved, () => {
    wait(day * 2, jumps: 2)
    scene()
  })
}

// ## From before showcases, and before blank text was refused

// A scene saved this in its first minute. Ann has three public quotes, in which the signature, the
// review and the excerpt are each just U+200B. The admin has invited bo@example.com as a marketer
// called Robert.
const before_showcases = embed "../test/old_data/0002/"

test "blank quotes that were saved earlier load, and can be withdrawn, rewritten or deleted"
    with scenarios, test_tabs {
  play_on(before_showcases, () => {
    (ann, ending) = (signed_in("ann"), each("Withdraw my approval", "Edit", "Delete"))
    expect public_quotes() == ["[…] \u{200b}", "\u{200b}", "Good."]
    for review in ann.send(Server.reviews.mine()) {
      tab = ann.open_tab("/reviews/{review.id}")
      expect not tab.is_checked("Don't ask again")
      tab.click(ending)
      if ending == "Delete" { tab.click("Delete it") }
      if ending == "Edit" {
        tab.type("Your review", "Fine.")
        tab.type("Sign it as", "Ann")
        tab.click("Save")
      }
    }

    expect public_quotes().is_empty()
  })
}

test "an invitation that was sent earlier frees its address after its own week" with scenarios {
  play_on(before_showcases, () => {
    wait(day * 7 - 2m, jumps: 2)
    expect try_to_join("bo").text_at("code") == "invited"
    wait(4m)
    expect try_to_join("bo").status() == 200
    expect listed(signed_in("admin"), "bo") is some(bo) and bo.name == "bo" and bo.role is :customer
  })
}

test "earlier data has no showcases, and its public quotes can be picked" with scenarios {
  play_two_days_after(before_showcases, () => {
    admin = signed_in("admin")
    expect admin.send(Server.showcases.list()).is_empty()
    id = created(admin, "Home")
    for review in signed_in("ann").send(Server.reviews.mine()) { add_pick(admin, id, review.id) }
    expect showcased(id) == ["[…] \u{200b}", "\u{200b}", "Good."]
  })
}

test "quotes that were approved earlier don't say when they were written"
    with scenarios, test_tabs {
  play_on(before_showcases, () => {
    wait_until("2029-05-01T09:00:00Z")
    tab = open_tab("/")
    expect tab.count(css(".excerpt")) == 3 and tab.count(css(".written")) == 0
  })
}

// ## From before an approval recorded its month, and an invitation its admins

// A scene saved this in its first minute. Ann's "Tidy fitters, …" is public and in a showcase, and
// Bo's "Great value" is waiting. Hu, a second admin, has invited spare@example.com as an admin, di
// as a marketer and cy as a customer.
const before_approved_months = embed "../test/old_data/0004/"

test "a quote that was approved earlier has no month until it's approved again"
    with scenarios, test_tabs {
  play_two_days_after(before_approved_months, () => {
    since = checkpoint()
    wait_until("2027-05-03T12:00:00Z")
    (ann, admin) = (signed_in("ann"), signed_in("admin"))
    id = copy ann.send(Server.reviews.mine())[0].id
    showcase = copy admin.send(Server.showcases.list())[0].id
    comparison = ann.open_tab("/reviews/{id}")
    if each(false, true) { comparison.click("Don't ask again") }
    if each(false, true) { restart() }

    quote: List<Text> = ["Tidy fitters, …", "Ann"]
    approved = quote + ["Approved by its author on Mar 1, 2027"]
    (wall, framed) = (open_tab("/"), open_tab("/embed/{showcase}"))
    expect lines(wall, ".wall") == approved and lines(framed, ".showcase") == approved
    expect wall.received_text().contains("Tidy")
      and not wall.received_text().contains("\"2027-03\"")
    expect lines(admin.open_tab("/showcases/{showcase}"), ".frame") == approved
    comparison.reload()
    expect lines(comparison, ".offered") == quote

    // The marketer's preview has no month while it's of that very excerpt.
    desk = admin.open_tab("/desk/{id}")
    expect lines(desk, ".preview figure") == quote
    desk.click("Tidy")
    expect lines(desk, ".preview figure") == ["… fitters, …", "Ann", "Written in March 2027"]

    comparison.click("Withdraw my approval")
    expect lines(comparison, ".offered") == quote + ["Written in March 2027"]
    comparison.click("Approve this excerpt")
    comparison.click("Publish it")
    expect lines(open_tab("/"), ".wall")
      == quote + ["Written in March 2027", "Approved by its author on May 3, 2027"]
    expect showcased(showcase).is_empty() and since.outgoing_calls("MAIL").is_empty()
  })
}

test "an excerpt that was waiting earlier is previewed with its month, and has it once approved"
    with scenarios, test_tabs {
  play_two_days_after(before_approved_months, () => {
    tab = signed_in("bo").open_tab("/reviews")
    tab.click("Compare and answer")
    expect lines(tab, ".offered") == ["Great value", "Bo", "Written in March 2027"]
    tab.click("Approve this excerpt")
    expect lines(open_tab("/"), ".wall")[..3] == ["Great value", "Bo", "Written in March 2027"]
  })
}

// A release that adds to a quote fails this, unless it leaves alone those that are already
// approved.
test "visitors are sent nothing of an earlier approval that its author wasn't shown"
    with scenarios {
  play_two_days_after(before_approved_months, () => {
    expect anonymous().post_call(Server.wall.page(1)).json_at("testimonials.0.quote")
      == `{"pieces":[{"word":"Tidy"},{"word":"fitters,"},"ellipsis"],"direction":"ltr","turns":[],`
        + `"signature":"Ann"}`
  })
}

test "an earlier invitation to the staff ends when any admin is disabled or demoted"
    with scenarios {
  play_two_days_after(before_approved_months, () => {
    (jo, role) = (signed_in("admin"), each(Role.admin, :marketer))
    jo.send(Server.people.set_role(id_of(jo, "di"), each(:marketer, :admin)))
    bring_down(jo, invited("al", role).1, each(:disabled, :demoted(:customer)))
    stands = role is :marketer
    for name in ["spare", "di"] { expect (listed(jo, name) is not none) == stands }
    expect link_works("3af0a1210f94e3d4488e8e1c83d1928n") == stands  // spare's
    expect link_works("d9fe38c8b19ae1fcd9ddacb5e199c33n")            // cy's
  })
}

// This has the same three invitations, with other links. Then di and Hu were disabled.
const with_hu_disabled = embed "../test/old_data/0004_disabled/"

test "an earlier invitation to the staff ends at the start if an admin was already disabled"
    with scenarios {
  play_on(with_hu_disabled, () => {
    expect not link_works("0471bd6e12419dd7e57dbf657ca59b9n")  // spare's
    wait(day * 2, jumps: 2)
    jo = signed_in("admin")
    expect listed(jo, "spare") is none and try_to_join("di").status() != 200
    for name in ["hu", "di"] { jo.send(Server.people.set_disabled(id_of(jo, name), false)) }
    expect listed(jo, "di") is none
    expect link_works("69dcedef9b07f79fbbeabb08e7165f8n")  // cy's
  })
}
