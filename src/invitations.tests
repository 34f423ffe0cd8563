// What becomes of an invitation when an admin is disabled or demoted. Jo is `signed_in("admin")`.
import server/scenarios { TestClient, anonymous, checkpoint, wait }
import ./account { mailed_code, signed_in, try_to_join }
import ./main { play }
import ./people { id_of, invited }
import ./reset
import ./roles { Role }

// Returns the code in their link.
fn invite(staff: TestClient, name: Str, role: Role) -> Text {
  since = checkpoint()
  staff.send(Server.people.invite(name, "{name}@example.com", role))
  mailed_code(name, since)
}

pub fn link_works(code: Str) -> Bool {
  anonymous().send(Server.reset.set_password(code, "a-password")) catch e {
    expect e.code == "bad-link"
    return false
  }

  true
}

// Asks at "Forgot your password?", and returns the code if one is mailed.
fn new_link(name: Str) -> Text? {
  wait(11m)
  since = checkpoint()
  anonymous().send(Server.reset.send_link("{name}@example.com"))
  wait(1m)
  if since.outgoing_calls("MAIL").is_empty() { none } else { mailed_code(name, since) }
}

// Returns none if People doesn't list them.
pub fn listed_role(staff: TestClient, name: Str) -> Role? {
  staff.send(Server.people.list()).first_where(it => it.email == "{name}@example.com")?.role
}

pub type Fall = disabled | demoted(Role)

pub fn bring_down(jo: TestClient, id: Str, fall: Fall) {
  match fall {
    :disabled => jo.send(Server.people.set_disabled(id, true))
    :demoted(role) => jo.send(Server.people.set_role(id, role))
  }
}

fn restore(jo: TestClient, id: Str) {
  jo.send(Server.people.set_disabled(id, false))
  jo.send(Server.people.set_role(id, :admin))
}

test "an admin's invitations to the staff end with their own role, for good" with scenarios {
  play(() => {
    (jo, (hu, hu_id)) = (signed_in("admin"), invited("hu", :admin))
    (spare, cy) = (invite(hu, "spare", :admin), invite(hu, "cy", :customer))
    (di, mo) = (invite(hu, "di", :customer), invite(jo, "mo", :marketer))
    hu.send(Server.people.set_role(id_of(hu, "di"), :marketer))
    bring_down(jo, hu_id, each(:disabled, :demoted(:marketer)))
    if each(false, true) { restore(jo, hu_id) }

    for (name, code) in [("spare", spare), ("di", di)] {
      expect not link_works(code) and listed_role(jo, name) is none and new_link(name) is none
    }

    expect link_works(cy) and link_works(mo) and listed_role(jo, "mo") == :marketer
    expect try_to_join("spare").status() == 200 and listed_role(jo, "spare") == :customer
    expect link_works(invite(jo, "di", :marketer)) and not link_works(di)
  })
}
