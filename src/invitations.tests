// What becomes of an invitation when it's deleted, or an admin is disabled or demoted. Jo is
// `signed_in("admin")`. Expiry is in invitation_expiry.tests.
import tasks
import test_tabs
import server/scenarios { TestClient, anonymous, checkpoint, wait }
import ./account
import ./helpers/scenes { restart }
import ./helpers/users {
  bring_down, id_of, invite, invited, joined, link_works, listed, mailed_code, marketer, signed_in,
  try_to_join,
}
import ./main { play }
import ./people
import ./reset
import ./roles { Role }

// Asks at "Forgot your password?", and returns the code if one is mailed.
fn new_link(name: Str) -> Text? {
  wait(11m)
  since = checkpoint()
  anonymous().send(Server.reset.send_link("{name}@example.com"))
  wait(1m)
  if since.outgoing_calls("MAIL").is_empty() { none } else { mailed_code(name, since) }
}

fn restore(jo: TestClient, id: Str) {
  jo.send(Server.people.set_disabled(id, false))
  jo.send(Server.people.set_role(id, :admin))
}

test "a marketer can delete a customer's invitation, but not one to the staff, nor an account"
    with scenarios, test_tabs {
  play(() => {
    (mo, _) = (marketer("mo"), joined("ann"))
    (cy, di) = (invite(mo, "cy", :customer), invite(signed_in("admin"), "di", :marketer))
    tab = mo.open_tab("/people")
    tab.click("Change cy@example.com")
    tab.click("Delete the invitation")
    expect not tab.is_visible("cy@example.com") and not link_works(cy)
    expect try_to_join("cy").status() == 200 and listed(mo, "cy")?.role == :customer

    expect tab.is_visible("di@example.com") and not tab.is_visible("Change di@example.com")
    expect mo.send(Server.people.withdraw(id_of(mo, "di"))) fails e and e.kind is :forbidden
    expect mo.send(Server.people.withdraw(id_of(mo, "ann"))) fails e and e.code == "in_use"
    expect link_works(di) and listed(mo, "ann") is not none
  })
}

test "an admin's invitations to the staff end with their own role, for good" with scenarios {
  play(() => {
    (jo, (hu, hu_id)) = (signed_in("admin"), invited("hu", :admin))
    (spare, cy) = (invite(hu, "spare", :admin), invite(hu, "cy", :customer))
    (di, mo) = (invite(hu, "di", :customer), invite(jo, "mo", :marketer))
    hu.send(Server.people.set_role(id_of(hu, "di"), :marketer))
    bring_down(jo, hu_id, each(:disabled, :demoted(:marketer)))
    if each(false, true) { restore(jo, hu_id) }

    for (name, code) in [("spare", spare), ("di", di)] {
      expect not link_works(code) and listed(jo, name) is none and new_link(name) is none
    }

    expect link_works(cy) and link_works(mo) and listed(jo, "mo")?.role == :marketer
    expect try_to_join("spare").status() == 200 and listed(jo, "spare")?.role == :customer
    expect link_works(invite(jo, "di", :marketer)) and not link_works(di)
  })
}

// ## A plain model of Bo's invitation, written from NOTES.md

type Admin = hu | al

type Step =
  | send(Admin, Role)
  | send_as_marketer
  | give(Admin, Role)
  | bring_down(Admin, is_demotion: Bool)
  | restore(Admin)
  | set_disabled(Bool)
  | restart

type Steps = List<Step> where 3 <= it.size <= 10

data Invitation {
  role: Role,
  sender: Admin?,
  role_giver: Admin? = none,
  is_disabled: Bool = false,
  has_link: Bool = true,  // Disabling Bo ends it, until he's invited again.
  has_ended: Bool = false,
}

// `fallen` has the admins who are disabled or demoted.
data Model { bo: Invitation? = none, fallen: List<Admin> = [] }

// Returns none if the step has to be refused.
fn Model.after(self, step: Step) -> Model? {
  var next = copy self
  match step {
    :send(_, _) | :send_as_marketer if @bo?.is_disabled == true => return none
    :send_as_marketer if (@bo?.role else :customer) is not :customer => return none
    :send(admin, role) => next.bo = Invitation { role, sender: admin }
    :send_as_marketer => next.bo = Invitation { role: :customer, sender: none }
    :give(admin, role) => {
      bo = try @bo
      if role == bo.role { return self }
      is_orphan = bo.has_ended or @fallen.any(it => it == bo.sender)
      if role is not :customer and is_orphan { return none }
      next.bo = Invitation { ..bo, role, role_giver: admin }
    }
    :bring_down(admin, _) => {
      next.fallen.push(admin)
      if @bo is some(bo) and bo.role is not :customer and [bo.sender, bo.role_giver].has(admin) {
        next.bo = if bo.is_disabled {
          Invitation { ..bo, role: :customer, has_ended: true }
        } else {
          none
        }
      }
    }
    :restore(admin) => next.fallen.retain(it => it != admin)
    :set_disabled(is_disabled) => {
      bo = try @bo
      next.bo = if bo.has_ended and not is_disabled {
        none
      } else {
        Invitation { ..bo, is_disabled, has_link: bo.has_link and not is_disabled }
      }
    }
    :restart => {}
  }

  next
}

test "an invitation makes someone staff just while the admins behind it have all stayed admins" (
  first: (Admin, Role),
  steps: Steps,
) with scenarios {
  set_time_limit(5m)
  play(() => {
    (jo, (mo, _)) = (signed_in("admin"), invited("mo", :marketer))
    var admins = Admin.all.map(admin => invited(admin.name, :admin))
    var model = Model {}, codes = List<Text>()
    for step in [Step.send(first.0, first.1)] + steps {
      if step is :send(admin, _) | :give(admin, _) and model.fallen.has(admin) { continue }
      (since, bo_id) = (checkpoint(), if model.bo is none { "nobody" } else { id_of(jo, "bo") })
      status = match step {
        :send(admin, role) => admins[Int(admin)].0.post_call(
          Server.people.invite("Bo", "bo@example.com", role)
        ).status()
        :send_as_marketer =>
          mo.post_call(Server.people.invite("Bo", "bo@example.com", :customer)).status()
        :give(admin, role) =>
          admins[Int(admin)].0.post_call(Server.people.set_role(bo_id, role)).status()
        :set_disabled(is_on) => jo.post_call(Server.people.set_disabled(bo_id, is_on)).status()
        :bring_down(admin, is_demotion) => {
          bring_down(
            jo,
            admins[Int(admin)].1,
            if is_demotion { :demoted(:marketer) } else { :disabled },
          )
          200
        }
        :restore(admin) => {
          restore(jo, admins[Int(admin)].1)
          admins[Int(admin)].0 = signed_in(admin.name)
          200
        }
        :restart => {
          restart()
          200
        }
      }

      next = model.after(step)
      expect status < 500 and (status == 200) == (next is not none)
      if status == 200 and step is :send(_, _) | :send_as_marketer {
        codes.push(mailed_code("bo", since))
      }

      model = next else model
      expect listed(jo, "bo")?.role == model.bo?.role
    }

    // Bo tries every way in.
    is_in = codes.any(code => link_works(code)) or new_link("bo").map(it => link_works(it)) == true
    expect is_in == (model.bo?.has_link == true)
    if not is_in {
      expect (try_to_join("bo").status() == 200) == (model.bo is none)
    }

    expect listed(jo, "bo")?.role == (model.bo?.role else :customer)
  })
}

test "a disabled invitee stays out once the invitation has ended, and enabling frees the address"
    with scenarios {
  play(() => {
    (jo, (hu, hu_id)) = (signed_in("admin"), invited("hu", :admin))
    code = invite(hu, "bo", :admin)
    jo.send(Server.people.set_disabled(id_of(jo, "bo"), true))
    bring_down(jo, hu_id, :disabled)
    restore(jo, hu_id)
    expect try_to_join("bo").status() != 200 and new_link("bo") is none
    expect jo.send(Server.people.set_role(id_of(jo, "bo"), :admin)) fails e and e.kind is :invalid

    jo.send(Server.people.set_disabled(id_of(jo, "bo"), false))
    expect listed(jo, "bo") is none and not link_works(code) and new_link("bo") is none
    expect try_to_join("bo").status() == 200 and listed(jo, "bo")?.role == :customer
  })
}

test "an invitation goes by who last sent it, and by who gave it its role" with scenarios {
  play(() => {
    (jo, (hu, hu_id)) = (signed_in("admin"), invited("hu", :admin))
    for name in ["resent", "lowered"] { _ = invite(hu, name, :admin) }
    (resent, cy) = (invite(jo, "resent", :admin), invite(hu, "cy", :customer))
    _ = invite(jo, "raised", :customer)
    hu.send(Server.people.set_role(id_of(jo, "raised"), :marketer))
    jo.send(Server.people.set_role(id_of(jo, "lowered"), :marketer))
    expect link_works(invite(hu, "accepted", :admin))

    bring_down(jo, hu_id, each(:disabled, :demoted(:customer)))
    expect listed(jo, "raised") is none and listed(jo, "lowered") is none
    expect link_works(resent) and signed_in("accepted").send(Server.account.me())?.is_admin == true
    expect jo.send(Server.people.set_role(id_of(jo, "cy"), :marketer)) fails e
      and e.message.contains("send a new invitation")
    expect link_works(cy) and listed(jo, "cy")?.role == :customer
  })
}

test "no invitation slips past an admin's fall by being sent or accepted at that moment"
    with scenarios {
  set_time_limit(5m)
  play(() => {
    (jo, (hu, hu_id)) = (signed_in("admin"), invited("hu", :admin))
    (code, _) = (invite(hu, "bo", :admin), invite(jo, "cy", :customer))
    racing = [
      each(
        jo.new_call(Server.people.set_disabled(hu_id, true)),
        jo.new_call(Server.people.set_role(hu_id, :marketer)),
      ),
      anonymous().new_call(Server.reset.set_password(code, "a-password")),
      hu.new_call(Server.people.invite("Di", "di@example.com", :admin)),
      hu.new_call(Server.people.set_role(id_of(jo, "cy"), :admin)),
    ]
    simulate(only: [], () => {
      saved = tasks.map_index(racing.size, i => racing[i].send().status() == 200)
      expect saved[0] and listed(jo, "bo")?.role == if saved[1] { some(Role.admin) } else { none }
      expect jo.send(Server.people.list()).all(it => not it.is_invited or it.role is :customer)
    })
  })
}
