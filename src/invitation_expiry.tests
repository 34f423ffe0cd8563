// Who can join with an address that has been invited, before and after the invitation's week.
import tasks
import test_tabs { open_tab }
import server/scenarios { anonymous, becomes_true, checkpoint, day, wait }
import ./account
import ./helpers/scenes { restart }
import ./helpers/users {
  id_of, invite, join_by_form, link_works, listed, mailed_code, post_join, signed_in, try_to_join,
}
import ./main { play }
import ./people
import ./reset
import ./roles { Role }

test "someone whose invitation has expired joins as a customer" with scenarios, test_tabs {
  play(() => {
    admin = signed_in("admin")
    link_code = invite(admin, "bo", :marketer, called: "Robert")
    wait(day * 6, jumps: 10)
    expect try_to_join("bo").text_at("code") == "invited"
    wait(day * 2, jumps: 10)
    tab = open_tab("/sign-in")
    join_by_form(tab, "bo")
    expect tab.address() == "/reviews" and not link_works(link_code)
    expect listed(admin, "bo") is some(bo) and bo.name == "bo" and bo.role is :customer
    expect becomes_true(1m, () => scenarios.stored_rows("invited_at").is_empty())
    expect scenarios.stored_rows("names").size == 2
  })
}

// After each of these, 60 hours pass. So an invitation expires before the third one after it.
type Happening = invite(Role) | ask_for_link | guess_a_code | disable | enable | restart | idle
type Happenings = List<Happening> where 2 <= it.size <= 6

test "an address can join, as a customer, just if it has no valid invitation and isn't disabled" (
  role: Role,
  happenings: Happenings,
  is_capitalized: Bool,
) with scenarios {
  set_time_limit(5m)
  play(() => {
    admin = signed_in("admin")
    var link_codes = List<Text>(), age = 0s, is_disabled = false
    for happening in [Happening.invite(role)] + happenings {
      match happening {
        :invite(offered) if not is_disabled => {
          link_codes.push(invite(admin, "bo", offered, called: "Robert"))
          age = 0s
        }
        :ask_for_link => anonymous().send(Server.reset.send_link("bo@example.com"))
        :guess_a_code => {
          expect post_join("bo", "k7qm-2x9d-ht4b").contains("That code is wrong")
        }
        :disable | :enable => {
          is_disabled = happening is :disable
          admin.send(Server.people.set_disabled(id_of(admin, "bo"), is_disabled))
        }
        :restart => { restart() }
        :invite(_) | :idle => {}
      }

      wait(60h, jumps: 2)
      age += 60h
    }

    (name, invitee) = (if is_capitalized { "Bo" } else { "bo" }, listed(admin, "bo"))
    may_join = age > day * 7 and not is_disabled
    expect invitee is not none and (try_to_join(name).status() == 200) == may_join
    if not may_join {
      expect listed(admin, "bo") == invitee
      return
    }

    for code in link_codes { expect not link_works(code) }
    expect listed(admin, "bo") is some(bo) and bo.name == name and bo.role is :customer
    expect signed_in("bo").send(Server.account.me())?.is_staff == false
  })
}

test "either an invitation's link works or joining does, on each side of its last minute"
    with scenarios {
  play(() => {
    admin = signed_in("admin")
    _ = invite(admin, "bo", :admin, called: "Robert")
    wait(day * 3, jumps: 2)
    (link_code, is_expired) = (invite(admin, "bo", :admin, called: "Robert"), each(true, false))
    wait(day * 7 + if is_expired { 1m } else { -1m }, jumps: 2)
    expect (try_to_join("bo").status() == 200) == is_expired
    expect link_works(link_code) != is_expired
    expect signed_in("bo").send(Server.account.me())?.is_staff == not is_expired

    // Its account isn't an invitation any more, so it never expires.
    wait(day * 8, jumps: 2)
    expect try_to_join("bo").text_at("code") == "taken"
  })
}

test "of joining twice and a new invitation at the same moment, just one is saved" with scenarios {
  play(() => {
    admin = signed_in("admin")
    _ = invite(admin, "bo", :admin, called: "Robert")
    scenarios.move_clock(day * 8)
    since = checkpoint()
    _ = post_join("bo", none)
    joining = Server.account.join("bo", "bo@example.com", "a-password", mailed_code("bo", since))
    racing = [
      anonymous().new_call(joining),
      anonymous().new_call(joining),
      admin.new_call(Server.people.invite("Robert", "bo@example.com", :admin)),
    ]
    simulate(only: [], () => {
      saved = tasks.map_index(racing.size, i => racing[i].send().status() == 200)
      expect saved.count(is_saved => is_saved) == 1
      (name, role): (Str, Role) = if saved[2] { ("Robert", :admin) } else { ("bo", :customer) }
      expect listed(admin, "bo") is some(bo) and bo.name == name and bo.role == role
    })
  })
}
