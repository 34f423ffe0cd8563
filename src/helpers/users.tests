// Where a scene gets its people. Ann's address is ann@example.com, and everyone has one password.
//
// `Server.FILE.NAME(…)` makes the call that the page would. A client's `send` sends it and returns
// the result, or fails as it would on the page. `post_call` returns the whole reply.
import test_tabs { BrowserTab }
import server/scenarios {
  Checkpoint, Reply, TestClient, anonymous, as_user, becomes_true, checkpoint, last_as_reply,
}
import ../account
import ../people { Person }
import ../reset
import ../roles { Role }

// ## Joining and signing in

pub fn joined(name: Str) -> TestClient {
  since = checkpoint()
  _ = post_join(name, none)
  as_user(name).with_login(post_join(name, mailed_code(name, since)))
}

// Takes both steps of joining, and returns the reply to the second.
pub fn try_to_join(name: Str) -> Reply {
  since = checkpoint()
  _ = post_join(name, none)
  post_join(name, mailed_code(name, since))
}

pub fn post_join(name: Str, code: Text?) -> Reply {
  anonymous().post_call(Server.account.join(name, "{name}@example.com", "a-password", code))
}

// Returns the code in the newest mail to them, which starts with that or with a link that ends in
// it.
pub fn mailed_code(name: Str, since: Checkpoint) -> Text {
  to_them: Text = "MAIL {name.lower_ascii()}@example.com"
  expect becomes_true(20s, () => not since.outgoing_calls(to_them).is_empty())
  line = copy last_as_reply(since.outgoing_calls(to_them)).body.lines()[0]
  Text(line.cut('#').1 else line)
}

// The settings in `play` add an admin, who is `signed_in("admin")`.
pub fn signed_in(name: Str) -> TestClient {
  signing_in = Server.account.sign_in("{name}@example.com", "a-password")
  as_user(name).with_login(anonymous().post_call(signing_in))
}

pub fn join_by_form(tab: BrowserTab, name: Str) {
  tab.click("Create an account")
  tab.type("Email", "{name}@example.com")
  tab.type("Name", name)
  tab.type("Password", "a-password")
  since = checkpoint()
  tab.click("Join")
  tab.type("Code", mailed_code(name, since))
  tab.click("Join")
}

pub fn sign_in_by_form(tab: BrowserTab, name: Str, password: Str) {
  tab.type("Email", "{name}@example.com")
  tab.type("Password", password)
  tab.click("Sign in")
}

// ## Invitations

// Sends an invitation, and returns the code in its link. `called` gives the account another name.
pub fn invite(staff: TestClient, name: Str, role: Role, called: Str? = none) -> Text {
  since = checkpoint()
  staff.send(Server.people.invite(called else name, "{name}@example.com", role))
  mailed_code(name, since)
}

// Opens an invitation's link, and chooses the usual password. Returns false if the link is dead.
pub fn link_works(code: Str) -> Bool {
  anonymous().send(Server.reset.set_password(code, "a-password")) catch e {
    expect e.code == "bad-link"
    return false
  }

  true
}

// Returns someone who has accepted the first admin's invitation, and their account's id.
pub fn invited(name: Str, role: Role = :customer) -> (TestClient, Text) {
  admin = signed_in("admin")
  expect link_works(invite(admin, name, role))
  (signed_in(name), id_of(admin, name))
}

pub fn marketer(name: Str) -> TestClient { invited(name, :marketer).0 }

// ## The list at People

// Returns the row for their address, which may only have one, whatever its capitals.
pub fn listed(staff: TestClient, name: Str) -> Person? {
  everyone = staff.send(Server.people.list())
  rows = everyone.filter(it => it.email.lower_ascii() == "{name}@example.com")
  expect rows.size <= 1
  rows.first()
}

pub fn id_of(staff: TestClient, name: Str) -> Text {
  listed(staff, name)?.id else panic("not listed")
}

// How an admin stops being one.
pub type Fall = disabled | demoted(Role)

pub fn bring_down(admin: TestClient, id: Str, fall: Fall) {
  match fall {
    :disabled => admin.send(Server.people.set_disabled(id, true))
    :demoted(role) => admin.send(Server.people.set_role(id, role))
  }
}
