// What staff and admins do to other people's accounts. `access.may_change` says whose, and
// invitations.stet what becomes of an invitation.
//
// Nothing here sets a password or an address, since whoever can do that can sign in as anyone, and
// read what's private to them. People choose their own passwords, by a link that's mailed to them.
import calls
import fields
import server/backend { After, Staff, Tx }
import server/members
import ./access
import ./account
import ./account { UserName }
import ./account_mail
import ./excerpt_mail
import ./excerpts
import ./invitations
import ./roles
import ./roles { Role }
import ./state { database, State }

// If the role went to whoever joined first, a stranger could take over a new server. If no admin
// can sign in, a new ADMIN_EMAIL adds another, who can then disable the old ones.
pub fn add_first_admin() {
  members.add_admin_from_env_with(
    "ADMIN_EMAIL",
    "ADMIN_PASSWORD",
    database,
    Role.admin.rank(),
    (draft, admin) => { draft.state.names.insert(admin.id, "Admin") },
  )
}

pub data Person {
  key id: Text,
  name: Text,
  email: Text,
  role: Role,
  is_invited: Bool,
  is_disabled: Bool,
  may_change: Bool,
}

pub Person is fields.Fields

export query list(staff: Staff) -> List<Person> {
  database.members().list().items.map(member => Person {
    id: member.id,
    name: account.name_of(database.state(), member.id),
    email: member.name,
    role: roles.with_rank(member.role),
    is_invited: member.invited,
    is_disabled: member.disabled,
    may_change: access.may_change(staff, member),
  })
}

// Checking the mail settings needs a port, which a transaction can't use. So this returns `After`,
// and Invitation's `save` is the transaction.
export mutation invite(_: Staff, name: UserName, email: Text, role: Role) -> After<Invitation, ()> {
  account_mail.check_can_send()
  After(Invitation { name, email, role })
}

data Invitation { name: UserName, email: Text, role: Role }

Invitation is backend.Change {
  fn save(self, staff: Staff, edit db: State, edit tx: Tx) {
    invitations.send(edit db, edit tx, staff, @name, @email, @role)
  }
}

export mutation withdraw(staff: Staff, edit _db: State, edit tx: Tx, id: Text) {
  invitations.delete(edit tx, staff, id)
}

export mutation set_role(staff: Staff, edit db: State, edit tx: Tx, id: Text, role: Role) {
  access.check_may_give_roles(staff.role)
  was = tx.members.get(id) else fail calls.not_found()
  members.set_role(edit tx, id, role.rank(), members.as_staff(staff), database)
  invitations.end_unbacked_if_admin_fell(edit db, edit tx, staff, was)
  if invitations.is_new_staff_role(was, role) {
    invitations.check_sender_stands(db, tx, id)
    invitations.record_role_giver(edit db, staff, id)
  }
}

// For someone who has left. They're signed out and can't sign in, and their reviews stay. Their
// excerpts don't, or the firm could keep one up by locking its author out.
export mutation set_disabled(
  staff: Staff,
  edit db: State,
  edit tx: Tx,
  id: Text,
  is_disabled: Bool,
) {
  claim if succeeds and is_disabled {
    every review_id: Text {
      if db.author(review_id) == id { db.review(review_id)?.excerpt is none }
    }
  }

  was = tx.members.get(id) else fail calls.not_found()
  if is_disabled {
    members.disable(edit tx, id, members.as_staff(staff), database)
    excerpts.retract_all_by(edit db, staff, id, tx.now)
    invitations.end_unbacked_if_admin_fell(edit db, edit tx, staff, was)
  } else {
    members.enable(edit tx, id, members.as_staff(staff), database)
    if was.disabled { excerpt_mail.ask_for_missed_answers(db, edit tx, id) }
    invitations.delete_if_ended(db, edit tx, staff, was)
  }
}
