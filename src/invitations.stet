// An invitation's life, in order. It's sent, and may be sent again or given another role. Its owner
// may accept it, in reset.stet. Otherwise it's deleted, expires, or ends with an admin behind it.
//
// An invitee is an account with no password, which holds its address even once its link is dead.
import calls
import server/backend { Staff, Tx }
import server/email_codes
import server/members { Member, Permission }
import server/password_reset
import server/rules
import ./access
import ./roles { Role }
import ./state { database, State, UserName }

pub const lifetime = 168h

// ## Sent

// Adds the invitee, and mails them a link. Sending it again replaces the link, the role, and
// whoever was behind it.
pub fn send(edit db: State, edit tx: Tx, staff: Staff, name: UserName, email: Str, role: Role) {
  if role is not :customer { access.check_may_give_roles(staff.role) }
  invitee = password_reset.invite(edit tx, email, members.as_staff(staff), database)
  members.set_role(edit tx, invitee.id, role.rank(), members.as_staff(staff), database)
  db.names.put(invitee.id, name)
  db.invited_at.put(invitee.id, tx.now)
  db.backings.put(invitee.id, :by(if access.is_admin(staff.role) { staff.id } else { none }, none))
}

// ## Given another role

pub fn is_new_staff_role(member: Member, role: Role) -> Bool {
  member.invited and role.rank() != member.role and access.is_staff(role.rank())
}

// A customer's invitation outlasts its sender, who may hold its link. So it mustn't then become one
// to the staff.
pub fn check_sender_stands(db: State, tx: Tx, invitee_id: Str) {
  stands = match db.backings.get(invitee_id) {
    some(:by(sender, _)) => still_stands(tx, sender)
    some(:ended) => false
    none => every_earlier_sender_stands(tx)
  }

  if not stands {
    fail calls.invalid(
      "An admin who may have invited them has been disabled or demoted. To give that role, send a new invitation."
    )
  }
}

pub fn record_role_giver(edit db: State, staff: Staff, invitee_id: Str) {
  if db.backings.get(invitee_id) is some(:by(sender, _)) {
    db.backings.put(invitee_id, :by(sender, staff.id))
  }
}

// ## Deleted

// Removes someone who hasn't accepted, which ends their link and frees their address.
pub fn delete(edit tx: Tx, staff: Staff, invitee_id: Str) {
  members.withdraw_invitation(edit tx, invitee_id, members.as_staff(staff), database)
}

// routes.stet has this run whenever an invitee is removed, whether here or in the sections below.
pub fn forget(edit db: State, invitee_id: Str) {
  db.names.remove(invitee_id)
  db.invited_at.remove(invitee_id)
  db.backings.remove(invitee_id)
}

// ## Expired

// Frees an address for its owner to join with, if an expired invitation holds it. They then get a
// new account, so the role and the link go with the old one. Someone who's disabled stays out.
pub fn withdraw_if_expired(email: Str, mailed_code: Str) {
  if not email_codes.is_valid(email, mailed_code, database) { return }
  database.change(rules.no_caller(), (db, tx) => {
    invitee = tx.members.by_name(email) else return
    if not invitee.invited or invitee.disabled { return }
    sent_at = db.invited_at.get(invitee.id) else earlier_sent_at(invitee.id)
    if tx.now >= sent_at + lifetime {
      members.withdraw_invitation(edit tx, invitee.id, members.allowed_by_app(), database)
    }
  })
}

// ## Ended with an admin

// Call this after disabling a member or setting their role. `was` is how they were.
pub fn end_unbacked_if_admin_fell(edit db: State, edit tx: Tx, staff: Staff, was: Member) {
  if access.is_acting_admin(was) and not still_stands(tx, was.id) {
    end_unbacked(edit db, edit tx, members.as_staff(staff))
  }
}

// Ends each invitation to the staff, unless its record shows that its admins all still stand.
fn end_unbacked(edit db: State, edit tx: Tx, permission: Permission) {
  for invitee in tx.members.list().items {
    if not invitee.invited or not access.is_staff(invitee.role) { continue }
    if is_backed(db, tx, invitee.id) { continue }

    // Removing a disabled invitee would let them join, so they stay, though without the role.
    members.set_role(edit tx, invitee.id, Role.customer.rank(), permission, database)
    if invitee.disabled {
      db.backings.put(invitee.id, :ended)
    } else {
      members.withdraw_invitation(edit tx, invitee.id, permission, database)
    }
  }
}

// Call this after enabling a member. If their invitation has ended, they were only kept to keep
// them out.
pub fn delete_if_ended(db: State, edit tx: Tx, staff: Staff, member: Member) {
  if member.invited and db.backings.get(member.id) is some(:ended) {
    delete(edit tx, staff, member.id)
  }
}

fn is_backed(db: State, tx: Tx, invitee_id: Str) -> Bool {
  db.backings.get(invitee_id) is some(:by(sender, role_giver))
    and still_stands(tx, sender)
    and still_stands(tx, role_giver)
}

fn still_stands(tx: Tx, admin_id: Text?) -> Bool {
  id = admin_id else return true
  tx.members.get(id) is some(admin) and access.is_acting_admin(admin)
}

// ## Invitations from earlier releases
//
// These have no row in `backings` until they're sent again. Any admin may be behind one, so one to
// the staff ends whichever admin falls. The oldest have no row in `invited_at` either.

// When it was first sent. Those releases' ids have an "m", and then the time in microseconds, as 14
// hex digits.
fn earlier_sent_at(invitee_id: Str) -> Moment {
  microseconds = invitee_id[1..15].parse_digits(16) else panic("an id has its time")
  Moment.epoch() + Duration.from_ms(microseconds / 1_000)
}

// This can only go by which admins are disabled, since a demotion leaves no trace.
fn every_earlier_sender_stands(tx: Tx) -> Bool {
  not tx.members.list().items.any(it => access.is_admin(it.role) and it.disabled and not it.invited)
}

// For a start. Those releases left an admin's invitations standing when they disabled the admin.
pub fn end_earlier_staff_invitations() {
  database.change(rules.no_caller(), (db, tx) => {
    if not every_earlier_sender_stands(tx) {
      end_unbacked(edit db, edit tx, members.allowed_by_app())
    }
  })
}
