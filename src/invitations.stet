// When an invitation expires or ends, and what happens then. An invitee is an account with no
// password, which holds its address even once its link is dead.
import calls
import server/backend { Staff, Tx }
import server/email_codes
import server/members { Member, Permission }
import server/rules
import ./access
import ./roles { Role }
import ./state { database, State }

pub const lifetime = 168h

// Frees an address for its owner to join with, if an expired invitation holds it. They then get a
// new account, so the role and the link go with the old one. Someone who's disabled stays out.
pub fn withdraw_if_expired(email: Str, mailed_code: Str) {
  if not email_codes.is_valid(email, mailed_code, database) { return }
  database.change(rules.no_caller(), (db, tx) => {
    invitee = tx.members.by_name(email) else return
    if invitee.invited and not invitee.disabled and tx.now >= sent_at(db, invitee.id) + lifetime {
      members.withdraw_invitation(edit tx, invitee.id, members.allowed_by_app(), database)
    }
  })
}

// Earlier releases didn't save the time, so their invitations go by when they were first sent.
fn sent_at(db: State, member_id: Str) -> Moment {
  db.invited_at.get(member_id) else created_at(member_id)
}

// Those releases' ids have an "m", and then the time in microseconds, as 14 hex digits.
fn created_at(member_id: Str) -> Moment {
  microseconds = member_id[1..15].parse_digits(16) else panic("an id has its time")
  Moment.epoch() + Duration.from_ms(microseconds / 1_000)
}

// ## The admins behind an invitation

// Sending one also chooses its role, so this replaces whoever was behind it.
pub fn note_sent(edit db: State, staff: Staff, invitee_id: Str, now: Moment) {
  db.invited_at.put(invitee_id, now)
  db.backings.put(invitee_id, :by(if access.is_admin(staff.role) { staff.id } else { none }, none))
}

// Call this after disabling or enabling a member, or setting their role. `was` is how they were.
pub fn follow_change(edit db: State, edit tx: Tx, staff: Staff, was: Member) {
  now = tx.members.get(was.id) else panic("the caller has just changed this member")
  if access.is_acting_admin(was) and not access.is_acting_admin(now) {
    end_unbacked(edit db, edit tx, members.as_staff(staff))
  }

  if not now.invited { return }
  if now.role != was.role and access.is_staff(now.role) {
    note_role_given(edit db, tx, staff, now.id)
  }

  if not now.disabled and db.backings.get(now.id) is some(:ended) {
    members.withdraw_invitation(edit tx, now.id, members.as_staff(staff), database)
  }
}

// A customer's invitation outlasts its sender, and mustn't then become one to the staff.
fn note_role_given(edit db: State, tx: Tx, staff: Staff, invitee_id: Str) {
  match db.backings.get(invitee_id) {
    some(:by(sender, _)) if still_stands(tx, sender) =>
      db.backings.put(invitee_id, :by(sender, staff.id))
    none if not has_disabled_admin(tx) => {}
    else => fail calls.invalid(
      "An admin who may have invited them has been disabled or demoted. To give that role, send a new invitation."
    )
  }
}

// For a start. An earlier release may have disabled an admin, and left their invitations standing.
pub fn end_left_standing() {
  database.change(rules.no_caller(), (db, tx) => {
    if has_disabled_admin(tx) { end_unbacked(edit db, edit tx, members.allowed_by_app()) }
  })
}

// Once an admin is disabled or demoted, this ends each invitation to the staff that may be theirs.
fn end_unbacked(edit db: State, edit tx: Tx, permission: Permission) {
  for invitee in tx.members.list().items {
    if not invitee.invited or not access.is_staff(invitee.role) { continue }
    if is_backed(db, tx, invitee.id) { continue }

    // Removing a disabled invitee would let them join, so they stay, though without the role.
    members.set_role(edit tx, invitee.id, Role.customer.rank(), permission, database)
    if invitee.disabled {
      db.backings.put(invitee.id, :ended)
    } else {
      members.withdraw_invitation(edit tx, invitee.id, permission, database)
    }
  }
}

// Any admin may be behind an invitation from an earlier release.
fn is_backed(db: State, tx: Tx, invitee_id: Str) -> Bool {
  db.backings.get(invitee_id) is some(:by(sender, role_giver))
    and still_stands(tx, sender)
    and still_stands(tx, role_giver)
}

fn still_stands(tx: Tx, admin_id: Text?) -> Bool {
  id = admin_id else return true
  tx.members.get(id) is some(admin) and access.is_acting_admin(admin)
}

fn has_disabled_admin(tx: Tx) -> Bool {
  tx.members.list().items.any(it => access.is_admin(it.role) and it.disabled and not it.invited)
}
