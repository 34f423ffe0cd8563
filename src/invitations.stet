// When an invitation expires, and what happens then. An invitee is an account with no password,
// which holds its address even once its link is dead.
import server/email_codes
import server/members
import server/rules
import ./state { database, State }

pub const lifetime = 168h

// Frees an address for its owner to join with, if an expired invitation holds it. They then get a
// new account, so the role and the link go with the old one. Someone who's disabled stays out.
pub fn withdraw_if_expired(email: Str, mailed_code: Str) {
  if not email_codes.is_valid(email, mailed_code, database) { return }
  database.change(rules.no_caller(), (db, tx) => {
    invitee = tx.members.by_name(email) else return
    if invitee.invited and not invitee.disabled and tx.now >= sent_at(db, invitee.id) + lifetime {
      members.withdraw_invitation(edit tx, invitee.id, members.allowed_by_app(), database)
    }
  })
}

// Earlier releases didn't save the time, so their invitations go by when they were first sent.
fn sent_at(db: State, member_id: Str) -> Moment {
  db.invited_at.get(member_id) else created_at(member_id)
}

// Those releases' ids have an "m", and then the time in microseconds, as 14 hex digits.
fn created_at(member_id: Str) -> Moment {
  microseconds = member_id[1..15].parse_digits(16) else panic("an id has its time")
  Moment.epoch() + Duration.from_ms(microseconds / 1_000)
}
