// Joining, signing in, and a user's own account.
import server/backend { Password, Session, User }
import server/members
import ../share/words { is_visible }
import ./access
import ./account_mail
import ./invitations
import ./state { database, State }

// The saved type allows an invisible name, since earlier releases did.
pub type UserName = state.UserName where is_visible(it), "Enter a name of up to 100 characters."

pub fn name_of(db: State, user_id: Str) -> Text { db.names.get(user_id) else "" }

export query my_name(user: User, db: State) -> Text { name_of(db, user.id) }

// A reviewer is a customer, or one of the staff who still has reviews from when they were one.
pub data Me { name: Text, is_reviewer: Bool, is_staff: Bool, is_admin: Bool }

// Returns none for a visitor.
export query me(caller: User?, db: State) -> Me? by anyone {
  user = try caller
  is_staff = access.is_staff(user.role)
  Me {
    name: name_of(db, user.id),
    is_reviewer: not is_staff or not access.own_review_ids(db, user).is_empty(),
    is_staff,
    is_admin: access.is_admin(user.role),
  }
}

// The page calls this twice: the first call mails a code, and the second brings it. Without that, a
// stranger could take someone's address, and review the firm as them. The function that's passed
// last runs in the transaction that adds the user.
export mutation join(
  edit session: Session,
  name: UserName,
  email: Text,
  password: Password,
  code: Text?,
) by anyone {
  safe to repeat

  claim never uses members.set_role

  account_mail.check_can_send()
  if code is some(mailed) { invitations.withdraw_if_expired(email, mailed) }
  backend.sign_up_with_code(edit session, email, password, code, database, (draft, user) => {
    draft.tx.guard_rule("joining never makes anyone staff", not access.is_staff(user.role))
    draft.state.names.insert(user.id, name)
  })
}

export mutation sign_in(edit session: Session, email: Text, password: Password) by anyone {
  safe to repeat

  backend.sign_in(edit session, email, password, database)
}

export mutation change_password(
  edit session: Session,
  user: User,
  old_password: Password,
  new_password: Password,
) {
  backend.change_password(edit session, user, old_password, new_password, database, (_, _) => {})
}
