// A customer's answer to an excerpt of their review.
import calls { Seen }
import server/backend { Tx, User }
import ./access
import ./review { Note }
import ./shown { ShownReview }
import ./state { State }

const has_changed =
  "This has changed since you saw it, so your answer wasn't saved. Please read it again."

export mutation approve(user: User, edit db: State, edit tx: Tx, seen: Seen<ShownReview>) {
  id = seen.value.id
  var saved = access.own_review(db, user, id)
  seen.check_unchanged(ShownReview(id, saved), has_changed)
  saved.approve(tx.now)

  // What's saved as approved is the very quote that was on the customer's screen.
  prove saved.quote() == seen.value.quote
  db.replace_review(id, saved)
}

export mutation refuse(
  user: User,
  edit db: State,
  edit tx: Tx,
  seen: Seen<ShownReview>,
  note: Note,
) {
  id = seen.value.id
  var saved = access.own_review(db, user, id)
  seen.check_unchanged(ShownReview(id, saved), has_changed)
  saved.refuse(note, tx.now)
  db.replace_review(id, saved)
}

// This takes no Seen, since a screen that's out of date mustn't keep someone's words up.
export mutation withdraw(user: User, edit db: State, edit tx: Tx, id: Text) {
  claim succeeds == ((old db).reviews.row(id)?.owner == user.id)

  var saved = access.own_review(db, user, id)
  saved.withdraw(tx.now)
  db.replace_review(id, saved)
}
