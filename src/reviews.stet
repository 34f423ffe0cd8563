// A customer's own reviews.
import calls { Edit, Seen }
import server/backend { Tx, User }
import server/private_rows { Private }
import ./access
import ./review { Review, Wording }
import ./shown { ShownReview }
import ./state { State }

const max_reviews_each = 20

export query mine(user: User, db: State) -> List<ShownReview> {
  access.own_review_ids(db, user).map(id => ShownReview(db, id, access.own_review(db, user, id)))
}

export query one(user: User, db: State, id: Text) -> ShownReview {
  ShownReview(db, id, access.own_review(db, user, id))
}

// Returns the new review's id.
export mutation write(user: User, edit db: State, edit tx: Tx, wording: Wording) -> Text {
  access.check_may_write(tx.role)
  if access.own_review_ids(db, user).size >= max_reviews_each {
    fail calls.invalid("You have {max_reviews_each} reviews already. Edit or delete one of those.")
  }

  id = tx.new_id()
  db.reviews.insert(id, Private(user.id, Review(wording, tx.now)))
  id
}

export mutation reword(
  user: User,
  edit db: State,
  edit tx: Tx,
  id: Text,
  change: Edit<Wording>,
) -> Wording {
  var saved = access.own_review(db, user, id)
  wording = change.over(saved.wording)
  saved.reword(wording, tx.now)
  db.replace_review(id, saved)
  wording
}

export mutation delete(user: User, edit db: State, seen: Seen<ShownReview>) {
  id = seen.value.id
  seen.check_unchanged(ShownReview(db, id, access.own_review(db, user, id)))
  db.reviews.remove(id)
}
