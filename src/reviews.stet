// A customer's own reviews.
import calls
import server/backend { Tx, User }
import server/private_rows { Private }
import ./access
import ./review { Review, Wording }
import ./state { State }

const max_reviews_each = 20

pub data OwnReview { key id: Text, wording: Wording, written_at: Moment }

export query mine(user: User, db: State) -> List<OwnReview> {
  access.own_review_ids(db, user).map(id => {
    saved = access.own_review(db, user, id)
    OwnReview { id, wording: saved.wording, written_at: saved.written_at }
  })
}

// Returns the new review's id.
export mutation write(user: User, edit db: State, edit tx: Tx, wording: Wording) -> Text {
  access.check_may_write(tx.role)
  if access.own_review_ids(db, user).size >= max_reviews_each {
    fail calls.invalid("You have {max_reviews_each} reviews already. Edit or delete one of those.")
  }

  id = tx.new_id()
  db.reviews.insert(id, Private(user.id, Review(wording, tx.now)))
  id
}
