// What the staff do with one review: cut an excerpt of it, or retract one.
import calls { Seen }
import server/backend { Staff, Tx }
import ./access
import ./account
import ./shown { ShownReview }
import ./state { State }

pub data ReviewToCut { review: ShownReview, customer: Text, may_cut: Bool }

export query open(staff: Staff, db: State, id: Text) -> ReviewToCut {
  found = access.any_review(db, staff, id)
  ReviewToCut {
    review: ShownReview(id, found.review),
    customer: account.name_of(db, found.author_id),
    may_cut: access.may_cut(staff.id, found),
  }
}

// This replaces any earlier excerpt, even one that's public.
export mutation send(
  staff: Staff,
  edit db: State,
  edit tx: Tx,
  seen: Seen<ShownReview>,
  ticks: List<Bool>,
) {
  id = seen.value.id
  var saved = access.review_to_cut(db, staff, tx, id)
  seen.check_unchanged(ShownReview(id, saved))
  saved.cut(ticks, account.name_of(db, staff.id), tx.now)
  db.replace_review(id, saved)
}

export mutation retract(staff: Staff, edit db: State, edit tx: Tx, seen: Seen<ShownReview>) {
  id = seen.value.id
  var saved = access.any_review(db, staff, id).review
  seen.check_unchanged(ShownReview(id, saved))
  saved.retract(account.name_of(db, staff.id), tx.now)
  db.replace_review(id, saved)
}
