// A customer's answer to an excerpt of their review, and whether they'll hear of another.
import calls { Seen }
import error
import server/backend { Request, Tx, User }
import server/http
import ./access
import ./changes
import ./excerpt_mail
import ./review { Note }
import ./shown { ShownReview }
import ./state { database, State }

const has_changed =
  "This has changed since you saw it, so your answer wasn't saved. Please read it again."

export mutation approve(user: User, edit db: State, edit tx: Tx, seen: Seen<ShownReview>) {
  claim succeeds == may_answer(old db, user, seen.value)
  claim only_answers(old db, db, seen.value.id)

  // What becomes public is the very quote that was on the customer's screen.
  claim if succeeds {
    db.reviews.row(seen.value.id) is some(stored)
      and access.read_public(stored) is some(shown)
      and shown.quote == seen.value.quote
  }

  id = seen.value.id
  var saved = access.own_review(db, user, id)
  seen.check_unchanged(ShownReview(db, id, saved), has_changed)
  saved.approve(tx.now)
  spec approved = saved
  db.replace_review(id, saved)
  prove identical(db.review(id), some(approved))
}

export mutation refuse(
  user: User,
  edit db: State,
  edit tx: Tx,
  seen: Seen<ShownReview>,
  note: Note,
) {
  claim succeeds == may_answer(old db, user, seen.value)
  claim only_answers(old db, db, seen.value.id)
  claim if succeeds {
    db.review(seen.value.id)?.excerpt?.answer == some(:refused(note))
  }

  id = seen.value.id
  var saved = access.own_review(db, user, id)
  seen.check_unchanged(ShownReview(db, id, saved), has_changed)
  saved.refuse(note, tx.now)
  spec refused = saved
  db.replace_review(id, saved)
  prove identical(db.review(id), some(refused))
}

// This takes no Seen, since a screen that's out of date mustn't keep someone's words up. Nor must
// the limit on saves, which would refuse a mutation that took `db` before it ran.
export mutation withdraw(request: Request, user: User, id: Text) {
  safe to repeat

  // The limit counts the requests that are remembered, and `change` remembers none.
  take_down_once(request, user, id) catch _ {
    database.change(user, (db, tx) => take_down(user, edit db, edit tx, id))
  }
}

// Remembers the request, so that a late copy of it can't undo a newer approval. `write` can't pass
// on a refusal, so a caller who isn't the author gets theirs from `change`.
fn take_down_once(request: Request, user: User, id: Text) {
  _ = database.write(request, user, (db, tx) => {
    take_down(user, edit db, edit tx, id) catch _ { fail error.not_found() }
    http.empty(204)
  })
}

// This only writes if a quote comes down, so it can't write more often than the author approves.
pub fn take_down(user: User, edit db: State, edit tx: Tx, id: Text) {
  require tx.user_id == user.id
  claim succeeds == ((old db).reviews.row(id)?.owner == user.id)
  claim only_answers(old db, db, id)
  claim if succeeds {
    db.reviews.row(id) is some(stored) and access.read_public(stored) is none
  }

  var saved = access.own_review(db, user, id)
  if saved.approved_at() is none { return }
  saved.withdraw(tx.now)
  spec withdrawn = saved
  db.replace_review(id, saved)
  prove identical(db.review(id), some(withdrawn))
  tx.allow_when_full()
}

// This takes no Seen either, or the firm could hold it off by sending one excerpt after another.
export mutation set_dont_ask_again(user: User, edit db: State, edit tx: Tx, id: Text, is_on: Bool) {
  claim succeeds == ((old db).author(id) == user.id)
  claim if succeeds { db.review(id)?.dont_ask_again == is_on }
  claim db.reviews.differs_only_at((old db).reviews, id)
  claim db.review(id)?.wording == (old db).review(id)?.wording
  claim db.review(id)?.excerpt == (old db).review(id)?.excerpt
  claim db.review(id)?.written_at == (old db).review(id)?.written_at

  var saved = access.own_review(db, user, id)
  saved.set_dont_ask_again(is_on, tx.now)
  db.replace_review(id, saved)
  if is_on { excerpt_mail.cancel(edit tx, id) }
}

spec fn may_answer(db: State, user: User, seen: ShownReview) -> Bool {
  db.author(seen.id) == user.id and seen.is_current(db) and seen.excerpt is not none
}

// This review's author, wording, date, cut and "Don't ask again" stay as they were, and so does
// every other review. Its revision follows the answer.
spec fn only_answers(before: State, after: State, id: Str) -> Bool {
  after.reviews.differs_only_at(before.reviews, id)
    and after.author(id) == before.author(id)
    and after.review(id)?.wording == before.review(id)?.wording
    and after.review(id)?.written_at == before.review(id)?.written_at
    and after.review(id)?.excerpt?.ticks == before.review(id)?.excerpt?.ticks
    and after.review(id)?.dont_ask_again == before.review(id)?.dont_ask_again
    and changes.is_numbered_right(before.review(id), after.review(id))
}
