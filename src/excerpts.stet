// What the staff do with one review: cut an excerpt of it, or retract one.
import calls { Seen }
import server/backend { Staff, Tx }
import server/private_rows { Private }
import ../share/cutting { keeps_visible_word }
import ../share/warnings
import ../share/words { words_of }
import ./access
import ./account
import ./changes
import ./excerpt_mail
import ./review { Review }
import ./shown { ShownReview }
import ./state { State }

pub data ReviewToCut { review: ShownReview, customer: Text, may_cut: Bool }

export query open(staff: Staff, db: State, id: Text) -> ReviewToCut {
  found = access.any_review(db, staff, id)
  ReviewToCut {
    review: ShownReview(db, id, found.review),
    customer: account.name_of(db, found.author_id),
    may_cut: access.may_cut(staff.id, found),
  }
}

// This replaces any earlier excerpt, even one that's public. `warned_of` has the caution words that
// the marketer has agreed to cut.
export mutation send(
  staff: Staff,
  edit db: State,
  edit tx: Tx,
  seen: Seen<ShownReview>,
  ticks: List<Bool>,
  warned_of: List<Text>,
) {
  spec words = words_of(seen.value.wording.text)

  // It accepts just a new cut of someone else's review, as that is now, with all of its warnings,
  // unless they've said "Don't ask again".
  claim succeeds
    == (seen.value.is_current(old db)
      and (old db).author(seen.value.id) != tx.user_id
      and not seen.value.dont_ask_again
      and ticks.size == words.size
      and keeps_visible_word(words, ticks)
      and seen.value.excerpt?.ticks != ticks
      and has_every_warning(warned_of, words, ticks, (old db).cautions))

  // What's saved is those ticks, on the wording that the marketer saw, with no answer yet.
  claim if succeeds { db.review(seen.value.id)?.wording == seen.value.wording }
  claim if succeeds { db.review(seen.value.id)?.excerpt?.ticks == ticks }
  claim if succeeds { db.review(seen.value.id)?.excerpt?.answer is some(:waiting) }
  claim db.reviews.differs_only_at((old db).reviews, seen.value.id)

  id = seen.value.id
  var saved = access.review_to_cut(db, staff, tx, id)
  seen.check_unchanged(ShownReview(db, id, saved))
  saved.cut(ticks, account.name_of(db, staff.id), tx.now)
  check_warned(db, saved, ticks, warned_of)
  db.replace_review(id, saved)
  excerpt_mail.ask_for_answer(edit tx, id)
}

fn check_warned(db: State, saved: Review, ticks: [Bool], warned_of: [Text]) {
  claim succeeds == has_every_warning(warned_of, words_of(saved.wording.text), ticks, db.cautions)

  if db.warnings_for(saved, ticks).first_where(word => not warned_of.has(word)) is some(word) {
    fail calls.invalid(
      "This cuts “{word}”, which is on the caution list. Check it, and send it again."
    )
  }
}

spec fn has_every_warning(
  warned_of: [Text],
  words: [Text],
  ticks: [Bool],
  cautions: [Text],
) -> Bool {
  opaque

  every caution in cautions {
    if warnings.cuts(words, ticks, caution) { warned_of.has(caution) }
  }
}

export mutation retract(staff: Staff, edit db: State, edit tx: Tx, seen: Seen<ShownReview>) {
  claim succeeds == seen.value.is_current(old db)
  claim if succeeds { db.review(seen.value.id)?.excerpt is none }
  claim db.reviews.differs_only_at((old db).reviews, seen.value.id)

  id = seen.value.id
  var saved = access.any_review(db, staff, id).review
  seen.check_unchanged(ShownReview(db, id, saved))
  saved.retract(account.name_of(db, staff.id), tx.now)
  db.replace_review(id, saved)
}

pub fn retract_all_by(edit db: State, staff: Staff, author_id: Str, now: Moment) {
  // It leaves that author no excerpt, and touches nobody else's review.
  claim every id: Text {
    if (old db).author(id) == author_id {
      db.review(id)?.excerpt is none
    } else {
      identical(db.reviews.row(id), (old db).reviews.row(id))
    }
  }

  ids = db.reviews.all_with_key(it => it.author, author_id).keys()
  for done, id in ids {
    invariant every i in 0..done { db.review(ids[i])?.excerpt is none }
    invariant every key: Text {
      ids.has(key) or identical(db.reviews.row(key), (old db).reviews.row(key))
    }

    invariant every key: Text {
      is_same_or_retracted((old db).reviews.row(key), db.reviews.row(key))
    }

    var saved = access.any_review(db, staff, id).review
    saved.retract(account.name_of(db, staff.id), now)
    db.replace_review(id, saved)
  }
}

spec fn is_same_or_retracted(was: Private<Review>?, now: Private<Review>?) -> Bool {
  if identical(was, now) { return true }
  (some(old_row), some(new_row)) = (was, now) else return false
  before = old_row.read(private_rows.read_as(old_row.owner)) else return false
  after = new_row.read(private_rows.read_as(old_row.owner)) else return false
  after.wording == before.wording
    and after.written_at == before.written_at
    and after.dont_ask_again == before.dont_ask_again
    and after.excerpt is none
    and changes.is_numbered_right(before, after)
}
