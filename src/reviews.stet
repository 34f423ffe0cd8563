// A customer's own reviews.
import calls { Edit, Seen }
import unicode
import server/backend { Tx, User }
import server/private_rows { Private }
import server/store
import ../share/words { is_visible }
import ./access
import ./account
import ./changes
import ./review { Review, Wording }
import ./roles { Role }
import ./showcase { Pick, Showcase }
import ./shown { ShownReview }
import ./state { State }

export query mine(user: User, db: State) -> List<ShownReview> {
  claim if succeeds {
    every listed in result { db.author(listed.id) == user.id and listed.is_current(db) }
  }

  claim succeeds and result.map(listed => listed.id) == access.own_review_ids(db, user)

  access.own_review_ids(db, user).map(id => ShownReview(db, id, access.own_review(db, user, id)))
}

export query one(user: User, db: State, id: Text) -> ShownReview {
  ShownReview(db, id, access.own_review(db, user, id))
}

// The showcases that have its quote. This isn't in ShownReview, or a pick would get the author's
// next action refused as out of date.
export query showcase_names(user: User, db: State, id: Text) -> List<Text> {
  claim succeeds == (db.author(id) == user.id)
  claim if succeeds and db.review(id) is some(saved) {
    spec current = Pick { review_id: id, revision: saved.revision }
    result == if db.stands(current) { names_having(db.showcases, current) } else { [] }
  }

  pick = Pick { review_id: id, revision: access.own_review(db, user, id).revision }
  if access.picked_quote(db, pick) is none { return [] }
  names_having(db.showcases, pick)
}

fn names_having(showcases: store.Table<Text, Showcase>, pick: Pick) -> List<Text> {
  claim every name: Text {
    result.has(name)
      == any it in showcases.all().values() { it.name == name and it.picks.has(pick) }
  }

  having = showcases.all().values().filter(it => it.picks.has(pick))
  having.map(it => Text(it.name)).sorted_by(name => unicode.name_key(name))
}

// The form asks for this, so that nobody types a review that would then be refused.
export query suggested_signature(user: User, db: State) -> Text {
  access.check_may_write(db, user, user.role)
  account.name_of(db, user.id)
}

// Returns the new review's id.
export mutation write(user: User, edit db: State, edit tx: Tx, wording: Wording) -> Text {
  claim succeeds
    == (tx.role < Role.marketer.rank()
      and access.own_review_ids(old db, user).size < 20
      and is_visible(wording.text)
      and is_visible(wording.signature))
  claim if succeeds {
    db.author(result) == user.id and db.review(result)?.wording == wording
  }

  access.check_may_write(db, user, tx.role)
  wording.check_visible()
  id = tx.new_id()
  db.reviews.insert(id, Private(user.id, Review(wording, tx.now)))
  id
}

export mutation reword(
  user: User,
  edit db: State,
  edit tx: Tx,
  id: Text,
  change: Edit<Wording>,
) -> Wording {
  claim if succeeds { db.review(id)?.wording == result }
  claim if succeeds {
    (old db).review(id) is some(was) and result == change.over(was.wording)
  }

  // The review is either untouched or left with no excerpt.
  claim identical(db.review(id), (old db).review(id)) or db.review(id)?.excerpt is none
  claim changes.is_numbered_right((old db).review(id), db.review(id))
  claim db.review(id)?.dont_ask_again == (old db).review(id)?.dont_ask_again
  claim db.reviews.differs_only_at((old db).reviews, id)

  var saved = access.own_review(db, user, id)
  wording = change.over(saved.wording)
  wording.check_visible()
  saved.reword(wording, tx.now)
  db.replace_review(id, saved)
  wording
}

export mutation delete(user: User, edit db: State, seen: Seen<ShownReview>) {
  claim succeeds == ((old db).author(seen.value.id) == user.id and seen.value.is_current(old db))
  claim if succeeds { db.review(seen.value.id) is none }
  claim db.reviews.differs_only_at((old db).reviews, seen.value.id)

  id = seen.value.id
  seen.check_unchanged(ShownReview(db, id, access.own_review(db, user, id)))
  db.reviews.remove(id)
}
