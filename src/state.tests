// These tests break each rule in `State.rules` on purpose. The mutations never do, so nothing else
// would notice if a rule were weakened or removed. The same works for a rule that you add.

// Returns whether the rules let `user_id` make this edit, starting from a State in which Ann has
// one review.
fn is_allowed(user_id: Str, role: Int = 0, make_edit: fn(edit State)) -> Bool {
  var before = State {}
  before.reviews.insert("1", review_by("ann", "Good."))
  var after = copy before, tx = saved_state.fake_tx(user_id, Moment.epoch(), role)
  make_edit(edit after)
  saved_state.run_rules(before, after, edit tx)
  tx.broken_rule is none  // It's an Error, whose text() is the rule's message, or else its name.
}

test "only staff can set someone else's name" {
  expect is_allowed("ann", current => current.names.put("ann", "Ann"))
  expect not is_allowed("bo", current => current.names.put("ann", "Ann"))
  expect is_allowed("bo", Role.marketer.rank(), current => current.names.put("ann", "Ann"))
}

fn review_by(author: Str, text: review.ReviewText) -> Private<Review> {
  Private(author, Review {
    wording: review.Wording { text, signature: "A" },
    written_at: Moment.epoch(),
  })
}

test "only its author writes, edits or deletes a review" {
  user = each("ann", "bo")
  rewritten = review_by("ann", "Superb.")
  expect is_allowed(user, current => current.reviews.put(each("1", "2"), rewritten))
    == (user == "ann")
  expect is_allowed(user, current => current.reviews.remove("1")) == (user == "ann")
}

test "the firm's staff can't add reviews" {
  praise = review_by("mo", "Superb.")
  expect not is_allowed("mo", Role.marketer.rank(), current => current.reviews.put("2", praise))
}
