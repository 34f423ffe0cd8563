import ../share/cutting { as_text, ticks }

const now = Moment.epoch()

fn published() -> Review {
  var review = Review(Wording { text: "Late, but lovely.", signature: "Ann" }, now)
  review.cut(ticks("--+"), "Mo", now)
  review.approve(now)
  review
}

test "an approved excerpt reads as it was cut" {
  expect published().approved_at() == now
  expect published().quote() is some(quote) and as_text(quote.pieces) == "[…] lovely."
}

test "saving the same wording, or approving twice, changes nothing" {
  var review = published()
  review.reword(published().wording, now + 1h)
  review.approve(now + 1h)
  expect review == published()
}

test "a cut is refused if it's empty, doesn't fit, or is the one that the customer has" {
  var review = published()
  expect review.cut(ticks("---"), "Mo", now) fails e and e.message.contains("at least one word")
  expect review.cut(ticks(each("++", "++++")), "Mo", now) fails e
    and e.message.contains("don't match")
  expect review.cut(ticks("--+"), "Mo", now) fails e and e.message.contains("already has")
  expect review == published()
}

test "going back to an excerpt that was once approved takes a new approval" {
  var review = published()
  review.cut(ticks("+++"), "Mo", now)
  review.cut(ticks("--+"), "Mo", now)
  expect review.approved_at() is none
}

test "the history keeps the latest 30 steps, and the revision counts them all" {
  var review = published()
  for _ in 0..20 {
    review.approve(now)
    review.withdraw(now)
  }

  expect review.history.size == 30 and review.history[29].step is :withdrawn
  expect review.revision == 42
}
