import ../share/helpers { as_text, ticks }

const now = Moment.epoch()

fn published() -> Review {
  var review = Review(Wording { text: "Late, but lovely.", signature: "Ann" }, now)
  review.cut(ticks("--+"), "Mo", now)
  review.approve(now)
  review
}

test "an approved excerpt reads as it was cut" {
  expect published().approved_at() == now
  expect published().quote() is some(quote) and as_text(quote.pieces) == "[…] lovely."
}

test "saving the same wording, or approving twice, changes nothing" {
  var review = published()
  review.reword(published().wording, now + 1h)
  review.approve(now + 1h)
  expect review == published()
}

test "a cut is refused if it's empty, doesn't fit, or is the one that the customer has" {
  var review = published()
  expect review.cut(ticks("---"), "Mo", now) fails e and e.message.contains("at least one word")
  expect review.cut(ticks(each("++", "++++")), "Mo", now) fails e
    and e.message.contains("don't match")
  expect review.cut(ticks("--+"), "Mo", now) fails e and e.message.contains("already has")
  expect review == published()
}

test "going back to an excerpt that was once approved takes a new approval" {
  var review = published()
  review.cut(ticks("+++"), "Mo", now)
  review.cut(ticks("--+"), "Mo", now)
  expect review.approved_at() is none
}

test "the history keeps the latest 30 steps, and the revision counts them all" {
  var review = published()
  for _ in 0..20 {
    review.approve(now)
    review.withdraw(now)
  }

  expect review.history.size == 30 and review.history[29].step is :withdrawn
  expect review.revision == 42
}

table Word | text: Str | is_ltr: Bool | is_rtl: Bool {
  english  | "“good”"  | true         | false
  chinese  | "好"      | true         | false
  hebrew   | "(טוב)"   | false        | true
  arabic   | "جيد"     | false        | true
  number   | "9"       | false        | false
  numeral  | "٥"       | false        | false
  symbol   | "/"       | false        | false
}

// A word that's kept, and two versions of what's cut before it.
type CutWords = List<(Word, Bool)> where 1 <= it.size <= 3
data Stretch { cuts: (CutWords, CutWords), kept: Word }
type Stretches = List<Stretch> where 1 <= it.size <= 4

fn quote_of(stretches: [Stretch], is_first_version: Bool) -> Quote? {
  var text = "", pattern = ""
  for stretch in stretches {
    for (word, ends_line) in if is_first_version { stretch.cuts.0 } else { stretch.cuts.1 } {
      text += "{word.text}{if ends_line { "\n" } else { " " }}"
      pattern += "-"
    }

    text += "{stretch.kept.text} "
    pattern += "+"
  }

  var review = Review(Wording { text, signature: "Ann" }, now)
  review.cut(ticks(pattern), "Mo", now)
  review.quote()
}

test "a quote that doesn't mix directions hides which words were cut, and how many" (
  stretches: Stretches,
) {
  if stretches.any(it => it.kept.is_ltr) and stretches.any(it => it.kept.is_rtl) { return }
  (some(one), some(other)) = (quote_of(stretches, true), quote_of(stretches, false)) else {
    panic("both have an excerpt")
  }

  // Arabic-Indic digits follow each other from the right, even in a quote that runs from the left.
  is_mixed = one.direction is :ltr and stretches.any(it => it.kept is :numeral)
  expect one == if is_mixed { Quote { ..other, turns: one.turns } } else { other }
}
