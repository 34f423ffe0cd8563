// What a scene does to a review, and what it then reads back.
import calls { Edit, ExportCall, Seen }
import test_tabs { BrowserTab, css }
import server/scenarios { TestClient, anonymous }
import ../../share/helpers { as_text, ticks }
import ../answers
import ../excerpts
import ../review { Stage, Wording }
import ../reviews
import ../shown { ShownReview }
import ../wall

// ## The customer

// Writes a review, and returns its id.
pub fn written(author: TestClient, text: Str, signature: Str = "Ann B.") -> Text {
  author.send(Server.reviews.write(Wording { text, signature }))
}

pub fn own(author: TestClient, id: Str) -> ShownReview { author.send(Server.reviews.one(id)) }

pub fn rewrite(author: TestClient, id: Str, text: Str, signature: Str = "Ann B.") {
  change = Edit.of(own(author, id).wording, Wording { text, signature })
  _ = author.send(Server.reviews.reword(id, change))
}

pub fn accept(author: TestClient, id: Str) {
  author.send(Server.answers.approve(Seen.of(own(author, id))))
}

pub fn decline(author: TestClient, id: Str, note: Str = "") {
  author.send(Server.answers.refuse(Seen.of(own(author, id)), note))
}

// A call that saves a review with no change.
pub fn idle_save(author: TestClient, id: Str) -> ExportCall<Wording> {
  wording = copy own(author, id).wording
  Server.reviews.reword(id, Edit.of(wording, wording))
}

pub fn use_up_saves(author: TestClient, id: Str) {
  idle = idle_save(author, id)
  for _ in 0..2_000 {
    if author.post_call(idle).status() != 200 { break }
  }

  expect author.post_call(idle).status() == 429
}

// ## The staff

pub fn on_desk(staff: TestClient, id: Str) -> Seen<ShownReview> {
  Seen.of(staff.send(Server.excerpts.open(id)).review)
}

// Sends an excerpt that keeps the words for which the pattern has a plus.
pub fn cut(staff: TestClient, id: Str, pattern: Str, warned_of: List<Text> = []) {
  staff.send(Server.excerpts.send(on_desk(staff, id), ticks(pattern), warned_of))
}

// ## Several steps at once

// Writes a review, takes it to this stage by the shortest way, and returns its id.
pub fn review_at(
  stage: Stage,
  author: TestClient,
  staff: TestClient,
  text: Str,
  pattern: Str,
  signature: Str = "Ann B.",
) -> Text {
  id = written(author, text, signature)
  if stage is not :uncut { cut(staff, id, pattern) }
  if stage is :refused { decline(author, id, "Unfair.") }
  if stage is :public | :withdrawn { accept(author, id) }
  if stage is :withdrawn { author.send(Server.answers.withdraw(id)) }
  id
}

pub fn published(
  author: TestClient,
  staff: TestClient,
  text: Str,
  pattern: Str,
  signature: Str = "Ann B.",
) -> Text {
  review_at(:public, author, staff, text, pattern, signature)
}

// ## Visitors

// What a visitor can read.
pub fn public_quotes() -> List<Text> {
  anonymous().send(Server.wall.page(1)).testimonials.map(it => as_text(it.quote.pieces))
}

// The lines of the quotes that are inside this, from top to bottom.
pub fn lines(tab: BrowserTab, within: Str) -> List<Text> {
  tab.texts(css("{within} :is(blockquote, figcaption, small)"))
}
