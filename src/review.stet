// A review as it's saved, and each step that it can take. access.stet says who may take them.
import calls
import ../share/cutting { keeps_visible_word }
import ../share/quote { Quote }
import ../share/words { is_visible, words_of }
import ./changes

// A form shows the message that follows each `where`.
pub type ReviewText = Text
  where it.char_count() <= 2_000 and not words_of(it).is_empty(),
    "Write a review of up to 2,000 characters."

pub type Signature = Text
  where it.char_count() <= 100 and not words_of(it).is_empty(), "Sign with up to 100 characters."

// All that the customer writes. The signature goes beside an excerpt, so it's approved with it.
pub data Wording { text: ReviewText, signature: Signature }

// This isn't in the types, since earlier releases saved invisible text, and that has to load.
pub fn Wording.check_visible(self) {
  if not is_visible(@text) {
    fail calls.invalid("Write a review of up to 2,000 characters.", field: "text")
  }

  if not is_visible(@signature) {
    fail calls.invalid("Sign with up to 100 characters.", field: "signature")
  }
}

pub type Note = Text where it.char_count() <= 300, "Keep the note to 300 characters."

pub type Answer = waiting | approved(at: Moment) | refused(note: Note) | withdrawn

// The answer is inside the excerpt, so that replacing or discarding one takes the other with it.
// Approvals that earlier releases saved count as given without the month on the screen.
pub data Excerpt { ticks: List<Bool>, answer: Answer, is_month_approved: Bool = false }

pub type Step =
  | written
  | edited
  | sent(staff_name: Text)
  | retracted(staff_name: Text)
  | approved
  | refused(note: Note)
  | withdrawn
  | stopped_asking
  | allowed_asking

// An event has none of the review's words, so those that the customer edits out are gone.
pub data Event { step: Step, at: Moment }

const max_events = 30

// `revision` goes up whenever the wording, the excerpt or its answer changes, so a late answer
// can't pass for one to a newer excerpt.
pub data Review {
  wording: Wording,
  excerpt: Excerpt? = none,
  written_at: Moment,
  revision: Int = 1,
  history: List<Event> = [],
  dont_ask_again: Bool = false,
} where excerpt is not some(cut) or fits(cut.ticks, wording.text)

pub type Stage = uncut | waiting | public | refused | withdrawn

fn fits(ticks: [Bool], text: Str) -> Bool { ticks.size == words_of(text).size and ticks.has(true) }

pub fn Review.new(wording: Wording, now: Moment) -> Review {
  Review { wording, written_at: now, history: [Event { step: :written, at: now }] }
}

// What the customer is asked about, whatever they've answered.
pub fn Review.quote(self) -> Quote? {
  claim if @stage() is :waiting | :refused | :withdrawn { result?.written_in is not none }

  excerpt = try @excerpt
  var quote = Quote(@wording.text, excerpt.ticks, @wording.signature, @written_at)
  if excerpt.answer is :approved(_) and not excerpt.is_month_approved { quote.written_in = none }
  quote
}

pub fn Review.stage(self) -> Stage {
  match @excerpt?.answer {
    none => :uncut
    some(:waiting) => :waiting
    some(:approved(_)) => :public
    some(:refused(_)) => :refused
    some(:withdrawn) => :withdrawn
  }
}

pub fn Review.may_ask_for_answer(self) -> Bool { @stage() is :waiting and not @dont_ask_again }

pub fn Review.changed_at(self) -> Moment { @history.last()?.at else @written_at }

// Returns none unless an approval stands.
pub fn Review.approved_at(self) -> Moment? {
  if @excerpt?.answer is some(:approved(at)) { at } else { none }
}

// ## The customer's steps

pub fn Review.reword(edit self, wording: Wording, now: Moment) {
  if wording == @wording { return }
  @excerpt = none
  @wording = wording
  @record(:edited, now)
}

pub fn Review.approve(edit self, now: Moment) {
  claim succeeds == (old @excerpt is not none)
  claim if succeeds { @excerpt?.answer is some(:approved(_)) }
  claim @wording == old @wording and @excerpt?.ticks == (old @excerpt)?.ticks
  claim @written_at == old @written_at and @dont_ask_again == old @dont_ask_again
  claim changes.is_numbered_right(old self, self)

  if @approved_at() is none { @answer(:approved(now), :approved, now) }
}

pub fn Review.refuse(edit self, note: Note, now: Moment) {
  @answer(:refused(note), :refused(note), now)
}

// If nothing is public, the customer already has what they want.
pub fn Review.withdraw(edit self, now: Moment) {
  claim succeeds and @excerpt?.answer is not some(:approved(_))

  if @approved_at() is not none { @answer(:withdrawn, :withdrawn, now) }
}

fn Review.answer(edit self, answer: Answer, step: Step, now: Moment) {
  ticks = copy (@excerpt else fail calls.invalid("There's no excerpt to answer.")).ticks
  @excerpt = Excerpt { ticks, answer, is_month_approved: answer is :approved(_) }
  @record(step, now)
}

pub fn Review.set_dont_ask_again(edit self, is_on: Bool, now: Moment) {
  if is_on == @dont_ask_again { return }
  @dont_ask_again = is_on
  @add_to_history(if is_on { :stopped_asking } else { :allowed_asking }, now)
}

// ## The firm's steps

pub fn Review.cut(edit self, ticks: [Bool], staff_name: Str, now: Moment) {
  claim succeeds
    == (not old @dont_ask_again
      and fits(ticks, @wording.text)
      and keeps_visible_word(words_of(@wording.text), ticks)
      and (old @excerpt)?.ticks != ticks)
  claim @wording == old @wording
  claim if succeeds {
    @excerpt is some(sent) and sent.ticks == ticks and sent.answer is :waiting
  }

  if @dont_ask_again {
    fail calls.forbidden("The customer has said “Don't ask again” about this review.")
  }

  if not keeps_visible_word(words_of(@wording.text), ticks) {
    fail calls.invalid("Tick at least one word to keep.")
  }

  if not fits(ticks, @wording.text) {
    fail calls.invalid("Those ticks don't match the review's words.")
  }

  if @excerpt is some(current) and current.ticks == ticks {
    fail calls.invalid("The customer already has this excerpt. Change it to ask again.")
  }

  @excerpt = Excerpt { ticks, answer: :waiting }
  @record(:sent(staff_name), now)
}

pub fn Review.retract(edit self, staff_name: Str, now: Moment) {
  if @excerpt is none { return }
  @excerpt = none
  @record(:retracted(staff_name), now)
}

fn Review.record(edit self, step: Step, now: Moment) {
  @revision += 1
  @add_to_history(step, now)
}

fn Review.add_to_history(edit self, step: Step, now: Moment) {
  @history.push(Event { step, at: now })
  if @history.size > max_events { _ = @history.remove(0) }
}
