// Proves that a customer's calls can't tell someone else's review from one that doesn't exist, and
// that a quote gives away no cut word, nor the day of writing. Nothing runs this. The two lists,
// `reviews.mine` and `wall.page`, have claims of their own.
import calls { Edit, Seen }
import time
import server/backend { Tx, User }
import server/private_rows { Private }
import ../share/cutting { hides_cut_words }
import ../share/direction { goes_by_kept_words, mixes_directions }
import ../share/quote { Quote }
import ../share/turns { runs_against }
import ../share/words { words_of }
import ./access { Testimonial }
import ./answers
import ./review { Note, Review, Wording }
import ./reviews
import ./shown { ShownReview }
import ./state { State }

// Each export that a customer can aim at a review, with its arguments. Add a case for a new one.
// For a withdrawal, this covers its transaction.
pub type Attempt =
  | open(id: Text)
  | showcase_names(id: Text)
  | reword(id: Text, change: Edit<Wording>)
  | delete(seen: Seen<ShownReview>)
  | approve(seen: Seen<ShownReview>)
  | refuse(seen: Seen<ShownReview>, note: Note)
  | withdraw(id: Text)
  | set_dont_ask_again(id: Text, is_on: Bool)

type Reply = opened(ShownReview) | named(List<Text>) | reworded(Wording) | done
type Outcome<E> = replied(Reply) | refused(E)

fn outcome<E>(call: fn() -> Reply fails E) -> Outcome<E> {
  :replied(call() catch refusal { return :refused(refusal) })
}

fn reply_to(attempt: Attempt, user: User, edit db: State, edit tx: Tx) -> Reply {
  match attempt {
    :open(id) => return :opened(reviews.one(user, db, id))
    :showcase_names(id) => return :named(reviews.showcase_names(user, db, id))
    :reword(id, change) => return :reworded(reviews.reword(user, edit db, edit tx, id, change))
    :delete(seen) => reviews.delete(user, edit db, seen)
    :approve(seen) => answers.approve(user, edit db, edit tx, seen)
    :refuse(seen, note) => answers.refuse(user, edit db, edit tx, seen, note)
    :withdraw(id) => answers.take_down(user, edit db, edit tx, id)
    :set_dont_ask_again(id, is_on) => answers.set_dont_ask_again(user, edit db, edit tx, id, is_on)
  }

  :done
}

// `fails nothing` makes sure that refusals are compared too.
pub fn anothers_review_changes_no_reply(
  edit db: State,
  edit tx: Tx,
  user: User,
  attempt: Attempt,
  hidden_id: Text,
) -> ProofOnly<Bool> fails nothing {
  claim result

  if db.reviews.get(hidden_id)?.owner == user.id { return proof_only(true) }

  var original = copy db
  db.reviews.remove(hidden_id)

  // allow(lost-edit): Only the replies are compared.
  with_it = outcome(() => reply_to(attempt, user, edit original, edit tx))
  without_it = outcome(() => reply_to(attempt, user, edit db, edit tx))

  // The prover only gets there a case at a time.
  prove if attempt is :open(_) { identical(with_it, without_it) }
  prove if attempt is :showcase_names(_) { identical(with_it, without_it) }
  prove if attempt is :reword(_, _) { identical(with_it, without_it) }
  prove if attempt is :delete(_) { identical(with_it, without_it) }
  prove if attempt is :approve(_) { identical(with_it, without_it) }
  prove if attempt is :refuse(_, _) { identical(with_it, without_it) }
  prove if attempt is :withdraw(_) { identical(with_it, without_it) }
  prove if attempt is :set_dont_ask_again(_, _) { identical(with_it, without_it) }
  proof_only(identical(with_it, without_it))
}

// Take any two reviews with the same excerpt, kept words, signature and month. Visitors get the
// same from both, apart from the layout of an excerpt that mixes both directions.
pub proof fn cut_words_change_no_quote(author: Text, one: Review, other: Review) {
  spec words = words_of(one.wording.text)
  spec other_words = words_of(other.wording.text)

  require one.excerpt == other.excerpt and one.wording.signature == other.wording.signature
  require is_same_month(one.written_at, other.written_at)
  require one.excerpt is some(excerpt) and every at, is_kept in excerpt.ticks {
    if is_kept { words[at] == other_words[at] }
  }

  claim if access.read_public(Private(author, one)) returns first {
    if access.read_public(Private(author, other)) returns second {
      without_mixed_layout(first) == without_mixed_layout(second)
    }
  }

  if one.excerpt is some(sent) {
    hides_cut_words(words, other_words, sent.ticks)
    goes_by_kept_words(one.wording.text, sent.ticks, other.wording.text, sent.ticks)
  }
}

spec fn without_mixed_layout(public: Testimonial?) -> Testimonial? {
  shown = try public
  Quote { pieces, direction, turns, .. } = shown.quote
  quote = Quote {
    ..shown.quote,
    direction: if mixes_directions(pieces) { :ltr } else { direction },
    turns: if mixes_directions(pieces) or runs_against(pieces, direction) { [] } else { turns },
  }

  Testimonial { ..shown, quote }
}

// Take any two reviews that read the same, and were written at any two moments of one month.
// Visitors get the same from both, whatever their histories.
pub proof fn day_of_writing_changes_no_quote(author: Text, one: Review, other: Review) {
  require one.wording == other.wording and one.excerpt == other.excerpt
  require is_same_month(one.written_at, other.written_at)
  claim if access.read_public(Private(author, one)) returns first {
    if access.read_public(Private(author, other)) returns second { first == second }
  }
}

spec fn is_same_month(one: Moment, other: Moment) -> Bool {
  time.date(one).year == time.date(other).year and time.date(one).month == time.date(other).month
}
