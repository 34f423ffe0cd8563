// A review as it's saved.
import ../share/words { words_of }

// A form shows the message that follows each `where`.
pub type ReviewText = Text
  where it.char_count() <= 2_000 and not words_of(it).is_empty(),
    "Write a review of up to 2,000 characters."

pub type Signature = Text
  where it.char_count() <= 100 and not words_of(it).is_empty(), "Sign with up to 100 characters."

// All that the customer writes. The signature goes beside an excerpt, so it's approved with it.
pub data Wording { text: ReviewText, signature: Signature }

pub data Review { wording: Wording, written_at: Moment }
