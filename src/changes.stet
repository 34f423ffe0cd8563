// What a change has done to a review, for `State.rules` to judge. The mutations don't use these.
import ../share/cutting { keeps_visible_word }
import ../share/quote { Quote }
import ../share/words { is_visible, words_of }
import ./review { Review }
import ./showcase { Pick }

pub fn is_new_cut(was: Review?, now: Review?) -> Bool {
  now?.excerpt is not none and now?.excerpt?.ticks != was?.excerpt?.ticks
}

// Putting the same excerpt back to waiting counts too, since that would erase a refusal.
pub fn is_new_answer(was: Review?, now: Review?) -> Bool {
  now?.excerpt is not none
    and not is_new_cut(was, now)
    and now?.excerpt?.answer != was?.excerpt?.answer
}

// A blank that an earlier release saved may stay, so this only looks at what's new.
pub fn adds_blank(was: Review?, now: Review?) -> Bool {
  Review { wording, excerpt, .. } = now else return false
  if was?.wording != wording and not (is_visible(wording.text) and is_visible(wording.signature)) {
    return true
  }

  ticks = excerpt?.ticks else return false
  is_new_cut(was, now) and not keeps_visible_word(words_of(wording.text), ticks)
}

// Returns the quote that visitors can now read, unless they could before.
pub fn newly_public(was: Review?, now: Review?) -> Quote? {
  claim result is none or now?.excerpt?.answer is some(:approved(_))

  if approved_quote(now) == approved_quote(was) { none } else { approved_quote(now) }
}

fn approved_quote(saved: Review?) -> Quote? {
  if saved?.excerpt?.answer is some(:approved(_)) { saved?.quote() } else { none }
}

// A revision stands for one quote and one answer, and an approval keeps its own until it ends.
pub fn is_numbered_right(was: Review?, now: Review?) -> Bool {
  (some(earlier), some(later)) = (was, now) else return true
  if later.revision == earlier.revision {
    return later.wording == earlier.wording and later.excerpt == earlier.excerpt
  }

  later.revision > earlier.revision
    and (earlier.approved_at() is none or later.approved_at() is none)
}

pub fn is_public(saved: Review?, pick: Pick) -> Bool {
  saved?.revision == pick.revision and saved?.excerpt?.answer is some(:approved(_))
}

// The harm that the numbering is meant to prevent. No change to a review brings back a quote that
// has left a showcase, or alters one that's there. The first claim carries that to the next change.
pub proof fn no_pick_returns_or_changes(was: Review, now: Review, pick: Pick) {
  require is_numbered_right(was, now) and pick.revision <= was.revision
  claim pick.revision <= now.revision
  claim if is_public(now, pick) {
    is_public(was, pick) and now.wording == was.wording and now.excerpt == was.excerpt
  }
}
