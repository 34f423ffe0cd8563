// Keeps an excerpt's words in order on the screen, where some are written from right to left.
import unicode
import ./cutting { Piece, shorten }
import ./words { words_of }

// These are named as HTML's `dir` names them.
pub type Direction = ltr | rtl

// A browser would go by the first word that's kept, so a cut could turn the sentence around.
pub fn direction_of(text: Str, ticks: [Bool]) -> Direction {
  require ticks.size == words_of(text).size

  kept = shorten(words_of(text), ticks).filter_map(piece => piece_direction(piece))
  if kept.has(:ltr) and kept.has(:rtl) { source_direction(text, ticks) } else { commonest(kept) }
}

// The excerpt has a word that runs from the left, and one that runs from the right.
pub spec fn mixes_directions(pieces: [Piece]) -> Bool {
  pieces.any(piece => piece_direction(piece) == :ltr)
    and pieces.any(piece => piece_direction(piece) == :rtl)
}

// Any other excerpt has one direction, whatever it was cut from.
pub proof fn goes_by_kept_words(text: Str, ticks: [Bool], other_text: Str, other_ticks: [Bool]) {
  require ticks.size == words_of(text).size and other_ticks.size == words_of(other_text).size
  require shorten(words_of(text), ticks) == shorten(words_of(other_text), other_ticks)
  claim mixes_directions(shorten(words_of(text), ticks))
    or direction_of(text, ticks) == direction_of(other_text, other_ticks)
}

// Goes by most of the words in the paragraphs that the excerpt comes from.
pub fn source_direction(text: Str, ticks: [Bool]) -> Direction {
  var directions = List<Direction>(), start = 0
  for paragraph in unicode.split_where(text, c => c is '\n' | '\r' | '\u{2028}' | '\u{2029}') {
    words = words_of(paragraph)
    if ticks[start..start + words.size].has(true) {
      directions.append(words.filter_map(word => word_direction(word)))
    }

    start += words.size
  }

  commonest(directions)
}

// The first one breaks a tie.
fn commonest(directions: [Direction]) -> Direction {
  lead = directions.sum(direction => if direction is :rtl { 1 } else { -1 })
  if lead > 0 { :rtl } else if lead < 0 { :ltr } else { directions.first() else :ltr }
}

// Returns none for a word with no letters, such as a number.
fn word_direction(word: Str) -> Direction? {
  for c in word.chars {
    if unicode.is_letter(c) {
      return if is_in_rtl_block(c) { :rtl } else { :ltr }
    }
  }

  none
}

// Unicode sets these aside for Hebrew, Arabic and the other scripts that run from the right.
fn is_in_rtl_block(c: Char) -> Bool {
  Int(c) is 0x590..=0x8ff | 0xfb1d..=0xfdff | 0xfe70..=0xfeff | 0x10800..=0x10fff
    | 0x1e800..=0x1efff
}

// Returns the invisible marks to draw before the ellipsis at this position, so that what's before
// a cut doesn't reorder what follows it.
pub fn marks_at_cut(pieces: [Piece], at: Int, direction: Direction) -> Text {
  before = pieces[..at]
  var marks = closing_marks(before)

  // A number is laid out like the last word before it, and the cut may have taken that word.
  if before.last_where(piece => piece_direction(piece) is not none) is some(previous)
      and piece_direction(previous) != direction
      and pieces.get(at + 1) is some(next)
      and piece_direction(next) != piece_direction(previous) {
    marks.push_char(if direction is :rtl { '\u{200f}' } else { '\u{200e}' })
  }

  marks
}

fn piece_direction(piece: Piece) -> Direction? {
  if piece is :word(word) { word_direction(word) } else { none }
}

// Pasted text can be wrapped in invisible marks that force its direction, and a cut may take the
// closing one. This returns what closes those that have been opened since the last ellipsis.
fn closing_marks(pieces: [Piece]) -> Text {
  start = (pieces.find_last_where(piece => piece is :ellipsis) else -1) + 1
  var awaited = List<Char>()
  for piece in pieces[start..] {
    :word(word) = piece else panic("these follow the last ellipsis")
    for c in word.chars {
      if awaited.last() == c { _ = awaited.pop() }
      if closer_of(c) is some(closer) { awaited.push(closer) }
    }
  }

  var marks = ""
  for closer in reverse awaited { marks.push_char(closer) }

  marks
}

fn closer_of(c: Char) -> Char? {
  match c {
    '\u{202a}' | '\u{202b}' | '\u{202d}' | '\u{202e}' => '\u{202c}'  // embeddings and overrides
    '\u{2066}'..='\u{2068}' => '\u{2069}'                            // isolates
    else => none
  }
}
