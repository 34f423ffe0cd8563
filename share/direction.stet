// Chooses whether an excerpt is laid out from the left or from the right. turns.stet then finds the
// parts of it that go the other way.
import unicode
import ./bidi { Direction, is_in_rtl_block }
import ./cutting { Piece, shorten }
import ./words { line_ranges, lines_of, words_of }

// A browser would go by the first word that's kept, so a cut could turn the sentence around.
pub fn direction_of(text: Str, ticks: [Bool]) -> Direction {
  require ticks.size == words_of(text).size

  kept = shorten(words_of(text), ticks).filter_map(piece => piece_direction(piece))
  if kept.has(:ltr) and kept.has(:rtl) { source_direction(text, ticks) } else { commonest(kept) }
}

// The excerpt has a word in a left-to-right script, and one in a right-to-left script. Only then
// can cut words set its direction. `turns.runs_against` says when they can set its turns.
pub spec fn mixes_directions(pieces: [Piece]) -> Bool {
  pieces.any(piece => piece_direction(piece) == :ltr)
    and pieces.any(piece => piece_direction(piece) == :rtl)
}

// Any other excerpt has one direction, whatever it was cut from.
pub proof fn goes_by_kept_words(text: Str, ticks: [Bool], other_text: Str, other_ticks: [Bool]) {
  require ticks.size == words_of(text).size and other_ticks.size == words_of(other_text).size
  require shorten(words_of(text), ticks) == shorten(words_of(other_text), other_ticks)
  claim mixes_directions(shorten(words_of(text), ticks))
    or direction_of(text, ticks) == direction_of(other_text, other_ticks)
}

// Goes by most of the words in the paragraphs that the excerpt comes from.
pub fn source_direction(text: Str, ticks: [Bool]) -> Direction {
  lines = lines_of(text)
  var directions = List<Direction>()
  for number, (start, end) in line_ranges(lines) {
    if ticks[start..end].has(true) {
      directions.append(lines[number].filter_map(word => script_direction(word)))
    }
  }

  commonest(directions)
}

// The first one breaks a tie.
fn commonest(directions: [Direction]) -> Direction {
  lead = directions.sum(direction => if direction is :rtl { 1 } else { -1 })
  if lead > 0 { :rtl } else if lead < 0 { :ltr } else { directions.first() else :ltr }
}

// A word's vote for the excerpt's direction, which goes by the script of its first letter. So
// "ב-Acme" has one vote, and a number has none. `bidi.has_char_running` can't serve here, since it
// would count the first both ways, and let "٥" turn an English quote around.
fn script_direction(word: Str) -> Direction? {
  for c in word.chars {
    if unicode.is_letter(c) {
      return if is_in_rtl_block(c) { :rtl } else { :ltr }
    }
  }

  none
}

fn piece_direction(piece: Piece) -> Direction? {
  if piece is :word(word) { script_direction(word) } else { none }
}
