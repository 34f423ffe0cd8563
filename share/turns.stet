// Finds the runs of an excerpt that go against its direction, such as "Acme" in a Hebrew sentence.
// A turn is where such a run starts or ends. direction.stet chooses the direction.
import ./bidi { Direction, has_char_running, inner_chars }
import ./cutting { Piece, char_ranges, shorten }
import ./words { lines_of, words_of }

// Returns the turns, as positions among the characters of the excerpt's plain text. They're worked
// out from the whole review. A browser has only the kept words to go by, so it would join two runs
// that a cut word held apart, and they would change places.
pub fn turns_of(text: Str, ticks: [Bool], direction: Direction) -> List<Int> {
  require ticks.size == words_of(text).size
  claim result.is_empty() or runs_against(shorten(words_of(text), ticks), direction)

  words = words_of(text)
  pieces = shorten(words, ticks)
  if not runs_against(pieces, direction) { return [] }
  changes_in(kept_chars(inner_chars_of_review(text, direction), words, ticks, pieces))
}

// The excerpt has something that a browser could put out of order. That takes just one character,
// so this is true of "It gets ٥" though `direction.mixes_directions`, which goes by whole words,
// isn't.
pub fn runs_against(pieces: [Piece], direction: Direction) -> Bool {
  pieces.any(piece => piece is :word(word) and has_char_running(word, direction.opposite()))
}

// The same as `inner_chars`, for all of the review's words with one space after each.
fn inner_chars_of_review(text: Str, direction: Direction) -> List<Bool> {
  var lines = lines_of(text)
  lines.retain(line => not line.is_empty())
  var passages = List<List<Text>>()
  for i, line in lines {
    if i > 0 and reads_on(lines[i - 1], line, direction) {
      passages[passages.size - 1].extend(line)
    } else {
      passages.push(line)
    }
  }

  passages.flat_map(words => inner_chars(words.join(" "), direction) + [false])
}

// A line break ends a run, but not between two lines that are all in the opposite direction.
// Nothing shows the break in a quote, so a reader would take those for one, with its halves
// swapped.
fn reads_on(above: [Text], below: [Text], direction: Direction) -> Bool {
  has_char_running(above[above.size - 1], direction.opposite())
    and has_char_running(below[0], direction.opposite())
    and not above.any(word => has_char_running(word, direction))
    and not below.any(word => has_char_running(word, direction))
}

// Shortens the review's flags as its words are shortened, which leaves one for each character of
// the excerpt's plain text up to its last word. What's between two kept words, whether a space or
// an ellipsis, is only in a run that has all that was between them in the review.
fn kept_chars(is_inner: [Bool], words: [Text], ticks: [Bool], pieces: [Piece]) -> List<Bool> {
  ranges = char_ranges(pieces)
  var kept = List<Bool>(), piece_number = 0, start = 0, kept_end: Int? = none
  for at, word in words {
    end = start + word.char_count()
    if ticks[at] {
      if pieces[piece_number] is :ellipsis { piece_number += 1 }
      is_gap_inner = kept_end is some(from) and not is_inner[from..start].has(false)
      kept.grow_by(ranges[piece_number].0 - kept.size, is_gap_inner)
      kept.extend(is_inner[start..end])
      (piece_number, kept_end) = (piece_number + 1, end)
    }

    start = end + 1  // `is_inner` has one flag for the space after each word.
  }

  kept
}

// Returns where each run of true flags starts, and where it ends.
fn changes_in(flags: [Bool]) -> List<Int> {
  var places = List<Int>()
  for at in 0..=flags.size {
    if (flags.get(at) == true) != (flags.get(at - 1) == true) { places.push(at) }
  }

  places
}
