// Keeps an excerpt's words in order on the screen, where some are written from right to left.
import unicode
import ./bidi { Direction, closer_of, has_direction, inner_chars, is_in_rtl_block }
import ./cutting { Piece, plain_text, shorten }
import ./words { lines_of, words_of }

// A browser would go by the first word that's kept, so a cut could turn the sentence around.
pub fn direction_of(text: Str, ticks: [Bool]) -> Direction {
  require ticks.size == words_of(text).size

  kept = shorten(words_of(text), ticks).filter_map(piece => piece_direction(piece))
  if kept.has(:ltr) and kept.has(:rtl) { source_direction(text, ticks) } else { commonest(kept) }
}

// The excerpt has a word that runs from the left, and one that runs from the right.
pub spec fn mixes_directions(pieces: [Piece]) -> Bool {
  pieces.any(piece => piece_direction(piece) == :ltr)
    and pieces.any(piece => piece_direction(piece) == :rtl)
}

// Any other excerpt has one direction, whatever it was cut from.
pub proof fn goes_by_kept_words(text: Str, ticks: [Bool], other_text: Str, other_ticks: [Bool]) {
  require ticks.size == words_of(text).size and other_ticks.size == words_of(other_text).size
  require shorten(words_of(text), ticks) == shorten(words_of(other_text), other_ticks)
  claim mixes_directions(shorten(words_of(text), ticks))
    or direction_of(text, ticks) == direction_of(other_text, other_ticks)
}

// Goes by most of the words in the paragraphs that the excerpt comes from.
pub fn source_direction(text: Str, ticks: [Bool]) -> Direction {
  var directions = List<Direction>(), start = 0
  for words in lines_of(text) {
    if ticks[start..start + words.size].has(true) {
      directions.append(words.filter_map(word => word_direction(word)))
    }

    start += words.size
  }

  commonest(directions)
}

// The first one breaks a tie.
fn commonest(directions: [Direction]) -> Direction {
  lead = directions.sum(direction => if direction is :rtl { 1 } else { -1 })
  if lead > 0 { :rtl } else if lead < 0 { :ltr } else { directions.first() else :ltr }
}

// Returns none for a word with no letters, such as a number.
fn word_direction(word: Str) -> Direction? {
  for c in word.chars {
    if unicode.is_letter(c) {
      return if is_in_rtl_block(c) { :rtl } else { :ltr }
    }
  }

  none
}

fn piece_direction(piece: Piece) -> Direction? {
  if piece is :word(word) { word_direction(word) } else { none }
}

// ## Runs that go against the excerpt's direction

// Says where each such run starts and ends, by characters of the excerpt's plain text. They're
// worked out from the whole review. A browser has only the kept words to go by, so it would join
// two runs that a cut word held apart, and they would change places.
pub fn turns_of(text: Str, ticks: [Bool], direction: Direction) -> List<Int> {
  require ticks.size == words_of(text).size
  claim result.is_empty() or runs_against(shorten(words_of(text), ticks), direction)

  words = words_of(text)
  if not runs_against(shorten(words, ticks), direction) { return [] }
  changes_in(kept_chars(inner_chars_of_review(text, direction), words, ticks))
}

pub fn runs_against(pieces: [Piece], direction: Direction) -> Bool {
  pieces.any(piece => piece is :word(word) and has_direction(word, direction.opposite()))
}

// The same as `inner_chars`, for all of the review's words with one space between each two.
fn inner_chars_of_review(text: Str, direction: Direction) -> List<Bool> {
  lines = lines_of(text).filter(line => not line.is_empty())
  var passages = List<List<Text>>()
  for i, line in lines {
    if i > 0 and reads_on(lines[i - 1], line, direction) {
      passages[passages.size - 1].extend(line)
    } else {
      passages.push(line)
    }
  }

  passages.flat_map(words => inner_chars(words.join(" "), direction) + [false])
}

// A line break ends a run, but not between two lines that are all in the opposite direction.
// Nothing shows the break in a quote, so a reader would take those for one, with its halves
// swapped.
fn reads_on(above: [Text], below: [Text], direction: Direction) -> Bool {
  has_direction(above[above.size - 1], direction.opposite())
    and has_direction(below[0], direction.opposite())
    and not above.any(word => has_direction(word, direction))
    and not below.any(word => has_direction(word, direction))
}

// Shortens the review's flags as its words are shortened. An ellipsis is only in a run that has all
// of its cut, and the words on both sides.
fn kept_chars(is_inner: [Bool], words: [Text], ticks: [Bool]) -> List<Bool> {
  var kept = List<Bool>(), start = 0, kept_end: Int? = none
  for at, word in words {
    end = start + word.char_count()
    if ticks[at] {
      if kept_end is some(from) {
        gap = if ticks[at - 1] { " " } else { " … " }
        kept.grow_by(gap.char_count(), not is_inner[from..start].has(false))
      } else if at > 0 {
        kept.grow_by("… ".char_count(), false)
      }

      kept.extend(is_inner[start..end])
      kept_end = end
    }

    start = end + 1
  }

  kept
}

// Returns where each run of true flags starts, and where it ends.
fn changes_in(flags: [Bool]) -> List<Int> {
  var places = List<Int>()
  for at in 0..=flags.size {
    if (flags.get(at) == true) != (flags.get(at - 1) == true) { places.push(at) }
  }

  places
}

// Divides an excerpt at its turns, so every second stretch goes against its direction. In these, a
// `word` is any text between ellipses, with its spaces.
pub fn stretches_of(pieces: [Piece], turns: [Int]) -> List<List<Piece>> {
  var stretches: List<List<Piece>> = [[]], at = 0
  for i, piece in pieces {
    for c in "{if i > 0 { " " } else { "" }}{plain_text([piece])}".chars {
      if c == ' ' and piece is :ellipsis {
        add_text(edit stretches[stretches.size - 1], closing_marks(pieces[..i]))
      }

      if turns.get(stretches.size - 1) == at { stretches.push([]) }
      edit stretch = stretches[stretches.size - 1]
      if c == '…' and piece is :ellipsis {
        stretch.push(:ellipsis)
      } else {
        add_text(edit stretch, "{c}")
      }

      at += 1
    }
  }

  stretches
}

fn add_text(edit stretch: List<Piece>, more: Str) {
  if edit stretch.last() is some(:word(text)) { text.add(more) } else { stretch.push(:word(more)) }
}

// Pasted text can be wrapped in invisible marks that force its direction, and a cut may take the
// closing one. This returns what closes those that have been opened since the last ellipsis.
fn closing_marks(pieces: [Piece]) -> Text {
  start = (pieces.find_last_where(piece => piece is :ellipsis) else -1) + 1
  var awaited = List<Char>()
  for piece in pieces[start..] {
    :word(word) = piece else panic("these follow the last ellipsis")
    for c in word.chars {
      if awaited.last() == c { _ = awaited.pop() }
      if closer_of(c) is some(closer) { awaited.push(closer) }
    }
  }

  var marks = ""
  for closer in reverse awaited { marks.push_char(closer) }

  marks
}
