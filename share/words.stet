// How a review is divided into the words that a marketer keeps or cuts.
import unicode

// A word is whatever lies between spaces, so its punctuation can't be cut off it.
pub fn words_of(text: Str) -> List<Text> {
  claim result.map(found => utf8_chars(found)) == between_spaces(utf8_chars(text))

  var words = List<Text>(), word = ""
  for c in text.chars {
    invariant every letter in utf8_chars(word) { not is_space(letter) }
    invariant between_spaces(utf8_chars(text))
      == words.map(found => utf8_chars(found))
        + between_spaces(utf8_chars(word) + utf8_chars(_rest))

    if not c.is_space() {
      word.push_char(c)
    } else if not word.is_empty() {
      words.push(word)
      word.clear()
    }
  }

  if not word.is_empty() { words.push(word) }

  words
}

// Returns the words of each line. A blank line has none.
pub fn lines_of(text: Str) -> List<List<Text>> {
  unicode.split_where(text.replace("\r\n", "\n"), is_line_break).map(line => words_of(line))
}

// Returns where each line starts and ends among all of their words.
pub fn line_ranges(lines: [List<Text>]) -> List<(Int, Int)> {
  var ranges = List<(Int, Int)>(), from = 0
  for line in lines {
    ranges.push((from, from + line.size))
    from += line.size
  }

  ranges
}

fn is_line_break(c: Char) -> Bool { c is '\n' | '\r' | '\u{2028}' | '\u{2029}' }

// Text that has only spaces, control characters and invisible ones counts as empty.
pub fn is_visible(text: Str) -> Bool {
  text.chars.any(c => not (c.is_space() or is_control(c) or unicode.is_default_ignorable(c)))
}

fn is_control(c: Char) -> Bool { Int(c) is 0..=0x1f | 0x7f..=0x9f }

spec fn between_spaces(chars: [Int]) -> List<List<Int>> {
  opaque

  chars.split_where(c => is_space(c)).filter(run => run.size > 0)
}

// Unicode's White_Space characters.
spec fn is_space(c: Int) -> Bool {
  c is 0x09..=0x0d | 0x20 | 0x85 | 0xa0 | 0x1680 | 0x2000..=0x200a | 0x2028 | 0x2029 | 0x202f
    | 0x205f | 0x3000
}
