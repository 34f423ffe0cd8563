import unicode
import ./helpers { blank_runs }

expect words_of(" Good?  No,\n\nnever\u{a0}good. ") == ["Good?", "No,", "never", "good."]
expect words_of(" \u{3000}\n").is_empty()

test "every character but the spaces ends up in a word, in order" (text: Text) {
  var expected = ""
  for c in text.chars {
    if not c.is_space() { expected.push_char(c) }
  }

  expect words_of(text).join("") == expected
}

test "punctuation, and a joiner that can't be seen, stay inside a word" {
  word = each(
    "non-stop",
    "un\u{ad}helpful",
    "not—quite",
    "good/bad",
    "isn't",
    "1,000.50",
    "in\u{200b}ept",
  )
  expect words_of("a {word} b") == ["a", word, "b"]
}

// Saved ticks count the words of this split, so any other would move them to different words.
test "the words are those that the library finds between spaces" (parts: List<Text>) {
  text = parts.join(each(" ", "\r\n", "\u{2003}"))
  expected = unicode.split_where(text, c => c.is_space()).filter(part => not part.is_empty())
  expect words_of(text) == expected.map(part => Text(part))
}

test "every character is visible but spaces, control characters and invisible ones" {
  for code in u32(0)..=0x10ffff {
    c = Char.of(code) else continue
    expect is_visible("{c}") != blank_runs.any(((first, last)) => first <= code <= last)
  }
}

test "each kind of line break ends one line, and a blank line has no words" {
  text = ["a b", "c", " ", "d"].join(each("\n", "\r\n", "\r", "\u{2028}", "\u{2029}"))
  expect lines_of(text) == [["a", "b"], ["c"], [], ["d"]]
}

test "the lines have just the text's words" (parts: List<Text>) {
  text = parts.join(each("\n", "\r\n", " "))
  expect lines_of(text).flat_map(line => line) == words_of(text)
}
