// How a review is divided into the words that a marketer keeps or cuts.
import unicode

// A word is whatever lies between spaces, so its punctuation can't be cut off it.
pub fn words_of(text: Str) -> List<Text> {
  var words = List<Text>()
  for word in unicode.split_where(text, c => c.is_space()) {
    if not word.is_empty() { words.push(word) }
  }

  words
}

expect words_of(" Good?  No,\n\nnever\u{a0}good. ") == ["Good?", "No,", "never", "good."]
expect words_of(" \u{3000}\n").is_empty()

test "every character but the spaces ends up in a word, in order" (text: Text) {
  var expected = ""
  for c in text.chars {
    if not c.is_space() { expected.push_char(c) }
  }

  expect words_of(text).join("") == expected
}
