import ./helpers { as_text, ticks }
import ./words { words_of }

fn cut(text: Str, pattern: Str) -> Text { as_text(shorten(words_of(text), ticks(pattern))) }

expect cut("I would never go back", "+++++") == "I would never go back"
expect cut("I would never go back", "++-++") == "I would […] go back"
expect cut("I would never go back", "---+-") == "[…] go […]"
expect cut("so so so good", "+--+") == "so […] good"

test "an ellipsis that the customer typed doesn't stand in for a cut" {
  expect cut("Well … not bad", "++-+") == "Well … […] bad"
}

test "every way to cut up to eight words gives one ellipsis for each cut" {
  for size in 1..=8 {
    words = List.filled_by(size, at => Text("w{at}"))
    for bits in 0..(1 << size) {
      kept = List.filled_by(size, at => (bits >> at) % 2 == 1)
      var expected =
        List.filled_by(size, at => Text(if kept[at] { words[at] } else { "[…]" })).join(" ")
      while expected.contains("[…] […]") { expected = expected.replace("[…] […]", "[…]") }
      expect as_text(shorten(words, kept)) == expected
    }
  }
}

test "each piece is at its range in the plain text" (pieces: List<Piece>) {
  (chars, ranges) = (plain_text(pieces).chars.list(), char_ranges(pieces))
  expect ranges.size == pieces.size and (ranges.last()?.1 else 0) == chars.size
  for i, (start, end) in ranges {
    expect chars[start..end] == plain_text([pieces[i]]).chars.list()
  }
}
