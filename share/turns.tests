// These read the turns back as they're drawn, so they test stretches.stet too.
import ./helpers { as_text, ticks }
import ./stretches { Span, stretches_of }

fn drawn(spans: [Span]) -> Text {
  spans.map(span => if span is :text(text) { Text(text) } else { Text("[…]") }).join("")
}

// Puts each run that goes against the direction between « and ».
fn with_runs(text: Str, pattern: Str, direction: Direction) -> Text {
  kept = ticks(pattern)
  var marked = ""
  for i, stretch in stretches_of(shorten(words_of(text), kept), turns_of(text, kept, direction)) {
    marked += if i % 2 == 0 { drawn(stretch) } else { "«{drawn(stretch)}»" }
  }

  marked
}

test "an ellipsis is in a run just if all of its cut was" {
  expect with_runs("את Acme על פני Zenith", "++--+", :rtl) == "את «Acme» […] «Zenith»"
  expect with_runs("אצל Big Home Depot", "++-+", :rtl) == "אצל «Big […] Depot»"
  expect with_runs("אצל Big Home או Depot", "++--+", :rtl) == "אצל «Big» […] «Depot»"
  expect with_runs("by דני and יוסי", "++-+", :ltr) == "by «דני» […] «יוסי»"
  expect with_runs("Big Home טוב Home Depot", "-+++-", :rtl) == "[…] «Home» טוב «Home» […]"
}

test "part of a word, or an Arabic-Indic digit, is enough for a run" {
  expect with_runs("טוב ב-Acme", "++", :rtl) == "טוב ב-«Acme»"
  expect with_runs("It gets ٥", "+++", :ltr) == "It gets «٥»"
}

test "cutting one bracket doesn't join the words around the other" {
  expect with_runs("קניתי (אצל Acme) Zenith", "+-++", :rtl) == "קניתי […] «Acme») «Zenith»"
}

test "a line break ends a run, unless both lines are all in it" {
  expect with_runs("את Acme\nZenith רע", "++++", :rtl) == "את «Acme» «Zenith» רע"
  expect with_runs("טוב\nGreat work.\n\nBuy it", "+++++", :rtl) == "טוב «Great work. Buy it»"
}

test "no run begins or ends between a pair of pasted marks" {
  expect with_runs("Acme טוב \u{202d}050 123\u{202c} מאוד", "+++++", :rtl)
    == "«Acme» טוב «\u{202d}050 123\u{202c}» מאוד"
}

table Kind | word: Str | twin: Str {
  english  | "Acme"    | "Zenith"
  hebrew   | "טוב"     | "גרוע"
  arabic   | "جيد"     | "سيئ"
  number   | "5"       | "1,000"
  symbol   | "★"       | "&"
}

test "the turns hide which words were cut, and how many" (
  tokens: List<(Kind, Bool)>,
  direction: Direction,
) {
  text = tokens.map(((kind, _)) => kind.word).join(" ")
  var longer = "", longer_ticks = List<Bool>()
  for at, (kind, is_kept) in tokens {
    copies = if is_kept { 1 } else { 2 + at % 3 }
    longer += "{if is_kept { kind.word } else { kind.twin }} ".repeat(copies)
    longer_ticks.grow_by(copies, is_kept)
  }

  expect turns_of(text, tokens.map(it => it.1), direction)
    == turns_of(longer, longer_ticks, direction)
}

test "any text reads the same once it's divided at its turns" (
  parts: List<(Text, Kind, Bool)>,
  direction: Direction,
) {
  text = parts.map(it => "{it.0}{it.1.word}").join(" ")
  words = words_of(text)
  kept = List.filled_by(words.size, at => parts[at % parts.size].2)
  pieces = shorten(words, kept)
  stretches = stretches_of(pieces, turns_of(text, kept, direction))
  expect without_closers(drawn(stretches.flat_map(it => it))) == without_closers(as_text(pieces))
}

fn without_closers(text: Str) -> Text { text.replace("\u{202c}", "").replace("\u{2069}", "") }
