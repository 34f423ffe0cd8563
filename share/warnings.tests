import ./helpers { ticks }
import ./words { words_of }

const cautions: List<Text> = [
  "didn't", "except", "never", "no", "nothing", "hélas", "hayır", "但是", "ไม่",
]

fn warned(text: Str, pattern: Str) -> List<Text> {
  cautions_cut(words_of(text), ticks(pattern), cautions)
}

test "only a caution word that's cut brings a warning, and just once" {
  expect warned("never late, except once", "+-+-").is_empty()
  expect warned("never late, except once", "++--") == ["except"]
  expect warned("never never late", each("+-+", "-++", "--+")) == ["never"]
  expect warned("never late, except", "-+-") == ["except", "never"]
}

test "case, punctuation and apostrophes don't hide a caution word" {
  expect warned(each("NEVER!", "(never)", "'never'", "“Never,”", "good—never", "ok...never"), "-")
    == ["never"]
  expect warned(each("Didn't", "didn’t", "didn´t", "didn＇t", "didnt"), "-") == ["didn't"]
  expect warned("Nothing's", "-") == ["nothing"]
  expect warned("HE\u{301}LAS", "-") == ["hélas"]
}

test "a caution word isn't hidden by an emoji, a character that can't be seen, or a fancy font" {
  expect warned(
    each(
      "⚠️never",
      "good❤️never❤️",
      "ne\u{ad}ver",
      "good\u{200b}never",
      "𝗻𝗲𝘃𝗲𝗿",
      "ＮＥＶＥＲ",
      "never²",
      "never™",
    ),
    "-",
  ) == ["never"]
}

test "a caution word isn't hidden by a joined word, a letter or digit emoji, or Turkish capitals" {
  (word, caution) = each(
    ("wouldn't've", "wouldn't"),
    ("d'aucun", "aucun"),
    ("didn′t", "didn't"),
    ("很好但是太贵", "但是"),
    ("おすすめしない", "ない"),
    ("ไม่ดี", "ไม่"),
    ("服务never好", "never"),
    ("1️⃣never", "never"),
    ("ℹ️never", "never"),
    ("DEĞİL", "değil"),
    ("HAYIR", "hayır"),
  )
  expect cautions_cut([word], [false], [caution]) == [caution]
}

test "a longer word that only contains a caution word brings no warning" {
  expect warned("exceptional snow nevermore — ''", "-----").is_empty()
}

expect flag_cautions(words_of("No, I know"), cautions) == [true, false, false]

// ## Reviews that are built from known words, so that the warnings are known too

table Root     | spelling: Str  | caution: Str {
  plain        | "never"        | "never"
  no           | "no"           | "no"
  didnt        | "didn’t"       | "didn't"
  nothings     | "nothing's"    | "nothing"
  helas        | "he\u{301}las" | "hélas"
  hyphenated   | "ex\u{ad}cept" | "except"
  turkish      | "hayır"        | "hayır"
  chinese      | "但是"         | "但是"
  thai         | "ไม่"           | "ไม่"
  half_chinese | "但愿"         | ""
  snow         | "snow"         | ""
  nod          | "nod"          | ""
  exceptional  | "exceptional"  | ""
}

table Mark | text: Str {
  bare     | ""
  comma    | ","
  quote    | "'"
  bracket  | "("
  dash     | "—"
  glued    | "/fine-"
  emoji    | "❤️"
  keycap   | "1️⃣"
  info     | "ℹ️"
  elision  | "'d'"
  hanzi    | "很好"
  kana     | "です"
}

data Token { before: Mark, root: Root, after: Mark, is_shouted: Bool, is_kept: Bool }

fn Token.word(self) -> Text {
  word: Text = "{@before.text}{@root.spelling}{@after.text}"
  if @is_shouted { unicode.upper(word) } else { word }
}

test "however they're dressed, just the caution words are underlined, and warned of if cut" (
  tokens: List<Token>,
) {
  words = words_of(tokens.map(token => token.word()).join(" "))
  expect flag_cautions(words, cautions) == tokens.map(token => token.root.caution != "")
  expect cautions_cut(words, tokens.map(token => token.is_kept), cautions) == cautions.filter(
    caution => tokens.any(token => not token.is_kept and token.root.caution == caution)
  )
}
