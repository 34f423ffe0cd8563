import ./cutting { ticks }
import ./words { words_of }

const cautions: List<Text> = ["didn't", "except", "never", "no", "nothing", "hélas"]

fn warned(text: Str, pattern: Str) -> List<Text> {
  cautions_cut(words_of(text), ticks(pattern), cautions)
}

test "only a caution word that's cut brings a warning, and just once" {
  expect warned("never late, except once", "+-+-").is_empty()
  expect warned("never late, except once", "++--") == ["except"]
  expect warned("never never late", each("+-+", "-++", "--+")) == ["never"]
  expect warned("never late, except", "-+-") == ["except", "never"]
}

test "case, punctuation and apostrophes don't hide one" {
  expect warned(each("NEVER!", "(never)", "'never'", "“Never,”", "good—never", "ok...never"), "-")
    == ["never"]
  expect warned(each("Didn't", "didn’t", "didnt"), "-") == ["didn't"]
  expect warned("Nothing's", "-") == ["nothing"]
  expect warned("HE\u{301}LAS", "-") == ["hélas"]
}

test "a longer word that only contains one isn't one" {
  expect warned("exceptional snow nevermore — ''", "-----").is_empty()
}

expect flag_cautions(words_of("No, I know"), cautions) == [true, false, false]
