// How the screens lay out a quote that has words which are written from right to left.
import test_tabs { css, open_tab }
import server/scenarios { anonymous }
import ../share/helpers { as_text }
import ./helpers/reviewing { published, written }
import ./helpers/users { joined, marketer }
import ./main { play }
import ./wall

test "cutting a review's first word doesn't turn the rest around" with scenarios, test_tabs {
  play(() => {
    // "In my view Acme are better than Zenith"
    _ = published(joined("ann"), marketer("mo"), "לדעתי Acme טובים יותר מאשר Zenith", "-+++++")
    expect open_tab("/").attribute(css(".excerpt"), "dir") == "rtl"
  })
}

test "visitors get the same quote, whichever language the cut word was in" with scenarios {
  play(() => {
    (ann, mo) = (joined("ann"), marketer("mo"))
    for text in ["ציון 9 / 10", "Score 9 / 10"] { _ = published(ann, mo, text, "-+++", "Ann") }
    quotes = anonymous().send(Server.wall.page(1)).testimonials.map(it => copy it.quote)
    expect quotes[0] == quotes[1]
    expect as_text(quotes[0].pieces) == "[…] 9 / 10" and quotes[0].direction is :ltr
  })
}

test "keeping only a review's foreign words doesn't turn the original around"
    with scenarios, test_tabs {
  play(() => {
    ann = joined("ann")
    id = published(ann, marketer("mo"), "לדעתי Acme טובים יותר מאשר Zenith", "-+---+")
    tab = ann.open_tab("/reviews/{id}")
    expect tab.attribute(css(".original"), "dir") == "rtl"
    expect tab.attribute(css(".excerpt"), "dir") == "ltr"
  })
}

table Language | word: Str | foreign_word: Str | direction: Str {
  english      | "“good”"  | "חומוס"           | "ltr"
  hebrew       | "(טוב)"   | "Acme"            | "rtl"
  arabic       | "جيد"     | "Acme"            | "rtl"
}

data Token { is_foreign: Bool, is_kept: Bool }
type Tokens = List<Token> where it.size <= 4

test "every screen lays an excerpt out in its language's direction, whatever is cut" (
  language: Language,
  opening: Tokens,
  has_foreign_paragraph: Bool,
) with scenarios, test_tabs {
  set_time_limit(5m)

  // The paragraph is mostly in its own language, and at least one such word is kept.
  tokens = opening + List.filled_by(5, i => Token { is_foreign: false, is_kept: i == 0 })
  var text =
    tokens.map(it => if it.is_foreign { language.foreign_word } else { language.word }).join(" ")
  var pattern = tokens.map(it => if it.is_kept { "+" } else { "-" }).join("")
  if has_foreign_paragraph {
    text = "{language.foreign_word} ".repeat(10) + "\n" + text
    pattern = "-".repeat(10) + pattern
  }

  play(() => {
    (ann, mo) = (joined("ann"), marketer("mo"))
    id = published(ann, mo, text, pattern)
    desk = mo.open_tab("/desk/{id}")
    expect desk.attribute(css(".preview .excerpt"), "dir") == language.direction
    expect desk.attribute(css(".sent .excerpt"), "dir") == language.direction
    comparison = ann.open_tab("/reviews/{id}")
    expect comparison.attribute(css(".original"), "dir") == language.direction
    expect comparison.attribute(css(".excerpt"), "dir") == language.direction
    expect open_tab("/").attribute(css(".excerpt"), "dir") == language.direction
  })
}

test "cutting the end off a pasted phone number doesn't reverse the words after it"
    with scenarios, test_tabs {
  play(() => {
    // An address book puts these marks around a number, to force it to run from the left.
    _ = published(joined("ann"), marketer("mo"), "חייגו \u{202d}050 123\u{202c} שירות טוב", "++-++")
    expect open_tab("/").texts(css(".excerpt")) == ["חייגו \u{202d}050\u{202c} … שירות טוב"]
  })
}

table DirectionMark | opener: Char | closer: Char {
  ltr_embedding     | '\u{202a}'   | '\u{202c}'
  rtl_embedding     | '\u{202b}'   | '\u{202c}'
  ltr_override      | '\u{202d}'   | '\u{202c}'
  rtl_override      | '\u{202e}'   | '\u{202c}'
  ltr_isolate       | '\u{2066}'   | '\u{2069}'
  rtl_isolate       | '\u{2067}'   | '\u{2069}'
  auto_isolate      | '\u{2068}'   | '\u{2069}'
}

test "no cut stretches a direction mark over a word that was outside it" with scenarios, test_tabs {
  outer = each(DirectionMark.all)
  var text = "", pattern = ""
  for inner in DirectionMark.all {
    for kept in ["+++", "+-+", "-++", "--+"] {
      text += "{outer.opener}{inner.opener}a b{inner.closer}{outer.closer} x "
      pattern += kept
    }
  }

  play(() => {
    _ = published(joined("ann"), marketer("mo"), text, pattern)
    var awaited = List<Char>()
    for c in open_tab("/").texts(css(".excerpt"))[0].chars {
      if c == 'x' { expect awaited.is_empty() }
      if awaited.last() == c { _ = awaited.pop() }
      if DirectionMark.all.first_where(it => it.opener == c) is some(mark) {
        awaited.push(mark.closer)
      }
    }
  })
}

test "a cut between a foreign word and a score doesn't turn the score around"
    with scenarios, test_tabs {
  play(() => {
    _ = published(joined("ann"), marketer("mo"), "The חומוס gets 1 / 5", "++-+++")
    tab = open_tab("/")
    expect tab.texts(css(".excerpt")) == ["The חומוס … 1 / 5"]
    expect tab.texts(css(".excerpt [dir=rtl]")) == ["חומוס"]
  })
}

test "no cut lets a foreign word set the direction of numbers or symbols"
    with scenarios, test_tabs {
  language = each(Language.all)
  var text = "", pattern = ""
  for before_cut in ["", "2", "—"] {
    for after_cut in ["1", "$5", "٥", "★"] {
      text += "{language.word} {language.foreign_word} {before_cut} {language.word} {after_cut} "
      pattern += if before_cut == "" { "++-+" } else { "+++-+" }
    }
  }

  play(() => {
    _ = published(joined("ann"), marketer("mo"), text, pattern)

    // Each foreign word is set apart, and so is closed off before the cut.
    tab = open_tab("/")
    runs = tab.texts(css(".excerpt bdi"))
    expect runs.count(run => run.starts_with(language.foreign_word)) == 12
    expect tab.count(css(".excerpt > .ellipsis")) == 12
  })
}

test "the preview of an unsent cut keeps two names on their own sides of it"
    with scenarios, test_tabs {
  set_time_limit(5m)
  play(() => {
    // "I prefer Acme over Zenith any day"
    id = written(joined("ann"), "אני מעדיפה את Acme על פני Zenith בכל יום")
    desk = marketer("mo").open_tab("/desk/{id}")
    for word in ["על", "פני"] { desk.click(word) }
    expect desk.texts(css(".preview bdi")) == ["Acme", "Zenith"]
    [acme, zenith] = desk.bounding_boxes(css(".preview bdi")) else panic("there are two")
    ellipsis = desk.bounding_box(css(".preview .ellipsis"))
    expect acme.y == zenith.y and zenith.x < ellipsis.x < acme.x
    expect desk.texts(css(".preview .written")) == ["Written in March 2027"]
    expect desk.bounding_box(css(".preview .written")).y > acme.y
  })
}
