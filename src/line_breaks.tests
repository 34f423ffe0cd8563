// A review's line breaks, in the comparison and among the words to tick.
import test_tabs { BrowserTab, css }
import server/scenarios
import ./helpers/reviewing { review_at, written }
import ./helpers/users { joined, marketer }
import ./main { play }

// Returns the words to tick, with a text for each row.
fn rows(tab: BrowserTab) -> List<Text> {
  List.filled_by(tab.count(css(".sentence")), i => {
    tab.texts(css(".sentence:nth-child({i + 1}) .word")).join(" ")
  })
}

const line_height = 32.0

// Returns each line of "What you wrote", going by where its kept and its cut words are drawn.
fn drawn_lines(tab: BrowserTab) -> List<Text> {
  (top, runs) = (tab.bounding_box(css(".original")).y, css(".original :is(mark, del)"))
  var lines = List<List<Text>>()
  texts = tab.texts(runs)
  for i, box in tab.bounding_boxes(runs) {
    number = ((box.y - top) / line_height).round().to_int() else panic("it's on the screen")
    while lines.size <= number { lines.push([]) }
    lines[number].push(texts[i])
  }

  lines.map(line => line.join(" "))
}

test "a cut that joins two lines doesn't look faithful" with scenarios, test_tabs {
  set_time_limit(5m)
  play(() => {
    (ann, mo) = (joined("ann"), marketer("mo"))
    text: Text = "Finished on time? No{each("\n", "\n\n")}problems with every door"
    id = review_at(:waiting, ann, mo, text, "---++---")
    tab = ann.open_tab("/reviews/{id}")
    expect drawn_lines(tab).join("\n") == text
    expect tab.texts(css("mark")) == ["No", "problems"]
    expect tab.texts(css(".excerpt")) == ["… No problems …"] and tab.is_visible("6 of 8 words cut")
    expect tab.bounding_box(css(".excerpt")).height == line_height
    expect rows(mo.open_tab("/desk/{id}"))
      == ["Finished on time?", "No", "problems with every door"]
  })
}

table Break | text: Str  | count: Int {
  space     | " "        | 0
  plain     | "\n"       | 1
  windows   | "\r\n"     | 1
  old_mac   | "\r"       | 1
  unicode   | "\u{2028}" | 1
  blank     | "\n\n"     | 2
  spaced    | " \n \n\n" | 3
}

test "each word is on the line that its author put it on, whatever is cut"
    with scenarios, test_tabs {
  set_time_limit(5m)

  // Each kind of break comes between kept words, between cut ones, and between one of each.
  var text = "", pattern = "", lines: List<List<Text>> = [[]]
  for kind in Break.all {
    for pair in ["++", "+-", "-+", "--"] {
      for i, before in [Break.plain, kind] {
        word: Text = "w{pattern.size + i}"
        text += "{before.text}{word}"
        lines.grow_by(before.count, [])
        lines[lines.size - 1].push(word)
      }

      pattern += pair
    }
  }

  expected = lines.map(line => line.join(" "))
  play(() => {
    (ann, mo) = (joined("ann"), marketer("mo"))
    id = review_at(:waiting, ann, mo, text, pattern)
    expect drawn_lines(ann.open_tab("/reviews/{id}")) == expected
    expect rows(mo.open_tab("/desk/{id}")) == expected.filter(line => line != "")
  })
}

test "a paragraph separator starts a line, and a tab doesn't" with scenarios, test_tabs {
  set_time_limit(5m)
  play(() => {
    ann = joined("ann")
    id = written(ann, "Good wood\tbad glue\u{2029}Tidy work")
    desk = marketer("mo").open_tab("/desk/{id}")
    expect rows(desk) == ["Good wood bad glue", "Tidy work"]
    for word in ["bad", "glue", "work"] { desk.click(word) }
    desk.click("Send for approval")

    tab = ann.open_tab("/reviews/{id}")
    expect drawn_lines(tab) == ["Good wood bad glue", "Tidy work"]
    expect tab.is_visible("3 of 6 words cut")
      and tab.texts(css(".excerpt")) == ["Good wood … Tidy …"]
  })
}
