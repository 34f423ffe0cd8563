// A review beside its excerpt, with the words that were cut struck out.
import ../../share/direction { source_direction }
import ../../share/warnings { flag_cautions }
import ../../share/words { line_ranges, lines_of, words_of }
import ../../src/shown { ShownReview }
import ./caution_warning { CautionWarning }
import ./quotes { QuoteText, WrittenIn }

pub view Comparison(review: ShownReview) {
  ticks = review.excerpt?.ticks else return
  quote = review.quote else return
  words = words_of(review.wording.text)

  <div class="columns comparison">
    <figure class="card version">
      <h2 class="eyebrow">"What you wrote"</h2>
      <StruckText text={review.wording.text} ticks={ticks} cautions={review.cautions_cut}/>
      <small class="muted">
        "{ticks.count(is_kept => not is_kept)} of {words.size.with_noun("word", "words")} cut"
      </small>
    </figure>
    <figure class="card version offered">
      <h2 class="eyebrow">
        if review.stage is :public { "What visitors read" } else { "What visitors would read" }
      </h2>
      <QuoteText quote={quote}/>
      <WrittenIn quote={quote}/>
    </figure>
  </div>
  <CautionWarning cautions={review.cautions_cut}/>
}

view StruckText(text: Str, ticks: List<Bool>, cautions: List<Text>) {
  live words = words_of(text)
  live is_caution = flag_cautions(@words, cautions)

  <blockquote class="prose original" dir={source_direction(text, ticks).name}>
    for number, (start, end) in line_ranges(lines_of(text)) key number {
      if number > 0 { "\n" }
      for (from, to) in runs(ticks, start, end) key from {
        if from > start { " " }
        if ticks[from] {
          <mark>{@words[from..to].join(" ")}</mark>
        } else {
          <del>
            for at in from..to {
              if at > from { " " }
              if @is_caution[at] { <strong>{@words[at]}</strong> } else { "{@words[at]}" }
            }
          </del>
        }
      }
    }
  </blockquote>
}

// Returns where each run of kept words, or of cut ones, starts and ends within one line.
fn runs(ticks: [Bool], start: Int, end: Int) -> List<(Int, Int)> {
  var ranges = List<(Int, Int)>(), from = start
  for at in start..end {
    if at + 1 == end or ticks[at + 1] != ticks[at] {
      ranges.push((from, at + 1))
      from = at + 1
    }
  }

  ranges
}
