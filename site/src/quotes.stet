// How an excerpt is drawn. Every screen uses this, so it looks the same where it's approved as
// where it's published.
import time { YearMonth }
import ../../share/cutting { plain_text }
import ../../share/direction { marks_at_cut }
import ../../src/review { Quote }

pub view QuoteText(quote: Quote) {
  <blockquote class="prose excerpt" dir={quote.direction.name}>
    for i, piece in quote.pieces key i {
      if piece is :ellipsis { "{marks_at_cut(quote.pieces, i, quote.direction)}" }
      if i > 0 { " " }
      match piece {
        :word(text) => "{text}"
        :ellipsis => <Ellipsis/>
      }
    }
  </blockquote>
  <figcaption>{quote.signature}</figcaption>
}

// This goes under the signature wherever a quote is shown as visitors read it.
pub view WrittenIn(month: YearMonth) {
  <small class="written muted">"Written in {time.month_names[month.month - 1]} {month.year}"</small>
}

// Its shading tells it from an ellipsis that the customer typed.
pub view Ellipsis() {
  <span class="ellipsis" role="img" aria-label="words cut" data-tip="Words were cut here">"…"</span>
}

// What a screen reader calls a quote's row.
pub fn quote_label(quote: Quote) -> Text { "{plain_text(quote.pieces)}, by {quote.signature}" }
