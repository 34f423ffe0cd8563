// How an excerpt is drawn. Every screen uses this, so it looks the same where it's approved as
// where it's published.
import time
import ../../share/cutting { plain_text }
import ../../share/quote { Quote }
import ../../share/stretches { Span, stretches_of }

pub view QuoteText(quote: Quote) {
  <blockquote class="prose excerpt" dir={quote.direction.name}>
    for i, stretch in stretches_of(quote.pieces, quote.turns) key i {
      if i % 2 == 0 {
        <Stretch spans={stretch}/>
      } else {
        <bdi dir={quote.direction.opposite().name}><Stretch spans={stretch}/></bdi>
      }
    }
  </blockquote>
  <figcaption>{quote.signature}</figcaption>
}

view Stretch(spans: List<Span>) {
  for i, span in spans key i {
    match span {
      :text(text) => "{text}"
      :ellipsis => <Ellipsis/>
    }
  }
}

// This goes under the signature wherever a quote is shown as visitors read it.
pub view WrittenIn(quote: Quote) {
  month = quote.written_in else return

  <small class="written muted">"Written in {time.month_names[month.month - 1]} {month.year}"</small>
}

// Its shading tells it from an ellipsis that the customer typed.
pub view Ellipsis() {
  <span class="ellipsis" role="img" aria-label="words cut" data-tip="Words were cut here">"…"</span>
}

// What a screen reader calls a quote's row.
pub fn quote_label(quote: Quote) -> Text { "{plain_text(quote.pieces)}, by {quote.signature}" }
