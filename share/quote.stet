// How a quote is put together, both by the server and for the marketer's preview.
import time { YearMonth }
import ./bidi { Direction }
import ./cutting { Piece, shorten }
import ./direction { direction_of }
import ./months { month_of }
import ./turns { turns_of }
import ./words { words_of }

// An excerpt as people read it. Visitors are sent this, so it has no room for the day of writing.
pub data Quote {
  pieces: List<Piece>,
  direction: Direction,
  turns: List<Int>,
  signature: Text,
  written_in: YearMonth?,
}

// The quote that a review's author is offered for these ticks, which always has its month.
pub fn Quote.new(text: Str, ticks: [Bool], signature: Str, written_at: Moment) -> Quote {
  require ticks.size == words_of(text).size

  // In this order the compiler proves each call's `require`, and doesn't split the text to test it.
  pieces = shorten(words_of(text), ticks)
  direction = direction_of(text, ticks)
  Quote {
    pieces,
    direction,
    turns: turns_of(text, ticks, direction),
    signature,
    written_in: month_of(written_at),
  }
}
