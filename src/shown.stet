// A review as its author and the firm's staff see it.
import ../share/quote { Quote }
import ../share/warnings
import ../share/words { words_of }
import ./review { Event, Excerpt, Review, Stage, Wording }
import ./state { State }

// A screen may be out of date. So a mutation that decides something takes this back in place of an
// id, and refuses if any of it has changed since.
pub data ShownReview {
  key id: Text,
  revision: Int,
  wording: Wording,
  stage: Stage,
  excerpt: Excerpt?,
  quote: Quote?,
  cautions_cut: List<Text>,
  written_at: Moment,
  history: List<Event>,
  dont_ask_again: Bool,
}

pub fn ShownReview.new(db: State, id: Str, saved: Review) -> ShownReview {
  // The customer is told of just the listed words that the excerpt cuts.
  claim if saved.excerpt is some(offered) {
    every caution: Text {
      result.cautions_cut.has(caution)
        == (db.cautions.has(caution)
          and warnings.cuts(words_of(saved.wording.text), offered.ticks, caution))
    }
  }

  Review { wording, excerpt, written_at, revision, history, dont_ask_again } = saved
  ShownReview {
    id,
    revision,
    wording,
    stage: saved.stage(),
    excerpt,
    quote: saved.quote(),
    cautions_cut: if excerpt is some(sent) { db.warnings_for(saved, sent.ticks) } else { [] },
    written_at,
    history,
    dont_ask_again,
  }
}

// The review exists, and this is how it would be shown now.
pub spec fn ShownReview.is_current(self, db: State) -> Bool {
  db.review(@id) is some(saved) and ShownReview(db, @id, saved) == self
}
