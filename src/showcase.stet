// A showcase as it's saved. It holds no words, only which approvals were picked. So a quote leaves
// it at the moment that its approval ends, and nothing that a customer does has to change it.
import ../share/picking { max_picks }
import ../share/words { is_visible }

// A form shows the message that follows `where`.
pub type ShowcaseName = Text
  where it.char_count() <= 60 and is_visible(it), "Enter a name of up to 60 characters."

// One approval of one excerpt. A review's revision goes up when that ends, and never comes back.
pub data Pick { review_id: Text, revision: Int }

// A pick whose approval has ended stays in `picks`, as the mark of a lost quote, until they're next
// set. `revision` goes up then, so that a late change can't undo two that cancel out.
pub data Showcase { name: ShowcaseName, picks: List<Pick> = [], revision: Int = 1 }
  where picks.size <= max_picks

pub fn Showcase.with_picks(self, picks: [Pick]) -> Showcase {
  Showcase { name: @name, picks, revision: @revision + 1 }
}
