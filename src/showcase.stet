// A showcase as it's saved.
import ../share/words { is_visible }

// A form shows the message that follows `where`.
pub type ShowcaseName = Text
  where it.char_count() <= 60 and is_visible(it), "Enter a name of up to 60 characters."

pub data Showcase { name: ShowcaseName }
