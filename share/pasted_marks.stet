// Pasted text can be wrapped in invisible marks that force its direction, as an address book wraps
// a phone number.

// The marks that are open at some point in a text, by what closes each. The innermost is last.
pub type OpenMarks { closers: List<Char> }

pub fn OpenMarks.new() -> OpenMarks { OpenMarks { closers: [] } }
pub fn OpenMarks.is_empty(self) -> Bool { @closers.is_empty() }

// Call this with each of the text's characters in turn.
pub fn OpenMarks.read_char(edit self, c: Char) {
  if @closers.last() == c { _ = @closers.pop() }
  if closer_of(c) is some(closer) { @closers.push(closer) }
}

// Closes the innermost mark, and returns the character that does that.
pub fn OpenMarks.close(edit self) -> Char? { @closers.pop() }

fn closer_of(c: Char) -> Char? {
  match c {
    '\u{202a}' | '\u{202b}' | '\u{202d}' | '\u{202e}' => '\u{202c}'  // embeddings and overrides
    '\u{2066}'..='\u{2068}' => '\u{2069}'                            // isolates
    else => none
  }
}
