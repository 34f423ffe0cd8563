// Divides an excerpt for drawing, at the turns that turns.stet has found.
import ./cutting { Piece, char_ranges, plain_text }
import ./pasted_marks { OpenMarks }

// A text may have several words, or part of one, and has the spaces around them.
pub type Span = text(Text) | ellipsis

// A stretch lasts from one turn to the next, so every second one goes against the excerpt's
// direction. The first is empty if the excerpt starts with a turn.
pub fn stretches_of(pieces: [Piece], turns: [Int]) -> List<List<Span>> {
  chars = plain_text(pieces).chars.list()
  var stretches: List<List<Span>> = [[]], marks = OpenMarks(), from = 0
  for i, (start, end) in char_ranges(pieces) {
    is_cut = pieces[i] is :ellipsis

    // A cut may have taken a pasted mark's closer, which would let the mark reach later words.
    while is_cut and marks.close() is some(closer) {
      add_char(edit stretches[stretches.size - 1], closer)
    }

    // This takes the space before the piece, and then the piece.
    for at in from..end {
      if turns.get(stretches.size - 1) == at { stretches.push([]) }
      edit stretch = stretches[stretches.size - 1]
      if is_cut and at == start {
        stretch.push(:ellipsis)
      } else {
        add_char(edit stretch, chars[at])
      }

      marks.read_char(chars[at])
    }

    from = end
  }

  stretches
}

fn add_char(edit stretch: List<Span>, c: Char) {
  if edit stretch.last() is some(:text(text)) {
    text.push_char(c)
  } else {
    stretch.push(:text("{c}"))
  }
}
