// Divides an excerpt for drawing, at the turns that turns.stet has found.
import ./bidi { closer_of }
import ./cutting { Piece, plain_text }

// Divides an excerpt at its turns, so every second stretch goes against its direction. In these, a
// `word` is any text between ellipses, with its spaces.
pub fn stretches_of(pieces: [Piece], turns: [Int]) -> List<List<Piece>> {
  var stretches: List<List<Piece>> = [[]], at = 0
  for i, piece in pieces {
    for c in "{if i > 0 { " " } else { "" }}{plain_text([piece])}".chars {
      if c == ' ' and piece is :ellipsis {
        add_text(edit stretches[stretches.size - 1], closing_marks(pieces[..i]))
      }

      if turns.get(stretches.size - 1) == at { stretches.push([]) }
      edit stretch = stretches[stretches.size - 1]
      if c == '…' and piece is :ellipsis {
        stretch.push(:ellipsis)
      } else {
        add_text(edit stretch, "{c}")
      }

      at += 1
    }
  }

  stretches
}

fn add_text(edit stretch: List<Piece>, more: Str) {
  if edit stretch.last() is some(:word(text)) { text.add(more) } else { stretch.push(:word(more)) }
}

// Pasted text can be wrapped in invisible marks that force its direction, and a cut may take the
// closing one. This returns what closes those that have been opened since the last ellipsis.
fn closing_marks(pieces: [Piece]) -> Text {
  start = (pieces.find_last_where(piece => piece is :ellipsis) else -1) + 1
  var awaited = List<Char>()
  for piece in pieces[start..] {
    :word(word) = piece else panic("these follow the last ellipsis")
    for c in word.chars {
      if awaited.last() == c { _ = awaited.pop() }
      if closer_of(c) is some(closer) { awaited.push(closer) }
    }
  }

  var marks = ""
  for closer in reverse awaited { marks.push_char(closer) }

  marks
}
