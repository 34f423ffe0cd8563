// Shortens a review by dropping words. The marketer's preview, the customer's comparison and the
// public page all come from `shorten`.
//
// An excerpt is given as ticks, one for each of the review's words, which say whether it's kept.
// There's no way to express a new word or another order in those.
import ./words { is_visible }

// An ellipsis is a case of its own, so that a page can tell it from one that the customer typed.
pub type Piece = word(Text) | ellipsis

// The same, with the word's position in the review. Positions would give away how much was cut.
type Slot = word(Int) | ellipsis

pub fn shorten(words: [Text], ticks: [Bool]) -> List<Piece> {
  require ticks.size == words.size
  claim result.size == slots_for(ticks).size
  claim every i, slot in slots_for(ticks) {
    match slot {
      :word(at) => result[i] is :word(text) and text == words[at]
      :ellipsis => result[i] is :ellipsis
    }
  }

  slots_for(ticks).map(slot => match slot {
    :word(at) => Piece.word(words[at])
    :ellipsis => Piece.ellipsis
  })
}

// The excerpt's characters. They don't tell a cut from an ellipsis that the customer typed.
pub fn plain_text(pieces: [Piece]) -> Text {
  pieces.map(piece => if piece is :word(text) { text } else { "…" }).join(" ")
}

// Returns where each piece starts and ends among the characters of `plain_text`, so the two have to
// agree. A quote's turns are found and drawn by these, and neither side knows the spacing itself.
pub fn char_ranges(pieces: [Piece]) -> List<(Int, Int)> {
  var ranges = List<(Int, Int)>(), start = 0
  for piece in pieces {
    end = start + if piece is :word(text) { text.char_count() } else { 1 }
    ranges.push((start, end))
    start = end + 1
  }

  ranges
}

pub fn keeps_visible_word(words: [Text], ticks: [Bool]) -> Bool {
  claim result == any at, word in words { ticks.get(at) == true and is_visible(word) }

  for at, word in words {
    if ticks.get(at) == true and is_visible(word) { return true }
  }

  false
}

// An excerpt gives no hint of which words were cut.
pub proof fn hides_cut_words(words: [Text], others: [Text], ticks: [Bool]) {
  require words.size == ticks.size and others.size == ticks.size
  require every at, is_kept in ticks {
    if is_kept { words[at] == others[at] }
  }

  claim shorten(words, ticks) == shorten(others, ticks)
}

fn slots_for(ticks: [Bool]) -> List<Slot> {
  // It has the ticked words, and no others.
  claim every slot in result {
    if slot is :word(at) { 0 <= at < ticks.size and ticks[at] }
  }

  claim every at in 0..ticks.size {
    if ticks[at] { result.has(:word(at)) }
  }

  // They're in their original order, and none is repeated.
  claim is_in_order(result)

  // Every cut is marked, whether it's in the middle, at the start or at the end.
  claim hides_no_cut(result)
  claim if result.first() is some(:word(at)) { at == 0 }
  claim if result.last() is some(:word(at)) { at == ticks.size - 1 }

  // Each ellipsis stands for a cut, and no cut gets two.
  claim invents_no_cut(result, ticks.size)
  claim every i in 1..result.size { result[i - 1] is :word(_) or result[i] is :word(_) }

  var slots = List<Slot>()
  for at, is_kept in ticks {
    if is_kept { slots.push(:word(at)) } else if at == 0 or ticks[at - 1] { slots.push(:ellipsis) }
  }

  slots
}

spec fn is_in_order(slots: [Slot]) -> Bool {
  every j in 0..slots.size {
    every i in 0..j {
      if slots[i] is :word(earlier) and slots[j] is :word(later) { earlier < later }
    }
  }
}

// Words are only side by side if the customer wrote them side by side.
spec fn hides_no_cut(slots: [Slot]) -> Bool {
  every i in 1..slots.size {
    if slots[i - 1] is :word(left) and slots[i] is :word(right) { right == left + 1 }
  }
}

// The customer wrote at least one word between an ellipsis's neighbors, or the review's ends.
spec fn invents_no_cut(slots: [Slot], word_count: Int) -> Bool {
  every i, slot in slots {
    if slot is :ellipsis {
      left = if slots.get(i - 1) is some(:word(at)) { at } else { -1 }
      right = if slots.get(i + 1) is some(:word(at)) { at } else { word_count }
      right - left > 1
    }
  }
}
