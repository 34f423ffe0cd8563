// The firm's list of words that bring a warning when they're cut.
import calls
import unicode
import server/backend { Staff, Tx }
import ../share/warnings { bare_words, key_of }
import ./access
import ./state { State }

const max_cautions = 200

pub type CautionWord = Text
  where it.char_count() <= 30 and bare_words(it).size == 1,
    "Enter one word, with no spaces or hyphens, of up to 30 letters."

export query list(_: Staff, db: State) -> List<Text> { db.cautions }

export mutation add(_: Staff, edit db: State, word: CautionWord) {
  bare = unicode.lower(bare_words(word)[0])
  if db.cautions.any(listed => key_of(listed) == key_of(bare)) {
    fail calls.invalid("That's already on the list.", field: "word")
  }

  if db.cautions.size >= max_cautions {
    fail calls.invalid("The list is full, at {max_cautions} words.", field: "word")
  }

  db.cautions.push(bare)
  db.cautions.sort()
}

export mutation remove(_: Staff, edit db: State, edit tx: Tx, word: Text) {
  access.check_may_remove_caution(tx.role)
  db.cautions.retain(listed => listed != word)
}
