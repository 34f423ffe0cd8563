// The staff's list of showcases, where they create, rename and delete them.
import calls { Edit, Seen }
import codec
import sha256
import unicode
import server/backend { Staff, Tx }
import ./access
import ./showcase { Pick, Showcase, ShowcaseName }
import ./state { State }

const max_showcases = 20

// A screen may be out of date. So a change takes this back in place of an id, and is refused if any
// of it has changed since.
pub data ShownShowcase {
  key id: Text,
  revision: Int,
  name: ShowcaseName,
  picks: List<Pick>,
  has_lost_quote: Bool,
}

pub fn ShownShowcase.new(db: State, id: Str, saved: Showcase) -> ShownShowcase {
  claim result.picks == saved.picks.filter(pick => db.stands(pick))
  claim result.has_lost_quote == any pick in saved.picks { not db.stands(pick) }
  claim result.id == id and result.name == saved.name and result.revision == saved.revision

  picks = saved.picks.filter(pick => access.picked_quote(db, pick) is not none)
  has_lost_quote = picks.size < saved.picks.size
  ShownShowcase { id, revision: saved.revision, name: saved.name, picks, has_lost_quote }
}

// The showcase exists, and this is how it would be shown now.
pub spec fn ShownShowcase.is_current(self, db: State) -> Bool {
  db.showcases.row(@id) is some(saved) and ShownShowcase(db, @id, saved) == self
}

pub const has_changed = "This showcase has changed since you saw it. Look it over, and try again."

pub fn find(db: State, id: Str) -> Showcase {
  db.showcases.get(id)
    else fail calls.not_found("We can't find that showcase. It may have been deleted.")
}

export query list(_: Staff, db: State) -> List<ShownShowcase> {
  listed = db.showcases.all().map(row => ShownShowcase(db, row.key(), row.value()))
  listed.sorted_by(it => unicode.name_key(it.name))
}

// Returns the new showcase's id.
export mutation create(_: Staff, edit db: State, edit tx: Tx, name: ShowcaseName) -> Text {
  claim if succeeds {
    (old db).showcases.size() < 20 and (old db).showcases.row(result) is none
  }

  claim if succeeds {
    db.showcases.row(result) is some(new) and new.picks.is_empty()
  }

  claim if succeeds { db.showcases.differs_only_at((old db).showcases, result) }

  if db.showcases.size() >= max_showcases {
    fail calls.invalid(
      "There are {max_showcases} showcases already. Delete one first.",
      field: "name",
    )
  }

  // The id is in a public address, and one from `new_id` would tell visitors when it was made.
  id = codec.hex(sha256.sha256(tx.new_id())[..16])
  db.showcases.insert(id, Showcase { name: free_name(db, id, name) })
  id
}

pub data Naming { name: ShowcaseName }

export mutation rename(_: Staff, edit db: State, id: Text, change: Edit<Naming>) -> Naming {
  claim db.showcases.row(id)?.picks == (old db).showcases.row(id)?.picks
  claim db.showcases.differs_only_at((old db).showcases, id)

  var saved = find(db, id)
  saved.name = free_name(db, id, change.over(Naming { name: saved.name }).name)
  db.showcases.put(id, saved)
  Naming { name: saved.name }
}

// Returns the name as it's to be saved, unless another showcase has it.
fn free_name(db: State, id: Str, typed: ShowcaseName) -> ShowcaseName {
  key = unicode.name_key(typed)
  for row in db.showcases.all() {
    if row.key() != id and unicode.name_key(row.value().name) == key {
      fail calls.invalid("Another showcase has that name.", field: "name")
    }
  }

  ShowcaseName.of(unicode.trim(typed)) else panic("trimming removes nothing that's visible")
}

export mutation delete(_: Staff, edit db: State, seen: Seen<ShownShowcase>) {
  claim succeeds == seen.value.is_current(old db)
  claim if succeeds { db.showcases.row(seen.value.id) is none }
  claim db.showcases.differs_only_at((old db).showcases, seen.value.id)

  id = seen.value.id
  seen.check_unchanged(ShownShowcase(db, id, find(db, id)), has_changed)
  db.showcases.remove(id)
}
