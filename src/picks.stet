// Which quotes a showcase has, and in what order.
import calls { Seen }
import server/backend { Staff }
import ../share/picking { max_picks }
import ./access { Testimonial }
import ./showcase { Pick }
import ./showcases { ShownShowcase, has_changed }
import ./state { State }

pub data PublicQuote { pick: Pick, testimonial: Testimonial }

// Returns none once that approval has ended.
fn public_quote(db: State, pick: Pick) -> PublicQuote? {
  PublicQuote { pick, testimonial: try access.picked_quote(db, pick) }
}

pub data OpenShowcase { showcase: ShownShowcase, quotes: List<PublicQuote> }

export query open(_: Staff, db: State, id: Text) -> OpenShowcase {
  showcase = ShownShowcase(db, id, showcases.find(db, id))
  OpenShowcase { showcase, quotes: showcase.picks.filter_map(pick => public_quote(db, pick)) }
}

export mutation add(_: Staff, edit db: State, seen: Seen<ShownShowcase>, pick: Pick) {
  claim succeeds
    == (seen.value.is_current(old db)
      and (old db).stands(pick)
      and not seen.value.picks.has(pick)
      and seen.value.picks.size < 12)
  claim if succeeds {
    db.showcases.row(seen.value.id)?.picks == seen.value.picks + [pick]
  }

  claim only_sets_picks(old db, db, seen.value.id)

  id = seen.value.id
  saved = showcases.find(db, id)
  current = ShownShowcase(db, id, saved)
  if access.picked_quote(db, pick) is none {
    fail calls.invalid("That quote has come down since you saw it.")
  }

  if current.picks.has(pick) { fail calls.invalid("This showcase already has that quote.") }
  if current.picks.size >= max_picks {
    fail calls.invalid("This showcase is full, at {max_picks} quotes. Remove one first.")
  }

  seen.check_unchanged(current, has_changed)
  db.showcases.put(id, saved.with_picks(current.picks + [pick]))
}

// Moves or removes quotes. `wanted` has the ones to keep, in their new order.
export mutation arrange(_: Staff, edit db: State, seen: Seen<ShownShowcase>, wanted: List<Pick>) {
  claim succeeds == (seen.value.is_current(old db) and is_selection(wanted, seen.value.picks))
  claim if succeeds {
    every pick in wanted { seen.value.picks.has(pick) }
  }

  claim if succeeds and wanted != seen.value.picks {
    db.showcases.row(seen.value.id)?.picks == wanted
  }

  claim if wanted == seen.value.picks { identical(db.showcases, (old db).showcases) }
  claim only_sets_picks(old db, db, seen.value.id)

  id = seen.value.id
  saved = showcases.find(db, id)
  current = ShownShowcase(db, id, saved)
  seen.check_unchanged(current, has_changed)
  if not is_selection(wanted, current.picks) {
    fail calls.invalid("Those aren't this showcase's quotes.")
  }

  if wanted != current.picks { db.showcases.put(id, saved.with_picks(wanted)) }
}

fn is_selection(wanted: [Pick], picks: [Pick]) -> Bool {
  wanted.size <= picks.size
    and wanted.all(pick => picks.has(pick) and wanted.count(other => other == pick) == 1)
}

export mutation dismiss_mark(_: Staff, edit db: State, seen: Seen<ShownShowcase>) {
  claim succeeds == seen.value.is_current(old db)
  claim if succeeds { db.showcases.row(seen.value.id)?.picks == seen.value.picks }
  claim only_sets_picks(old db, db, seen.value.id)

  id = seen.value.id
  saved = showcases.find(db, id)
  current = ShownShowcase(db, id, saved)
  seen.check_unchanged(current, has_changed)
  if current.has_lost_quote { db.showcases.put(id, saved.with_picks(current.picks)) }
}

// This showcase keeps its name, and every other stays as it was. New picks get a new revision.
spec fn only_sets_picks(before: State, after: State, id: Str) -> Bool {
  (was, now) = (before.showcases.row(id), after.showcases.row(id))
  after.showcases.differs_only_at(before.showcases, id)
    and now?.name == was?.name
    and (now == was or (was is some(earlier) and now?.revision == earlier.revision + 1))
}
