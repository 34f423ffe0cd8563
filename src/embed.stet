// What a showcase shows to anyone who has its address.
import server/backend { User }
import ./access { Testimonial }
import ./state { State }

// An unknown or deleted showcase gives the same as an empty one.
export query quotes(_user: User?, db: State, id: Text) -> List<Testimonial> by anyone {
  saved = db.showcases.get(id) else return []
  saved.picks.filter_map(pick => access.picked_quote(db, pick))
}
