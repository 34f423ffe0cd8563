// What a showcase shows to anyone who has its address.
import server/backend { User }
import ./access { Testimonial }
import ./state { State }
import ./wall

// An unknown or deleted showcase gives the same as an empty one.
export query quotes(_user: User?, db: State, id: Text) -> List<Testimonial> by anyone {
  spec picks = db.showcases.row(id)?.picks else []
  spec standing = picks.filter(pick => db.stands(pick))

  // It has the quote of each pick whose approval stands, in their order, and nothing else.
  claim succeeds and result.size == standing.size
  claim succeeds
    and every i, shown in result { wall.is_approved_as(db.review(standing[i].review_id), shown) }

  saved = db.showcases.get(id) else return []
  saved.picks.filter_map(pick => access.picked_quote(db, pick))
}
