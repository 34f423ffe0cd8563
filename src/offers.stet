// The public quotes, for staff to search and pick from.
import fields
import extra/data_table { Query, ServerPage }
import server/backend { Staff }
import ../share/cutting { plain_text }
import ../share/quote { Quote }
import ./access
import ./searching { keep_matching }
import ./showcase { Pick }
import ./state { State }
import ./wall

pub data Offer { pick: Pick, quote: Quote }

pub Offer is fields.Fields

// The latest approval comes first.
export query search(staff: Staff, db: State, query: Query) -> ServerPage<Offer> {
  var offers = wall.approved_ids(db).filter_map(id => offer_of(db, staff, id))
  keep_matching(edit offers, query, it => "{plain_text(it.quote.pieces)} {it.quote.signature}")
  query.page_of(offers)
}

fn offer_of(db: State, staff: Staff, id: Str) -> Offer? {
  review = access.any_review(db, staff, id).review
  Offer { pick: Pick { review_id: id, revision: review.revision }, quote: try review.quote() }
}
