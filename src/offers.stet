// The public quotes, for staff to search and pick from.
import fields
import text_search
import extra/data_table { Query, ServerPage }
import server/backend { Staff }
import ../share/cutting { plain_text }
import ../share/quote { Quote }
import ./access
import ./desk
import ./showcase { Pick }
import ./state { State }
import ./wall

pub data Offer { pick: Pick, quote: Quote }

pub Offer is fields.Fields

// The latest approval comes first.
export query search(staff: Staff, db: State, query: Query) -> ServerPage<Offer> {
  wanted = desk.search_words(query)
  offers = wall.approved_ids(db).filter_map(id => offer_of(db, staff, id))
  query.page_of(offers.filter(offer => mentions_all(offer.quote, wanted)))
}

fn offer_of(db: State, staff: Staff, id: Str) -> Offer? {
  review = access.any_review(db, staff, id).review
  Offer { pick: Pick { review_id: id, revision: review.revision }, quote: try review.quote() }
}

fn mentions_all(quote: Quote, wanted: Set<Text>) -> Bool {
  if wanted.is_empty() { return true }
  searched = text_search.fold("{plain_text(quote.pieces)} {quote.signature}")
  wanted.all(word => searched.contains(word))
}
