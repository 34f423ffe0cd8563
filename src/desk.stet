// The staff's list of every review.
import fields
import text_search
import extra/data_table { Query, ServerPage }
import server/backend { Staff }
import ./access
import ./account
import ./review { Stage }
import ./searching { keep_matching }
import ./state { State }

pub data DeskRow {
  id: Text,
  customer: Text,
  text: Text,
  stage: Stage,
  dont_ask_again: Bool,
  changed_at: Moment,
}

pub DeskRow is fields.Fields

// `counts` has the number of reviews at each stage, in the order of `Stage.all`, whatever the
// search.
pub data Desk { page: ServerPage<DeskRow>, counts: List<Int> }

export query list(staff: Staff, db: State, stage: Stage?, query: Query) -> Desk {
  var rows = access.all_reviews(db, staff).map(found => DeskRow {
    id: found.id,
    customer: account.name_of(db, found.author_id),
    text: found.review.wording.text,
    stage: found.review.stage(),
    dont_ask_again: found.review.dont_ask_again,
    changed_at: found.review.changed_at(),
  })

  counts = Stage.all.map(counted => Int(rows.count(row => row.stage == counted)))

  rows.retain(row => stage is none or row.stage == stage)
  keep_matching(edit rows, query, row => "{row.customer} {row.text}")
  sort(edit rows, query)
  Desk { page: query.page_of(rows), counts }
}

// Query's own `order` takes seconds if there are many fields, so it's only given the first.
fn first_order(query: Query) -> data_table.Sort {
  first = query.sort.split(',').list().first_where(field => field != "" and field != "-")
  Query { sort: first else "" }.order("-changed_at")
}

fn sort(edit rows: List<DeskRow>, query: Query) {
  order = first_order(query)
  match order.field {
    "customer" => rows.sort_by(row => text_search.fold(row.customer))
    "stage" => rows.sort_by(row => Int(row.stage))
    else => rows.sort_by(row => row.changed_at)
  }

  if order.is_descending { rows.reverse() }
}
