// The public page's excerpts. They're read from the reviews each time, so no copy can outlast an
// approval.
import server/backend { User }
import ./access { Testimonial }
import ./state { State }

const page_size = 24

pub data WallPage { testimonials: List<Testimonial>, total: Int, number: Int, page_count: Int }

// The latest approval comes first. Pages count from 1, and one that's gone gives the nearest.
export query page(_user: User?, db: State, wanted: Int) -> WallPage by anyone {
  ids = db.reviews.all_by(it => it.approved).reversed().keys()
  page_count = max(1, Int(ids.size).ceil_div(page_size))
  number = wanted.clamp(1, page_count)
  on_page = ids[(number - 1) * page_size..min(number * page_size, ids.size)]
  testimonials = on_page.filter_map(id => access.read_public(try db.reviews.get(id)))
  WallPage { testimonials, total: ids.size, number, page_count }
}
