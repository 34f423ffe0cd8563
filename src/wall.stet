// The public page's excerpts. They're read from the reviews each time, so no copy can outlast an
// approval.
import time
import server/backend { User }
import ../share/cutting { shorten }
import ../share/direction { direction_of }
import ../share/turns { turns_of }
import ../share/words { words_of }
import ./access { Testimonial }
import ./review { Review }
import ./state { State }

const page_size = 24

pub data WallPage { testimonials: List<Testimonial>, total: Int, number: Int, page_count: Int }

// The latest approval comes first. Pages count from 1, and one that's gone gives the nearest.
export query page(_user: User?, db: State, wanted: Int) -> WallPage by anyone {
  // Each quote is that of a review whose approval stands.
  claim succeeds and every shown in result.testimonials {
    any id: Text { is_approved_as(db.review(id), shown) }
  }

  // The pages divide all of those reviews between them, in order, and any page can be asked for.
  claim succeeds and result.total == approved_ids(db).size
  claim succeeds and result.total <= result.page_count * page_size
  claim succeeds and if 1 <= wanted <= result.page_count { result.number == wanted }
  claim succeeds and result.testimonials.size == min(page_size, result.total - result.skipped())
  claim succeeds and every i, shown in result.testimonials {
    is_approved_as(db.review(approved_ids(db)[result.skipped() + i]), shown)
  }

  ids = approved_ids(db)
  page_count = max(1, Int(ids.size).ceil_div(page_size))
  number = wanted.clamp(1, page_count)
  on_page = ids[(number - 1) * page_size..min(number * page_size, ids.size)]
  testimonials = on_page.filter_map(id => access.read_public(try db.reviews.get(id)))
  WallPage { testimonials, total: ids.size, number, page_count }
}

pub fn approved_ids(db: State) -> List<Text> {
  claim every id: Text {
    result.has(id) == (db.review(id)?.excerpt?.answer is some(:approved(_)))
  }

  claim every i in 1..result.size {
    if db.review(result[i - 1])?.excerpt?.answer is some(:approved(later))
        and db.review(result[i])?.excerpt?.answer is some(:approved(earlier)) {
      later >= earlier
    }
  }

  db.reviews.all_by(it => it.approved).reversed().keys()
}

spec fn WallPage.skipped(self) -> Int { (@number - 1) * page_size }

// This doesn't call `read_public`, `Review.quote` or `month_of`, so it can't share their mistakes.
pub spec fn is_approved_as(saved: Review?, shown: Testimonial) -> Bool {
  review = saved else return false
  excerpt = review.excerpt else return false
  excerpt.answer == :approved(shown.approved_at)
    and shown.quote.pieces == shorten(words_of(review.wording.text), excerpt.ticks)
    and shown.quote.direction == direction_of(review.wording.text, excerpt.ticks)
    and shown.quote.turns == turns_of(review.wording.text, excerpt.ticks, shown.quote.direction)
    and shown.quote.signature == review.wording.signature
    and if shown.quote.written_in is some(month) {
      excerpt.is_month_approved
        and month.year == time.date(review.written_at).year
        and month.month == time.date(review.written_at).month
    } else {
      not excerpt.is_month_approved
    }
}
