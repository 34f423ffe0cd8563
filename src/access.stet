// Who may see and do what. Queries and mutations get their rows from these functions, and don't
// test the user themselves.
import calls
import server/backend { Staff, Tx, User }
import server/members { Member }
import server/private_rows { Private }
import ../share/cutting { shorten }
import ../share/quote { Quote }
import ../share/words { words_of }
import ./review { Review }
import ./roles { Role }
import ./showcase { Pick }
import ./state { State }
import ./wall

pub fn is_staff(rank: Int) -> Bool { rank >= Role.marketer.rank() }
pub fn is_admin(rank: Int) -> Bool { rank >= Role.admin.rank() }

// ## Visitors

pub data Testimonial { quote: Quote, approved_at: Moment }

// This is all that anyone but its author and the staff can get from a review.
pub fn read_public(stored: Private<Review>) -> Testimonial? {
  spec saved = stored.read(private_rows.read_as(stored.owner))
  claim (result is not none) == (saved?.excerpt?.answer is some(:approved(_)))
  claim if result is some(shown) and saved is some(source) and source.excerpt is some(excerpt) {
    shown.quote.pieces == shorten(words_of(source.wording.text), excerpt.ticks)
      and shown.quote.signature == source.wording.signature
  }

  review = try stored.read(private_rows.read_as(stored.owner))
  Testimonial { approved_at: try review.approved_at(), quote: try review.quote() }
}

// The same for a showcase, but only while the very approval that was picked stands.
pub fn picked_quote(db: State, pick: Pick) -> Testimonial? {
  claim (result is not none) == db.stands(pick)
  claim if result is some(shown) { wall.is_approved_as(db.review(pick.review_id), shown) }

  stored = try db.reviews.get(pick.review_id)
  review = try stored.read(private_rows.read_as(stored.owner))
  if review.revision == pick.revision { read_public(stored) } else { none }
}

// ## Customers

pub fn read_own(user: User, stored: Private<Review>) -> Review? {
  claim (result is not none) == (stored.owner == user.id)

  stored.read(private_rows.read_as(user.id))
}

// Someone else's review is refused just as a missing one is.
pub fn own_review(db: State, user: User, id: Str) -> Review {
  stored = db.reviews.get(id) else fail no_such_review()
  read_own(user, stored) else fail no_such_review()
}

// The newest comes first.
pub fn own_review_ids(db: State, user: User) -> List<Text> {
  claim every id: Text { result.has(id) == (db.author(id) == user.id) }

  db.reviews.all_with_key(it => it.author, user.id).reversed().keys()
}

const max_reviews_each = 20

pub fn check_may_write(db: State, user: User, rank: Int) {
  if is_staff(rank) {
    fail calls.forbidden("The firm's own staff can't review it.")
  }

  if own_review_ids(db, user).size >= max_reviews_each {
    fail calls.forbidden("You have {max_reviews_each} reviews already. Edit or delete one.")
  }
}

fn no_such_review() -> calls.CallError {
  calls.not_found("We can't find that review. It may have been deleted.")
}

// ## Staff

pub data CustomerReview { id: Text, author_id: Text, review: Review }

// Only the server library makes a Staff, once it has checked the caller's role.
pub fn read_for_staff(_staff: Staff, id: Str, stored: Private<Review>) -> CustomerReview {
  review = stored.read(private_rows.read_as(stored.owner)) else panic("its owner can read it")
  CustomerReview { id, author_id: stored.owner, review }
}

pub fn all_reviews(db: State, staff: Staff) -> List<CustomerReview> {
  db.reviews.all().map(row => read_for_staff(staff, row.key(), row.value()))
}

pub fn any_review(db: State, staff: Staff, id: Str) -> CustomerReview {
  read_for_staff(staff, id, db.reviews.get(id) else fail no_such_review())
}

// Otherwise one person could both cut and approve.
pub fn may_cut(staff_id: Str, found: CustomerReview) -> Bool { found.author_id != staff_id }

pub fn review_to_cut(db: State, staff: Staff, tx: Tx, id: Str) -> Review {
  found = any_review(db, staff, id)
  if not may_cut(tx.user_id, found) {
    fail calls.forbidden("You wrote this review, so a colleague has to cut it.")
  }

  found.review
}

// Staff can change the accounts of a lower rank, and admins each other's too. Nobody can change
// their own, so an admin is always left. This is for the page, and server/members enforces it.
pub fn may_change(staff: Staff, member: Member) -> Bool {
  member.role < staff.role
    or (member.role == staff.role and is_admin(staff.role) and member.id != staff.id)
}

// ## Admins

// An admin who can sign in, as one who is disabled or only invited can't.
pub fn is_acting_admin(member: Member) -> Bool {
  is_admin(member.role) and not member.disabled and not member.invited
}

pub fn check_may_give_roles(rank: Int) {
  if not is_admin(rank) { fail calls.forbidden("You aren't allowed to do that.") }
}

pub fn check_may_describe_firm(rank: Int) {
  if not is_admin(rank) {
    fail calls.forbidden("Only an admin can change the firm's profile.")
  }
}

// Otherwise a marketer could silence a warning before the customer saw it.
pub fn check_may_remove_caution(rank: Int) {
  if not is_admin(rank) {
    fail calls.forbidden("Only an admin can remove a caution word.")
  }
}
