// What a scene does to a showcase, and what it then reads back.
import calls { Edit, Seen }
import server/scenarios { TestClient, anonymous }
import ../../share/helpers { as_text }
import ../embed
import ../picks
import ../showcase { Pick }
import ../showcases { Naming, ShownShowcase }
import ./reviewing { on_desk, published }

// Creates a showcase, and returns its id.
pub fn created(staff: TestClient, name: Str) -> Text { staff.send(Server.showcases.create(name)) }

// What the staff's screen has of a showcase now.
pub fn on_screen(staff: TestClient, id: Str) -> Seen<ShownShowcase> {
  listed = staff.send(Server.showcases.list())
  Seen.of(listed.first_where(it => it.id == id) else panic("not listed"))
}

pub fn give_name(staff: TestClient, id: Str, name: Str) {
  change = Edit.of(Naming { name: on_screen(staff, id).value.name }, Naming { name })
  _ = staff.send(Server.showcases.rename(id, change))
}

// A pick of the review's excerpt as it is now, whether or not that's public.
pub fn pick_of(staff: TestClient, review_id: Str) -> Pick {
  Pick { review_id, revision: on_desk(staff, review_id).value.revision }
}

pub fn add_pick(staff: TestClient, id: Str, review_id: Str) {
  staff.send(Server.picks.add(on_screen(staff, id), pick_of(staff, review_id)))
}

// Publishes each word as a review, and picks them for a new showcase. Returns its id, and theirs.
pub fn showcase_of(author: TestClient, staff: TestClient, words: [Str]) -> (Text, List<Text>) {
  (id, review_ids) = (created(staff, "Home"), words.map(it => published(author, staff, it, "+")))
  for review_id in review_ids { add_pick(staff, id, review_id) }
  (id, review_ids)
}

// The picks at these positions, in this order.
pub fn picks_at(seen: Seen<ShownShowcase>, positions: [Int]) -> List<Pick> {
  positions.map(at => copy seen.value.picks[at])
}

pub fn rearrange(staff: TestClient, id: Str, positions: [Int]) {
  seen = on_screen(staff, id)
  staff.send(Server.picks.arrange(seen, picks_at(seen, positions)))
}

pub fn picked(staff: TestClient, id: Str) -> List<Text> {
  staff.send(Server.picks.open(id)).quotes.map(it => as_text(it.testimonial.quote.pieces))
}

pub fn is_marked(staff: TestClient, id: Str) -> Bool { on_screen(staff, id).value.has_lost_quote }

// What a visitor can read in a showcase.
pub fn showcased(id: Str) -> List<Text> {
  anonymous().send(Server.embed.quotes(id)).map(it => as_text(it.quote.pieces))
}
