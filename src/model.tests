// Takes the server and a plain model through the same generated steps, and compares what people are
// shown after each. The model is written from NOTES.md, and calls none of the app's code.
import calls { Edit, Seen }
import server/scenarios { TestClient, anonymous, wait }
import ../share/helpers { as_text, ticks }
import ../share/quote { Quote }
import ./answers
import ./embed
import ./excerpts
import ./helpers/reviewing { own, published }
import ./helpers/scenes { restart, wait_until }
import ./helpers/showcasing { add_pick, created, is_marked, on_screen, pick_of }
import ./helpers/users { joined, marketer }
import ./main { play }
import ./picks
import ./review { Stage, Wording }
import ./reviews
import ./showcase { Pick }
import ./showcases { ShownShowcase }
import ./shown { ShownReview }
import ./wall

// Each has three words, so that an old excerpt's ticks would still fit.
table Version | text: Str            | signature: Str {
  first       | "Slow, lovely work." | "A."
  resigned    | "Slow, lovely work." | "B."
  reversed    | "Never lovely work." | "A."
}

table Cut | pattern: Str {
  tail    | "-++"
  ends    | "+-+"
  head    | "+--"
}

type Action =
  | send(Cut, is_warned: Bool)
  | approve
  | refuse
  | withdraw
  | retract
  | reword(Version)
  | set_dont_ask_again(Bool)
  | restart

type Author = ann | bo

// A late step is sent from a screen that missed the review's last change.
data Step { author: Author, action: Action, is_late: Bool }
type Steps = List<Step> where 8 <= it.size <= 24

data Model {
  version: Version = :first,
  cut: Cut? = :tail,
  stage: Stage = :public,
  dont_ask_again: Bool = false,
  written_in: Text = "2027-03",
}

// Returns none if the action has to be refused.
fn Model.after(self, action: Action, is_late: Bool) -> Model? {
  if is_late and action is :send(_, _) | :approve | :refuse | :retract { return none }
  match action {
    :send(_, _) if @dont_ask_again => none
    :send(cut, _) if cut == @cut => none
    :send(:tail, false) if @version is :reversed => none
    :send(cut, _) => Model { ..self, cut, stage: :waiting }
    :approve | :refuse if @cut is none => none
    :approve => Model { ..self, stage: :public }
    :refuse => Model { ..self, stage: :refused }
    :withdraw if @stage is :public => Model { ..self, stage: :withdrawn }
    :retract => Model { ..self, cut: none, stage: :uncut }
    :reword(version) if version != @version => Model { ..self, version, cut: none, stage: :uncut }
    :set_dont_ask_again(is_on) => Model { ..self, dont_ask_again: is_on }
    :withdraw | :reword(_) | :restart => self
  }
}

fn Model.quote(self) -> Text? {
  pattern = (try @cut).pattern
  var pieces = List<Text>()
  for at, word in @version.text.words().list() {
    pieces.push(if pattern[at] == '+' { word } else { "[…]" })
  }

  "{pieces.join(" ").replace("[…] […]", "[…]")} {@version.signature} {@written_in}"
}

fn as_read(quote: Quote) -> Text {
  month = quote.written_in else panic("each of these was approved with its month")
  "{as_text(quote.pieces)} {quote.signature} {month}"
}

// Ann writes on the last evening of March, and Bo in April, which is when the steps are taken.
const months: List<Text> = ["2027-03", "2027-04"]

fn published_in_turn(authors: [TestClient], staff: TestClient, versions: [Version]) -> List<Text> {
  List.filled_by(2, i => {
    wait(2h * i, jumps: 1)
    published(authors[i], staff, versions[i].text, Cut.tail.pattern, versions[i].signature)
  })
}

fn is_accepted(action: Action, author: TestClient, staff: TestClient, shown: ShownReview) -> Bool {
  seen = Seen.of(shown)
  reply = match action {
    :send(cut, is_warned) => staff.post_call(
      Server.excerpts.send(seen, ticks(cut.pattern), if is_warned { ["never"] } else { [] })
    )
    :retract => staff.post_call(Server.excerpts.retract(seen))
    :approve => author.post_call(Server.answers.approve(seen))
    :refuse => author.post_call(Server.answers.refuse(seen, ""))
    :withdraw => author.post_call(Server.answers.withdraw(shown.id))
    :set_dont_ask_again(is_on) =>
      author.post_call(Server.answers.set_dont_ask_again(shown.id, is_on))
    :reword(version) => {
      wording = Wording { text: version.text, signature: version.signature }
      author.post_call(
        Server.reviews.reword(shown.id, Edit.of(own(author, shown.id).wording, wording))
      )
    }
    :restart => {
      restart()
      return true
    }
  }

  expect reply.status() < 500
  reply.status() == 200
}

test "the server agrees with a plain model, whatever people do" (steps: Steps) with scenarios {
  set_time_limit(5m)
  play(() => {
    wait_until("2027-03-31T23:00:00Z")
    (authors, mo) = ([joined("ann"), joined("bo")], marketer("mo"))
    ids = published_in_turn(authors, mo, [:first, :first])
    var models = months.map(written_in => Model { written_in }), on_wall: List<Int> = [1, 0]
    var old_screens: List<ShownReview?> = [none, none]

    for step in steps {
      wait(1s)
      who = Int(step.author)
      current = own(authors[who], ids[who])
      late_screen = if step.is_late { old_screens[who] } else { none }
      next = models[who].after(step.action, late_screen is not none)
      expect is_accepted(step.action, authors[who], mo, late_screen else current)
        == (next is not none)

      if next is some(model) { models[who] = model }
      if not on_wall.has(who) { on_wall.insert(0, who) }
      on_wall.retain(author => models[author].stage is :public)

      now = own(authors[who], ids[who])
      if now != current { old_screens[who] = current }
      expect now.stage == models[who].stage and now.dont_ask_again == models[who].dont_ask_again
      expect anonymous().send(Server.wall.page(1)).testimonials.map(it => as_read(it.quote))
        == on_wall.filter_map(author => models[author].quote())
    }
  })
}

// ## Showcases

type Change = pick | remove | move_to_top | dismiss
type Page = home | kitchens

// A late change is sent from a screen that missed the step before.
type Event = on_review(Author, Action) | on_showcase(Page, Change, Author, is_late: Bool)
type Events = List<Event> where 8 <= it.size <= 24

// Unlike the server's, this is rewritten whenever a quote comes down.
data Lineup { authors: List<Author>, is_marked: Bool = false }

// Returns none if the change has to be refused.
fn Lineup.after(self, change: Change, author: Author, is_public: Bool) -> Lineup? {
  others = @authors.filter(it => it != author)
  match change {
    :pick if is_public and not @authors.has(author) => Lineup { authors: others + [author] }
    :pick => none
    :dismiss => Lineup { authors: @authors }
    _ if not @authors.has(author) => self
    :remove => Lineup { authors: others }
    :move_to_top if @authors[0] == author => self
    :move_to_top => Lineup { authors: [author] + others }
  }
}

fn is_change_accepted(
  change: Change,
  staff: TestClient,
  seen: Seen<ShownShowcase>,
  pick: Pick,
) -> Bool {
  theirs = seen.value.picks.filter(it => it.review_id == pick.review_id)
  others = seen.value.picks.filter(it => it.review_id != pick.review_id)
  reply = staff.post_call(match change {
    :pick => Server.picks.add(seen, pick)
    :remove => Server.picks.arrange(seen, others)
    :move_to_top => Server.picks.arrange(seen, theirs + others)
    :dismiss => Server.picks.dismiss_mark(seen)
  })

  expect reply.status() < 500
  reply.status() == 200
}

// What the marketer has in front of them, with the model of it.
data Screen {
  showcases: List<Seen<ShownShowcase>>,
  picks: List<Pick>,
  lineups: List<Lineup>,
  models: List<Model>,
}

test "showcases agree with a plain model, whatever people do" (events: Events) with scenarios {
  set_time_limit(5m)
  play(() => {
    wait_until("2027-03-31T23:00:00Z")
    (authors, mo) = ([joined("ann"), joined("bo")], marketer("mo"))
    versions = [Version.first, :resigned]
    ids = published_in_turn(authors, mo, versions)
    pages = Page.all.map(page => created(mo, page.name))
    for id in ids { add_pick(mo, pages[0], id) }
    var models = List.filled_by(2, i => Model { version: versions[i], written_in: months[i] })
    var last_screen: Screen? = none
    var lineups = [Lineup { authors: [:ann, :bo] }, Lineup { authors: [] }]

    for event in events {
      wait(1s)
      showcases = pages.map(id => on_screen(mo, id))
      screen = Screen { showcases, picks: ids.map(id => pick_of(mo, id)), lineups, models }
      match event {
        :on_review(author, action) => {
          who = Int(author)
          next = models[who].after(action, false)
          expect is_accepted(action, authors[who], mo, own(authors[who], ids[who]))
            == (next is not none)
          if next is some(model) { models[who] = model }
          for edit lineup in lineups {
            if models[who].stage is not :public and lineup.authors.has(author) {
              lineup = Lineup {
                authors: lineup.authors.filter(it => it != author),
                is_marked: true,
              }
            }
          }
        }
        :on_showcase(page, change, author, is_late) => {
          (at, who) = (Int(page), Int(author))
          seen = if is_late { last_screen else screen } else { screen }
          is_public = seen.models[who].stage is :public and models[who].stage is :public
          next = if seen.lineups[at] == lineups[at] {
            lineups[at].after(change, author, is_public)
          } else {
            none
          }

          expect is_change_accepted(change, mo, seen.showcases[at], seen.picks[who])
            == (next is not none)
          if next is some(lineup) { lineups[at] = lineup }
        }
      }

      last_screen = screen
      for at, lineup in lineups {
        expect is_marked(mo, pages[at]) == lineup.is_marked
        expect anonymous().send(Server.embed.quotes(pages[at])).map(it => as_read(it.quote))
          == lineup.authors.filter_map(author => models[Int(author)].quote())
      }

      for who, author in Author.all {
        expect authors[who].send(Server.reviews.showcase_names(ids[who]))
          == Page.all.filter(it => lineups[Int(it)].authors.has(author)).map(it => Text(it.name))
      }
    }
  })
}
