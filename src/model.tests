// Takes the server and a plain model through the same generated steps, and compares what people are
// shown after each. The model is written from NOTES.md, and calls none of the app's code.
import calls { Edit, Seen }
import server/scenarios { TestClient, anonymous, kill, start, wait }
import ../share/cutting { as_text, ticks }
import ./account { joined }
import ./answers
import ./excerpts
import ./main { play }
import ./people { marketer }
import ./review { Stage, Wording }
import ./reviews { own, written }
import ./shown { ShownReview }
import ./wall { published }

// Each has three words, so that an old excerpt's ticks would still fit.
table Version | text: Str            | signature: Str {
  first       | "Slow, lovely work." | "A."
  resigned    | "Slow, lovely work." | "B."
  reversed    | "Never lovely work." | "A."
}

table Cut | pattern: Str {
  tail    | "-++"
  ends    | "+-+"
  head    | "+--"
}

type Action =
  | send(Cut, is_warned: Bool)
  | approve
  | refuse
  | withdraw
  | retract
  | reword(Version)
  | set_dont_ask_again(Bool)
  | restart

type Author = ann | bo

// A late step is sent from a screen that missed the review's last change.
data Step { author: Author, action: Action, is_late: Bool }
type Steps = List<Step> where 8 <= it.size <= 24

data Model {
  version: Version = :first,
  cut: Cut? = :tail,
  stage: Stage = :public,
  dont_ask_again: Bool = false,
}

// Returns none if the action has to be refused.
fn Model.after(self, action: Action, is_late: Bool) -> Model? {
  if is_late and action is :send(_, _) | :approve | :refuse | :retract { return none }
  match action {
    :send(_, _) if @dont_ask_again => none
    :send(cut, _) if cut == @cut => none
    :send(:tail, false) if @version is :reversed => none
    :send(cut, _) => Model { ..self, cut, stage: :waiting }
    :approve | :refuse if @cut is none => none
    :approve => Model { ..self, stage: :public }
    :refuse => Model { ..self, stage: :refused }
    :withdraw if @stage is :public => Model { ..self, stage: :withdrawn }
    :retract => Model { ..self, cut: none, stage: :uncut }
    :reword(version) if version != @version => Model { ..self, version, cut: none, stage: :uncut }
    :set_dont_ask_again(is_on) => Model { ..self, dont_ask_again: is_on }
    :withdraw | :reword(_) | :restart => self
  }
}

fn Model.quote(self) -> Text? {
  pattern = (try @cut).pattern
  var pieces = List<Text>()
  for at, word in @version.text.words().list() {
    pieces.push(if pattern[at] == '+' { word } else { "[…]" })
  }

  "{pieces.join(" ").replace("[…] […]", "[…]")} {@version.signature}"
}

fn is_accepted(action: Action, author: TestClient, staff: TestClient, shown: ShownReview) -> Bool {
  seen = Seen.of(shown)
  reply = match action {
    :send(cut, is_warned) => staff.post_call(
      Server.excerpts.send(seen, ticks(cut.pattern), if is_warned { ["never"] } else { [] })
    )
    :retract => staff.post_call(Server.excerpts.retract(seen))
    :approve => author.post_call(Server.answers.approve(seen))
    :refuse => author.post_call(Server.answers.refuse(seen, ""))
    :withdraw => author.post_call(Server.answers.withdraw(shown.id))
    :set_dont_ask_again(is_on) =>
      author.post_call(Server.answers.set_dont_ask_again(shown.id, is_on))
    :reword(version) => {
      wording = Wording { text: version.text, signature: version.signature }
      author.post_call(
        Server.reviews.reword(shown.id, Edit.of(own(author, shown.id).wording, wording))
      )
    }
    :restart => {
      kill()
      start([])
      return true
    }
  }

  expect reply.status() < 500
  reply.status() == 200
}

test "the server agrees with a plain model, whatever people do" (steps: Steps) with scenarios {
  set_time_limit(5m)
  play(() => {
    (authors, mo) = ([joined("ann"), joined("bo")], marketer("mo"))
    ids = authors.map(author => published(author, mo, Version.first.text, Cut.tail.pattern, "A."))
    var models = [Model {}, Model {}], on_wall: List<Int> = [1, 0]
    var old_screens: List<ShownReview?> = [none, none]

    for step in steps {
      wait(1s)
      who = Int(step.author)
      current = own(authors[who], ids[who])
      late_screen = if step.is_late { old_screens[who] } else { none }
      next = models[who].after(step.action, late_screen is not none)
      expect is_accepted(step.action, authors[who], mo, late_screen else current)
        == (next is not none)

      if next is some(model) { models[who] = model }
      if not on_wall.has(who) { on_wall.insert(0, who) }
      on_wall.retain(author => models[author].stage is :public)

      now = own(authors[who], ids[who])
      if now != current { old_screens[who] = current }
      expect now.stage == models[who].stage and now.dont_ask_again == models[who].dont_ask_again
      expect anonymous()
          .send(Server.wall.page(1)).testimonials
          .map(it => Text("{as_text(it.quote.pieces)} {it.quote.signature}"))
        == on_wall.filter_map(author => models[author].quote())
    }
  })
}
