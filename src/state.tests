// These tests break each rule in `State.rules` on purpose. The mutations never do, so nothing else
// would notice if a rule were weakened or removed.
import ../share/helpers { ticks }
import ./review { Answer, Excerpt, Wording }

const approval = Answer.approved(Moment.epoch())

// Returns the name of the rule that this edit breaks, or "" if it's allowed.
fn broken_rule(before: State, user_id: Str, role: Role, make_edit: fn(edit State)) -> Text {
  var after = copy before, tx = saved_state.fake_tx(user_id, Moment.epoch(), role.rank())
  make_edit(edit after)
  saved_state.run_rules(before, after, edit tx)
  if tx.broken_rule is some(rule) { "{rule.text()}" } else { "" }
}

// The same, for a change that gives one of Ann's reviews its next revision.
fn verdict(user_id: Str, role: Role, was: Review?, now: Review?) -> Text {
  verdict_as_numbered(user_id, role, was, now.map(saved => Review { ..saved, revision: 2 }))
}

fn verdict_as_numbered(user_id: Str, role: Role, was: Review?, now: Review?) -> Text {
  var before = State {}
  if was is some(saved) { before.reviews.put("1", Private("ann", saved)) }
  broken_rule(before, user_id, role, after => {
    after.reviews.remove("1")
    if now is some(saved) { after.reviews.put("1", Private("ann", saved)) }
  })
}

fn uncut(text: Str = "Not very good", signature: Str = "Ann") -> Review {
  Review(Wording { text, signature }, Moment.epoch())
}

fn cut(pattern: Str, answer: Answer) -> Review {
  excerpt = Excerpt { ticks: ticks(pattern), answer, is_month_approved: answer == approval }
  Review { ..uncut(), excerpt }
}

test "only an admin describes the firm" {
  role = each(Role.all)
  expect (broken_rule(State {}, "mo", role, db => { db.firm.name = "Mine" }) == "")
    == (role is :admin)
}

test "only staff add caution words, and only an admin removes them" {
  role = each(Role.all)
  expect (broken_rule(State {}, "mo", role, db => db.cautions.push("alas")) == "")
    == (role is not :customer)
  expect (broken_rule(State {}, "mo", role, db => { db.cautions[0] = "alas" }) == "")
    == (role is :admin)
}

test "only staff can set someone else's name" {
  expect broken_rule(State {}, "ann", :customer, db => db.names.put("ann", "Ann")) == ""
  expect broken_rule(State {}, "bo", :customer, db => db.names.put("ann", "Ann")) != ""
  expect broken_rule(State {}, "mo", :marketer, db => db.names.put("ann", "Ann")) == ""
}

test "only staff can date an invitation" {
  role = each(Role.all)
  expect (broken_rule(State {}, "bo", role, db => db.invited_at.put("bo", Moment.epoch())) == "")
    == (role is not :customer)
}

test "only staff say who is behind an invitation" {
  (role, backing) = (each(Role.all), Backing.by("hu", none))
  expect (broken_rule(State {}, "bo", role, db => db.backings.put("bo", backing)) == "")
    == (role is not :customer)
}

test "only its author writes, edits or deletes a review" {
  (was, now): (Review?, Review?) = each(
    (none, uncut()),
    (uncut(), uncut("Very good")),
    (uncut(), uncut(signature: "The King")),
    (uncut(), none),
  )
  expect verdict("ann", :customer, was, now) == ""
  expect verdict("bo", each(:customer, :admin), was, now)
    == "only its author writes, edits or deletes a review"
}

test "a review can't be passed to another author" {
  var before = State {}
  before.reviews.put("1", Private("ann", uncut()))
  expect broken_rule(
    before,
    each("ann", "bo"),
    :customer,
    db => db.reviews.put("1", Private("bo", uncut())),
  ) != ""
}

test "another customer can't take an excerpt down, or erase its history" {
  was = cut("-++", approval)
  now = each(uncut(), Review { ..was, history: [] })
  expect verdict("mo", :marketer, was, uncut()) == ""
  expect verdict("bo", :customer, was, now) == "only its author and the staff change a review"
}

test "the firm's staff can't add reviews" {
  expect verdict("ann", :marketer, none, uncut()) == "the firm's staff can't add reviews"
}

test "only staff cut a review, and never their own" {
  (was, now) = (each(uncut(), cut("+++", approval)), cut("-++", :waiting))
  rule = "only staff cut a review, and never their own"
  expect verdict("mo", :marketer, was, now) == ""
  expect verdict("bo", :customer, was, now) == rule and verdict("ann", :admin, was, now) == rule
}

test "only its author answers an excerpt" {
  (was, now) = (cut("-++", :refused("No.")), cut("-++", each(approval, :waiting, :withdrawn)))
  expect verdict("ann", :customer, was, now) == ""
  expect verdict("mo", :admin, was, now) == "only its author answers an excerpt"
}

test "an approval doesn't carry over to a new cut" {
  expect verdict("mo", :marketer, cut("+++", approval), cut("-++", approval))
    == "a new cut waits for a new answer"
}

test "an excerpt doesn't outlast an edit, even of a word that it cuts" {
  was = cut("-++", each(approval, :waiting))
  edited = each(uncut("Never very good"), uncut(signature: "A."))
  expect verdict("ann", :customer, was, edited) == ""
  expect verdict("ann", :customer, was, Review { ..edited, excerpt: was.excerpt })
    == "editing a review discards its excerpt"
}

// Whatever breaks the rule of consent breaks an earlier one first, so its test is tried by itself.
test "a quote is newly public if it's approved, and visitors couldn't read it before" {
  now = cut("-++", approval)
  expect changes.newly_public(each(cut("-++", :withdrawn), cut("+++", approval)), now)
    == now.quote()
  expect changes.newly_public(now, each(now, cut("--+", :waiting))) is none
}

test "only its author changes Don't ask again" {
  stopped = Review { ..uncut(), dont_ask_again: true }
  (was, now) = each((uncut(), stopped), (stopped, uncut()))
  expect verdict("ann", :customer, was, now) == ""
  expect verdict("mo", :admin, was, now) == "only its author changes Don't ask again"
}

test "there's no new cut after Don't ask again" {
  was = Review { ..each(uncut(), cut("+++", approval)), dont_ask_again: true }
  expect verdict("mo", :marketer, was, Review { ..was, excerpt: none }) == ""
  expect verdict("mo", :marketer, was, Review { ..cut("-++", :waiting), dont_ask_again: true })
    == "there's no new cut after Don't ask again"
}

test "no new review, signature or excerpt is blank, but an old one can be answered" {
  (rule, was) = ("no new review, signature or excerpt is blank", uncut("bad \u{200b}"))
  expect verdict("ann", :customer, was, each(uncut("\u{200b}"), uncut(signature: "\u{200b}")))
    == rule
  sent = Review { ..was, excerpt: Excerpt { ticks: ticks("-+"), answer: :waiting } }
  expect verdict("mo", :marketer, was, sent) == rule
  refused = Review { ..was, excerpt: Excerpt { ticks: ticks("-+"), answer: :refused("") } }
  expect verdict("ann", :customer, sent, refused) == ""
}

test "a review keeps the time at which it was first saved" {
  rule = "a review keeps the time at which it was first saved"
  moved = Review { ..uncut(), written_at: Moment.epoch() + each(1ms, -1ms, 2_400h) }
  expect verdict("ann", :customer, each(none, uncut()), moved) == rule
  expect verdict("mo", :admin, moved, uncut()) == rule
  expect verdict("ann", :customer, moved, uncut("Very good")) == rule
  expect verdict("ann", :customer, moved, Review { ..moved, wording: uncut("Good").wording }) == ""
}

test "only staff change a showcase" {
  var before = State {}
  before.showcases.put("1", Showcase { name: "Home" })
  (role, id, name): (Role, Str, Str?) = (each(Role.all), each("1", "2"), each("Stairs", none))
  rule = broken_rule(before, "mo", role, db => {
    if name is some(given) {
      db.showcases.put(id, Showcase { name: given })
    } else {
      db.showcases.remove("1")
    }
  })

  expect rule == if role is :customer { "only staff change a showcase" } else { "" }
}

test "changing a showcase changes no review" {
  var before = State {}
  before.reviews.put("1", Private("ann", uncut()))
  expect broken_rule(before, "mo", :marketer, db => {
    db.showcases.put("1", Showcase { name: "Home" })
    db.reviews.put("1", Private("ann", Review { ..uncut(), history: [] }))
  }) == "changing a showcase changes no review"
}

test "each approval has a revision of its own" {
  (was, rule) = (cut("-++", approval), "each approval has a revision of its own")
  ended = Review { ..each(cut("-++", :withdrawn), uncut()), revision: each(0, 1) }
  expect verdict_as_numbered("ann", :customer, was, ended) == rule
  expect verdict("ann", :customer, was, ended) == "" and verdict("ann", :customer, was, was) == rule
}

test "only a quote that's public now is picked" {
  var before = State {}
  before.reviews.put("public", Private("ann", cut("-++", approval)))
  before.reviews.put("waiting", Private("ann", cut("-++", :waiting)))
  pick = Pick { review_id: each("public", "waiting", "deleted"), revision: each(0, 1, 2) }
  is_public = pick == Pick { review_id: "public", revision: 1 }
  showcase = Showcase { name: "Home", picks: [pick] }
  expect broken_rule(before, "mo", :marketer, db => db.showcases.put("1", showcase))
    == if is_public { "" } else { "only a quote that's public now is picked" }
}

test "nobody can add its month to an approval that was given without one" {
  was = Review { ..uncut(), excerpt: Excerpt { ticks: ticks("-++"), answer: approval } }
  now = Review { ..cut("-++", approval), revision: each(1, 2) }
  expect verdict_as_numbered(each("ann", "mo"), :admin, was, now) != ""
}
