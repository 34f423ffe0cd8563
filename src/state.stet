// What the server saves, and the rules that it follows. Rows are held in memory, and each change is
// synced to a log on disk before the reply is sent.
import server/members
import server/private_rows { Private }
import server/saved_state { Tx }
import server/store
import ../share/warnings { cautions_cut }
import ../share/words { words_of }
import ./changes
import ./review { Review }
import ./roles { Role }
import ./showcase { Pick, Showcase }

// A form shows the message that follows each `where`.
pub type UserName = Text
  where not it.is_blank() and it.char_count() <= 100, "Enter a name of up to 100 characters."

pub type FirmName = Text
  where not it.is_blank() and it.char_count() <= 60, "Enter a name of up to 60 characters."

pub type Introduction = Text where it.char_count() <= 300, "Keep it to 300 characters."

pub data Firm {
  name: FirmName = "Our firm",
  introduction: Introduction =
    "Each quote here was approved, word for word, by the customer who wrote it.",
}

// A new firm starts with these.
const usual_cautions: List<Text> = [
  "almost", "although", "apart", "aren't", "barely", "but", "can't", "cannot", "couldn't",
  "despite", "didn't", "doesn't", "don't", "eventually", "except", "hardly", "hasn't", "haven't",
  "however", "if", "isn't", "neither", "never", "no", "nobody", "none", "nor", "not", "nothing",
  "only", "rarely", "shouldn't", "though", "unfortunately", "unless", "until", "wasn't", "weren't",
  "without", "won't", "wouldn't", "yet",
]

// The admins behind an invitation. The sender is none if that was a marketer, and the role's giver
// is none unless the role has been changed since. One that has ended stays while its invitee is
// disabled, to keep them out.
pub type Backing = by(sender: Text?, role_giver: Text?) | ended

pub data ReviewIndexes {
  author: store.Index<Text>,
  approved: store.Index<Moment>,
  to_ask: store.Index<Text>,
}

pub ReviewIndexes is store.Indexes<Text, Private<Review>> {
  fn add_keys(edit self, id: Text, stored: Private<Review>) {
    @author.add(stored.owner)
    if stored.read_for_index(@approved).approved_at() is some(at) { @approved.add(at) }
    if stored.read_for_index(@to_ask).may_ask_for_answer() { @to_ask.add_unique(id) }
  }
}

pub type State {
  pub firm: Firm = Firm {},
  pub cautions: List<Text> = usual_cautions,

  // By user id. An account's own `name` is its email address, which only staff may see.
  pub names: store.Table<Text, UserName> = store.Table(),

  // By user id. When each was last invited, which server/members doesn't tell.
  pub invited_at: store.Table<Text, Moment> = store.Table(),

  // By the invitee's user id. An invitation from an earlier release has no row.
  pub backings: store.Table<Text, Backing> = store.Table(),

  // By id. A row's owner is its author, and access.stet says who may look inside it.
  pub reviews: store.Table<Text, Private<Review>, store.InMemory, ReviewIndexes> = store.Table(),

  // By id, which is in its public address.
  pub showcases: store.Table<Text, Showcase> = store.Table(),
}

pub State is store.Tables

// For claims, which never run, and so may look inside anyone's review.
pub spec fn State.review(self, id: Str) -> Review? { opened(@reviews.row(id)) }
pub spec fn State.author(self, id: Str) -> Text? { @reviews.row(id)?.owner }

// The very approval that was picked still stands.
pub spec fn State.stands(self, pick: Pick) -> Bool {
  changes.is_public(@review(pick.review_id), pick)
}

// Returns the caution words that these ticks would cut from the review.
pub fn State.warnings_for(self, saved: Review, ticks: [Bool]) -> List<Text> {
  cautions_cut(words_of(saved.wording.text), ticks, @cautions)
}

pub fn State.replace_review(edit self, id: Str, take changed: Review) {
  stored = @reviews.get(id) else panic("the caller has just read this review")
  @reviews.put(id, Private(stored.owner, changed))
}

pub const database = saved_state.Database<State>.new()

// Users sign in with an email address that they've shown is theirs. Their session is in a cookie.
pub const store_options: saved_state.Options = saved_state.Options {
  members: members.Options {
    token_transport: :cookie,
    names: :confirmed_emails,
    // This lets admins demote or disable each other, so that one who leaves can be removed.
    top_role: Role.admin.rank(),
  },
  // Each save stays in memory for a day, so that a repeat of it isn't saved twice.
  max_idempotency_keys_per_caller: 2_000,
}

pub State is saved_state.Stored {
  keeps_members = true
  keeps_jobs = true
  staff_role = Role.marketer.rank()  // The lowest rank for an export that takes `Staff`.

  // This runs after every change, whichever mutation, job or sign-up made it. If a rule is broken,
  // nothing is saved.
  fn rules(before: State, after: State, edit tx: Tx) {
    // A new table won't compile until it's listed here, as a reminder to give it a rule.
    State { firm: _, cautions: _, names: _, invited_at: _, backings: _, reviews: _, showcases: _ } =
      after
    review_rules(before, after, edit tx)
    excerpt_rules(before, after, edit tx)
    approval_rules(before, after, edit tx)
    showcase_rules(before, after, edit tx)
    firm_rules(before, after, edit tx)
    account_rules(before, after, edit tx)

    // Rule 11 is what those are for, and goes by what a visitor would read. It has to stay here,
    // since only a function with a `proved require` of its own passes theirs on to each mutation.
    has_consent = all_reviews(before, after, (author, was, now) => {
      published = changes.newly_public(was, now) else return true
      author == tx.user_id and was?.quote() == published
    })

    kept_consent =
      tx.keeps_rule("only its author makes a quote public, just as it was offered", has_consent)
    proved require kept_consent
  }
}

// ## The rules for every change
//
// There's a function for each heading of NOTES.md's rules, and the comments give their numbers.
// README.md says how the rest of those are checked.

fn review_rules(before: State, after: State, edit tx: Tx) {
  // Rule 1.
  by_author = all_reviews(before, after, (author, was, now) => {
    author == tx.user_id or was?.wording == now?.wording
  })

  same_author = after.reviews.all_changes(before.reviews, (_, was, now) => {
    was is none or now is none or was?.owner == now?.owner
  })

  kept_wording =
    tx.keeps_rule("only its author writes, edits or deletes a review", by_author and same_author)
  proved require kept_wording

  // Rule 2.
  by_customer = all_reviews(before, after, (_, was, now) => {
    was is not none or now is none or not is_by_staff(tx)
  })

  kept_customers = tx.keeps_rule("the firm's staff can't add reviews", by_customer)
  proved require kept_customers

  // Rule 4. A quote's month comes from this, so moving it would make old praise look fresh.
  dated_once = all_reviews(before, after, (_, was, now) => {
    now is none or now?.written_at == (was?.written_at else tx.now)
  })

  kept_dates = tx.keeps_rule("a review keeps the time at which it was first saved", dated_once)
  proved require kept_dates

  // This has no number. NOTES.md has it under Writing.
  no_blank = all_reviews(before, after, (_, was, now) => not changes.adds_blank(was, now))
  kept_visible = tx.keeps_rule("no new review, signature or excerpt is blank", no_blank)
  proved require kept_visible
}

fn excerpt_rules(before: State, after: State, edit tx: Tx) {
  // Rule 7.
  cut_by_staff = all_reviews(before, after, (author, was, now) => {
    not changes.is_new_cut(was, now) or (is_by_staff(tx) and author != tx.user_id)
  })

  kept_cutters = tx.keeps_rule("only staff cut a review, and never their own", cut_by_staff)
  proved require kept_cutters

  // Rule 9, in two parts.
  recut_waits = all_reviews(before, after, (_, was, now) => {
    not changes.is_new_cut(was, now) or now?.excerpt?.answer is some(:waiting)
  })

  kept_recuts = tx.keeps_rule("a new cut waits for a new answer", recut_waits)
  proved require kept_recuts

  edit_discards = all_reviews(before, after, (_, was, now) => {
    was?.wording == now?.wording or now?.excerpt is none
  })

  kept_edits = tx.keeps_rule("editing a review discards its excerpt", edit_discards)
  proved require kept_edits

  // Rule 10, in two parts.
  set_by_author = all_reviews(before, after, (author, was, now) => {
    author == tx.user_id or was?.dont_ask_again == now?.dont_ask_again
  })

  kept_choice = tx.keeps_rule("only its author changes Don't ask again", set_by_author)
  proved require kept_choice

  not_asked = all_reviews(before, after, (_, was, now) => {
    was?.dont_ask_again != true or not changes.is_new_cut(was, now)
  })

  kept_peace = tx.keeps_rule("there's no new cut after Don't ask again", not_asked)
  proved require kept_peace
}

fn approval_rules(before: State, after: State, edit tx: Tx) {
  // Rule 12, in two parts. The second stops another customer from taking an excerpt down.
  answered_by_author = all_reviews(before, after, (author, was, now) => {
    not changes.is_new_answer(was, now) or author == tx.user_id
  })

  kept_answers = tx.keeps_rule("only its author answers an excerpt", answered_by_author)
  proved require kept_answers

  by_insider = all_reviews(before, after, (author, _, _) => author == tx.user_id or is_by_staff(tx))
  kept_insiders = tx.keeps_rule("only its author and the staff change a review", by_insider)
  proved require kept_insiders
}

fn showcase_rules(before: State, after: State, edit tx: Tx) {
  // Rule 14, in two parts.
  same_showcases = after.showcases.all_changes(before.showcases, (_, _, _) => false)
  kept_showcases = tx.keeps_rule("only staff change a showcase", same_showcases or is_by_staff(tx))
  proved require kept_showcases

  same_reviews = after.reviews.all_changes(before.reviews, (_, _, _) => false)
  kept_apart =
    tx.keeps_rule("changing a showcase changes no review", same_showcases or same_reviews)
  proved require kept_apart

  // Rule 13, in two parts. A pick names a revision, which ties it to one quote and one approval.
  numbered = all_reviews(before, after, (_, was, now) => changes.is_numbered_right(was, now))
  kept_revisions = tx.keeps_rule("each approval has a revision of its own", numbered)
  proved require kept_revisions

  picks_stand = after.showcases.all_changes(before.showcases, (_, was, now) => {
    picks = now?.picks else return true
    was?.picks == picks
      or picks.all(pick => changes.is_public(opened(after.reviews.get(pick.review_id)), pick))
  })

  kept_picks = tx.keeps_rule("only a quote that's public now is picked", picks_stand)
  proved require kept_picks
}

fn firm_rules(before: State, after: State, edit tx: Tx) {
  // Rule 18.
  kept_firm =
    tx.keeps_rule("only an admin describes the firm", is_by_admin(tx) or after.firm == before.firm)
  proved require kept_firm

  // Rule 19.
  only_adds = before.cautions.all(word => after.cautions.has(word))
  kept_cautions = tx.keeps_rule(
    "only staff add caution words, and only an admin removes them",
    after.cautions == before.cautions or (is_by_staff(tx) and only_adds) or is_by_admin(tx),
  )
  proved require kept_cautions
}

fn account_rules(before: State, after: State, edit tx: Tx) {
  // This has no number. Staff name the people whom they invite.
  only_own_name =
    after.names.all_changes(before.names, (member_id, _, _) => member_id == tx.user_id)
  tx.guard_rule("only staff can set someone else's name", only_own_name or is_by_staff(tx))

  // Rule 21 and an invitation's expiry go by these two records.
  only_forgets = after.invited_at.all_changes(before.invited_at, (member_id, _, now) => {
    member_id == tx.user_id and now is none
  })

  tx.guard_rule("only staff can date an invitation", only_forgets or is_by_staff(tx))

  only_ends = after.backings.all_changes(before.backings, (member_id, _, now) => {
    now is some(:ended) or (member_id == tx.user_id and now is none)
  })

  tx.guard_rule("only staff say who is behind an invitation", only_ends or is_by_staff(tx))
}

// The rules don't ask access.stet, so that one slip can't change both a mutation and its check.
fn is_by_staff(tx: Tx) -> Bool { tx.role >= Role.marketer.rank() }
fn is_by_admin(tx: Tx) -> Bool { tx.role >= Role.admin.rank() }

// Tests each review that has changed, with its author's id. It's none before it's written, and
// after it's deleted.
fn all_reviews(before: State, after: State, holds: fn(Str, Review?, Review?) -> Bool) -> Bool {
  after.reviews.all_changes(before.reviews, (_, was, now) => {
    author = was?.owner else now?.owner else return true
    holds(author, opened(was), opened(now))
  })
}

fn opened(row: Private<Review>?) -> Review? {
  stored = try row
  stored.read(private_rows.read_as(stored.owner))
}
