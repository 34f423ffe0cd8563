import calls { Seen }
import server/access_test { Customer }
import server/scenarios { Reply, TestClient, anonymous, checkpoint }
import server/two_worlds
import ./answers
import ./embed
import ./helpers/reviewing { accept, cut, decline, own, published, review_at, written }
import ./helpers/scenes { wait_until }
import ./helpers/showcasing { add_pick, created, give_name, on_screen, showcase_of }
import ./helpers/users { invited, joined, mailed_code, marketer, signed_in }
import ./main { play }
import ./people
import ./picks
import ./reset
import ./review { Stage, Wording }
import ./reviews
import ./shown { ShownReview }

// This fails if a user can see or change what's another's, or use what's only for staff. It finds
// each export by itself. What the app is meant to share is listed here.
test "each route keeps users apart" with scenarios {
  set_time_limit(5m)
  access_test.run(play, set_up_users, [
    :shared("/_calls/account/join"),
    :shared("/_calls/reset/*"),
    :shared("/_calls/embed/quotes"),
    :shared("/_calls/firm/profile"),
    :shared("/_calls/wall/page"),
  ])
}

// The test above lets a `:shared` route send anything. This one plays a scene twice, changing only
// a secret, and fails if any route then sends an outsider something different.
test "only staff can tell what a member's email address is" with scenarios {
  set_time_limit(5m)
  two_worlds.run(play, worlds => {
    (admin, (bo, _)) = (signed_in("admin"), invited("bo"))
    _ = worlds.secretly_either(
      owner: admin,
      outsiders: [bo, anonymous()],
      () => admin.post_call(Server.people.invite("Ann", "ann@example.com", :customer)),
      () => admin.post_call(Server.people.invite("Ann", "amy@example.com", :customer)),
    )
  })
}

test "outsiders can't tell that a review was written" with scenarios {
  set_time_limit(5m)
  two_worlds.run(play, worlds => {
    (ann, bo, _) = (joined("ann"), joined("bo"), joined("cy"))
    writing = Server.reviews.write(Wording { text: "Dreadful.", signature: "Ann" })
    outsiders = [bo, anonymous()]
    _ = worlds.secretly(owner: ann, outsiders: outsiders, () => ann.post_call(writing))

    // The test can't make up a code that works. It's Cy's password, so that Bo stays signed in.
    for outsider in outsiders {
      since = checkpoint()
      outsider.send(Server.reset.send_link("cy@example.com"))
      outsider.send(Server.reset.set_password(mailed_code("cy", since), "another-password"))
    }
  })
}

test "outsiders can't tell of an excerpt that's waiting, refused or withdrawn" with scenarios {
  set_time_limit(5m)
  stage = each(Stage.waiting, :refused, :withdrawn)
  two_worlds.run(play, worlds => {
    (ann, bo, mo) = (joined("ann"), joined("bo"), marketer("mo"))
    (bos_review, outsiders) = (own(bo, published(bo, mo, "Fine.", "+")), [bo, anonymous()])
    secret = worlds.secretly(owner: ann, outsiders: outsiders, () => {
      ann.post_call(Server.reviews.one(review_at(stage, ann, mo, "Dreadful work.", "-+")))
    })

    // The test can't make up an answer, so this one has the secret's id.
    guess = Seen.of(ShownReview { ..bos_review, id: secret.text_at("id") })
    for outsider in outsiders {
      _ = outsider.post_call(Server.answers.refuse(guess, "Unfair."))
    }
  })
}

test "outsiders can't tell which words were cut from a public excerpt, or how many" with scenarios {
  set_time_limit(5m)
  two_worlds.run(play, worlds => {
    (ann, bo, mo) = (joined("ann"), joined("bo"), marketer("mo"))
    _ = worlds.secretly_either(
      owner: ann,
      outsiders: [bo, anonymous()],
      () => ann.post_call(Server.reviews.one(published(ann, mo, "Slow. Lovely.", "-+"))),
      () => ann.post_call(Server.reviews.one(published(ann, mo, "Far too dear. Lovely.", "---+"))),
    )
  })
}

test "outsiders can't tell on which day of its month a review was written" with scenarios {
  set_time_limit(5m)
  two_worlds.run(play, worlds => {
    wait_until("2027-03-02T10:00:00Z")
    (ann, bo, mo) = (joined("ann"), joined("bo"), marketer("mo"))
    (id, outsiders) = (created(mo, "Home"), [bo, anonymous()])
    _ = worlds.secretly_either(
      owner: ann,
      outsiders: outsiders,
      () => write_at(ann, "2027-03-02T10:30:00Z"),
      () => write_at(ann, "2027-03-28T17:45:00Z"),
    )

    review_id = copy ann.send(Server.reviews.mine())[0].id
    cut(mo, review_id, "++-")
    accept(ann, review_id)
    add_pick(mo, id, review_id)
    for outsider in outsiders { expect outsider.send(Server.embed.quotes(id)).size == 1 }
  })
}

// Whenever it's written, this returns on the first of April.
fn write_at(author: TestClient, timestamp: Str) -> Reply {
  wait_until(timestamp)
  reply = author.post_call(Server.reviews.one(written(author, "Tidy fitters, mostly")))
  wait_until("2027-04-01T08:00:00Z")
  reply
}

test "outsiders can't tell that the author of a public quote has said Don't ask again"
    with scenarios {
  set_time_limit(5m)
  two_worlds.run(play, worlds => {
    (ann, bo, mo) = (joined("ann"), joined("bo"), marketer("mo"))
    stopping = Server.answers.set_dont_ask_again(published(ann, mo, "Slow. Lovely.", "-+"), true)
    _ = worlds.secretly(owner: ann, outsiders: [bo, anonymous()], () => ann.post_call(stopping))
  })
}

test "outsiders can't tell a showcase's name, or that it has lost a quote" with scenarios {
  set_time_limit(5m)
  two_worlds.run(play, worlds => {
    (ann, bo, mo) = (joined("ann"), joined("bo"), marketer("mo"))
    _ = published(bo, mo, "Fine.", "+")
    (id, _) = showcase_of(ann, mo, ["Good."])
    (lost, guess) = (published(ann, mo, "Tidy.", "+"), on_screen(mo, id))
    outsiders = [bo, anonymous()]
    _ = worlds.secretly(owner: mo, outsiders: outsiders, () => {
      give_name(mo, id, "Kitchens")
      add_pick(mo, id, lost)
      mo.post_call(Server.picks.open(id))
    })

    ann.send(Server.answers.withdraw(lost))
    for outsider in outsiders {
      expect outsider.send(Server.embed.quotes(id)).size == 1
      _ = outsider.post_call(Server.picks.arrange(guess, []))
    }
  })
}

// List what a lower role may use after `except`, so that a route that's added later is refused too.
const only_for_admins = """
  /_calls/people/* except /_calls/people/list /_calls/people/invite /_calls/people/withdraw
  /_calls/people/set_disabled
  """

// This is called for each of two users, on one server. If the test can't make an export work, it
// prints a line to add here, and a release waits for that.
fn set_up_users(name: Str) -> Customer {
  (user, signed_out, admin) = (joined(name), joined("old-{name}"), signed_in("admin"))
  expect signed_out.post("/_calls/sign_out", "").status() == 204
  ((clerk, _), (leaver, leaver_id)) =
    (invited("clerk-{name}", :marketer), invited("left-{name}", :marketer))

  // This gives one of their reviews a showcase to name.
  showcase = created(clerk, "{name}'s page")
  add_pick(clerk, showcase, published(user, clerk, "Neat work", "++"))

  // The test can't make up an answer that works, since that has to match an excerpt.
  id = published(user, clerk, "Slow but never sloppy", "-+++")
  decline(user, id, "Too short.")
  cut(clerk, id, "+--+", ["but", "never"])

  Customer {
    people: [user],
    staff: [copy admin, copy clerk],  // They may see every user's data.
    staff_only: [
      "/_calls/cautions/*",
      "/_calls/desk/*",
      "/_calls/excerpts/*",
      "/_calls/offers/*",
      "/_calls/people/*",
      "/_calls/picks/*",
      "/_calls/showcases/*",
      "/_calls/firm/* except /_calls/firm/profile",
    ],
    refused: [
      (signed_out, "/_calls/account/my_name"),
      (copy clerk, only_for_admins),
      (copy clerk, "/_calls/cautions/remove"),
      (clerk, "/_calls/firm/* except /_calls/firm/profile"),
    ],
    leavers: [(leaver, admin.new_call(Server.people.set_disabled(leaver_id, true)))],
  }
}
