// How a customer approves an excerpt, refuses it, takes it down, or asks for no more.
import calls
import icons { Icon }
import router
import widgets/dialog
import widgets/toasts
import ../../src/answers
import ../../src/review { Stage }
import ../../src/shown { ShownReview }

table prompt(stage: Stage) -> Str {
  :uncut     => "This is private. If the firm wants to quote it, you'll be asked first."
  :waiting   => "Is this excerpt fair to what you meant? It's only published if you approve."
  :public    => "This excerpt is on the public page. You can take it down whenever you like."
  :refused   => "You refused this excerpt, so it isn't public. You can still change your mind."
  :withdrawn => "You took this excerpt down. It stays down unless you approve it again."
}

const own_site = "The firm may also show an approved quote on its own site."

// What a review's screen first drew, until another screen takes its place. This can't be the view's
// own var, since after Back the view draws its old results, and then starts over with new ones.
data Draw { path: Text, revision: Int }
var first_draw: Draw? = none

live shown_path = Text(router.shown_url().cut('#').0.cut('?').0)

task forget_first_draw {
  restart on @shown_path

  if @first_draw?.path != @shown_path { @first_draw = none }
}

pub view AnswerBar(review: ShownReview, disabled: Bool) {
  live decision = calls.deciding_on(review)
  live this_draw = Draw { path: @shown_path, revision: review.revision }
  var is_refusing = false

  task note_first_draw {
    if @first_draw?.path != @shown_path { @first_draw = @this_draw }
  }

  // This button can take the place of Withdraw, or of the Approve for an earlier cut, so a press
  // may have been meant for that. One press is only enough if nothing has changed on this screen.
  fn approve() {
    // allow(unchecked-edit): The question below is asked after any change.
    seen = calls.Seen.of(review)
    if review.stage is not :waiting or @this_draw != @first_draw {
      if not await confirm_publishing(review.stage) { return }
    }

    await Server.answers.approve(seen)
    toasts.show("Thank you. Your excerpt is now public.", kind: :success)
  }

  <div class="card row answer" tabindex="-1">
    <p>
      {prompt(review.stage)}
      if review.stage is not :uncut { " " <span class="muted">{own_site}</span> }
    </p>
    if review.stage is :waiting {
      <button disabled={disabled} on.click={@is_refusing = true}>
        <Icon name={icons.x}/>"Refuse"
      </button>
    }
    if review.stage is :public {
      <button disabled={disabled} on.click={await Server.answers.withdraw(review.id)}>
        <Icon name={icons.eye_off}/>"Withdraw my approval"
      </button>
    } else if review.stage is not :uncut {
      <button
        class.primary={review.stage is :waiting}
        disabled={disabled}
        on.click={await approve()}
      >
        <Icon name={icons.check}/>"Approve this excerpt"
      </button>
    }
  </div>
  if @is_refusing {
    <dialog.Dialog aria-label="Refuse this excerpt" on.close={@is_refusing = false}>
      <form
        on.submit={
          await Server.answers.refuse(@decision.seen, form)
          @is_refusing = false
        }
      >
        <h2>"Refuse this excerpt"</h2>
        <div>
          <label>
            "What would make it fair? (optional)" <textarea name="note" rows="3"></textarea>
          </label>
        </div>
        <footer>
          <button type="button" on.click={@is_refusing = false}>"Cancel"</button>
          <button class="primary">"Refuse it"</button>
        </footer>
      </form>
    </dialog.Dialog>
  }
}

pub view DontAskAgain(review: ShownReview, disabled: Bool) {
  live is_on =
    Server.answers.set_dont_ask_again.pending_for(review.id)?.is_on else review.dont_ask_again

  <div>
    <label class="dont-ask">
      <input
        type="checkbox"
        aria-describedby="dont-ask-hint"
        checked={@is_on}
        disabled={disabled}
        on.change={Server.answers.set_dont_ask_again(review.id, checked)}
      />
      "Don't ask again"
    </label>
    <small id="dont-ask-hint" class="muted">
      "While this is ticked, the firm can't send you a new excerpt of this review, or mail you about it. It doesn't take a quote down."
    </small>
  </div>
}

fn confirm_publishing(stage: Stage) -> Bool {
  (question, detail) = if stage is :waiting {
    ("Publish this new excerpt?", "It came while this page was open, so check that you've read it.")
  } else {
    ("Publish it after all?", "It will go on the public page, with your signature.")
  }

  await dialog.confirm(question, "{detail} {own_site}", accept: "Publish it")
}
