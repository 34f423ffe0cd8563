// One of a customer's own reviews.
import calls
import icons { Icon }
import router
import widgets/dialog
import widgets/toasts
import ../../src/reviews
import ../../src/shown { ShownReview }
import ./answering { AnswerBar, DontAskAgain }
import ./comparison { Comparison }
import ./shell { Shell }
import ./stages { History, StageBadge }

view ReviewScreen(id: Text) at "/reviews/{id}" in Shell {
  live review = await Server.reviews.one(id)
  live showcase_names = await Server.reviews.showcase_names(id)

  // The server's drawing of this screen shows before the script has come, and a press on that may
  // be dropped. So the controls are disabled until a task has run, which none does on the server.
  var is_loading = true
  task finish_loading {
    await next_draw()
    @is_loading = false
  }

  <title>"Your review"</title>
  <main class="flow">
    <header>
      <div class="row">
        <h1>"Your review"</h1>
        <StageBadge stage={@review.stage} reader={:customer}/>
      </div>
      <a class="button ghost end" href="/reviews/{id}/edit"><Icon name={icons.pencil}/>"Edit"</a>
      <DeleteButton review={@review} disabled={@is_loading}/>
    </header>
    if @review.stage is :uncut {
      <figure class="card version">
        <blockquote class="prose" dir="auto">{@review.wording.text}</blockquote>
        <figcaption>{@review.wording.signature}</figcaption>
      </figure>
    } else {
      <Comparison review={@review}/>
    }
    <AnswerBar key={@review.id} review={@review} disabled={@is_loading}/>
    <DontAskAgain review={@review} disabled={@is_loading}/>

    // This is below the controls, since the page drops a click on one that has just moved.
    <InShowcases names={@showcase_names}/>
    <History events={@review.history} reader={:customer}/>
  </main>
}

view InShowcases(names: List<Text>) {
  if names.is_empty() { return }
  <section class="stack">
    <hgroup>
      <h2>"On the firm's own site"</h2>
      <p>"Your quote is in these showcases. Withdrawing your approval takes it out of them too."</p>
    </hgroup>
    <ul class="showcases">
      for name in names { <li><bdi>{name}</bdi></li> }
    </ul>
  </section>
}

view DeleteButton(review: ShownReview, disabled: Bool) {
  live decision = calls.deciding_on(review)

  <button
    class="ghost"
    disabled={disabled}
    on.click={
      detail = "The firm will no longer be able to read it, and any excerpt comes down."
      if await dialog.confirm(
        "Delete this review?",
        detail,
        accept: "Delete it",
        is_destructive: true,
      ) {
        await Server.reviews.delete(@decision.seen)
        toasts.show("Your review has been deleted.")
        router.replace("/reviews")
      }
    }
  >
    <Icon name={icons.trash_2}/>"Delete"
  </button>
}
