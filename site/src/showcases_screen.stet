// The staff's list of showcases.
import calls
import editing { Draft }
import icons { Icon }
import widgets/dialog
import widgets/toasts
import ../../src/picks
import ../../src/showcases { Naming, ShownShowcase }
import ./layout { Field }
import ./shell { Shell }

view ShowcasesScreen() at "/showcases" in Shell {
  live listed = await Server.showcases.list()

  <title>"Showcases"</title>
  <main class="flow reading">
    <hgroup>
      <h1>"Showcases"</h1>
      <p>
        "Each is a set of public quotes for the firm's own site to show. Visitors don't see its name, but the customers who are quoted in it do."
      </p>
    </hgroup>
    <form
      class="row"
      key={1}
      on.submit={
        _ = await Server.showcases.create(form)
        form.reset()
        toasts.show("The showcase has been created.", kind: :success)
      }
    >
      <div>
        <input name="name" aria-label="New showcase" placeholder="A name, such as Home" required/>
      </div>
      <button class="primary">"Create"</button>
    </form>
    if @listed.is_empty() { <p class="empty">"There are no showcases yet."</p> }
    <ul class="stack bare" tabindex="-1">
      for showcase in @listed { <ShowcaseCard showcase={showcase}/> }
    </ul>
  </main>
}

view ShowcaseCard(showcase: ShownShowcase) {
  live decision = calls.deciding_on(showcase)
  var is_renaming = false

  fn delete() {
    detail = "Any page that has its snippet will show nothing there. Its quotes stay public."
    question = "Delete “{showcase.name}”?"
    if await dialog.confirm(question, detail, accept: "Delete it", is_destructive: true) {
      await Server.showcases.delete(@decision.seen)
      toasts.show("The showcase has been deleted.")
    }
  }

  <li class="card stack">
    <div class="row">
      <hgroup>
        <h2 dir="auto"><a href="/showcases/{showcase.id}">{showcase.name}</a></h2>
        <p>{showcase.picks.size.with_noun("quote", "quotes")}</p>
      </hgroup>
      <div class="row end">
        <button class="ghost" aria-label="Rename {showcase.name}" on.click={@is_renaming = true}>
          <Icon name={icons.pencil}/>"Rename"
        </button>
        <button class="ghost" aria-label="Delete {showcase.name}" on.click={await delete()}>
          <Icon name={icons.trash_2}/>"Delete"
        </button>
      </div>
    </div>
    <LostQuoteMark showcase={showcase}/>
    if @is_renaming {
      <RenameDialog showcase={showcase} on.close={@is_renaming = false}/>
    }
  </li>
}

pub view LostQuoteMark(showcase: ShownShowcase) {
  live decision = calls.deciding_on(showcase)

  if not showcase.has_lost_quote { return }
  <div class="alert warning row">
    <span>"This showcase has lost a quote, because its approval ended."</span>
    <button
      class="small end"
      aria-label="Dismiss the mark on {showcase.name}"
      on.click={await Server.picks.dismiss_mark(@decision.seen)}
    >
      "Dismiss"
    </button>
  </div>
}

view RenameDialog(showcase: ShownShowcase, on.close) {
  var draft = Draft.of(Naming { name: showcase.name })

  <dialog.Dialog aria-label="Rename the showcase" on.close={on.close()}>
    <form
      edits={edit @draft}
      key={showcase.id}
      on.submit={
        await Server.showcases.rename(showcase.id, form)
        on.close()
      }
    >
      <h2>"Rename the showcase"</h2>
      <Field label="Name" value={edit @draft.name} required autocomplete="off"/>
      <p class="muted">"Its address stays the same."</p>
      <footer>
        <button type="button" on.click={on.close()}>"Cancel"</button>
        <button class="primary">"Save"</button>
      </footer>
    </form>
  </dialog.Dialog>
}
