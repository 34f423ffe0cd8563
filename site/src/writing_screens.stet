// Writing a review, and editing one.
import editing { Draft }
import icons { Icon }
import router
import ../../src/review { Wording }
import ../../src/reviews
import ./shell { Shell }

view WriteScreen() at "/write" in Shell {
  live name = await Server.reviews.suggested_signature()
  var draft = Draft<Wording>.blank().preset((edit new) => editing.enter(edit new.signature, @name))

  <title>"Write a review"</title>
  <main class="flow reading">
    <hgroup>
      <h1>"How did we do?"</h1>
      <p>"Be as frank as you like. Nothing is published unless you approve the exact excerpt."</p>
    </hgroup>
    <form
      class="card"
      edits={edit @draft}
      key={1}
      on.submit={
        id = await Server.reviews.write(form)
        router.push("/reviews/{id}")
      }
    >
      <WordingFields wording={edit @draft}/>
      <footer><button class="primary"><Icon name={icons.lock}/>"Send privately"</button></footer>
    </form>
  </main>
}

view EditScreen(id: Text) at "/reviews/{id}/edit" in Shell {
  live saved = await Server.reviews.one(id)
  var draft = Draft.of(@saved.wording)

  <title>"Edit your review"</title>
  <main class="flow reading">
    <h1>"Edit your review"</h1>
    if @saved.stage is :public {
      <p class="alert warning">"Saving a change takes your excerpt off the public page."</p>
    } else if @saved.stage is :waiting {
      <p class="alert warning">
        "Saving a change discards the excerpt that's waiting for your answer."
      </p>
    }
    <form
      class="card"
      edits={edit @draft}
      key={id}
      on.submit={
        await Server.reviews.reword(id, form)
        router.push("/reviews/{id}")
      }
    >
      <WordingFields wording={edit @draft}/>
      <footer>
        <button type="button" on.click={router.push("/reviews/{id}")}>"Cancel"</button>
        <button class="primary">"Save"</button>
      </footer>
    </form>
  </main>
}

view WordingFields(edit wording: Draft<Wording>) {
  <div>
    <label>
      "Your review"
      <textarea class="prose" dir="auto" value={edit @wording.text} required autofocus></textarea>
    </label>
    <small class="muted">
      "{@wording.text.text().char_count().with_commas()} of 2,000 characters"
    </small>
  </div>
  <div>
    <label>"Sign it as" <input value={edit @wording.signature} required/></label>
    <small class="muted">"This goes beside any excerpt that you approve. Initials are fine."</small>
  </div>
}
