// Where an admin words the top of the public page.
import editing { Draft }
import widgets/toasts
import ../../src/firm
import ./layout { Field }
import ./shell { Shell }

view FirmScreen() at "/firm" in Shell {
  live profile = await Server.firm.profile_to_edit()
  var draft = Draft.of(@profile)

  <title>"The firm's profile"</title>
  <main class="flow narrow">
    <hgroup>
      <h1>"The firm's profile"</h1>
      <p>"Visitors read this at the top of the public page."</p>
    </hgroup>
    <form
      class="card"
      edits={edit @draft}
      key={1}
      on.submit={
        await Server.firm.describe(form)
        toasts.show("The profile has been saved.", kind: :success)
      }
    >
      <Field label="Name" value={edit @draft.name} required/>
      <div>
        <label>
          "Introduction" <textarea rows="3" value={edit @draft.introduction}></textarea>
        </label>
      </div>
      <footer><button class="primary">"Save"</button></footer>
    </form>
  </main>
}
