// The firm's caution list.
import icons { Icon }
import widgets/toasts
import ../../src/account
import ../../src/cautions
import ./shell { Shell }

view CautionsScreen() at "/cautions" in Shell {
  live words = await Server.cautions.list()
  live me = await Server.account.me()

  <title>"Caution list"</title>
  <main class="flow reading">
    <hgroup>
      <h1>"Caution list"</h1>
      <p>
        "Cutting one of these words can turn a sentence around, so both you and the customer are warned."
      </p>
    </hgroup>
    <div class="card stack">
      <form
        class="row"
        on.submit={
          await Server.cautions.add(form)
          form.reset()
          toasts.show("Added to the list.", kind: :success)
        }
      >
        <div>
          <input name="word" aria-label="New word" placeholder="A word to watch for" required/>
        </div>
        <button class="primary">"Add"</button>
      </form>
      if @words.is_empty() {
        <p class="empty">"The list is empty, so no cut brings a warning."</p>
      }
      <ul class="row bare cautions" tabindex="-1">
        for word in @words {
          <li>
            <span>{word}</span>
            if @me?.is_admin == true {
              <button
                class="ghost icon small"
                aria-label="Remove {word}"
                on.click={
                  await Server.cautions.remove(word)
                  toasts.show("Removed “{word}”.")
                }
              >
                <Icon name={icons.x}/>
              </button>
            }
          </li>
        }
      </ul>
    </div>
    <p class="muted">"Anyone on the staff can add a word. Only an admin can remove one."</p>
  </main>
}
