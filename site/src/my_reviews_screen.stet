// A customer's list of their own reviews.
import ../../src/account
import ../../src/reviews
import ./layout { Field }
import ./shell { Shell }

view MyReviews() at "/reviews" in Shell {
  live name = await Server.account.my_name()
  live mine = await Server.reviews.mine()

  <main class="flow">
    <header>
      <h1>"My reviews"</h1>
    </header>
    <form
      on.submit={
        _ = await Server.reviews.write(form)
        form.reset()
      }
    >
      <label>"Your review" <textarea name="text" required></textarea></label>
      <Field label="Sign it as" name="signature" value={@name} required/>
      <button class="primary">"Send privately"</button>
    </form>
    <ul class="list">
      for review in @mine { <li><p>{review.wording.text}</p></li> }
    </ul>
  </main>
}
