// A customer's list of their own reviews.
import ../../src/account
import ../../src/reviews
import ./layout { Field, Layout }

view MyReviews() at "/" in Layout {
  live name = await Server.account.my_name()
  live mine = await Server.reviews.mine()

  <header>
    <h1>"My reviews"</h1>
    <button on.click={Server.sign_out("/")}>"Sign out"</button>
  </header>
  <form
    on.submit={
      _ = await Server.reviews.write(form)
      form.reset()
    }
  >
    <label>"Your review" <textarea name="text" required></textarea></label>
    <Field label="Sign it as" name="signature" value={@name} required/>
    <button class="primary">"Send privately"</button>
  </form>
  <ul class="list">
    for review in @mine { <li><p>{review.wording.text}</p></li> }
  </ul>
}
