// The public page.
import ../../src/account
import ../../src/firm
import ./shell { Shell }

view Wall() at "/" in Shell {
  live me = await Server.account.me()
  live profile = await Server.firm.profile()

  <title>"{@profile.name}: what our customers say"</title>
  <main class="flow">
    <div class="hero">
      <p class="eyebrow">"In our customers' own words"</p>
      <h1>{@profile.name}</h1>
      <p class="introduction">{@profile.introduction}</p>
      if @me?.is_staff != true {
        <a class="button primary" href="/write">"Write a review"</a>
      }
      if @me?.is_admin == true { <a href="/firm">"Change the name or introduction"</a> }
    </div>
  </main>
}
