// The public page.
import icons { Icon }
import router
import extra/data_table/pagination { Pagination }
import ../../src/account
import ../../src/firm
import ../../src/wall
import ./quotes { Ellipsis }
import ./shell { Shell }
import ./testimonial_card { TestimonialCard }

view Wall(page: Int = 1) at "/" in Shell {
  live me = await Server.account.me()
  live profile = await Server.firm.profile()
  live shown = await Server.wall.page(page)

  <title>"{@profile.name}: what our customers say"</title>
  <main class="flow">
    <div class="hero">
      <p class="eyebrow">"In our customers' own words"</p>
      <h1>{@profile.name}</h1>
      <p class="introduction">{@profile.introduction}</p>
      if @me?.is_staff != true {
        <a class="button primary" href="/write"><Icon name={icons.pen_line}/>"Write a review"</a>
      }
      if @me?.is_admin == true { <a href="/firm">"Change the name or introduction"</a> }
    </div>
    if @shown.total == 0 {
      <p class="empty">"There are no approved quotes yet."</p>
    } else {
      <div class="row muted">
        <span>{@shown.total.with_noun("approved quote", "approved quotes")}</span>
        <span class="end"><Ellipsis/>" marks a cut"</span>
      </div>
      <div class="wall">
        for i, testimonial in @shown.testimonials key i {
          <TestimonialCard testimonial={testimonial}/>
        }
      </div>
    }
    if @shown.page_count > 1 {
      <Pagination
        page={@shown.number}
        page_count={@shown.page_count}
        on.change={router.push("/?page={value}")}
      />
    }
    <Promises/>
  </main>
}

view Promises() {
  <section class="promises">
    <h2>"How these quotes are made"</h2>
    <div class="columns">
      <div>
        <h3><Icon name={icons.quote}/>"Only their words"</h3>
        <p>"We choose what to quote, and may drop words. We can't add, change or reorder any."</p>
      </div>
      <div>
        <h3><Icon name={icons.scissors}/>"Every cut shows"</h3>
        <p>"Wherever we left something out, you'll see " <Ellipsis/> " in its place."</p>
      </div>
      <div>
        <h3><Icon name={icons.badge_check}/>"They have the last word"</h3>
        <p>"Each customer approved this exact excerpt, and can take it down at any time."</p>
      </div>
    </div>
  </section>
}
