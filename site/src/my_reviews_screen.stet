// A customer's list of their own reviews.
import icons { Icon }
import widgets/relative_time { RelativeTime }
import ../../src/account
import ../../src/reviews
import ../../src/shown { ShownReview }
import ./shell { Shell }
import ./stages { StageBadge }

view MyReviews() at "/reviews" in Shell {
  live me = await Server.account.me()
  live mine = await Server.reviews.mine()
  live waiting_first = @mine.sorted_by(review => review.stage != :waiting)

  <title>"My reviews"</title>
  <main class="flow reading">
    <header>
      <hgroup>
        <h1>"My reviews"</h1>
        <p>"Only you and the firm's staff can read these."</p>
      </hgroup>
      if @me?.is_staff == false {
        <a class="button primary" href="/write"><Icon name={icons.pen_line}/>"Write a review"</a>
      }
    </header>
    if @mine.is_empty() {
      <p class="empty">"You haven't written a review yet."</p>
    }
    <ul class="stack bare">
      for review in @waiting_first { <ReviewCard review={review}/> }
    </ul>
  </main>
}

view ReviewCard(review: ShownReview) {
  <li class="card stack">
    <p class="prose clamped" dir="auto">{review.wording.text}</p>
    <div class="row">
      <StageBadge stage={review.stage} reader={:customer}/>
      <small class="muted">"Written " <RelativeTime at={review.written_at} is_past={true}/></small>
      <a class="button end" href="/reviews/{review.id}">
        if review.stage is :waiting { "Compare and answer" } else { "Open" }
      </a>
    </div>
  </li>
}
