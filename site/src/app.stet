// The page. Each screen is a view with an address. To add one, write it in a file of its own and
// import that file here.
import calls { CallError }
import router
import site
import ../../src/excerpts
import ./account_screen
import ./cautions_screen
import ./cutting_screen
import ./desk_screen
import ./embed_screen
import ./firm_screen
import ./layout { Layout }
import ./my_reviews_screen
import ./people_screen
import ./reset_screens
import ./review_screen
import ./showcase_screen
import ./showcases_screen
import ./sign_in { SignInForm }
import ./wall_screen
import ./writing_screens

// The page only tells the server that a marketer was warned of some words once they've said yes to
// a warning about those words.
claim before Server.excerpts.send(_, _, warned_of) {
  warned_of.is_empty() or cutting_screen.confirm_cautions(warned_of) returned true
}

// Any site may frame a showcase, and no other screen.
const config = site.Config { permissions: [:route_embedded_by("/embed/*", "*")] }

// This takes a screen's place if there's no such address, or if a query that the screen awaits is
// refused.
view ErrorPage(error: CallError) at else in Layout {
  // A showcase's address that's mistyped mustn't put an error on the firm's site.
  if router.segments().first() == "embed" {
    <main class="embed"></main>
    return
  }

  <main class="flow doorway">
    // If a session has just ended, the layout is already offering a sign-in.
    if error.kind is :signed_out and not Server.session_ended {
      <SignInForm/>
    } else {
      <h1>{error.message}</h1>
      <a href="/">"Go to the testimonials"</a>
    }
  </main>
}
