// A showcase as the firm's own site frames it. It's in no layout, so it has no menu or sign-in.
import runs { race }
import tab
import widgets/tooltips
import ../../src/access { Testimonial }
import ../../src/embed
import ./testimonial_card { TestimonialCard }

// A pause and two waits, one for the last answer and one for the next, come to under a minute.
const pause = 15s
const longest_wait = 20s

view EmbedScreen(id: Text) at "/embed/{id}" {
  var quotes = List<Testimonial>()

  // With `follow_changes`, each of the firm's visitors would hold a connection. And in an outage
  // they'd be shown an error, beside quotes that may have been withdrawn.
  task keep_current {
    run while tab.visible

    loop {
      @quotes = await current_quotes(id)
      await sleep(pause)
    }
  }

  <title>"What our customers say"</title>
  <main class="embed"><ShowcaseQuotes quotes={@quotes}/></main>
  <tooltips.Tooltips/>
}

// Returns no quotes if the server can't say that they still stand.
fn current_quotes(id: Text) -> List<Testimonial> {
  await race(
    () => await Server.embed.quotes(id) catch _ { [] },
    () => {
      await sleep(longest_wait)
      []
    },
  )
}

pub view ShowcaseQuotes(quotes: List<Testimonial>) {
  if quotes.is_empty() { return }
  <div class="showcase">
    for i, testimonial in quotes key i { <TestimonialCard testimonial={testimonial}/> }
  </div>
  <p class="about"><a href="/" target="_blank">"How these quotes are made"</a></p>
}
