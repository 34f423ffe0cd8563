// How a showcase will look on the firm's own site, and the snippet that puts it there.
import browser
import icons { Icon }
import extra/code_view
import ../../src/access { Testimonial }
import ./embed_screen { ShowcaseQuotes }

// A frame is only see-through if it has the same color scheme as what's in it.
const frame_style = "width: 100%; height: 480px; border: 0; color-scheme: light"

pub view Snippet(id: Text) {
  var origin = ""
  live snippet =
    "<iframe src=\"{@origin}/embed/{id}\" title=\"Testimonials\" style=\"{frame_style}\"></iframe>"

  task find_origin { @origin = window.location.origin }

  <section class="stack">
    <hgroup>
      <h2>"Put it on your site"</h2>
      <p>"Paste this into any web page. It keeps itself up to date, so you only do that once."</p>
    </hgroup>
    <code_view.Code text={@snippet} language="html" title="Snippet" line_numbers={false} wrap/>
  </section>
}

pub view Preview(id: Text, quotes: List<Testimonial>) {
  <section class="stack">
    <div class="row">
      <h2>"Preview"</h2>
      <a class="button ghost end" href="/embed/{id}" target="_blank">
        <Icon name={icons.external_link}/>"Open its address"
      </a>
    </div>
    if quotes.is_empty() {
      <p class="empty">"Visitors see nothing here."</p>
    } else {
      <div class="frame light" role="group" aria-label="Preview" tabindex="0">
        <ShowcaseQuotes quotes={quotes}/>
      </div>
    }
  </section>
}
