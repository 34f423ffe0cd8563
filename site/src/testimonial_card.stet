// A public quote, as it's drawn on the public page and in a showcase.
import icons { Icon }
import locale
import ../../src/access { Testimonial }
import ./quotes { QuoteText, WrittenIn }

pub view TestimonialCard(testimonial: Testimonial) {
  <figure class="card version">
    <QuoteText quote={testimonial.quote}/>
    <WrittenIn quote={testimonial.quote}/>
    if locale.local_date(testimonial.approved_at) is some(day) {
      <small class="seal muted">
        <Icon name={icons.badge_check} class="success"/>
        "Approved by its author on {locale.date(day)}"
      </small>
    }
  </figure>
}
