// Where staff fill one showcase, and put its quotes in order.
import calls { Seen }
import icons { Icon }
import extra/sortable { Sortable }
import ../../share/picking { max_picks }
import ../../src/picks { PublicQuote }
import ../../src/showcase { Pick }
import ../../src/showcases { ShownShowcase }
import ./embedding { Preview, Snippet }
import ./quote_picker { QuotePicker }
import ./quotes { QuoteText, quote_label }
import ./shell { Shell }
import ./showcases_screen { LostQuoteMark }

view ShowcaseScreen(id: Text) at "/showcases/{id}" in Shell {
  live opened = await Server.picks.open(id)
  live showcase = @opened.showcase
  var is_picking = false

  // Each waits for the last, so that it isn't refused for having missed it.
  action add(pick: Pick) {
    queue if running

    if @showcase.picks.has(pick) { return }

    // allow(unchecked-edit): The showcase is meant to change as they watch.
    await Server.picks.add(Seen.of(@showcase), pick)
  }

  <title>"{@showcase.name}: a showcase"</title>
  <main class="flow">
    <header>
      <hgroup>
        <h1 dir="auto">{@showcase.name}</h1>
        <p>"{@showcase.picks.size} of {max_picks} quotes"</p>
      </hgroup>
      <button class="primary" on.click={@is_picking = true}>
        <Icon name={icons.plus}/>"Add quotes"
      </button>
    </header>
    <LostQuoteMark showcase={@showcase}/>
    <PickList saved={@showcase} quotes={@opened.quotes}/>
    <Preview id={id} quotes={@opened.quotes.map(it => it.testimonial)}/>
    <Snippet id={id}/>
    if @is_picking {
      <QuotePicker picked={@showcase.picks} on.pick={add(value)} on.close={@is_picking = false}/>
    }
  </main>
}

view PickList(saved: ShownShowcase, quotes: List<PublicQuote>) {
  // A move shows at once, and the next one goes on from there.
  live showcase = match Server.picks.arrange.pending.last() {
    some(call) if call.args.seen.value.id == saved.id =>
      as_arranged(call.args.seen.value, call.args.wanted)
    else => saved
  }

  live rows = @showcase.picks.filter_map(pick => quotes.first_where(it => it.pick == pick))

  fn arrange(wanted: List<Pick>) {
    // allow(unchecked-edit): The order is meant to change as they watch.
    await Server.picks.arrange(Seen.of(@showcase), wanted)
  }

  action move(drop: sortable.Move<Pick>) {
    overlap if running

    var wanted = copy @showcase.picks
    drop.apply(edit wanted, pick => pick)
    if wanted != @showcase.picks { await arrange(wanted) }
  }

  <div class="stack" tabindex="-1">
    if @rows.is_empty() {
      <p class="empty">"This showcase has no quotes yet, so it shows nothing."</p>
    } else {
      <p class="muted">
        "To move a quote, drag it, or press its handle and then tap its new place or use the arrow keys."
      </p>
    }
    <Sortable
      class="picks"
      items={@rows}
      id={row => row.pick}
      name={row => quote_label(row.testimonial.quote)}
      label="Quotes in this showcase"
      on.move={move(value)}
    >
      view row(picked) {
        <figure class="version"><QuoteText quote={picked.testimonial.quote}/></figure>
        <button
          class="ghost icon"
          aria-label="Remove {quote_label(picked.testimonial.quote)}"
          data-tip="Remove from this showcase"
          on.click={await arrange(@showcase.picks.filter(pick => pick != picked.pick))}
        >
          <Icon name={icons.x}/>
        </button>
      }
    </Sortable>
  </div>
}

// How the server will show it, once it has saved this order.
fn as_arranged(seen: ShownShowcase, picks: List<Pick>) -> ShownShowcase {
  ShownShowcase { ..seen, revision: seen.revision + 1, picks, has_lost_quote: false }
}
