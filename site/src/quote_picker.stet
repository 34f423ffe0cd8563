// Where staff search the public quotes, and add some to a showcase.
import calls
import extra/data_table { DataTable, Query }
import widgets/dialog
import ../../share/picking { max_picks }
import ../../src/offers { Offer }
import ../../src/showcase { Pick }
import ./quotes { QuoteText, quote_label }

pub view QuotePicker(picked: List<Pick>, on.pick: Pick, on.close) {
  var query = Query { page_size: 10 }
  live latest = Server.offers.search(@query)
  live found = calls.keep_previous(@latest)

  live columns = [
    data_table.column("quote", "Quote", sortable: false),
    data_table.actions_column("Add", width: 88),
  ]
  live table = data_table.table(
    @found.value?.rows,
    offer => "{offer.pick.review_id}/{offer.pick.revision}",
    @columns,
    @query,
    server_total: @found.value?.total else 0,
    is_loading: @found.is_stale,
    on.query: @query = value,
  )

  <dialog.Dialog class="picker" aria-label="Add quotes" on.close={on.close()}>
    <div class="stack">
      <div class="row">
        <hgroup>
          <h2>"Add quotes"</h2>
          <p role="status">"The showcase has {picked.size} of {max_picks}."</p>
        </hgroup>
        <button class="primary end" on.click={on.close()}>"Done"</button>
      </div>
      <data_table.Search table={@table} label="Search by words or signature" autofocus/>
      <data_table.Table
        table={@table}
        label="Public quotes"
        empty="No quote is public yet."
        cards={false}
      >
        view cell(offer, field) {
          if field == "quote" {
            <figure class="version"><QuoteText quote={offer.quote}/></figure>
          } else {
            // It stays a button once it's added, so that the focus keeps its place.
            verb = if picked.has(offer.pick) { "Added" } else { "Add" }
            <button
              class="small"
              aria-label="{verb} {quote_label(offer.quote)}"
              aria-disabled={picked.has(offer.pick)}
              on.click={on.pick(offer.pick)}
            >
              {verb}
            </button>
          }
        }
      </data_table.Table>
      <data_table.Footer table={@table}/>
    </div>
  </dialog.Dialog>
}
