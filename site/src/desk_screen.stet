// The staff's list of every review.
import extra/data_table { DataTable, Query }
import widgets/relative_time { RelativeTime }
import widgets/tabs
import ../../src/desk { DeskRow }
import ../../src/review { Stage }
import ./shell { Shell }
import ./stages { StageBadge, stage_label }

// The first tab has every review.
const stage_tabs: List<Stage?> = [none, :uncut, :waiting, :public, :refused, :withdrawn]

view DeskScreen(
  edit stage: Stage? = none,
  edit search: Text = "",
  edit sort: Text = "",
  edit page: Int = 1,
  edit page_size: Int = 25,
) at "/desk" in Shell {
  live found = await Server.desk.list(@stage, Query {
    search: @search,
    sort: @sort,
    page: @page,
    page_size: @page_size,
  })

  live query = Query { search: @search, sort: @sort, page: @page, page_size: @page_size }

  <title>"Reviews"</title>
  <main class="flow">
    <hgroup>
      <h1>"Reviews"</h1>
      <p>"These are private. Open one to cut an excerpt for its author to approve."</p>
    </hgroup>
    <tabs.Tabs
      id="stages"
      aria-label="Stages"
      items={stage_tabs}
      selected={@stage}
      on.select={(@stage, @page) = (value, 1)}
    >
      view label(tab) {
        if tab is some(only) {
          "{stage_label(only, :firm)} ({@found.counts[Int(only)]})"
        } else {
          "All ({@found.counts.sum()})"
        }
      }
    </tabs.Tabs>
    <tabs.Panel id="stages">
      <ReviewTable
        found={@found.page}
        query={@query}
        on.query={
          (@search, @sort, @page, @page_size) =
            (value.search, value.sort, value.page, value.page_size)
        }
      />
    </tabs.Panel>
  </main>
}

view ReviewTable(found: data_table.ServerPage<DeskRow>, query: Query, on.query: Query) {
  live columns = [
    data_table.column("customer", "Customer", width: 180),
    data_table.column("text", "Review", sortable: false),
    data_table.column("stage", "Stage", width: 170),
    data_table.column("changed_at", "Last change", width: 150),
  ]
  live table = data_table.table(
    found.rows,
    row => row.id,
    @columns,
    query,
    default_sort: "-changed_at",
    server_total: found.total,
    is_loading: found.query != query,
    on.query: on.query(value),
  )

  <DataTable table={@table} label="Reviews" empty="There are no reviews here yet.">
    view cell(row, field) {
      match field {
        "customer" => <a class="row-link" href="/desk/{row.id}">{row.customer}</a>
        "text" => <span class="clamped snippet" dir="auto">{row.text}</span>
        "stage" => <StageCell row={row}/>
        else => <RelativeTime class="muted" at={row.changed_at} is_past={true}/>
      }
    }
  </DataTable>
}

view StageCell(row: DeskRow) {
  <span class="row badges">
    <StageBadge stage={row.stage} reader={:firm}/>
    if row.dont_ask_again { <span class="badge">"Don't ask again"</span> }
  </span>
}
