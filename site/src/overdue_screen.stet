// Where head office sees everyone who is overdue, on any memo.
import locale
import extra/data_table { Query }
import ../../share/chain { Detail, Store }
import ../../src/details
import ../../src/overdue
import ../../src/stores
import ./detail_options { options_for }
import ./layout { Shell }

view OverdueScreen(
  edit detail: Text = "",
  edit only: Text = "",
  edit page: Int = 1,
  edit page_size: Int = 50,
) at "/overdue" in Shell {
  live query = Query { page: @page, page_size: @page_size }
  live found =
    await Server.overdue.rows(@detail, @only, Query { page: @page, page_size: @page_size })
  live all_stores = await Server.stores.list()
  live kept = await Server.details.list()
  live columns = [
    data_table.column("store_number", "No.", sortable: false),
    data_table.column("store", "Store", sortable: false),
    data_table.column("manager", "Manager", sortable: false),
    data_table.column("title", "Memo", sortable: false, cell_class: "wrap"),
    data_table.column("deadline", "Deadline", sortable: false),
  ]
  live table = data_table.table(
    @found.rows,
    row => "{row.memo_id} {row.manager_id}",
    @columns,
    @query,
    server_total: @found.total,
    is_loading: @found.query != @query,
    on.query: (@page, @page_size) = (value.page, value.page_size),
  )

  <title>"Overdue"</title>
  <header>
    <hgroup>
      <h1>"Overdue"</h1>
      <p>"Managers who have run out of time to acknowledge a memo, earliest deadline first."</p>
    </hgroup>
  </header>
  <Narrowing
    detail={edit @detail}
    chosen={edit @only}
    stores={@all_stores}
    details={@kept}
    on.narrow={@page = 1}
  />
  <data_table.Table
    table={@table}
    label="Overdue managers"
    empty={if @only.is_empty() { "Nobody is overdue." } else { "Nobody is overdue there." }}
  >
    view cell(row, field) {
      match field {
        "store_number" => "{row.store_number}"
        "title" => <a href="/memos/{row.memo_id}/acknowledgments">{row.title}</a>
        "deadline" => "{locale.date_time(row.deadline)}"
        else => "{@table.cell_text(row, field)}"
      }
    }
  </data_table.Table>
  <data_table.Footer table={@table}/>
}

// The address may name a detail or a value that has since gone.
view Narrowing(
  edit detail: Text,
  edit chosen: Text,
  stores: [Store],
  details: [Detail],
  on.narrow,
) {
  live offered = options_for(@detail, stores, details)

  <div class="narrowing row">
    <select
      aria-label="Narrow by"
      value={edit @detail}
      on.change={
        @chosen = ""
        on.narrow()
      }
    >
      <option value="">"All stores"</option>
      for it in details { <option value={it.name}>{it.name}</option> }
      if not @detail.is_empty() and not details.any(it => it.name == @detail) {
        <option value={@detail}>"{@detail} (removed)"</option>
      }
    </select>
    if not @detail.is_empty() {
      <select aria-label="Value" value={edit @chosen} on.change={on.narrow()}>
        <option value="">"Any"</option>
        for it in @offered key it.value { <option value={it.value}>{it.label}</option> }
        if not @chosen.is_empty() and not @offered.any(it => it.value == @chosen) {
          <option value={@chosen}>"{@chosen} (no store)"</option>
        }
      </select>
    }
  </div>
}
