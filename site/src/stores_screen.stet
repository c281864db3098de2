// Every store in the chain, with a column for each detail.
import fields
import icons { Icon }
import extra/data_table { Column, DataTable }
import ../../share/chain { Detail, Fact, Store }
import ../../src/details
import ../../src/managers { Manager }
import ../../src/stores
import ./layout { Shell }

// The details aren't known until the page runs, so `values` joins them all for the search.
data StoreRow { number: Int, name: Text, managers: Text, values: Text, facts: List<Fact> }
StoreRow is fields.Fields

fn row_for(store: Store, everyone: [Manager]) -> StoreRow {
  values = store.facts.map(fact => Text(fact.value)).join(" ")
  names = everyone.filter(it => it.store == store.number).map(it => copy it.name).join(", ")
  StoreRow { number: store.number, name: store.name, managers: names, values, facts: store.facts }
}

fn columns_for(kept: [Detail]) -> List<Column> {
  var columns: List<Column> = [
    data_table.column("name", "Store", also_shows: ["values"]),
    data_table.column("number", "No."),
    data_table.column("managers", "Manager", cell_class: "managers"),
  ]

  for detail in kept {
    columns.push(data_table.column(field_for(detail.name), detail.name, has_data: false))
  }

  columns
}

fn field_for(detail: Str) -> Text { "detail {detail}" }

view StoresScreen() at "/stores" in Shell {
  live all_stores = await Server.stores.list()
  live kept = await Server.details.list()
  live everyone = await Server.managers.list()
  live rows = @all_stores.map(store => row_for(store, @everyone))
  live columns = columns_for(@kept)
  live table = data_table.table(@rows, row => "{row.number}", @columns, default_sort: "number")

  <title>"Stores"</title>
  <header>
    <hgroup>
      <h1>"Stores"</h1>
      <p>"Their details fill each memo's blanks, and decide who gets which passage."</p>
    </hgroup>
    <a class="button" href="/stores/details"><Icon name={icons.list_checks}/>"Choose details"</a>
    <a class="button" href="/stores/import"><Icon name={icons.sheet}/>"Import"</a>
    <a class="button primary" href="/stores/new"><Icon name={icons.plus}/>"Add a store"</a>
  </header>
  <DataTable table={@table} label="Stores" empty="There are no stores yet.">
    view cell(row, field) {
      match row.facts.first_where(fact => field_for(fact.detail) == field) {
        some(fact) if fact.value.is_empty() => <span class="badge warning">"Not set"</span>
        some(fact) => "{fact.value}"
        none if field == "number" => "{row.number}"
        none if field == "managers" and row.managers.is_empty() => <span class="muted">"None"</span>
        none if field == "managers" => "{row.managers}"
        none => <a class="row-link" href="/stores/{row.number}">{row.name}</a>
      }
    }
  </DataTable>
}
