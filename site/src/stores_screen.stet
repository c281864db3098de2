// Every store in the chain.
import fields
import extra/data_table { DataTable }
import ../../src/stores
import ./layout { Shell }

data StoreRow { number: Int, name: Text }
StoreRow is fields.Fields

view StoresScreen() at "/stores" in Shell {
  live all_stores = await Server.stores.list()
  live rows = @all_stores.map(store => StoreRow { number: store.number, name: store.name })
  live columns = [data_table.column("name", "Store"), data_table.column("number", "Number")]
  live table = data_table.table(@rows, row => "{row.number}", @columns)

  <title>"Stores"</title>
  <h1>"Stores"</h1>
  <DataTable table={@table} label="Stores" empty="There are no stores yet."/>
}

view Home() at "/" in Shell { <h1>"Memos"</h1> }
