import test_tabs
import server/scenarios { anonymous }
import ./main { play }
import ./people { invited }

with scenarios

test "a new chain has no stores" with test_tabs {
  play(() => {
    tab = invited("ann", :author).0.open_tab("/stores")
    expect tab.is_visible("There are no stores yet.")
  })
}

test "only head office sees the stores" {
  play(() => {
    expect invited("mo").0.send(Server.stores.list()) fails e and e.kind is :forbidden
    expect anonymous().send(Server.stores.list()) fails e and e.kind is :signed_out
  })
}
