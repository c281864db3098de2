// Head office's list of stores.
import server/backend { Staff }
import ../share/chain { Store }
import ./access
import ./state { State }

export query list(staff: Staff, db: State) -> List<Store> { access.stores(db, staff) }
