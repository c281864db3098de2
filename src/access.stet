// Who may see and do what. Queries and mutations get their rows from these functions, and don't
// test the user themselves. Only the server can make a `Staff`, and only for someone at head
// office.
import server/backend { Staff }
import ../share/chain { Store }
import ./state { State }

// In the order of their numbers.
pub fn stores(db: State, _staff: Staff) -> List<Store> { db.stores.all().values() }
