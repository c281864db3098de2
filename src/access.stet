// Who may see and do what. Queries and mutations get their rows from these functions, and don't
// test the user themselves. Only the server can make a `Staff`, and only for someone at head
// office.
import calls
import server/backend { Staff }
import ../share/chain { Detail, Store }
import ./state { State }

// In the order of their numbers. Each has a fact for every detail, even one that was added since.
pub fn stores(db: State, staff: Staff) -> List<Store> {
  kept = details(db, staff)
  db.stores.all().map(row => row.value().with_details(kept))
}

pub fn store(db: State, staff: Staff, number: Int) -> Store {
  saved = db.stores.get(number) else fail calls.not_found("There's no store number {number}.")
  saved.with_details(details(db, staff))
}

// Those that are picked from a list come first.
pub fn details(db: State, _staff: Staff) -> List<Detail> {
  db.details.all().values().sorted_by(detail => Int(detail.kind))
}

pub fn detail(db: State, _staff: Staff, name: Str) -> Detail {
  db.details.get(name) else fail calls.not_found("That detail has been removed.")
}
