// Head office's list of stores.
import calls { Edit, Seen }
import server/backend { Staff, Tx }
import ../share/chain { Detail, Fact, Store, Value, as_read, tidy }
import ./access
import ./details { tidy_name }
import ./letters
import ./state { State }

export query list(staff: Staff, db: State) -> List<Store> { access.stores(db, staff) }

export query one(staff: Staff, db: State, number: Int) -> Store { access.store(db, staff, number) }

// A store that's added under one of these takes up the removed store's memos.
export query former_numbers(staff: Staff, db: State) -> Set<Int> {
  access.former_numbers(db, staff)
}

// A form that has shown no warning of the number says `seems_unused`, since it may be out of date.
// allow(mass-assignment): head office sets the whole of a store.
export mutation add(
  staff: Staff,
  edit db: State,
  edit tx: Tx,
  typed: Store,
  seems_unused: Bool = false,
) {
  if db.stores.get(typed.number) is some(other) {
    fail calls.invalid("{other.name} already has the number {other.number}.", field: "number")
  }

  if seems_unused and access.former_numbers(db, staff).has(typed.number) {
    fail calls.invalid("{chain.reuse_warning([Int(typed.number)])} To go ahead, add it again.")
  }

  store = checked(typed, access.details(db, staff))
  letters.save_stores(edit db, staff, edit tx, [copy store])
}

// allow(mass-assignment): head office sets all of a store but its number, which is replaced here.
export mutation update(
  staff: Staff,
  edit db: State,
  edit tx: Tx,
  number: Int,
  change: Edit<Store>,
) -> Store {
  saved = access.store(db, staff, number)
  typed = Store { ..change.over(saved), number: saved.number }
  store = checked(typed, access.details(db, staff))
  letters.save_stores(edit db, staff, edit tx, [copy store])
  store
}

// allow(mass-assignment): `seen` is only compared.
export mutation remove(staff: Staff, edit db: State, seen: Seen<Store>) {
  store = access.store(db, staff, seen.value.number)
  seen.check_unchanged(store)
  db.stores.remove(store.number)
  for id in access.manager_ids(db, staff, store.number) { db.assignments.remove(id) }
}

// Returns the store as it's saved, with one tidy value for each detail.
pub fn checked(typed: Store, kept: [Detail]) -> Store {
  var store = Store { ..typed.with_details(kept), name: tidy_name(typed.name) }
  for at, detail in kept {
    store.facts[at] = checked_fact(detail, store.facts[at].value)
  }

  store
}

fn checked_fact(detail: Detail, typed: Value) -> Fact {
  value = Value.of(tidy(typed)) else panic("tidying only removes spaces")
  if as_read(value).is_empty() { return Fact { detail: detail.name, value: "" } }
  if detail.kind is :text { return Fact { detail: detail.name, value } }

  choice = detail.choices.first_where(it => chain.is_same_name(it, value))
    else fail calls.invalid("“{value}” isn't one of the choices for {detail.name}.")
  Fact { detail: detail.name, value: Value(choice) }
}
