// Which store each manager runs. A store may have several managers, or none.
import calls { Edit }
import server/backend { Staff, Tx }
import ./access
import ./account
import ./roles
import ./state { State }

pub data Manager { key id: Text, name: Text, store: Int }

// Only those who have a store.
export query list(staff: Staff, db: State) -> List<Manager> { all(db, staff) }

pub fn all(db: State, staff: Staff) -> List<Manager> {
  access.assignments(db, staff)
    .map((id, store) => { Manager { id, name: account.name_of(db, id), store } })
}

export mutation set_store(
  staff: Staff,
  edit db: State,
  edit tx: Tx,
  id: Text,
  change: Edit<Int?>,
) -> Int? {
  number = change.over(db.assignments.get(id))
  assign(edit db, staff, tx, id, number)
  number
}

pub fn assign(edit db: State, staff: Staff, tx: Tx, id: Str, number: Int?) {
  store = access.store(db, staff, number else return db.assignments.remove(id))
  member = tx.members.get(id) else fail calls.not_found("That person has been removed.")
  if roles.is_head_office(member.role) { fail calls.invalid("Only a manager can have a store.") }
  if member.disabled {
    fail calls.invalid("Enable their account before you give them a store.")
  }

  db.assignments.put(id, store.number)
}
