// Which details head office keeps about its stores.
import calls { Edit, Seen }
import server/backend { Staff, Tx }
import ../share/chain { Detail, DetailKind, Name, is_same_name, tidy }
import ./access
import ./letters
import ./state { State }

const max_details = 40
const max_choices = 100

export query list(staff: Staff, db: State) -> List<Detail> { access.details(db, staff) }

export mutation add(
  staff: Staff,
  edit db: State,
  name: Name,
  kind: DetailKind,
  choices: List<Name> = [],
) {
  kept = access.details(db, staff)
  if kept.size >= max_details {
    fail calls.invalid("You can keep up to {max_details} details.")
  }

  new_name = tidy_name(name)
  if chain.detail_names(kept).any(other => is_same_name(other, new_name)) {
    fail calls.invalid("Stores already have a detail called {new_name}.", field: "name")
  }

  allowed: List<Name> = match kind {
    :choice => checked_choices(choices)
    :yes_no => ["Yes", "No"]
    :text => []
  }

  db.details.insert(new_name, Detail { name: new_name, kind, choices: allowed })
}

export mutation set_choices(
  staff: Staff,
  edit db: State,
  name: Text,
  change: Edit<List<Name>>,
) -> List<Name> {
  detail = access.detail(db, staff, name)
  if detail.kind is not :choice { fail calls.invalid("{name} doesn't have a list of choices.") }

  choices = checked_choices(change.over(detail.choices))
  for store in access.stores(db, staff) {
    if store.value(name) is some(value) and not choices.any(choice => choice == value) {
      fail calls.invalid("{store.label()} still has “{value}”. Change that store first.")
    }
  }

  db.details.put(name, Detail { ..detail, choices })
  choices
}

// allow(mass-assignment): `seen` is only compared.
export mutation remove(staff: Staff, edit db: State, edit tx: Tx, seen: Seen<Detail>) {
  detail = access.detail(db, staff, seen.value.name)
  seen.check_unchanged(detail)
  for _, memo in access.memos_in_force(db, staff) {
    if memo.uses_detail(detail.name) {
      fail calls.invalid(
        "“{memo.title}” is published and uses {detail.name}, so that can't be removed."
      )
    }
  }

  db.details.remove(detail.name)

  // These have only the details that are left, so saving them erases the removed one's values.
  letters.save_stores(edit db, staff, edit tx, access.stores(db, staff))
}

fn checked_choices(typed: [Name]) -> List<Name> {
  if not (1 <= typed.size <= max_choices) {
    fail calls.invalid("Enter from 1 to {max_choices} choices.", field: "choices")
  }

  var choices = List<Name>()
  for choice in typed.map(tidy_name) {
    if choices.any(other => is_same_name(other, choice)) {
      fail calls.invalid("“{choice}” is listed twice.", field: "choices")
    }

    choices.push(choice)
  }

  choices
}

pub fn tidy_name(name: Name) -> Name {
  Name.of(tidy(name)) else panic("tidying only removes spaces")
}
