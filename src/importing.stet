// Adding and updating many stores at once.
import calls { Seen }
import server/backend { Staff, Tx }
import ../share/wording { no_wording, wording_for }
import ./access
import ./letters
import ./spreadsheet { StoreChange }
import ./state { State }

// `memos` has the titles of the published memos whose wording would change for any of the stores.
// `reused` has the numbers that would take up a removed store's memos.
pub data ImportPlan { changes: List<StoreChange>, memos: List<Text>, reused: List<Int> = [] }

export query preview(staff: Staff, db: State, text: Text) -> ImportPlan { plan(db, staff, text) }

// Saves all of the stores, or else none of them.
// allow(mass-assignment): `seen` is only compared.
export mutation apply(
  staff: Staff,
  edit db: State,
  edit tx: Tx,
  text: Text,
  seen: Seen<ImportPlan>,
) {
  current = plan(db, staff, text)
  seen.check_unchanged(current, message: "The stores or memos have changed. Check the rows again.")
  letters.save_stores(edit db, staff, edit tx, current.changes.map(change => copy change.after))
}

fn plan(db: State, staff: Staff, text: Str) -> ImportPlan {
  changes = spreadsheet.read(text, access.stores(db, staff), access.details(db, staff))
  affected = access.memos_in_force(db, staff).values().filter(memo => changes.any(change => {
    (change.before.map(it => wording_for(memo, it)) else no_wording)
      != wording_for(memo, change.after)
  }))

  former = access.former_numbers(db, staff)
  reused = changes.map(change => Int(change.after.number)).filter(number => former.has(number))
  ImportPlan { changes, memos: affected.map(memo => Text(memo.title)), reused }
}
