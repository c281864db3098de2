// Sending each store its own wording. A store gets a new letter only when its words change, whether
// the memo was edited or the store's details were.
import calls
import server/backend { Staff, Tx }
import server/private_rows { Private }
import ../share/chain { Store }
import ../share/memo { Memo }
import ../share/standing { standing_of }
import ../share/wording { unfilled_blanks, wording_for }
import ./access
import ./reminders
import ./state { Letter, State, store_as_owner }

pub fn send(edit db: State, staff: Staff, edit tx: Tx, memo_id: Str, memo: Memo, store: Store) {
  wording = wording_for(memo, store)
  if not wording.is_filled() {
    blank = copy unfilled_blanks(memo, store)[0]
    fail calls.invalid(
      "“{memo.title}” is published, and {store.name} would have nothing to fill its {blank}."
    )
  }

  previous = access.current_wording(db, staff, memo_id, store.number)
  if wording == previous { return }

  edition = db.latest_edition(memo_id, store.number) + 1
  letter = Private(store_as_owner(store.number), Letter { wording, sent_at: tx.now })
  db.letters.insert((memo_id, store.number, edition), letter)

  // Anyone who already had something to acknowledge isn't emailed again.
  for id in access.manager_ids(db, staff, store.number) {
    last = access.latest_acknowledgment(db, staff, memo_id, id)?.wording
    if standing_of(wording, last).is_due() and not standing_of(previous, last).is_due() {
      reminders.add(edit tx, id, memo_id)
    }
  }
}

// Saves a store, and brings its version of each published memo into line with it.
pub fn save_store(edit db: State, staff: Staff, edit tx: Tx, store: Store) {
  db.stores.put(store.number, store)
  for memo_id, memo in access.memos_in_force(db, staff) {
    send(edit db, staff, edit tx, memo_id, memo, store)
  }
}
