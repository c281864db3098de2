// Sending each store its own wording. A store gets a new letter only when its words change, whether
// the memo was edited or the store's details were.
import calls
import server/backend { Staff, Tx }
import server/private_rows { Private }
import ../share/chain { Store }
import ../share/memo { Memo }
import ../share/wording { unfilled_blanks, wording_for }
import ./access
import ./state { Letter, State, store_as_owner }

pub fn send(edit db: State, staff: Staff, edit tx: Tx, memo_id: Str, memo: Memo, store: Store) {
  wording = wording_for(memo, store)
  if not wording.is_filled() {
    blank = copy unfilled_blanks(memo, store)[0]
    fail calls.invalid(
      "“{memo.title}” is published, and {store.name} would have nothing to fill its {blank}."
    )
  }

  if wording == access.current_wording(db, staff, memo_id, store.number) { return }

  edition = db.latest_edition(memo_id, store.number) + 1
  letter = Private(store_as_owner(store.number), Letter { wording, sent_at: tx.now })
  db.letters.insert((memo_id, store.number, edition), letter)
}

// Saves a store, and brings its version of each published memo into line with it.
pub fn save_store(edit db: State, staff: Staff, edit tx: Tx, store: Store) {
  db.stores.put(store.number, store)
  for memo_id, memo in access.memos_in_force(db, staff) {
    send(edit db, staff, edit tx, memo_id, memo, store)
  }
}
