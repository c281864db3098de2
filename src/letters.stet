// Sending each store its own wording. A store gets a new letter only when its words change, whether
// the memo was edited or the store's details were.
import calls
import server/backend { Staff, Tx }
import server/private_rows { Private }
import ../share/chain { Store }
import ../share/memo { Memo }
import ../share/standing { standing_of }
import ../share/wording { Wording, unfilled_blanks, wording_for }
import ./access
import ./numbering
import ./reminders
import ./state { Letter, State, store_as_owner }

// One change can save 64 MiB. Stopping short of that lets the author be told why.
const max_bytes_at_once = 60_000_000

// Saves stores, and brings their versions of the published memos into line with them.
pub fn save_stores(edit db: State, staff: Staff, edit tx: Tx, stores: [Store]) {
  for at, store in stores {
    invariant every saved in stores[..at] { db.stores.row(saved.number) is not none }

    db.stores.put(store.number, store)
  }

  save_letters(edit db, staff, edit tx, access.memos_in_force(db, staff), stores)
}

// Saves a letter wherever a store's wording of one of `memos` has changed, and queues the emails
// about it. `memos` is by id.
pub fn save_letters(
  edit db: State,
  staff: Staff,
  edit tx: Tx,
  memos: Map<Text, Memo>,
  stores: [Store],
) {
  claim db.only_adds_letters_to(old db)

  var bytes = 0
  for memo_id, memo in memos {
    invariant db.only_adds_letters_to(old db)

    for store in stores {
      invariant db.only_adds_letters_to(old db)

      wording = filled_wording(memo, store)
      previous = access.current_wording(db, staff, memo_id, store.number)
      if wording == previous { continue }

      bytes += saved_size(wording)
      if bytes > max_bytes_at_once {
        fail calls.invalid(
          "That's too much text to send at once. Split the memo in two, or change fewer stores."
        )
      }

      add_letter(edit db, tx.now, memo_id, store.number, wording)
      tell_managers(db, staff, edit tx, memo_id, store.number, previous)
    }
  }
}

fn filled_wording(memo: Memo, store: Store) -> Wording {
  wording = wording_for(memo, store)
  if wording.is_filled() { return wording }

  blank = copy unfilled_blanks(memo, store)[0]
  fail calls.invalid(
    "“{memo.title}” is published, and {store.name} would have nothing to fill its {blank}."
  )
}

// This errs on the high side, to allow for the row's key and its other fields.
fn saved_size(wording: Wording) -> Int {
  500 + wording.title.size + wording.lines.sum(line => line.text.size + 8)
}

fn add_letter(edit db: State, now: Moment, memo_id: Str, store: Int, wording: Wording) {
  letter = Private(store_as_owner(store), Letter { wording, sent_at: now })
  numbering.add(edit db.letters, memo_id, store, letter)
}

// Anyone who already had something to acknowledge isn't emailed again.
fn tell_managers(
  db: State,
  staff: Staff,
  edit tx: Tx,
  memo_id: Str,
  store: Int,
  previous: Wording,
) {
  current = access.current_wording(db, staff, memo_id, store)
  for id in access.manager_ids(db, staff, store) {
    last = access.latest_acknowledgment(db, staff, memo_id, id)?.wording
    if standing_of(current, last).has_new_words()
        and not standing_of(previous, last).has_new_words() {
      reminders.add(edit tx, id, memo_id)
    }
  }
}
