// Sending a memo out, and archiving it.
import calls { Seen }
import server/backend { Staff, Tx }
import server/private_rows { Private }
import ../share/chain { Store }
import ../share/memo { Memo }
import ../share/proofreading
import ../share/wording { wording_for }
import ./access
import ./letters
import ./memos { SeenDraft }
import ./reminders
import ./state { Publication, State, head_office }

export query in_force(staff: Staff, db: State) -> List<Memo> {
  access.memos_in_force(db, staff).values()
}

// The stores whose wording would change if the draft were published now.
export query changed_stores(staff: Staff, db: State, id: Text) -> List<Store> {
  draft = access.draft(db, staff, id).memo
  access.stores(db, staff).filter(store => {
    wording_for(draft, store) != access.current_wording(db, staff, id, store.number)
  })
}

// A screen that has given no warning of a restart says `seems_to_keep_clocks`, since it may be out
// of date.
// allow(mass-assignment): `seen` is only compared.
export mutation publish(
  staff: Staff,
  edit db: State,
  edit tx: Tx,
  seen: Seen<SeenDraft>,
  seems_to_keep_clocks: Bool = false,
) {
  // What goes out is the draft that the author was looking at.
  claim if succeeds { db.memo_in_force(seen.value.id) == seen.value.draft }

  (id, memo) = (seen.value.id, memos.unchanged_draft(db, staff, seen))
  stores = access.stores(db, staff)
  if proofreading.obstacle(memo, stores, access.details(db, staff)) is some(obstacle) {
    fail calls.invalid("This memo can't go out yet. {obstacle.explanation()}")
  }

  earlier = db.publications.get(id)
  is_restart = earlier is some(it)
    and not it.is_archived
    and memo.restarts_clocks(access.as_head_office(staff, it.memo))
  if is_restart and seems_to_keep_clocks and memo.limit is some(limit) {
    fail calls.invalid("{limit.restart_warning()} To go ahead, publish it again.")
  }

  letters.save_letters(
    edit db,
    staff,
    edit tx,
    Map.of([copy memo], it => (copy id, copy it)),
    stores,
  )

  // Even if their words haven't changed, they've a new deadline or weren't being asked before.
  if is_restart or earlier?.is_archived == true { reminders.add_for_asked(db, staff, edit tx, id) }

  db.publications.put(id, Publication {
    memo: Private(head_office, memo),
    publisher_id: tx.user_id,
    published_at: tx.now,
  })
}

// Nobody is asked to acknowledge an archived memo, and it stops following the stores' details.
// Publishing it again brings it back. `published_at` tells which publication the author saw.
export mutation archive(staff: Staff, edit db: State, id: Text, published_at: Seen<Moment>) {
  publication = access.publication(db, staff, id)
  published_at.check_unchanged(publication.published_at)
  db.publications.put(id, Publication { ..publication, is_archived: true })
}
