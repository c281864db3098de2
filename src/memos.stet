// Writing memos. Every author works on the same drafts.
import calls { Edit, Seen }
import server/backend { Staff, Tx }
import server/private_rows { Private }
import ../share/memo { Memo, Passage }
import ./access
import ./account
import ./state { SavedDraft, State, head_office }

// Who did something, and when.
pub data Signature { name: Text, at: Moment }

pub data OpenMemo { key id: Text, draft: Memo, edited: Signature }

// A draft as an author saw it when they made a decision about it.
pub data SeenDraft { id: Text, draft: Memo }

export query one(staff: Staff, db: State, id: Text) -> OpenMemo { describe(db, staff, id) }

pub fn describe(db: State, staff: Staff, id: Str) -> OpenMemo {
  saved = access.draft(db, staff, id)
  edited = Signature { name: account.name_of(db, saved.editor_id), at: saved.edited_at }
  OpenMemo { id, draft: saved.memo, edited }
}

export mutation create(_staff: Staff, edit db: State, edit tx: Tx) -> Text {
  add_draft(edit db, edit tx, Memo { passages: [Passage { id: 1 }] })
}

export mutation duplicate(staff: Staff, edit db: State, edit tx: Tx, id: Text) -> Text {
  add_draft(edit db, edit tx, access.draft(db, staff, id).memo)
}

// allow(mass-assignment): an author writes the whole of a Memo.
export mutation save(
  staff: Staff,
  edit db: State,
  edit tx: Tx,
  id: Text,
  change: Edit<Memo>,
) -> Memo {
  saved = access.draft(db, staff, id).memo
  typed = change.over(saved)
  if typed != saved { put_draft(edit db, tx, id, typed) }
  typed
}

// allow(mass-assignment): `seen` is only compared.
export mutation delete(staff: Staff, edit db: State, seen: Seen<SeenDraft>) {
  _ = unchanged_draft(db, staff, seen)
  db.drafts.remove(seen.value.id)
}

// Refuses the call if someone has edited the draft since the author saw it.
pub fn unchanged_draft(db: State, staff: Staff, seen: Seen<SeenDraft>) -> Memo {
  id = seen.value.id
  draft = access.draft(db, staff, id).memo
  seen.check_unchanged(SeenDraft { id, draft })
  draft
}

pub fn add_draft(edit db: State, edit tx: Tx, draft: Memo) -> Text {
  id = tx.new_id()
  put_draft(edit db, tx, id, draft)
  id
}

fn put_draft(edit db: State, tx: Tx, id: Str, draft: Memo) {
  saved = SavedDraft { memo: draft, editor_id: tx.user_id, edited_at: tx.now }
  db.drafts.put(id, Private(head_office, saved))
}
