// Writing memos. Every author works on the same drafts.
import calls { Edit, Seen }
import server/backend { Staff, Tx }
import server/private_rows { Private }
import ../share/memo { Memo, Passage }
import ../share/stage { Stage }
import ./access
import ./account
import ./state { SavedDraft, State, head_office }

// Who did something, and when.
pub data Signature { name: Text, at: Moment }

pub data Published { memo: Memo, by: Signature }

pub data OpenMemo {
  key id: Text,
  stage: Stage,
  draft: Memo,
  edited: Signature,
  published: Published?,
}

// A draft as an author saw it when they made a decision about it.
pub data SeenDraft { id: Text, draft: Memo }

export query one(staff: Staff, db: State, id: Text) -> OpenMemo { describe(db, staff, id) }

pub fn describe(db: State, staff: Staff, id: Str) -> OpenMemo {
  saved = access.draft(db, staff, id)
  edited = signature(db, saved.editor_id, saved.edited_at)
  publication = db.publications.get(id)
    else return OpenMemo { id, stage: :draft, draft: saved.memo, edited, published: none }

  published = Published {
    memo: access.as_head_office(staff, publication.memo),
    by: signature(db, publication.publisher_id, publication.published_at),
  }

  stage = stage_of(publication.is_archived, is_edited: published.memo != saved.memo)
  OpenMemo { id, stage, draft: saved.memo, edited, published }
}

table stage_of(is_archived: Bool, is_edited: Bool) -> Stage {
  true  | _     => :archived
  false | true  => :edited
  false | false => :published
}

fn signature(db: State, user_id: Str, at: Moment) -> Signature {
  Signature { name: account.name_of(db, user_id), at }
}

export mutation create(_staff: Staff, edit db: State, edit tx: Tx) -> Text {
  add_draft(edit db, edit tx, Memo { passages: [Passage { id: 1 }] })
}

export mutation duplicate(staff: Staff, edit db: State, edit tx: Tx, id: Text) -> Text {
  add_draft(edit db, edit tx, access.draft(db, staff, id).memo)
}

// allow(mass-assignment): an author writes the whole of a Memo.
export mutation save(
  staff: Staff,
  edit db: State,
  edit tx: Tx,
  id: Text,
  change: Edit<Memo>,
) -> Memo {
  saved = access.draft(db, staff, id).memo
  typed = change.over(saved)
  if typed != saved { put_draft(edit db, tx, id, typed) }
  typed
}

// allow(mass-assignment): `seen` is only compared.
export mutation delete(staff: Staff, edit db: State, seen: Seen<SeenDraft>) {
  _ = unchanged_draft(db, staff, seen)
  if db.publications.has(seen.value.id) {
    fail calls.invalid("This memo has been published, so it stays on record.")
  }

  db.drafts.remove(seen.value.id)
}

// Puts the draft back to what was last published.
// allow(mass-assignment): `seen` is only compared.
export mutation discard_changes(staff: Staff, edit db: State, edit tx: Tx, seen: Seen<SeenDraft>) {
  _ = unchanged_draft(db, staff, seen)
  publication = access.publication(db, staff, seen.value.id)
  put_draft(edit db, tx, seen.value.id, access.as_head_office(staff, publication.memo))
}

// Refuses the call if someone has edited the draft since the author saw it.
pub fn unchanged_draft(db: State, staff: Staff, seen: Seen<SeenDraft>) -> Memo {
  id = seen.value.id
  draft = access.draft(db, staff, id).memo
  seen.check_unchanged(SeenDraft { id, draft })
  draft
}

pub fn add_draft(edit db: State, edit tx: Tx, draft: Memo) -> Text {
  id = tx.new_id()
  put_draft(edit db, tx, id, draft)
  id
}

fn put_draft(edit db: State, tx: Tx, id: Str, draft: Memo) {
  saved = SavedDraft { memo: draft, editor_id: tx.user_id, edited_at: tx.now }
  db.drafts.put(id, Private(head_office, saved))
}
