// What a manager reads and acknowledges.
import calls
import server/backend { Now, Tx, User }
import server/private_rows { Private }
import ../share/standing { Standing, standing_of }
import ../share/wording { Wording, no_wording }
import ./access
import ./numbering
import ./state { Acknowledgment, State }

// Names the words on a manager's screen. Edition 0 is the nothing that a store has before its first
// letter. The rest can be guessed, and a restored backup can give an edition other words, so an id
// only counts with the seal that `open` gave to that manager for those words. A call that leaves
// the seal out is refused as one with the wrong seal is.
pub data LetterId { memo_id: Text, store: Int, edition: Int, seal: Text = "" }

pub data ShownLetter { id: LetterId, wording: Wording, sent_at: Moment? }

pub data Receipt { wording: Wording, at: Moment }

pub data Reading {
  title: Text,
  letter: ShownLetter,
  standing: Standing,
  is_archived: Bool,
  last_acknowledged: Receipt?,
  deadline: Moment?,
  is_overdue: Bool,
}

pub data InboxRow {
  key memo_id: Text,
  title: Text,
  standing: Standing,
  is_archived: Bool,
  sent_at: Moment?,
  deadline: Moment?,
  is_overdue: Bool,
}

// What one of a store's letters says. Edition 0 has no words, and was never sent.
data LetterContents { wording: Wording, sent_at: Moment? }

// A memo as it stands for one manager. It has no `LetterId`, since only `open` may seal one.
data OwnMemo { row: InboxRow, store: Int, edition: Int, wording: Wording, last: Receipt? }

// `store` is none for someone who hasn't been given one.
pub data Inbox { store: Text? = none, rows: List<InboxRow> = [] }

// The earliest deadline comes first, and otherwise the most recently sent.
export query list(user: User, db: State, now: Now) -> Inbox {
  claim if succeeds and db.is_valid() {
    every row in result.rows {
      row.standing.has_new_words() == db.has_new_words(row.memo_id, user.id)
        and db.publications.row(row.memo_id)?.is_archived == row.is_archived
    }
  }

  // Each deadline is their own, and they're overdue from that moment.
  claim if succeeds {
    every row in result.rows {
      row.deadline == db.deadline_saved(row.memo_id, user.id)
        and row.is_overdue == (row.deadline is some(at) and at <= now)
    }
  }

  claim if succeeds {
    every i in 1..result.rows.size {
      if result.rows[i].deadline is some(at) {
        result.rows[i - 1].deadline is some(prior) and prior <= at
      }
    }
  }

  // Nothing that a manager has to acknowledge is missing from their inbox.
  claim if succeeds
      and db.is_valid()
      and db.assignments.row(user.id) is some(number)
      and db.stores.has(number) {
    every id: Text {
      if db.publications.has(id) and db.has_new_words(id, user.id) {
        any row in result.rows { row.memo_id == id }
      }
    }
  }

  store = access.own_store(db, user) else return Inbox {}
  var rows = List<InboxRow>()
  memo_ids = db.publications.all().keys()
  for at, memo_id in memo_ids {
    invariant if db.is_valid() {
      every id in memo_ids[..at] {
        if db.has_new_words(id, user.id) {
          any it in rows { it.memo_id == id }
        }
      }
    }

    OwnMemo { row, wording, .. } = own_memo(db, user, memo_id, now) else continue

    // Once a manager knows that a memo doesn't apply to them, they've no more use for it.
    if wording.is_empty() and not row.standing.has_new_words() { continue }
    rows.push(row)
  }

  spec listed = rows
  newest_first = rows.sorted_by(row => row.sent_at else Moment.epoch()).reversed()
  prove every id: Text {
    if db.publications.has(id) { memo_ids.has(id) }
  }

  prove every row in listed { newest_first.has(row) }
  in_order = newest_first.sorted_by(row => (row.deadline is none, row.deadline else Moment.epoch()))
  Inbox { store: store.label(), rows: in_order }
}

export query open(user: User, db: State, now: Now, memo_id: Text) -> Reading {
  claim if db.is_valid() and db.publications.has(memo_id) {
    (succeeds and result.standing.has_new_words()) == db.has_new_words(memo_id, user.id)
  }

  // The words to show are the store's latest, and their id is the one that records them.
  claim if succeeds and db.is_valid() {
    ShownLetter { id, wording, .. } = result.letter
    id.memo_id == memo_id
      and db.assignments.row(user.id) == id.store
      and wording == db.words_held(memo_id, id.store)
      and wording == db.words_sent(memo_id, id.store, id.edition)
  }

  claim if succeeds {
    access.was_shown(db, user, result.letter.id, result.letter.wording)
  }

  // It has the title that their emails give it.
  spec known_by = db.words_known_by(memo_id, user.id)
  claim if succeeds and db.is_valid() and not known_by.is_empty() { result.title == known_by.title }

  claim if succeeds {
    result.deadline == db.deadline_saved(memo_id, user.id)
      and result.is_overdue == (result.deadline is some(at) and at <= now)
  }

  OwnMemo { row, store, edition, wording, last } =
    own_memo(db, user, memo_id, now) else fail no_such_memo()
  id = LetterId {
    memo_id,
    store,
    edition,
    seal: db.seal(user.id, memo_id, store, edition, wording),
  }

  Reading {
    title: row.title,
    letter: ShownLetter { id, wording, sent_at: row.sent_at },
    standing: row.standing,
    is_archived: row.is_archived,
    last_acknowledged: last,
    deadline: row.deadline,
    is_overdue: row.is_overdue,
  }
}

// This records the letter that was on the screen, even if a newer one has been sent since. The
// manager then still has that one to acknowledge.
export mutation acknowledge(user: User, edit db: State, edit tx: Tx, shown: LetterId) {
  spec sent = (old db).words_sent(shown.memo_id, shown.store, shown.edition)
  claim if succeeds and (old db).is_valid() {
    db.words_acknowledged(shown.memo_id, user.id) == sent
  }

  // A letter that they never opened can't go on record, where they could read it.
  claim (fails and identical(db, old db))
    or any words: Wording { access.was_shown(old db, user, shown, words) }

  // What goes on record is what they were shown, whatever has become of the data since.
  claim if succeeds and (old db).is_valid() { access.was_shown(old db, user, shown, sent) }

  // None that they opened at their own store is refused, unless it's out of date and on record.
  claim if (old db).is_valid()
      and (old db).assignments.row(user.id) == shown.store
      and access.was_shown(old db, user, shown, sent) {
    succeeds
      or (old db).letters.row((shown.memo_id, shown.store, shown.edition)) is none
      or (shown.edition < (old db).letters.count_in(:under((shown.memo_id, shown.store)))
        and (old db).is_on_record(shown.memo_id, user.id, shown.store, shown.edition))
  }

  if access.own_store_number(db, user) != shown.store {
    fail calls.forbidden(
      "That wording is for a store that you don't manage now, so it wasn't recorded."
    )
  }

  LetterContents { wording, .. } =
    letter(db, user, shown.memo_id, shown.store, shown.edition) else fail no_such_words()
  prove if db.is_valid() {
    wording == db.words_sent(shown.memo_id, shown.store, shown.edition)
  }

  if not access.was_shown(db, user, shown, wording) { fail no_such_words() }

  last = last_receipt(db, user, shown.memo_id)?.wording
  if not standing_of(wording, last).has_new_words() { return }

  // Otherwise a manager could fill the server by going back and forth between two letters.
  if is_stale_repeat(db, user, shown) {
    fail calls.invalid("You've acknowledged these words before, and they've since been replaced.")
  }

  // This is what the rule about edition 0 asks for.
  prove if shown.edition == 0 {
    reader = private_rows.read_as(state.store_as_owner(shown.store))
    db.was_acknowledged_before(shown.memo_id, shown.store, private_rows.read_as(user.id), reader)
  }

  is_late = access.own_deadline(db, user, shown.memo_id) is some(it) and it.has_passed(tx.now)
  row = Acknowledgment { store: shown.store, edition: shown.edition, wording, at: tx.now, is_late }
  prove db.was_sent(shown.memo_id, row, private_rows.read_as(state.store_as_owner(shown.store)))
  put_on_record(edit db, shown.memo_id, user.id, row)
}

fn put_on_record(edit db: State, memo_id: Str, manager_id: Str, row: Acknowledgment) {
  claim db.words_acknowledged(memo_id, manager_id) == row.wording

  numbering.add(edit db.acknowledgments, memo_id, manager_id, Private(manager_id, row))
}

fn no_such_memo() -> calls.CallError { calls.not_found("Your store has no such memo.") }

fn no_such_words() -> calls.CallError {
  calls.not_found("Your store has no such wording, so nothing was recorded. Open the memo again.")
}

// Returns none if the memo has nothing for this manager.
fn own_memo(db: State, user: User, memo_id: Str, now: Moment) -> OwnMemo? {
  claim if db.is_valid() {
    (result is some(it) and it.row.standing.has_new_words())
      == (db.publications.has(memo_id) and db.has_new_words(memo_id, user.id))
  }

  claim if result is some(it) {
    db.publications.row(memo_id)?.is_archived == it.row.is_archived
  }

  claim if result is some(it) {
    it.row.deadline == db.deadline_saved(memo_id, user.id)
      and it.row.is_overdue == (it.row.deadline is some(at) and at <= now)
  }

  store = try access.own_store_number(db, user)
  is_archived = (try db.publications.get(memo_id)).is_archived
  edition = db.latest_edition(memo_id, store)
  LetterContents { wording, sent_at } = take try letter(db, user, memo_id, store, edition)
  last = last_receipt(db, user, memo_id)
  standing = standing_of(wording, last?.wording)
  if standing is :not_sent { return none }

  deadline = access.own_deadline(db, user, memo_id)
  row = InboxRow {
    memo_id,
    title: if wording.is_empty() { former_title(db, user, memo_id) } else { wording.title },
    standing,
    is_archived,
    sent_at,
    deadline: deadline?.at,
    is_overdue: deadline is some(it) and it.has_passed(now),
  }

  OwnMemo { row, store, edition, wording, last }
}

// A memo that has stopped applying has no title, so it goes by the last one that they acknowledged.
// They can still open it after acknowledging that it has stopped, so this passes over records with
// no words. `access.title_if_asked` never has to, and can't be used here, since it reads any
// manager's rows. Where both give a title, their claims show that it's the same one.
fn former_title(db: State, user: User, memo_id: Str) -> Text {
  spec last = db.words_acknowledged(memo_id, user.id)
  claim if db.is_valid() and not last.is_empty() { result == last.title }

  count = db.acknowledgments.count_under((memo_id, user.id))
  for number in reverse 1..=count {
    invariant if db.is_valid() and not last.is_empty() { number == count }

    stored = db.acknowledgments.get((memo_id, user.id, number)) else panic("there are no gaps")
    row = access.own_acknowledgment(user, stored) else continue
    if not row.wording.is_empty() { return row.wording.title }
  }

  panic("the first words that anyone acknowledges aren't empty")
}

// Returns none if no screen can have shown that letter to this manager.
fn letter(db: State, user: User, memo_id: Str, store: Int, edition: Int) -> LetterContents? {
  if edition == 0 {
    is_replaced = db.latest_edition(memo_id, store) > 0
    if is_replaced and not knew_memo_before_store(db, user, memo_id, store) { return none }
    return LetterContents { wording: no_wording, sent_at: none }
  }

  stored = try db.letters.get((memo_id, store, edition))
  sent = try access.own_letter(db, user, stored)
  LetterContents { wording: sent.wording, sent_at: sent.sent_at }
}

// Whether the manager had acknowledged the memo elsewhere before this store was first sent it.
// Nobody else is ever shown edition 0. It may still be on their screen after that first letter.
fn knew_memo_before_store(db: State, user: User, memo_id: Str, store: Int) -> Bool {
  claim if result
      and db.assignments.row(user.id) == store
      and db.latest_edition(memo_id, store) != 0 {
    reader = private_rows.read_as(state.store_as_owner(store))
    db.was_acknowledged_before(memo_id, store, private_rows.read_as(user.id), reader)
  }

  stored = db.acknowledgments.get((memo_id, user.id, 1)) else return false
  first = access.own_acknowledgment(user, stored) else return false
  if first.store == store { return false }

  first_letter = db.letters.get((memo_id, store, 1)) else return false
  access.own_letter(db, user, first_letter) is some(sent) and first.at < sent.sent_at
}

// Whether the letter has been replaced, and the manager has acknowledged it since coming here.
fn is_stale_repeat(db: State, user: User, id: LetterId) -> Bool {
  claim if result {
    id.edition < db.letters.count_in(:under((id.memo_id, id.store)))
      and db.is_on_record(id.memo_id, user.id, id.store, id.edition)
  }

  if id.edition >= db.latest_edition(id.memo_id, id.store) { return false }
  for number in reverse 1..=db.acknowledgments.count_under((id.memo_id, user.id)) {
    stored = db.acknowledgments.get((id.memo_id, user.id, number)) else panic("there are no gaps")
    row = access.own_acknowledgment(user, stored) else panic("it's under their id")
    if row.store != id.store { return false }
    if row.edition == id.edition { return true }
  }

  false
}

fn last_receipt(db: State, user: User, memo_id: Str) -> Receipt? {
  claim if result is not none { db.latest_acknowledgment(memo_id, user.id) is not none }
  claim if db.is_valid() {
    (result?.wording else no_wording) == db.words_acknowledged(memo_id, user.id)
  }

  stored = try db.latest_acknowledgment(memo_id, user.id)
  row = try access.own_acknowledgment(user, stored)
  Receipt { wording: row.wording, at: row.at }
}
