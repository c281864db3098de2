// Who may see what. Drafts, published memos, letters, acknowledgments and deadlines are private,
// and main.stet claims that an export can only look inside one through these functions. Exports do
// read the tables themselves for anything else, such as names, stores, keys and counts.
//
// Only the server can make a `Staff`, and only for someone at head office. Who may change whose
// account is in people.stet.
import calls
import sha256
import server/backend { Staff, User }
import server/private_rows { Private }
import ../share/chain { Detail, Store }
import ../share/memo { Memo }
import ../share/standing { standing_of }
import ../share/wording { Wording, no_wording }
import ./inbox { LetterId }
import ./state { Acknowledgment, Deadline, Letter, Publication, SavedDraft, State, store_as_owner }

// ## Managers

// Returns none unless the letter was sent to the store that this user manages now.
pub fn own_letter(db: State, user: User, stored: Private<Letter>) -> read Letter? {
  from stored

  claim (result is not none)
    == (db.assignments.row(user.id) is some(number) and stored.owner == store_as_owner(number))

  stored.read(private_rows.read_as(store_as_owner(try db.assignments.get(user.id))))
}

// Returns none if it's someone else's.
pub fn own_acknowledgment(user: User, stored: Private<Acknowledgment>) -> read Acknowledgment? {
  from stored

  claim (result is not none) == (stored.owner == user.id)

  stored.read(private_rows.read_as(user.id))
}

// Any export may use this, since it only gives the caller's own. `deadline_of` gives anyone's.
pub fn own_deadline(db: State, user: User, memo_id: Str) -> Deadline? {
  claim result?.at == db.deadline_saved(memo_id, user.id)

  read_deadline(db, memo_id, user.id)
}

// Whether this is an id that the user was given, when they opened a letter that had these words.
pub fn was_shown(db: State, user: User, id: LetterId, wording: Wording) -> Bool {
  claim result == (id.seal == db.seal(user.id, id.memo_id, id.store, id.edition, wording))

  sha256.constant_time_eq(id.seal, db.seal(user.id, id.memo_id, id.store, id.edition, wording))
}

pub fn own_store_number(db: State, user: User) -> Int? { db.assignments.get(user.id) }

pub fn own_store(db: State, user: User) -> Store? { db.stores.get(try own_store_number(db, user)) }

// ## Clocks and emails

// Whether a manager has this memo to acknowledge. The job that asks has no caller, so this gives
// none of the words.
pub fn is_asked(db: State, memo_id: Str, manager_id: Str) -> Bool {
  claim result
    == (db.publications.row(memo_id)?.is_archived == false
      and db.has_new_words(memo_id, manager_id))

  is_archived = db.publications.read(memo_id, it => it.is_archived) else return false
  store = db.assignments.get(manager_id) else return false
  (letter, last) = (db.latest_letter(memo_id, store), db.latest_acknowledgment(memo_id, manager_id))
  standing_of(
    letter.map(it => copy unsealed(it).wording) else no_wording,
    last.map(it => copy unsealed(it).wording),
  ).is_asked(is_archived)
}

// The title that a manager's emails give a memo, or none if they aren't asked to acknowledge it.
// The published title won't do, since it has blanks, and may be only for other stores to see.
pub fn title_if_asked(db: State, memo_id: Str, manager_id: Str) -> Text? {
  claim (result is not none)
    == (db.publications.row(memo_id)?.is_archived == false
      and db.has_new_words(memo_id, manager_id))
  claim if result is some(title) { title == db.words_known_by(memo_id, manager_id).title }

  if not is_asked(db, memo_id, manager_id) { return none }

  store = db.assignments.get(manager_id) else panic("only someone with a store is asked")
  if db.latest_letter(memo_id, store) is some(letter) and not unsealed(letter).wording.is_empty() {
    return unsealed(letter).wording.title
  }

  // Their store has no words, and they're asked, so the last that they acknowledged has a title.
  // `inbox.former_title` may have to look further back, since it also serves those who aren't
  // asked.
  last = db.latest_acknowledgment(memo_id, manager_id)
    else panic("a memo that doesn't apply only asks those who had acknowledged it")
  unsealed(last).wording.title
}

// This is for the jobs that chase managers, which have no caller. It gives anyone's deadline, so
// main.stet keeps it from the exports, which use `own_deadline`.
pub fn deadline_of(db: State, memo_id: Str, manager_id: Str) -> Deadline? {
  claim result?.at == db.deadline_saved(memo_id, manager_id)

  read_deadline(db, memo_id, manager_id)
}

fn read_deadline(db: State, memo_id: Str, manager_id: Str) -> Deadline? {
  stored = try db.deadlines.get((memo_id, manager_id))
  stored.read(private_rows.read_as(manager_id))
}

// Returns none unless the memo was published with a time limit, and isn't archived.
pub fn limit_in_force(db: State, memo_id: Str) -> Duration? {
  claim result == db.limit_published(memo_id)

  try db.publications.read(memo_id, it => {
    if it.is_archived { none } else { unsealed(it.memo).length_of_limit() }
  })
}

// ## Head office

// Head office may read every private row.
pub fn as_head_office<T>(_staff: Staff, stored: Private<T>) -> read T {
  from stored

  unsealed(stored)
}

fn unsealed<T>(stored: Private<T>) -> read T {
  from stored

  stored.read(private_rows.read_as(stored.owner)) else panic("that's its owner")
}

// In the order of their numbers. Each has a fact for every detail, even one that was added since.
pub fn stores(db: State, staff: Staff) -> List<Store> {
  claim if db.is_valid() {
    every it in result { db.stores.row(it.number) is not none }
  }

  kept = details(db, staff)
  db.stores.all().values().map(saved => saved.with_details(kept))
}

pub fn store(db: State, staff: Staff, number: Int) -> Store {
  saved = db.stores.get(number) else fail calls.not_found("There's no store number {number}.")
  saved.with_details(details(db, staff))
}

// The numbers of the removed stores that were ever sent a memo.
pub fn former_numbers(db: State, _staff: Staff) -> Set<Int> {
  claim every key, _ in db.letters.contents() { db.stores.has(key.1) or result.has(key.1) }
  claim every number in result {
    not db.stores.has(number) and any key, _ in db.letters.contents() { key.1 == number }
  }

  var found = Set<Int>()
  for row in db.letters.all() {
    invariant every key, _ in db.letters.contents() {
      _rest.rows_left().has(key) or db.stores.has(key.1) or found.has(key.1)
    }

    invariant every it in found {
      not db.stores.has(it) and any key, _ in db.letters.contents() { key.1 == it }
    }

    number = row.key().1
    if not db.stores.has(number) { _ = found.add(number) }
  }

  found
}

// Those that are picked from a list come first.
pub fn details(db: State, _staff: Staff) -> List<Detail> {
  db.details.all().values().sorted_by(detail => Int(detail.kind))
}

pub fn detail(db: State, _staff: Staff, name: Str) -> Detail {
  db.details.get(name) else fail calls.not_found("That detail has been removed.")
}

// Each manager's store, by their id.
pub fn assignments(db: State, _staff: Staff) -> Map<Text, Int> { db.assignments.all().to_map() }

pub fn manager_ids(db: State, _staff: Staff, store: Int) -> List<Text> {
  db.assignments.all_with_key(it => it.store, store).keys()
}

// The newest comes first.
pub fn memo_ids(db: State, _staff: Staff) -> List<Text> { db.drafts.all().reversed().keys() }

pub fn draft(db: State, staff: Staff, id: Str) -> SavedDraft {
  stored = db.drafts.get(id) else fail calls.not_found("That memo has been deleted.")
  as_head_office(staff, stored)
}

pub fn publication(db: State, _staff: Staff, id: Str) -> Publication {
  db.publications.get(id) else fail calls.invalid("This memo hasn't been published.")
}

// Each memo that's published and not archived, as it was published, by its id.
pub fn memos_in_force(db: State, staff: Staff) -> Map<Text, Memo> {
  claim every id: Text {
    result.has(id) == (db.publications.row(id)?.is_archived == false)
  }

  var found = Map<Text, Memo>()
  for row in db.publications.all() {
    publication = row.value()
    if not publication.is_archived { found[row.key()] = as_head_office(staff, publication.memo) }
  }

  found
}

pub fn latest_letter(db: State, staff: Staff, memo_id: Str, store: Int) -> Letter? {
  claim (result?.wording else no_wording) == db.words_held(memo_id, store)

  stored = try db.latest_letter(memo_id, store)
  as_head_office(staff, stored)
}

// The words of a memo that a store was last sent.
pub fn current_wording(db: State, staff: Staff, memo_id: Str, store: Int) -> Wording {
  latest_letter(db, staff, memo_id, store)?.wording else no_wording
}

// Each of a memo's acknowledgments, after its manager's id. One manager's are in order of time.
pub fn acknowledgments(db: State, staff: Staff, memo_id: Str) -> List<(Text, Acknowledgment)> {
  db.acknowledgments.all()
    .under(memo_id)
    .to_list()
    .map(((key, stored)) => { (copy key.1, copy as_head_office(staff, stored)) })
}

pub fn acknowledgments_by(
  db: State,
  staff: Staff,
  memo_id: Str,
  manager_id: Str,
) -> List<Acknowledgment> {
  rows = db.acknowledgments.all().under((memo_id, manager_id)).values()
  rows.map(stored => copy as_head_office(staff, stored))
}

pub fn latest_acknowledgment(
  db: State,
  staff: Staff,
  memo_id: Str,
  manager_id: Str,
) -> Acknowledgment? {
  claim (result?.wording else no_wording) == db.words_acknowledged(memo_id, manager_id)

  stored = try db.latest_acknowledgment(memo_id, manager_id)
  as_head_office(staff, stored)
}

// Each manager's deadline for a memo, by their id.
pub fn deadlines(db: State, staff: Staff, memo_id: Str) -> Map<Text, Deadline> {
  rows = db.deadlines.all().under(memo_id).to_list()
  Map.of(rows, ((key, stored)) => (copy key.1, copy as_head_office(staff, stored)))
}

// The memo's id, the manager's id and the deadline, for everyone who is overdue.
pub fn passed_deadlines(db: State, staff: Staff, now: Moment) -> List<(Text, Text, Moment)> {
  claim every key, stored in db.deadlines.contents() {
    result.has((key.0, key.1, unsealed(stored).at)) == (unsealed(stored).at <= now)
  }

  claim every it in result {
    db.deadlines.row((it.0, it.1)) is some(stored) and unsealed(stored).at == it.2
  }

  var found = List<(Text, Text, Moment)>()
  for ((memo_id, manager_id), stored) in db.deadlines.all().to_list() {
    deadline = as_head_office(staff, stored)
    if deadline.has_passed(now) { found.push((memo_id, manager_id, deadline.at)) }
  }

  found
}

pub fn is_unused(db: State, _staff: Staff) -> Bool {
  db.details.size() == 0 and db.stores.size() == 0 and db.drafts.size() == 0
}
