// These tests break each rule in `State.rules` on purpose. The mutations never do, so nothing else
// would notice if a rule were weakened or removed.

import ../share/examples { memo_of, plain_wording }
import ../share/time_limit { TimeLimit }

// Leith has been sent a memo that greets it by name. Mo and Pat manage it, and Pat has
// acknowledged that.
fn sample_state() -> State {
  var sample = State {}
  sample.stores.insert(1, Store { number: 1, name: "Leith" })
  sample.publications.insert("news", publication_of(`Hello {Store name}`))
  sample.letters.insert(("news", 1, 1), letter_to(1, "Hello Leith"))
  for id in ["mo", "pat"] { sample.assignments.insert(id, 1) }
  acknowledge(edit sample, "pat", "Hello Leith")
  sample
}

fn acknowledge(edit db: State, manager_id: Str, line: Str, edition: Int = 1, number: Int = 1) {
  row = Acknowledgment { store: 1, edition, wording: saying(line), at: Moment.epoch() }
  db.acknowledgments.put(("news", manager_id, number), Private(manager_id, row))
}

fn publication_of(text: Str) -> Publication {
  memo = Private(head_office, memo_of("News", [(text, [])]))
  Publication { memo, publisher_id: "ann", published_at: Moment.epoch() }
}

fn saying(line: Str) -> Wording { plain_wording("News", [line]) }

fn letter_to(store: Int, line: Str) -> Private<Letter> {
  Private(store_as_owner(store), Letter { wording: saying(line), sent_at: Moment.epoch() })
}

fn is_allowed(user_id: Str, make_edit: fn(edit State)) -> Bool {
  is_allowed_from(sample_state(), user_id, make_edit)
}

// Ann is an author, and everyone else is a manager.
fn is_allowed_from(before: State, user_id: Str, make_edit: fn(edit State)) -> Bool {
  role = if user_id == "ann" { Role.author } else { Role.manager }
  var after = copy before, tx = saved_state.fake_tx(user_id, Moment.epoch(), role.rank())
  make_edit(edit after)
  saved_state.run_rules(before, after, edit tx)
  tx.broken_rule is none
}

test "only head office can set someone else's name" {
  expect is_allowed(each("ann", "mo"), db => db.names.put("mo", "Mo"))
  expect not is_allowed("mo", db => db.names.put("ann", "Ann"))
}

test "only head office changes the stores and who runs them" {
  changed = Store { number: 1, name: "Leith", facts: [chain.Fact { detail: "Phone", value: "1" }] }
  expect is_allowed("ann", db => db.stores.put(1, changed))
  expect not is_allowed("mo", db => db.stores.put(1, changed))
  expect not is_allowed("mo", db => db.stores.remove(1))
  expect not is_allowed("mo", db => db.assignments.put("mo", 2))
  expect not is_allowed("mo", db => db.details.put("Phone", Detail { name: "Phone", kind: :text }))
}

test "only head office changes a memo" {
  draft =
    Private(head_office, SavedDraft { memo: Memo {}, editor_id: "", edited_at: Moment.epoch() })
  expect is_allowed("ann", db => db.drafts.put("new", draft))
  expect not is_allowed("mo", db => db.drafts.put("new", draft))
  expect not is_allowed("mo", db => db.publications.put("news", publication_of("Hello Leith")))
  expect not is_allowed("mo", db => db.letters.put(("news", 1, 2), letter_to(1, "Hello Leith")))
}

test "what was sent or acknowledged is never altered or erased" {
  redated = Acknowledgment {
    store: 1,
    edition: 1,
    wording: saying("Hello Leith"),
    at: Moment.epoch() + 1h,
  }

  expect not is_allowed(
    "pat",
    db => db.acknowledgments.put(("news", "pat", 1), Private("pat", redated)),
  )
  expect not is_allowed("ann", db => db.publications.remove("news"))
  expect not is_allowed(each("ann", "pat"), db => db.acknowledgments.remove(("news", "pat", 1)))
  expect not is_allowed("ann", db => {
    db.publications.put("news", publication_of("Goodbye"))
    db.letters.put(("news", 1, 1), letter_to(1, "Goodbye"))
  })
}

test "each store holds its own version of each published memo" {
  expect is_allowed("ann", db => {
    db.publications.put("news", publication_of("Goodbye"))
    db.letters.put(("news", 1, 2), letter_to(1, "Goodbye"))
  })

  expect not is_allowed("ann", db => db.publications.put("news", publication_of("Goodbye")))
  expect not is_allowed("ann", db => db.publications.put("more", publication_of(`Ring {Phone}`)))
  expect not is_allowed("ann", db => db.stores.put(each(1, 2), Store { number: 2, name: "Ayr" }))
  expect not is_allowed("ann", db => db.stores.put(1, Store { number: 1, name: "Ayr" }))
  expect not is_allowed("ann", db => db.letters.put(("news", 1, 2), letter_to(1, "Hello Ayr")))
  expect not is_allowed("ann", db => db.letters.put(("news", 1, 2), letter_to(2, "Hello Leith")))
  expect not is_allowed("ann", db => db.letters.put(("draft", 1, 1), letter_to(1, "Hello Leith")))
}

test "nobody acknowledges for someone else" {
  expect is_allowed("mo", db => acknowledge(edit db, "mo", "Hello Leith"))
  expect not is_allowed(each("ann", "pat"), db => acknowledge(edit db, "mo", "Hello Leith"))
}

test "a manager acknowledges only words that their store was sent" {
  expect not is_allowed("mo", db => acknowledge(edit db, "mo", "Take the day off"))
  expect not is_allowed("mo", db => acknowledge(edit db, "mo", "Hello Leith", edition: each(0, 2)))
  expect not is_allowed("sam", db => acknowledge(edit db, "sam", "Hello Leith"))
}

// Pat, who acknowledged Leith's letter, now manages `store` and acknowledges its edition 0.
fn may_acknowledge_nothing(store: Int, first_letter_at: Moment?, manager_id: Str = "pat") -> Bool {
  var before = sample_state()
  before.assignments.put(manager_id, store)
  if first_letter_at is some(sent_at) {
    letter = Letter { wording: saying("Hello"), sent_at }
    before.letters.put(("news", store, 1), Private(store_as_owner(store), letter))
  }

  count = before.acknowledgments.count_under(("news", manager_id))
  row = Acknowledgment { store, edition: 0, wording: no_wording, at: Moment.epoch() + 2h }
  is_allowed_from(before, manager_id, db => {
    db.acknowledgments.put(("news", manager_id, count + 1), Private(manager_id, row))
  })
}

test "only a manager who moved to a store without a memo acknowledges having no letter" {
  (as_pat_acknowledged, later) = (Moment.epoch(), Moment.epoch() + 1h)
  expect may_acknowledge_nothing(2, first_letter_at: none)
  expect may_acknowledge_nothing(2, first_letter_at: later)
  expect not may_acknowledge_nothing(2, first_letter_at: as_pat_acknowledged)
  expect not may_acknowledge_nothing(2, first_letter_at: none, manager_id: "mo")

  // Leith's letter would only seem later if the clock had been set back.
  expect not may_acknowledge_nothing(1, first_letter_at: each(as_pat_acknowledged, later))
}

test "edition 0 has no words, even for a manager who may acknowledge it" {
  var before = sample_state()
  before.assignments.put("pat", 2)
  row = Acknowledgment { store: 2, edition: 0, wording: saying("Go home"), at: Moment.epoch() }
  expect not is_allowed_from(before, "pat", db => {
    db.acknowledgments.put(("news", "pat", 2), Private("pat", row))
  })
}

test "a manager's store exists" {
  expect not is_allowed("ann", db => db.assignments.put("mo", 2))
  expect not is_allowed("ann", db => db.stores.remove(1))
}

test "a store's letters are numbered from 1, with no gaps" {
  expect is_allowed("ann", db => db.letters.put(("news", 1, 2), letter_to(1, "Hello Leith")))
  expect not is_allowed("ann", db => {
    for edition in [each(-1, 0, 4), 3] {
      db.letters.put(("news", 1, edition), letter_to(1, "Hello Leith"))
    }
  })
}

test "a manager's acknowledgments are numbered from 1, with no gaps" {
  expect is_allowed("pat", db => acknowledge(edit db, "pat", "Hello Leith", number: 2))
  expect not is_allowed("pat", db => acknowledge(edit db, "pat", "Hello Leith", number: each(0, 3)))
  expect not is_allowed("mo", db => acknowledge(edit db, "mo", "Hello Leith", number: 2))
}

fn archived(text: Str) -> Publication { Publication { ..publication_of(text), is_archived: true } }

test "an archived memo stays as it was published, and sends no more letters" {
  expect is_allowed("ann", db => db.publications.put("news", archived(`Hello {Store name}`)))
  expect not is_allowed("ann", db => db.publications.put(each("news", "more"), archived("Goodbye")))

  var before = sample_state()
  before.publications.put("news", archived(`Hello {Store name}`))
  expect not is_allowed_from(before, "ann", db => db.publications.put("news", archived("Goodbye")))
  expect not is_allowed_from(
    before,
    "ann",
    db => db.letters.put(("news", 1, 2), letter_to(1, "Goodbye")),
  )
  expect is_allowed_from(before, "ann", db => {
    db.stores.put(1, Store { number: 1, name: "Ayr" })
    db.publications.put("news", publication_of(`Hello {Store name}`))
    db.letters.put(("news", 1, 2), letter_to(1, "Hello Ayr"))
  })
}

test "a letter is only sent to a store that exists" {
  expect not is_allowed("ann", db => db.letters.put(("news", 2, 1), letter_to(2, "Hello Ayr")))
  expect is_allowed("ann", db => {
    db.stores.put(2, Store { number: 2, name: "Ayr" })
    db.letters.put(("news", 2, 1), letter_to(2, "Hello Ayr"))
  })
}

test "a store is saved under its own number" {
  expect not is_allowed("ann", db => db.stores.put(1, Store { number: 2, name: "Leith" }))
}

test "a letter belongs to its store, even if it isn't the latest" {
  owner = each(1, 2)
  is_saved = is_allowed("ann", db => {
    db.letters.put(("news", 1, 2), letter_to(owner, "Hello Leith"))
    db.letters.put(("news", 1, 3), letter_to(1, "Hello Leith"))
  })

  expect is_saved == (owner == 1)
}

test "the key that seals letters never changes" {
  var before = sample_state()
  expect is_allowed_from(before, "", db => { db.seal_key = [1; 32] })
  before.seal_key = [1; 32]
  expect not is_allowed_from(before, "ann", db => { db.seal_key = [2; 32] })
  expect not is_allowed_from(before, "ann", db => { db.seal_key = none })
}

// The memo has a limit of an hour, and Mo's deadline is `at`.
fn timed_state(at: Moment) -> State {
  var sample = sample_state()
  memo = Memo { ..memo_of("News", [("Hello Leith", [])]), limit: TimeLimit { count: 1 } }
  timed = Publication { ..publication_of(""), memo: Private(head_office, memo) }
  sample.publications.put("news", timed)
  set_deadline(edit sample, "mo", at)
  sample
}

fn set_deadline(edit db: State, manager_id: Str, at: Moment, owner: Str? = none) {
  db.deadlines.put(("news", manager_id), Private(owner else manager_id, Deadline { at }))
}

// `run_rules` would update the clocks first, as every change does, and so mend what a test broke.
fn leaves_clocks_right(make_edit: fn(edit State)) -> Bool {
  before = timed_state(Moment.epoch())
  var after = copy before
  make_edit(edit after)
  clocks_are_right(before, after)
}

test "a manager has a deadline of their own just while they're asked under a limit" {
  at = Moment.epoch() + 1h
  expect leaves_clocks_right(db => {
    db.assignments.put("sam", 1)
    set_deadline(edit db, "sam", at)
  })

  expect not leaves_clocks_right(db => db.assignments.put("sam", 1))
  expect not leaves_clocks_right(db => db.assignments.remove("mo"))
  expect not leaves_clocks_right(db => db.deadlines.remove(("news", "mo")))
  expect not leaves_clocks_right(db => set_deadline(edit db, each("pat", "sam"), at))
  expect not leaves_clocks_right(db => set_deadline(edit db, "mo", at, owner: "pat"))
  expect not leaves_clocks_right(db => acknowledge(edit db, "mo", "Hello Leith"))
  expect not leaves_clocks_right(db => db.letters.put(("news", 1, 2), letter_to(1, "Goodbye")))
  expect not leaves_clocks_right(db => db.publications.put("news", publication_of("Hello Leith")))
}

test "an acknowledgment is marked late exactly when its manager was overdue" {
  (now, time_left, is_late) = (Moment.epoch(), each(-1us, 0us, 1us), each(false, true))
  row = Acknowledgment { store: 1, edition: 1, wording: saying("Hello Leith"), at: now, is_late }
  is_saved = is_allowed_from(timed_state(now + time_left), "mo", db => {
    db.acknowledgments.put(("news", "mo", 1), Private("mo", row))
  })

  expect is_saved == (is_late == (time_left != 1us))
  expect is_allowed("mo", db => db.acknowledgments.put(("news", "mo", 1), Private("mo", row)))
    != is_late
}

test "only head office or their own acknowledgment moves a deadline" {
  (before, later) = (timed_state(Moment.epoch() + 1h), Moment.epoch() + 2h)
  expect is_allowed_from(before, "ann", db => set_deadline(edit db, "mo", later))
  expect not is_allowed_from(
    before,
    each("mo", "pat", ""),
    db => set_deadline(edit db, "mo", later),
  )
  expect is_allowed_from(before, "mo", db => {
    acknowledge(edit db, "mo", "Hello Leith")
    db.deadlines.remove(("news", "mo"))
  })
}

test "an earlier release's wording loses its odd spaces, but never all of its lines" {
  saved = MarkedWording { title: "News\u{200b}", lines: ["Hello\u{a0} Leith", "\u{200b}"] }
  letter = LetterV1 { wording: saved, sent_at: Moment.epoch() }
  row = AcknowledgmentV1 { store: 1, edition: 1, wording: saved, at: Moment.epoch() }
  expect Letter.upgrade(LetterV2.upgrade(letter)).wording == saying("Hello Leith")
  expect Acknowledgment.upgrade(AcknowledgmentV2.upgrade(row)).wording == saying("Hello Leith")

  unseen = MarkedWording { title: "News", lines: ["\u{200b}"] }
  expect respaced(unseen) == unseen
}

test "an earlier release's wording is out of date only if a store's value was taken for a mark" {
  (mark, name) = (each("", "- ", " #\u{a0}", "-"), each("Leith", "- 18°C", "# 2", "-", "-5"))
  memo = memo_of("News", [("{mark}\{Store name} is it.", [])])
  saved = MarkedWording { title: "News", lines: [as_read("{mark}{name} is it.")] }
  letter = Letter.upgrade(LetterV2 { wording: saved, sent_at: Moment.epoch() })
  row = AcknowledgmentV2 { store: 1, edition: 1, wording: saved, at: Moment.epoch() }
  expect Acknowledgment.upgrade(row).wording == letter.wording

  was_wrong = mark.is_empty() and name is "- 18°C" | "# 2" | "-"
  expect (letter.wording != wording_for(memo, Store { number: 1, name })) == was_wrong
}
