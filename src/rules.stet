// The rules that every change has to follow, whichever mutation or job made it. If one is broken,
// nothing is saved. Those with `proved require` are also proved of every mutation.
// `rules` lists them, and the functions after it test them, in the same order. Two of those are
// `inline`, since their proofs need what's known where they're called.
part of state

pub State is saved_state.Stored {
  keeps_members = true
  keeps_jobs = true
  staff_role = Role.author.rank()  // The lowest rank for an export that takes `Staff`.

  fn add_to_change(before: State, edit after: State, edit tx: saved_state.Tx) {
    update_clocks(before, edit after, tx.now)
  }

  fn rules(before: State, after: State, edit tx: saved_state.Tx) {
    // A new table won't compile until it's listed here, as a reminder to give it some rules.
    State {
      names: _,
      details: _,
      stores: _,
      assignments: _,
      drafts: _,
      publications: _,
      letters: _,
      acknowledgments: _,
      deadlines: _,
      seal_key: _,
    } = after

    // Who may change what
    is_head_office = roles.is_head_office(tx.role)
    tx.guard_rule(
      "only head office can set someone else's name",
      is_head_office or sets_only_own_name(before, after, tx.user_id),
    )

    kept_chain = tx.keeps_rule(
      "only head office changes the stores and who runs them",
      is_head_office or have_same_chain(before, after),
    )
    proved require kept_chain

    kept_memos = tx.keeps_rule(
      "only head office changes a memo",
      is_head_office or have_same_memos(before, after),
    )
    proved require kept_memos

    // The record
    kept_record = tx.keeps_rule(
      "what was sent or acknowledged is never altered or erased",
      record_only_grows(before, after),
    )
    proved require kept_record

    kept_only_own = tx.keeps_rule(
      "nobody acknowledges for someone else",
      acknowledges_only_for(before, after, tx.user_id),
    )
    proved require kept_only_own

    kept_words = tx.keeps_rule(
      "a manager acknowledges only words that their store was sent",
      acknowledged_words_were_sent(before, after),
    )
    proved require kept_words

    kept_after_a_move = tx.keeps_rule(
      "only a manager who moved to a store without a memo acknowledges having no letter",
      no_letter_follows_a_move(before, after),
    )
    proved require kept_after_a_move

    // Deadlines
    kept_marks = tx.keeps_rule(
      "an acknowledgment is marked late exactly when its manager was overdue",
      late_marks_are_right(before, after, tx.now),
    )
    proved require kept_marks

    tx.guard_rule(
      "only head office or their own acknowledgment moves a deadline",
      is_head_office or only_acknowledging_moves_deadlines(before, after),
    )

    // Archiving
    kept_archive =
      tx.keeps_rule("an archived memo stays as it was published", archive_is_fixed(before, after))
    proved require kept_archive

    kept_in_force = tx.keeps_rule(
      "a letter is only sent for a memo that's in force",
      sends_only_memos_in_force(before, after),
    )
    proved require kept_in_force

    // Letters
    kept_key =
      tx.keeps_rule("the key that seals letters never changes", seal_key_is_fixed(before, after))
    proved require kept_key

    recipients_exist = sends_only_to_stores(before, after)
    tx.guard_rule("a letter is only sent to a store that exists", recipients_exist)
    tx.guard_rule(
      "each store holds its own version of each published memo",
      versions_are_right(before, after),
    )

    // These are guarded above or in `invariants`. Their proofs rest on the rows being valid.
    if not tx.skips_proof {
      proved require if before.is_valid() { recipients_exist }
      proved require if before.is_valid() { after.is_valid() }
      proved require if before.is_valid() { follows_the_rules(before, after, tx.now) }
    }
  }

  fn invariants(before: State, after: State, edit checks: saved_state.Checks) {
    State { stores, assignments, letters, acknowledgments, .. } = after
    stores_exist = assignments.all_new_values(before.assignments, it => it, it => stores.has(it))
      and stores.all_changes(before.stores, (number, _, store) => {
        store is not none or assignments.count_by(it => it.store, number) == 0
      })

    checks.guard_rule("a manager's store exists", stores_exist)

    keys_match =
      stores.all_changes(before.stores, (number, _, row) => (row else return true).number == number)
    checks.guard_rule("a store is saved under its own number", keys_match)

    checks.guard_rule(
      "a store's letters are numbered from 1, with no gaps",
      numbering.counts_up(before.letters, letters),
    )
    checks.guard_rule(
      "a manager's acknowledgments are numbered from 1, with no gaps",
      numbering.counts_up(before.acknowledgments, acknowledgments),
    )

    // A row with the wrong owner would be hidden from the manager who needs it.
    checks.guard_rule("a letter belongs to its store", are_addressed_right(before.letters, letters))
    owners_match =
      acknowledgments.all_changes(before.acknowledgments, ((_, id, _), _, row) => row?.owner == id)
    checks.guard_rule("an acknowledgment belongs to its manager", owners_match)

    checks.guard_rule(
      "a manager has a deadline of their own just while they're asked under a limit",
      clocks_are_right(before, after),
    )

    proved require if before.is_valid() and checks.have_passed() { after.is_valid() }
  }
}

// ## Who may change what

fn sets_only_own_name(before: State, after: State, user_id: Str) -> Bool {
  after.names.all_changes(before.names, (member_id, _, _) => member_id == user_id)
}

fn have_same_chain(before: State, after: State) -> Bool {
  after.stores.all_changes(before.stores, (_, _, _) => false)
    and after.details.all_changes(before.details, (_, _, _) => false)
    and after.assignments.all_changes(before.assignments, (_, _, _) => false)
}

fn have_same_memos(before: State, after: State) -> Bool {
  after.drafts.all_changes(before.drafts, (_, _, _) => false)
    and after.publications.all_changes(before.publications, (_, _, _) => false)
    and after.letters.all_changes(before.letters, (_, _, _) => false)
}

// ## The record

fn record_only_grows(before: State, after: State) -> Bool {
  after.letters.all_old_rows(before.letters, _ => false)
    and after.acknowledgments.all_old_rows(before.acknowledgments, _ => false)
    and after.publications.all_changes(before.publications, (_, _, row) => row is not none)
}

// Tests each acknowledgment that a change saves, with its memo's id and its manager's. One that's
// erased, or that doesn't belong to that manager, fails any rule.
fn all_new_acknowledgments(
  before: State,
  after: State,
  rule: fn(Str, Str, Acknowledgment) -> Bool,
) -> Bool {
  after.acknowledgments.all_changes(before.acknowledgments, ((memo_id, manager_id, _), _, row) => {
    stored = row else return false
    stored.read(private_rows.read_as(manager_id)) is some(it) and rule(memo_id, manager_id, it)
  })
}

fn acknowledges_only_for(before: State, after: State, user_id: Str) -> Bool {
  all_new_acknowledgments(before, after, (_, manager_id, _) => manager_id == user_id)
}

fn acknowledged_words_were_sent(before: State, after: State) -> Bool {
  all_new_acknowledgments(before, after, (memo_id, manager_id, it) => {
    reader = private_rows.read_as(store_as_owner(it.store))
    after.assignments.get(manager_id) == it.store and before.was_sent(memo_id, it, reader)
  })
}

pub fn State.was_sent(self, memo_id: Str, it: Acknowledgment, reader: Reader) -> Bool {
  if it.edition == 0 { return it.wording == no_wording }
  letter = @letters.get((memo_id, it.store, it.edition)) else return false
  letter.read(reader)?.wording == it.wording
}

// Edition 0 is no letter at all, so the rule above would let anyone acknowledge it.
inline fn no_letter_follows_a_move(before: State, after: State) -> Bool {
  all_new_acknowledgments(before, after, (memo_id, manager_id, it) => {
    manager = private_rows.read_as(manager_id)
    reader = private_rows.read_as(store_as_owner(it.store))
    it.edition != 0 or before.was_acknowledged_before(memo_id, it.store, manager, reader)
  })
}

// Whether this manager first acknowledged the memo at another store, while `store` had no letter.
pub fn State.was_acknowledged_before(
  self,
  memo_id: Str,
  store: Int,
  manager: Reader,
  reader: Reader,
) -> Bool {
  if @latest_edition(memo_id, store) == 0 {
    return @latest_acknowledgment(memo_id, manager.owner) is not none
  }

  stored = @acknowledgments.get((memo_id, manager.owner, 1)) else return false
  first = stored.read(manager) else return false
  letter = @letters.get((memo_id, store, 1)) else return false
  first.store != store and letter.read(reader) is some(sent) and first.at < sent.sent_at
}

// ## Deadlines

fn late_marks_are_right(before: State, after: State, now: Moment) -> Bool {
  all_new_acknowledgments(before, after, (memo_id, manager_id, it) => {
    was_overdue = before.deadlines.get((memo_id, manager_id)) is some(stored)
      and stored.read(private_rows.read_as(manager_id)) is some(deadline)
      and deadline.at <= now
    it.is_late == was_overdue
  })
}

fn only_acknowledging_moves_deadlines(before: State, after: State) -> Bool {
  after.deadlines.all_changes(before.deadlines, (clock, was, row) => {
    manager = private_rows.read_as(clock.1)
    was?.read(manager)?.at == row?.read(manager)?.at
      or after.acknowledgments.count_under(clock) > before.acknowledgments.count_under(clock)
  })
}

// ## Archiving

fn archive_is_fixed(before: State, after: State) -> Bool {
  after.publications.all_changes(before.publications, (_, was, row) => {
    it = row else return true
    not it.is_archived
      or (was is some(earlier) and it == Publication { ..earlier, is_archived: true })
  })
}

inline fn sends_only_memos_in_force(before: State, after: State) -> Bool {
  after.letters.all_changes(before.letters, ((memo_id, _, _), _, _) => {
    after.publications.read(memo_id, it => it.is_archived) == false
  })
}

// ## Letters

// With another key, nobody could acknowledge the letter that they had open.
fn seal_key_is_fixed(before: State, after: State) -> Bool {
  before.seal_key is none or after.seal_key == before.seal_key
}

fn sends_only_to_stores(before: State, after: State) -> Bool {
  after.letters.all_changes(before.letters, ((_, number, _), _, _) => after.stores.has(number))
}

// No letter has an unfilled blank, so this also keeps any out of a memo that's in force.
fn versions_are_right(before: State, after: State) -> Bool {
  office = private_rows.read_as(head_office)
  affected_versions(before, after).all(((memo_id, number)) => {
    after.holds_its_version(memo_id, number, office, private_rows.read_as(store_as_owner(number)))
  })
}

// Each memo's id and store's number whose wording a change may have affected.
fn affected_versions(before: State, after: State) -> List<(Text, Int)> {
  var pairs = Set<(Text, Int)>()
  _ = after.publications.all_changes(before.publications, (memo_id, _, _) => {
    for number in after.stores.all().keys() { pairs.add((memo_id, number)) }
    true
  })

  _ = after.stores.all_changes(before.stores, (number, _, _) => {
    for memo_id in after.publications.all().keys() { pairs.add((memo_id, number)) }
    true
  })

  _ = after.letters.all_changes(before.letters, ((memo_id, number, _), _, _) => {
    pairs.add((memo_id, number))
    true
  })

  List.filled_by(pairs.size, at => copy pairs.key_at(at))
}

fn State.holds_its_version(
  self,
  memo_id: Str,
  number: Int,
  office: Reader,
  reader: Reader,
) -> Bool {
  publication = @publications.get(memo_id) else return false
  store = @stores.get(number) else return true
  if publication.is_archived { return true }

  version = wording_for(publication.memo.read(office) else return false, store)
  letter = @latest_letter(memo_id, number) else return version == no_wording
  letter.read(reader)?.wording == version
}
