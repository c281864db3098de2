// What the saved rows say that a store was sent and a manager acknowledged. Only claims use these,
// so they share no code with the lookups that they check. In a valid State, the row that's numbered
// by the count is the latest.
part of state

pub spec fn State.words_sent(self, memo_id: Text, store: Int, edition: Int) -> Wording {
  if not (0 <= edition <= Int.max_value()) { return no_wording }
  stored = @letters.row((memo_id, store, edition)) else return no_wording
  stored.read(private_rows.read_as(stored.owner))?.wording else no_wording
}

pub spec fn State.words_held(self, memo_id: Text, store: Int) -> Wording {
  opaque
  @words_sent(memo_id, store, @letters.count_in(:under((memo_id, store))))
}

pub spec fn State.words_acknowledged(self, memo_id: Text, manager_id: Text) -> Wording {
  opaque
  latest = @acknowledgments.count_in(:under((memo_id, manager_id)))
  if latest > Int.max_value() { return no_wording }
  stored = @acknowledgments.row((memo_id, manager_id, latest)) else return no_wording
  stored.read(private_rows.read_as(stored.owner))?.wording else no_wording
}

// Whether the manager has ever acknowledged that letter.
pub spec fn State.is_on_record(
  self,
  memo_id: Text,
  manager_id: Text,
  store: Int,
  edition: Int,
) -> Bool {
  opaque
  any number: Int {
    @acknowledgments.row((memo_id, manager_id, number)) is some(stored)
      and stored.read(private_rows.read_as(stored.owner)) is some(it)
      and it.store == store
      and it.edition == edition
  }
}

// Whether the manager's text differs from what they last acknowledged.
pub spec fn State.has_new_words(self, memo_id: Text, manager_id: Text) -> Bool {
  opaque
  @assignments.row(manager_id) is some(store)
    and @words_held(memo_id, store) != @words_acknowledged(memo_id, manager_id)
}

// The words whose title a manager knows a memo by: their store's, or if it has none, those that
// they last acknowledged.
pub spec fn State.words_known_by(self, memo_id: Text, manager_id: Text) -> Wording {
  opaque
  store = @assignments.row(manager_id) else return no_wording
  held = @words_held(memo_id, store)
  if held.lines.is_empty() { @words_acknowledged(memo_id, manager_id) } else { held }
}

// This is none unless the memo is published and not archived.
pub spec fn State.memo_in_force(self, memo_id: Text) -> Memo? {
  publication = try @publications.row(memo_id)
  if publication.is_archived { return none }
  publication.memo.read(private_rows.read_as(publication.memo.owner))
}

// This is none unless the memo is in force, and was published with a time limit.
pub spec fn State.limit_published(self, memo_id: Text) -> Duration? {
  limit = try (try @memo_in_force(memo_id)).limit
  if limit.unit is :days { 24h * limit.count } else { 1h * limit.count }
}

pub spec fn State.is_on_the_clock(self, memo_id: Text, manager_id: Text) -> Bool {
  @limit_published(memo_id) is not none and @has_new_words(memo_id, manager_id)
}

pub spec fn State.deadline_saved(self, memo_id: Text, manager_id: Text) -> Moment? {
  stored = try @deadlines.row((memo_id, manager_id))
  stored.read(private_rows.read_as(manager_id))?.at
}
