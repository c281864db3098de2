// Each manager's clock for each memo, which is saved as its deadline. Many things can start or stop
// one, so no mutation does that itself. Every change ends by comparing what it found with what it
// leaves.
part of state

fn update_clocks(before: State, edit after: State, now: Moment) {
  spec is_in_order = can_compare(before, old after)
    and before.keeps_time()
    and have_same_deadlines(before, old after)
  claim identical(after, State { ..old after, deadlines: after.deadlines })
  claim if is_in_order { after.keeps_time() and follows_the_rules(before, after, now) }

  spec left = after
  clocks = affected_clocks(before, after)
  next = Map.of(clocks, clock => (copy clock, next_deadline(before, after, now, clock.0, clock.1)))
  prove every clock in clocks { next.has(clock) }
  prove every clock, row in next {
    if is_in_order {
      holds(row, clock.1, deadline_by_the_rules(before, after, now, clock.0, clock.1))
    }
  }

  prove every memo_id: Text, id: Text {
    if is_in_order and not next.has((memo_id, id)) {
      holds(
        after.deadlines.row((memo_id, id)),
        id,
        deadline_by_the_rules(before, after, now, memo_id, id),
      )
    }
  } by {
    untouched_clock_stands(before, after, now, memo_id, id)
  }

  save_deadlines(edit after.deadlines, next)
  prove every memo_id: Text, id: Text {
    after.is_on_the_clock(memo_id, id) == left.is_on_the_clock(memo_id, id)
      and deadline_by_the_rules(before, after, now, memo_id, id)
        == deadline_by_the_rules(before, left, now, memo_id, id)
  }

  prove every memo_id: Text, id: Text {
    if is_in_order {
      holds(
        after.deadlines.row((memo_id, id)),
        id,
        deadline_by_the_rules(before, after, now, memo_id, id),
      )
    }
  }
}

fn save_deadlines(
  edit deadlines: Table<(Text, Text), Private<Deadline>, InMemory, DeadlineIndexes>,
  next: Map<(Text, Text), Private<Deadline>?>,
) {
  claim every clock: (Text, Text) {
    deadlines.row(clock) == (next.get(clock) else (old deadlines).row(clock))
  }

  for clock, deadline in next {
    invariant every it: (Text, Text) {
      deadlines.row(it)
        == if _rest.has(it) {
          (old deadlines).row(it)
        } else {
          next.get(it) else (old deadlines).row(it)
        }
    }

    if deadlines.get(clock) == deadline { continue }
    match deadline {
      some(it) => deadlines.put(clock, it)
      none => deadlines.remove(clock)
    }
  }
}

fn next_deadline(
  before: State,
  after: State,
  now: Moment,
  memo_id: Str,
  id: Str,
) -> Private<Deadline>? {
  claim if before.keeps_time() and have_same_deadlines(before, after) {
    holds(result, id, deadline_by_the_rules(before, after, now, memo_id, id))
  }

  limit = try limit_for(after, memo_id, id)
  clock = (memo_id, id)
  runs_on = before.deadlines.has(clock)
    and before.assignments.get(id) == after.assignments.get(id)
    and before.acknowledgments.count_under(clock) == after.acknowledgments.count_under(clock)
    and access.limit_in_force(before, memo_id) == limit

  if runs_on { after.deadlines.get(clock) } else { Private(id, Deadline { at: now + limit }) }
}

// Returns none unless the manager is asked to acknowledge the memo, and it has a limit.
fn limit_for(db: State, memo_id: Str, manager_id: Str) -> Duration? {
  claim result
    == if db.is_on_the_clock(memo_id, manager_id) { db.limit_published(memo_id) } else { none }

  limit = try access.limit_in_force(db, memo_id)
  if access.is_asked(db, memo_id, manager_id) { limit } else { none }
}

// Each memo's id and manager's id whose clock a change may have affected.
fn affected_clocks(before: State, after: State) -> List<(Text, Text)> {
  claim if can_compare(before, after) {
    every memo_id: Text, id: Text {
      result.has((memo_id, id)) or is_untouched(before, after, memo_id, id)
    }
  }

  memo_ids = changed_keys(before.publications, after.publications)
  by_memo = each_pair(memo_ids, after.assignments.all().keys())
  prove every memo_id: Text, id: Text {
    if can_compare(before, after) and after.assignments.has(id) {
      by_memo.has((memo_id, id))
        or before.publications.row(memo_id) == after.publications.row(memo_id)
    }
  }

  manager_ids = changed_keys(before.assignments, after.assignments)
  by_manager = each_pair(before.publications.all().keys(), manager_ids)
  prove every memo_id: Text, id: Text {
    if can_compare(before, after) and before.publications.has(memo_id) {
      by_manager.has((memo_id, id)) or before.assignments.row(id) == after.assignments.row(id)
    }
  }

  // There can be 100,000 of these, so a memo with no limit is left out at once.
  letters = changed_keys(before.letters, after.letters)
    .filter(key => access.limit_in_force(after, key.0) is not none)
  by_letter = readers_of(after, letters)
  prove every memo_id: Text, id: Text, edition: Int {
    if can_compare(before, after)
        and after.limit_published(memo_id) is not none
        and after.assignments.row(id) is some(store) {
      by_letter.has((memo_id, id))
        or before.letters.row((memo_id, store, edition))
          == after.letters.row((memo_id, store, edition))
    }
  }

  by_record = signers_of(changed_keys(before.acknowledgments, after.acknowledgments))
  prove every memo_id: Text, id: Text, number: Int {
    if can_compare(before, after) {
      by_record.has((memo_id, id))
        or before.acknowledgments.row((memo_id, id, number))
          == after.acknowledgments.row((memo_id, id, number))
    }
  }

  by_deadline = changed_keys(before.deadlines, after.deadlines)
  union(union(union(by_memo, by_manager), union(by_letter, by_record)), by_deadline)
}

fn union(take first: List<(Text, Text)>, take second: List<(Text, Text)>) -> List<(Text, Text)> {
  claim every it: (Text, Text) { result.has(it) == (first.has(it) or second.has(it)) }

  first + second
}

fn each_pair(memo_ids: [Text], manager_ids: [Text]) -> List<(Text, Text)> {
  claim every memo_id in memo_ids {
    every id in manager_ids { result.has((memo_id, id)) }
  }

  memo_ids.flat_map(memo_id => manager_ids.map(id => (copy memo_id, copy id)))
}

fn signers_of(acknowledgments: [(Text, Text, Int)]) -> List<(Text, Text)> {
  claim every memo_id: Text, id: Text, number: Int {
    if acknowledgments.has((memo_id, id, number)) { result.has((memo_id, id)) }
  }

  acknowledgments.map(key => (copy key.0, copy key.1))
}

fn readers_of(db: State, letters: [(Text, Int, Int)]) -> List<(Text, Text)> {
  claim every key in letters {
    every id: Text {
      if db.assignments.row(id) == key.1 { result.has((key.0, id)) }
    }
  }

  var found = List<(Text, Text)>()
  for at, (memo_id, store, _) in letters {
    invariant every key in letters[..at] {
      every id: Text {
        if db.assignments.row(id) == key.1 { found.has((key.0, id)) }
      }
    }

    found.append(
      each_pair([copy memo_id], db.assignments.all_with_key(it => it.store, store).keys())
    )
  }

  found
}

fn changed_keys<K: SavedKey, V: Row + Copy + Owned + Equal, By: Indexes<K, V>>(
  before: Table<K, V, InMemory, By>,
  after: Table<K, V, InMemory, By>,
) -> List<K> {
  claim if after.has_same_origin(before) {
    every key: K { result.has(key) or before.row(key) == after.row(key) }
  }

  var keys = List<K>()
  _ = after.all_changes(before, (key, _, _) => {
    keys.push(key)
    true
  })

  // A proof can't follow the walk above, but it can this one.
  found = Set.of(keys)
  if not after.all_changes(before, (key, _, _) => found.has(key)) { panic("they were all added") }
  keys
}
