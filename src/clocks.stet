// Each manager's clock for each memo, which is saved as its deadline. Many things can start or stop
// one, so no mutation does that itself. Every change ends by comparing what it found with what it
// leaves.
part of state

fn update_clocks(before: State, edit after: State, now: Moment) {
  for (memo_id, manager_id) in affected_clocks(before, after) {
    match next_for_clock(before, after, memo_id, manager_id) {
      :stop => after.deadlines.remove((memo_id, manager_id))
      :start(limit) => {
        after.deadlines.put((memo_id, manager_id), Private(manager_id, Deadline {
          at: now + limit,
        }))
      }
      :run_on => {}
    }
  }
}

type ClockStep = stop | start(limit: Duration) | run_on

fn next_for_clock(before: State, after: State, memo_id: Str, manager_id: Str) -> ClockStep {
  limit = limit_for(after, memo_id, manager_id) else return :stop
  clock = (memo_id, manager_id)
  runs_on = before.deadlines.has(clock)
    and before.assignments.get(manager_id) == after.assignments.get(manager_id)
    and before.acknowledgments.count_under(clock) == after.acknowledgments.count_under(clock)
    and access.limit_in_force(before, memo_id) == limit

  if runs_on { :run_on } else { :start(limit) }
}

// Returns none unless the manager is asked to acknowledge the memo, and it has a limit.
fn limit_for(db: State, memo_id: Str, manager_id: Str) -> Duration? {
  limit = try access.limit_in_force(db, memo_id)
  if access.is_asked(db, memo_id, manager_id) { limit } else { none }
}

// Each memo's id and manager's id whose clock a change may have affected.
fn affected_clocks(before: State, after: State) -> List<(Text, Text)> {
  var pairs = Set<(Text, Text)>()
  _ = after.publications.all_changes(before.publications, (memo_id, _, _) => {
    for id in after.assignments.all().keys() { pairs.add((memo_id, id)) }
    true
  })

  _ = after.assignments.all_changes(before.assignments, (id, _, _) => {
    for memo_id in after.publications.all().keys() { pairs.add((memo_id, id)) }
    true
  })

  _ = after.letters.all_changes(before.letters, ((memo_id, number, _), _, _) => {
    for id in after.assignments.all_with_key(it => it.store, number).keys() {
      pairs.add((memo_id, id))
    }

    true
  })

  _ = after.acknowledgments.all_changes(before.acknowledgments, ((memo_id, id, _), _, _) => {
    pairs.add((memo_id, id))
    true
  })

  _ = after.deadlines.all_changes(before.deadlines, (clock, _, _) => {
    pairs.add(clock)
    true
  })

  List.filled_by(pairs.size, at => copy pairs.key_at(at))
}
