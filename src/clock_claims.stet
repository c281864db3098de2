// The rules of the clocks, as NOTES.md has them, and what their proof needs. Only claims use these,
// so they share no code with clocks.stet.
part of state

// They're the start and the end of one change, and counting finds the latest rows in both.
spec fn can_compare(before: State, after: State) -> Bool {
  after.publications.has_same_origin(before.publications)
    and after.assignments.has_same_origin(before.assignments)
    and after.letters.has_same_origin(before.letters)
    and after.acknowledgments.has_same_origin(before.acknowledgments)
    and after.deadlines.has_same_origin(before.deadlines)
    and has_no_gaps(before.letters)
    and has_no_gaps(after.letters)
    and has_no_gaps(before.acknowledgments)
    and has_no_gaps(after.acknowledgments)
}

// A manager has a deadline of their own just while they're asked under a limit.
spec fn State.keeps_time(self) -> Bool {
  opaque
  every memo_id: Text, id: Text { @has_right_deadline(memo_id, id) }
}

spec fn State.has_right_deadline(self, memo_id: Text, id: Text) -> Bool {
  row = @deadlines.row((memo_id, id))
  if @is_on_the_clock(memo_id, id) { row?.owner == id } else { row is none }
}

spec fn follows_the_rules(before: State, after: State, now: Moment) -> Bool {
  opaque
  every memo_id: Text, id: Text {
    after.deadline_saved(memo_id, id) == deadline_by_the_rules(before, after, now, memo_id, id)
  }
}

spec fn deadline_by_the_rules(
  before: State,
  after: State,
  now: Moment,
  memo_id: Text,
  id: Text,
) -> Moment? {
  opaque
  if not after.is_on_the_clock(memo_id, id) { return none }
  starts = not before.is_on_the_clock(memo_id, id)
    or before.assignments.row(id) != after.assignments.row(id)
    or before.acknowledgments.count_in(:under((memo_id, id)))
      != after.acknowledgments.count_in(:under((memo_id, id)))
    or before.limit_published(memo_id) != after.limit_published(memo_id)
  if starts {
    now + (try after.limit_published(memo_id))
  } else {
    before.deadline_saved(memo_id, id)
  }
}

// No change leaves a manager with less than an hour, unless that was their deadline already.
pub proof fn nobody_is_caught_out(before: State, after: State, now: Now, memo_id: Text, id: Text) {
  claim if follows_the_rules(before, after, now) and after.deadline_saved(memo_id, id) is some(at) {
    at >= now + 1h or at == before.deadline_saved(memo_id, id)
  }
}

spec fn holds(row: Private<Deadline>?, id: Text, deadline: Moment?) -> Bool {
  stored = row else return deadline is none
  deadline is not none and stored.read(private_rows.read_as(id))?.at == deadline
}

pub spec fn have_same_deadlines(before: State, after: State) -> Bool {
  every memo_id: Text, id: Text {
    after.deadline_saved(memo_id, id) == before.deadline_saved(memo_id, id)
  }
}

spec fn is_untouched(before: State, after: State, memo_id: Text, id: Text) -> Bool {
  same_memo = before.publications.row(memo_id) == after.publications.row(memo_id)
  same_store = before.assignments.row(id) == after.assignments.row(id)
  before.deadlines.row((memo_id, id)) == after.deadlines.row((memo_id, id))
    and (same_memo or not after.assignments.has(id))
    and (same_store or not before.publications.has(memo_id))
    and (every number: Int {
      before.acknowledgments.row((memo_id, id, number))
        == after.acknowledgments.row((memo_id, id, number))
    })
    and every edition: Int {
      if after.limit_published(memo_id) is not none and after.assignments.row(id) is some(store) {
        before.letters.row((memo_id, store, edition))
          == after.letters.row((memo_id, store, edition))
      }
    }
}

proof fn untouched_clock_stands(before: State, after: State, now: Moment, memo_id: Text, id: Text) {
  claim if can_compare(before, after)
      and before.keeps_time()
      and is_untouched(before, after, memo_id, id) {
    after.has_right_deadline(memo_id, id)
      and holds(
        after.deadlines.row((memo_id, id)),
        id,
        deadline_by_the_rules(before, after, now, memo_id, id),
      )
  }

  numbering.same_rows_same_count(before.acknowledgments, after.acknowledgments, memo_id, id)
  if after.assignments.row(id) is some(store) {
    numbering.same_rows_same_count(before.letters, after.letters, memo_id, store)
  }

  prove if can_compare(before, after) and is_untouched(before, after, memo_id, id) {
    before.is_on_the_clock(memo_id, id) == after.is_on_the_clock(memo_id, id)
  }

  prove if before.keeps_time() { before.has_right_deadline(memo_id, id) }
}
