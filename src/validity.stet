// What's true of all the saved rows, which the proofs rest on, and the longer of the tests by which
// `State.invariants` makes sure of it.
part of state

// This is true of the rows that a server starts with, and after every change.
pub spec fn State.is_valid(self) -> Bool {
  has_no_gaps(@letters)
    and has_no_gaps(@acknowledgments)
    and are_under_own_numbers(@stores)
    and belong_to_stores(@letters)
    and belong_to_managers(@acknowledgments)
    and @keeps_time()
}

// What the proof of the clocks has to know about a loop that sends letters.
pub spec fn State.only_adds_letters_to(self, was: State) -> Bool {
  identical(self, State { ..was, letters: @letters })
    and @letters.has_same_origin(was.letters)
    and (not has_no_gaps(was.letters) or has_no_gaps(@letters))
    and (not belong_to_stores(was.letters) or belong_to_stores(@letters))
}

spec fn belong_to_stores(letters: Table<(Text, Int, Int), Private<Letter>>) -> Bool {
  every memo_id: Text, store: Int, edition: Int {
    if letters.row((memo_id, store, edition)) is some(row) { row.owner == store_as_owner(store) }
  }
}

// Tests the letters that have changed since `before`. At a start that's empty, and they all have.
fn are_addressed_right(
  before: Table<(Text, Int, Int), Private<Letter>>,
  letters: Table<(Text, Int, Int), Private<Letter>>,
) -> Bool {
  claim if result and before.size() == 0 { belong_to_stores(letters) }

  if before.size() == 0 {
    return letters.all().keys().all(key => letters.get(key)?.owner == store_as_owner(key.1))
  }

  letters.all_changes(before, (key, _, row) => row?.owner == store_as_owner(key.1))
}

spec fn belong_to_managers(rows: Table<(Text, Text, Int), Private<Acknowledgment>>) -> Bool {
  every memo_id: Text, manager_id: Text, number: Int {
    if rows.row((memo_id, manager_id, number)) is some(row) { row.owner == manager_id }
  }
}

spec fn are_under_own_numbers(stores: Table<Int, Store>) -> Bool {
  every number: Int {
    if stores.row(number) is some(store) { store.number == number }
  }
}

pub proof fn new_state_is_valid() { claim State {}.is_valid() }

fn clocks_are_right(before: State, after: State) -> Bool {
  claim if result and can_compare(before, after) and before.keeps_time() { after.keeps_time() }

  clocks = affected_clocks(before, after)
  prove every memo_id: Text, id: Text {
    if can_compare(before, after) and before.keeps_time() and not clocks.has((memo_id, id)) {
      after.has_right_deadline(memo_id, id)
    }
  } by {
    untouched_clock_stands(before, after, Moment.epoch(), memo_id, id)
  }

  clocks.all(((memo_id, id)) => {
    owner = after.deadlines.get((memo_id, id))?.owner
    if limit_for(after, memo_id, id) is none { owner is none } else { owner == id }
  })
}
