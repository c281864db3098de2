// These tests break each rule in `State.rules` on purpose. The mutations never do, so nothing else
// would notice if a rule were weakened or removed.

fn sample_state() -> State {
  var sample = State {}
  sample.stores.insert(1, Store { number: 1, name: "Leith" })
  sample
}

// Ann is an author, and everyone else is a manager.
fn is_allowed(user_id: Str, make_edit: fn(edit State)) -> Bool {
  role = if user_id == "ann" { Role.author } else { Role.manager }
  before = sample_state()
  var after = copy before, tx = saved_state.fake_tx(user_id, Moment.epoch(), role.rank())
  make_edit(edit after)
  saved_state.run_rules(before, after, edit tx)
  tx.broken_rule is none
}

test "only head office can set someone else's name" {
  expect is_allowed(each("ann", "mo"), db => db.names.put("mo", "Mo"))
  expect not is_allowed("mo", db => db.names.put("ann", "Ann"))
}

test "only head office changes the stores and who runs them" {
  renamed = Store { number: 1, name: "Leith Walk" }
  expect is_allowed("ann", db => db.stores.put(1, renamed))
  expect not is_allowed("mo", db => db.stores.put(1, renamed))
  expect not is_allowed("mo", db => db.stores.remove(1))
  expect not is_allowed("mo", db => db.assignments.put("mo", 1))
  expect not is_allowed("mo", db => db.details.put("Phone", Detail { name: "Phone", kind: :text }))
}

test "only head office changes a memo" {
  draft =
    Private(head_office, SavedDraft { memo: Memo {}, editor_id: "", edited_at: Moment.epoch() })
  expect is_allowed("ann", db => db.drafts.put("new", draft))
  expect not is_allowed("mo", db => db.drafts.put("new", draft))
}
