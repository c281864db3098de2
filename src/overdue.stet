// Who is overdue, across all the memos.
import fields
import extra/data_table { Query, ServerPage }
import server/backend { Now, Staff }
import ./access
import ./account
import ./state { State }
import ./tracking

pub data OverdueRow {
  store_number: Int,
  store: Text,
  manager_id: Text,
  manager: Text,
  memo_id: Text,
  title: Text,
  deadline: Moment,
}

pub OverdueRow is fields.Fields

// How many are overdue on each memo that has any, by its id. A query that takes the time is run
// every few seconds, so this is kept apart from the list of memos, which is far more work.
export query counts(staff: Staff, db: State, now: Now) -> Map<Text, Int> {
  var found = Map<Text, Int>()
  for (memo_id, _, _) in access.passed_deadlines(db, staff, now) {
    found.get_or_insert(memo_id, 0) += 1
  }

  found
}

// Only the stores whose `detail` has that `value`, unless it's empty. The order is always the same,
// so `query` only picks the page.
export query rows(
  staff: Staff,
  db: State,
  now: Now,
  detail: Text = "",
  value: Text = "",
  query: Query = Query {},
) -> ServerPage<OverdueRow> {
  (stores, memos) = (tracking.staffing(db, staff), access.memos_in_force(db, staff))
  assignments = access.assignments(db, staff)
  var found = List<OverdueRow>()
  for (memo_id, manager_id, deadline) in access.passed_deadlines(db, staff, now) {
    store = stores[assignments[manager_id]].store
    if not value.is_empty() and store.value(detail) != value { continue }
    found.push(OverdueRow {
      store_number: store.number,
      store: store.name,
      manager_id,
      manager: account.name_of(db, manager_id),
      memo_id,
      title: memos[memo_id].title,
      deadline,
    })
  }

  found.sort_by(row => (row.deadline, row.store_number))
  query.page_of(found)
}
