// Who has acknowledged a memo, and who still hasn't.
import fields
import server/backend { Now, Staff }
import ../share/chain { Store }
import ../share/standing { Standing, Status, standing_of }
import ../share/wording { Wording, no_wording }
import ./access
import ./account
import ./managers { Manager }
import ./state { State }

// A manager, or a store that gets the memo and has none.
pub data Recipient {
  store: Text,
  store_number: Int,
  manager_id: Text = "",
  manager: Text = "",
  status: Status,
  sent_at: Moment? = none,
  deadline: Moment? = none,
  is_overdue: Bool = false,
  acknowledged_at: Moment? = none,
  was_late: Bool = false,
}

pub Recipient is fields.Fields

export query recipients(staff: Staff, db: State, now: Now, id: Text) -> List<Recipient> {
  deadlines = access.deadlines(db, staff, id)
  current = current_recipients(db, staff, id, staffing(db, staff)).map(it => {
    deadline = deadlines.get(it.manager_id) else return copy it
    Recipient { ..it, deadline: deadline.at, is_overdue: deadline.has_passed(now) }
  })

  current + former_recipients(db, staff, id, Set.of(current.map(it => copy it.manager_id)))
}

pub data StaffedStore { store: Store, managers: List<Manager> = [] }

// Each store and its managers, by its number.
pub fn staffing(db: State, staff: Staff) -> Map<Int, StaffedStore> {
  var stores =
    Map.of(access.stores(db, staff), store => (Int(store.number), StaffedStore { store }))
  for manager in managers.all(db, staff) { stores[manager.store].managers.push(manager) }
  stores
}

pub fn current_recipients(
  db: State,
  staff: Staff,
  memo_id: Str,
  stores: Map<Int, StaffedStore>,
) -> List<Recipient> {
  // A manager is shown with new words exactly when their text isn't what they last acknowledged.
  claim every it in result {
    it.status is :no_manager
      or it.status.has_new_words()
        == (db.words_held(memo_id, it.store_number)
          != db.words_acknowledged(memo_id, it.manager_id))
  }

  // Nobody who has new words is left off.
  claim every number, it in stores { lists_the_team(db, memo_id, number, it.managers, result) }

  var found = List<Recipient>()
  for number, it in stores {
    invariant every done, staffed in stores {
      _rest.has(done) or lists_the_team(db, memo_id, done, staffed.managers, found)
    }

    letter = access.latest_letter(db, staff, memo_id, number)
    wording = letter?.wording else no_wording
    vacancy = Recipient {
      store: it.store.name,
      store_number: number,
      status: :no_manager,
      sent_at: letter?.sent_at,
    }

    if it.managers.is_empty() and not wording.is_empty() { found.push(vacancy) }
    for at, manager in it.managers {
      invariant lists_the_team(db, memo_id, number, it.managers[..at], found)

      last = access.latest_acknowledgment(db, staff, memo_id, manager.id)
      status = status_of(standing_of(wording, last?.wording), wording.is_empty()) else continue
      found.push(Recipient {
        ..vacancy,
        manager_id: manager.id,
        manager: manager.name,
        status,
        acknowledged_at: last?.at,
        was_late: last?.is_late == true,
      })
    }
  }

  found
}

// Whether each of a store's managers who has new words is listed as having them.
spec fn lists_the_team(
  db: State,
  memo_id: Text,
  store: Int,
  team: [Manager],
  listed: [Recipient],
) -> Bool {
  every manager in team {
    db.words_held(memo_id, store) == db.words_acknowledged(memo_id, manager.id)
      or any it in listed { it.manager_id == manager.id and it.status.has_new_words() }
  }
}

// This is none for a manager who doesn't get the memo, and knows it.
table status_of(standing: Standing, gets_nothing: Bool) -> Status? {
  :unread       | _     => :unread
  :changed      | _     => :changed
  :acknowledged | false => :acknowledged
  _             | _     => none
}

fn former_recipients(db: State, staff: Staff, memo_id: Str, current: Set<Text>) -> List<Recipient> {
  var found = Map<Text, Recipient>()
  for (manager_id, row) in access.acknowledgments(db, staff, memo_id) {
    if current.has(manager_id) { continue }
    found[manager_id] = Recipient {
      store: store_name(db, row.store),
      store_number: row.store,
      manager_id,
      manager: account.name_of(db, manager_id),
      status: :former,
      acknowledged_at: row.at,
      was_late: row.is_late,
    }
  }

  found.values()
}

fn store_name(db: State, number: Int) -> Text { db.stores.get(number)?.name else "Removed store" }

pub data Entry { store: Text, wording: Wording, at: Moment, is_late: Bool }

// Everything that one manager has acknowledged of a memo, newest first.
export query record(staff: Staff, db: State, id: Text, manager_id: Text) -> List<Entry> {
  access.acknowledgments_by(db, staff, id, manager_id).reversed().map(row => {
    Entry {
      store: store_name(db, row.store),
      wording: row.wording,
      at: row.at,
      is_late: row.is_late,
    }
  })
}

// This is only worked out for a memo that's in force, so `waiting` is how many are asked.
pub data Progress { acknowledged: Int, waiting: Int, unmanaged_stores: Int }

pub fn progress_of(everyone: [Recipient]) -> Progress {
  Progress {
    acknowledged: everyone.count(it => it.status is :acknowledged),
    waiting: everyone.count(it => it.status.has_new_words()),
    unmanaged_stores: everyone.count(it => it.status is :no_manager),
  }
}
