import calls { Edit, Seen }
import server/scenarios { TestClient }
import ./account { signed_in }
import ./fixtures {
  acknowledge, archive, clock_face, days, hours, hours_on_monday, manager_of, move, publish,
  rewrite, set_detail, set_limit, timed_memo, wait_until,
}
import ./inbox
import ./main { play }
import ./people
import ./stores
import ./memos

with scenarios

// How the first memo in each manager's list stands, by their own screen.
fn deadlines(managers: [TestClient]) -> List<Text> {
  managers.map(manager => match manager.send(Server.inbox.list()).rows.first() {
    some(row) if row.deadline is some(at) => {
      "{if row.is_overdue { "overdue" } else { "by" }} {clock_face(at)}"
    }
    some(row) if row.standing.is_due() and not row.is_archived => "asked"
    else => "not asked"
  })
}

test "a manager is overdue from their deadline until they acknowledge" {
  play(() => {
    (ann, mo, yan, id) = hours_on_monday()
    both = [copy mo, copy yan]
    expect deadlines(both) == ["by Mon 11:00", "by Mon 11:00"]
    wait_until("Mon 10:00")
    acknowledge(yan, id)

    deadline = mo.send(Server.inbox.open(id)).deadline else panic("he has one")
    expect deadline == (ann.send(Server.memos.one(id)).published?.by.at else panic("it's out")) + 2h
    scenarios.wait(deadline - fixtures.server_time() - 1s)
    expect deadlines(both) == ["by Mon 11:00", "not asked"]
    scenarios.wait(1s)
    expect deadlines(both) == ["overdue Mon 11:00", "not asked"]

    acknowledge(mo, id)
    set_limit(ann, id, days(90))
    publish(ann, id)
    expect deadlines(both) == ["not asked", "not asked"]
  })
}

test "correcting the words starts a clock only for someone who wasn't waiting" {
  play(() => {
    (ann, mo, yan, id) = hours_on_monday()
    both = [copy mo, copy yan]
    wait_until("Mon 09:30")
    acknowledge(yan, id)
    wait_until("Mon 10:00")
    rewrite(ann, id, timed_memo("Hours", hours(2), `Close at {Closing time} sharp.`))
    publish(ann, id)
    expect deadlines(both) == ["by Mon 11:00", "by Mon 12:00"]

    // An undone edit asks Mo again, since he has acknowledged it.
    is_acknowledged = each(false, true)
    if is_acknowledged { acknowledge(mo, id) }
    wait_until("Mon 10:30")
    rewrite(ann, id, timed_memo("Hours", hours(2)))
    publish(ann, id)
    expect deadlines(both)
      == [if is_acknowledged { "by Mon 12:30" } else { "by Mon 11:00" }, "not asked"]
  })
}

test "acknowledging replaced words starts the clock afresh, but only once" {
  play(() => {
    (ann, mo, yan, id) = hours_on_monday()
    wait_until("Mon 09:10")
    opened = mo.send(Server.inbox.open(id)).letter.id
    acknowledge(yan, id)
    wait_until("Mon 10:00")
    for number in [1, 2] { set_detail(ann, number, "Closing time", "10pm") }
    expect deadlines([copy mo, copy yan]) == ["by Mon 11:00", "by Mon 12:00"]

    for time in ["Mon 10:30", "Mon 10:45"] {
      wait_until(time)
      mo.send(Server.inbox.acknowledge(opened))
      expect deadlines([copy mo, copy yan]) == ["by Mon 12:30", "by Mon 12:00"]
    }
  })
}

test "a new limit restarts the clocks when it's published, unless it's just as long" {
  play(() => {
    (ann, mo, yan, id) = hours_on_monday()
    both = [copy mo, copy yan]
    wait_until("Mon 12:00")
    set_limit(ann, id, days(1))
    expect deadlines(both) == ["overdue Mon 11:00", "overdue Mon 11:00"]
    wait_until("Mon 13:00")
    publish(ann, id)
    expect deadlines(both) == ["by Tue 13:00", "by Tue 13:00"]

    wait_until("Mon 14:00")
    rewrite(ann, id, timed_memo("New hours", hours(24)))
    publish(ann, id)
    expect deadlines(both) == ["by Tue 13:00", "by Tue 13:00"]
    set_limit(ann, id, none)
    publish(ann, id)
    expect deadlines(both) == ["asked", "asked"]
    set_limit(ann, id, hours(24))
    publish(ann, id)
    expect deadlines(both) == ["by Tue 14:00", "by Tue 14:00"]
  })
}

test "a clock starts when a manager is given a store, and afresh only if it's a different one" {
  play(() => {
    (ann, mo, _, id) = hours_on_monday()
    for (time, store) in [("Mon 12:00", some(1)), ("Mon 12:30", none), ("Mon 12:45", some(1))] {
      wait_until(time)
      ann.send(Server.people.invite("pat", "pat@example.com", :manager, store))
    }

    pat = people.invited("pat").0
    expect deadlines([copy mo, copy pat]) == ["overdue Mon 11:00", "by Mon 14:00"]
    wait_until("Mon 13:00")
    move(ann, people.id_of(ann, "mo"), 2)
    expect deadlines([copy mo, copy pat]) == ["by Mon 15:00", "by Mon 14:00"]
  })
}

test "an archived memo has no deadlines, and its clocks start when it's published again" {
  play(() => {
    (ann, mo, yan, id) = hours_on_monday()
    both = [copy mo, copy yan]
    wait_until("Mon 09:30")
    acknowledge(yan, id)
    wait_until("Mon 10:00")
    archive(ann, id)
    wait_until("Mon 12:00")
    expect deadlines(both) == ["not asked", "not asked"]
    wait_until("Mon 13:00")
    publish(ann, id)
    expect deadlines(both) == ["by Mon 15:00", "not asked"]
  })
}

test "a manager who loses their store loses their deadlines" {
  play(() => {
    (ann, _, _, _) = hours_on_monday()
    mo_id = people.id_of(ann, "mo")
    expect scenarios.stored_rows("deadlines").size == 2
    match each(0..4) {
      0 => ann.send(Server.stores.remove(Seen.of(ann.send(Server.stores.one(1)))))
      1 => ann.send(Server.people.set_disabled(mo_id, true))
      2 => signed_in("admin").send(Server.people.set_role(mo_id, :author))
      else => move(ann, mo_id, none)
    }

    expect scenarios.stored_rows("deadlines").map(row => row.key.contains(mo_id)) == [false]
  })
}
