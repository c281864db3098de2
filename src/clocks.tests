import calls { Seen }
import random
import tasks
import server/scenarios { Checkpoint, TestClient, kill, start, wait }
import ../share/examples { memo_of, named_store, only, plain_lines }
import ../share/time_limit { TimeLimit }
import ./account { signed_in }
import ./fixtures {
  acknowledge, archive, clock_face, days, hours, hours_on_monday, manager_of, move, opened_id,
  publish, remove_store, rewrite, server_time, set_detail, set_limit, timed_memo, wait_until,
}
import ./inbox { LetterId }
import ./main { play }
import ./overdue
import ./people
import ./stores
import ./tracking
import ./memos

with scenarios

// How the first memo in each manager's list stands, by their own screen.
fn deadlines(managers: [TestClient]) -> List<Text> {
  managers.map(manager => match manager.send(Server.inbox.list()).rows.first() {
    some(row) if row.deadline is some(at) => {
      "{if row.is_overdue { "overdue" } else { "by" }} {clock_face(at)}"
    }
    some(row) if row.standing.is_asked(row.is_archived) => "asked"
    else => "not asked"
  })
}

test "a manager is overdue from their deadline until they acknowledge" {
  play(() => {
    (ann, mo, yan, id) = hours_on_monday()
    both = [copy mo, copy yan]
    expect deadlines(both) == ["by Mon 11:00", "by Mon 11:00"]
    wait_until("Mon 10:00")
    acknowledge(yan, id)

    deadline = mo.send(Server.inbox.open(id)).deadline else panic("he has one")
    expect deadline == (ann.send(Server.memos.one(id)).published?.by.at else panic("it's out")) + 2h
    wait(deadline - server_time() - 1s)
    expect deadlines(both) == ["by Mon 11:00", "not asked"]
    wait(1s)
    expect deadlines(both) == ["overdue Mon 11:00", "not asked"]

    acknowledge(mo, id)
    set_limit(ann, id, days(90))
    publish(ann, id)
    expect deadlines(both) == ["not asked", "not asked"]
  })
}

test "correcting the words starts a clock only for someone who wasn't waiting" {
  play(() => {
    (ann, mo, yan, id) = hours_on_monday()
    both = [copy mo, copy yan]
    wait_until("Mon 09:30")
    acknowledge(yan, id)
    wait_until("Mon 10:00")
    rewrite(ann, id, timed_memo("Hours", hours(2), `Close at {Closing time} sharp.`))
    publish(ann, id)
    expect deadlines(both) == ["by Mon 11:00", "by Mon 12:00"]

    // An undone edit asks Mo again, since he has acknowledged it.
    is_acknowledged = each(false, true)
    if is_acknowledged { acknowledge(mo, id) }
    wait_until("Mon 10:30")
    rewrite(ann, id, timed_memo("Hours", hours(2)))
    publish(ann, id)
    expect deadlines(both)
      == [if is_acknowledged { "by Mon 12:30" } else { "by Mon 11:00" }, "not asked"]
  })
}

test "acknowledging replaced words starts the clock afresh, but only once" {
  play(() => {
    (ann, mo, yan, id) = hours_on_monday()
    wait_until("Mon 09:10")
    opened = opened_id(mo, id)
    acknowledge(yan, id)
    wait_until("Mon 10:00")
    for number in [1, 2] { set_detail(ann, number, "Closing time", "10pm") }
    expect deadlines([copy mo, copy yan]) == ["by Mon 11:00", "by Mon 12:00"]

    for time in ["Mon 10:30", "Mon 10:45"] {
      wait_until(time)
      mo.send(Server.inbox.acknowledge(opened))
      expect deadlines([copy mo, copy yan]) == ["by Mon 12:30", "by Mon 12:00"]
    }
  })
}

test "a new limit restarts the clocks when it's published, unless it's just as long" {
  play(() => {
    (ann, mo, yan, id) = hours_on_monday()
    both = [copy mo, copy yan]
    wait_until("Mon 12:00")
    set_limit(ann, id, days(1))
    expect deadlines(both) == ["overdue Mon 11:00", "overdue Mon 11:00"]
    wait_until("Mon 13:00")
    publish(ann, id)
    expect deadlines(both) == ["by Tue 13:00", "by Tue 13:00"]

    wait_until("Mon 14:00")
    rewrite(ann, id, timed_memo("New hours", hours(24)))
    publish(ann, id)
    expect deadlines(both) == ["by Tue 13:00", "by Tue 13:00"]
    set_limit(ann, id, none)
    publish(ann, id)
    expect deadlines(both) == ["asked", "asked"]
    set_limit(ann, id, hours(24))
    publish(ann, id)
    expect deadlines(both) == ["by Tue 14:00", "by Tue 14:00"]
  })
}

test "a clock starts when a manager is given a store, and afresh only if it's a different one" {
  play(() => {
    (ann, mo, _, id) = hours_on_monday()
    for (time, store) in [("Mon 12:00", some(1)), ("Mon 12:30", none), ("Mon 12:45", some(1))] {
      wait_until(time)
      ann.send(Server.people.invite("pat", "pat@example.com", :manager, store))
    }

    pat = people.invited("pat").0
    expect deadlines([copy mo, copy pat]) == ["overdue Mon 11:00", "by Mon 14:00"]
    wait_until("Mon 13:00")
    move(ann, people.id_of(ann, "mo"), 2)
    expect deadlines([copy mo, copy pat]) == ["by Mon 15:00", "by Mon 14:00"]
  })
}

test "an archived memo has no deadlines, and its clocks start when it's published again" {
  play(() => {
    (ann, mo, yan, id) = hours_on_monday()
    both = [copy mo, copy yan]
    wait_until("Mon 09:30")
    acknowledge(yan, id)
    wait_until("Mon 10:00")
    archive(ann, id)
    wait_until("Mon 12:00")
    expect deadlines(both) == ["not asked", "not asked"]
    wait_until("Mon 13:00")
    publish(ann, id)
    expect deadlines(both) == ["by Mon 15:00", "not asked"]
  })
}

test "a manager who loses their store loses their deadlines" {
  play(() => {
    (ann, _, _, _) = hours_on_monday()
    mo_id = people.id_of(ann, "mo")
    expect scenarios.stored_rows("deadlines").size == 2
    match each(0..4) {
      0 => remove_store(ann, 1)
      1 => ann.send(Server.people.set_disabled(mo_id, true))
      2 => signed_in("admin").send(Server.people.set_role(mo_id, :author))
      else => move(ann, mo_id, none)
    }

    expect scenarios.stored_rows("deadlines").map(row => row.key.contains(mo_id)) == [false]
  })
}

test "when managers acknowledge as an author changes the limit, the clocks agree with the record" {
  play(() => {
    simulate(only: [], () => {
      (ann, mo, yan, id) = hours_on_monday()
      (both, mo_id) = ([copy mo, copy yan], people.id_of(ann, "mo"))
      opened = both.map(manager => opened_id(manager, id))
      set_detail(ann, 1, "Closing time", "10pm")
      set_limit(ann, id, days(1))
      wait_until("Mon 12:00")
      _ = tasks.map_index(3, i => if i == 2 {
        publish(ann, id)
      } else {
        both[i].send(Server.inbox.acknowledge(opened[i]))
      })

      // Whichever came first, Mo has newer words to do under the new limit.
      expect deadlines(both) == ["by Tue 12:00", "not asked"]
      [entry] = ann.send(Server.tracking.record(id, mo_id)) else panic("he acknowledged once")
      published_at = ann.send(Server.memos.one(id)).published?.by.at else panic("it's out")
      if entry.at != published_at { expect entry.is_late == (entry.at < published_at) }
    })
  })
}

// ## Against a model

// NOTES.md's rules, with none of the app's code. `screen` has the letter that they last opened.
data ModelManager {
  client: TestClient,
  name: Text,
  id: Text,
  store: Int?,
  screen: (LetterId, Text)? = none,
  acknowledged: Text = "",
  late_marks: List<Bool> = [],
  clock_started: Moment?,
  is_told: Bool = false,
  overdue_emails: Int = 0,
}

// Stores 1 and 2 get the memo, and store 3 doesn't. `texts` has what each holds, by its number.
data Model {
  team: List<ModelManager>,
  closing_times: List<Text> = ["", "9pm", "9pm"],
  texts: List<Text> = ["", "Close at 9pm.", "Close at 9pm.", ""],
  ending: Text = ".",
  limit: Duration? = 2h,
  is_archived: Bool = false,
}

fn Model.is_asked(self, it: ModelManager) -> Bool {
  not @is_archived and it.store is some(number) and @texts[number] != it.acknowledged
}

fn Model.deadline(self, it: ModelManager) -> Moment? { (try it.clock_started) + (try @limit) }

fn Model.is_overdue(self, it: ModelManager) -> Bool {
  @deadline(it) is some(at) and server_time() >= at
}

fn ModelManager.restart(edit self) { (@clock_started, @is_told) = (server_time(), false) }

fn Model.settle(edit self) {
  for number in [1, 2] {
    if not @is_archived {
      @texts[number] = "Close at {@closing_times[number]}{@ending}"
    }
  }

  for at in 0..@team.size {
    if not @is_asked(@team[at]) {
      @team[at].clock_started = none
    } else if @team[at].clock_started is none {
      @team[at].restart()
    }

    if @is_overdue(@team[at]) and not @team[at].is_told {
      @team[at].is_told = true
      @team[at].overdue_emails += 1
    }
  }
}

const model_limits: List<(TimeLimit?, Duration?)> = [
  (none, none),
  (TimeLimit { count: 1 }, 1h),
  (TimeLimit { count: 1 }, 1h),
  (TimeLimit { count: 2 }, 2h),
  (TimeLimit { count: 24 }, 24h),
  (TimeLimit { count: 1, unit: :days }, 24h),
]

fn Model.take_step(edit self, ann: TestClient, id: Str, edit rng: random.Rng) {
  who = rng.below(2)
  match rng.below(14) {
    0 | 1 => {
      ending = if rng.below(2) == 0 { "." } else { " sharp." }
      memo = memo_of("Hours", [
        ("Close at \{Closing time}{ending}", [only("Closing time", ["9pm", "10pm"])]),
      ])
      rewrite(ann, id, Memo { ..memo, limit: ann.send(Server.memos.one(id)).draft.limit })
      publish_model(edit self, ann, id, ending)
    }
    2 => set_limit(ann, id, model_limits[rng.below(model_limits.size)].0)
    3 => if rng.below(3) == 0 {
      archive(ann, id)
      @is_archived = true
    }
    4 | 5 => {
      @closing_times[who + 1] = if rng.below(2) == 0 { "9pm" } else { "10pm" }
      set_detail(ann, who + 1, "Closing time", @closing_times[who + 1])
    }
    6 => {
      store = [none, some(1), some(1), some(2), some(2), some(3)][rng.below(6)]
      move(ann, @team[who].id, store)
      if store != @team[who].store { @team[who].restart() }
      @team[who].store = store
    }
    7 | 8 | 9 => {
      letter = @team[who].client.send(Server.inbox.open(id)).letter catch _ { return }
      @team[who].screen = (letter.id, plain_lines(letter.wording).join(""))
    }
    10 | 11 | 12 => {
      (letter_id, text) = copy (@team[who].screen else return)
      is_refused = @team[who].client.send(Server.inbox.acknowledge(letter_id)) fails _
      if is_refused or text == @team[who].acknowledged { return }
      @team[who].late_marks.insert(0, @is_overdue(@team[who]))
      @team[who].acknowledged = text
      @team[who].restart()
    }
    else => {
      kill()
      start([])
    }
  }
}

fn publish_model(edit model: Model, ann: TestClient, id: Str, ending: Str) {
  publish(ann, id)
  typed = ann.send(Server.memos.one(id)).draft.limit
  limit = (model_limits.first_where(it => it.0 == typed) else panic("it's one of those")).1
  if limit != model.limit {
    for edit it in model.team { it.restart() }
  }

  (model.ending, model.limit, model.is_archived) = (ending, limit, false)
}

fn Model.check(self, ann: TestClient, id: Str) {
  recipients = ann.send(Server.tracking.recipients(id))
  overdue_rows = ann.send(Server.overdue.rows()).rows
  expect (ann.send(Server.overdue.counts()).get(id) else 0) == @team.count(it => @is_overdue(it))
  for it in @team {
    expected = (@deadline(it).map(clock_face), @is_overdue(it))
    own = copy it.client.send(Server.inbox.list()).rows.first()
    expect (own is some(row) and row.standing.is_asked(row.is_archived)) == @is_asked(it)
    expect (own?.deadline.map(clock_face), own?.is_overdue == true) == expected
    tracked = recipients.first_where(row => row.manager_id == it.id)
    expect (tracked?.deadline, tracked?.is_overdue == true) == (own?.deadline, expected.1)
    expect overdue_rows.any(row => row.manager_id == it.id) == expected.1
    expect ann.send(Server.tracking.record(id, it.id)).map(entry => entry.is_late) == it.late_marks
    mails = Checkpoint {}.outgoing_calls("MAIL {it.name}@")
    expect mails.count(mail => mail.header("subject") == "Overdue: Hours") == it.overdue_emails
  }
}

// The steps are 25 minutes apart, so no deadline falls on one.
test "whatever happens, deadlines, late marks and overdue emails are as the rules say" {
  set_time_limit(5m)
  seed = each(0..6)
  play(() => {
    (ann, mo, yan, id) = hours_on_monday()
    began = server_time()
    rewrite(ann, id, Memo {
      ..memo_of("Hours", [(`Close at {Closing time}.`, [only("Closing time", ["9pm", "10pm"])])]),
      limit: hours(2),
    })

    publish(ann, id)
    ann.send(Server.stores.add(named_store(3, "Ayr", "North", "", "")))
    team = [(mo, "mo", 1), (yan, "yan", 2)].map(((client, name, store)) => ModelManager {
      client,
      name,
      id: people.id_of(ann, name),
      store,
      clock_started: began,
    })

    var rng = random.new(u64(seed)), model = Model { team }
    for step in 1..=120 {
      wait(began + 25m * step - server_time())
      model.settle()
      model.take_step(ann, id, edit rng)
      model.settle()
      model.check(ann, id)
    }
  })
}
