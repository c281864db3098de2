import server/scenarios { Checkpoint, checkpoint, kill, set_peer, start, wait }
import ./fixtures {
  acknowledge, archive, clock_face, days, hours, hours_on_monday, move, publish, rewrite,
  server_time, set_limit, timed_memo, wait_until,
}
import ./inbox
import ./main { play }
import ./people
import ./reminders

with scenarios

// When Mo and then Yan were told that a memo is overdue.
fn chased(since: Checkpoint = Checkpoint {}) -> List<List<Text>> {
  wait(10s)
  ["mo", "yan"].map(name => {
    mails = since.outgoing_calls("MAIL {name}@").filter(it => it.contains("Overdue: "))
    mails.map(it => clock_face(server_time() - Duration.from_ms(scenarios.now() - it.at)))
  })
}

test "a manager is emailed once when their deadline passes, with its title and no passages" {
  play(() => {
    (ann, _, yan, id) = hours_on_monday()
    wait_until("Mon 10:00")
    acknowledge(yan, id)
    wait_until("Mon 10:59")
    since = checkpoint()
    wait_until("Mon 11:01")
    [mail] = since.outgoing_calls("MAIL mo@") else panic("he gets one")
    expect mail.header("subject") == "Overdue: Hours"
    expect mail.body.contains("https://app.example/read/{id}")
    expect not mail.body.contains("Hours") and not mail.contains("9pm")

    // A correction leaves Mo's deadline as it was, and Yan's goes when that's undone.
    rewrite(ann, id, timed_memo("Hours", hours(2), "Close early."))
    publish(ann, id)
    rewrite(ann, id, timed_memo("Hours", hours(2)))
    publish(ann, id)
    wait_until("Wed 09:00")
    expect chased() == [["Mon 11:00"], []]
  })
}

test "a manager who is moved gets another email for their new deadline" {
  play(() => {
    (ann, _, _, _) = hours_on_monday()
    wait_until("Mon 13:00")
    move(ann, people.id_of(ann, "mo"), 2)
    wait_until("Tue 09:00")
    expect chased() == [["Mon 11:00", "Mon 15:00"], ["Mon 11:00"]]
  })
}

test "nobody is chased while a memo is archived" {
  play(() => {
    (ann, _, yan, id) = hours_on_monday()
    acknowledge(yan, id)
    wait_until("Mon 10:00")
    archive(ann, id)
    wait_until("Mon 13:00")
    publish(ann, id)
    wait_until("Tue 09:00")
    expect chased() == [["Mon 15:00"], []]
  })
}

test "an email that fell due while the server was down goes when it starts, and only then" {
  play(() => {
    (_, mo, yan, id) = hours_on_monday()
    wait_until("Mon 10:00")
    kill()
    wait_until("Mon 12:00")
    for _ in 0..2 {
      start([])
      for manager in [copy mo, copy yan] {
        reading = manager.send(Server.inbox.open(id))
        expect reading.is_overdue and reading.deadline.map(clock_face) == "Mon 11:00"
      }

      wait(10m)
      expect chased() == [["Mon 12:00"], ["Mon 12:00"]]
      kill()
    }
  })
}

test "whatever fails as a deadline passes, the email still goes, and any repeat is the same one" {
  play(() => {
    _ = hours_on_monday()
    wait_until("Mon 10:59")
    since = checkpoint()
    simulate(() => wait(2m))
    kill()
    start([])
    wait(1h)
    for name in ["mo", "yan"] {
      mails = since.outgoing_calls("MAIL {name}@")
      expect mails.all(it => it.header("subject") == "Overdue: Hours")
      expect Set.of(mails.map(it => it.header("message-id"))).size == 1
      expect not mails[0].header("message-id").is_empty()
    }
  })
}

test "an email that's held up goes only if that deadline still stands" {
  play(() => {
    (ann, mo, _, id) = hours_on_monday()
    wait_until("Mon 10:00")
    set_peer("smtp", :down)
    wait_until("Mon 11:30")
    var expected = [1, 1], until = "Mon 12:00"
    match each(0..7) {
      0 => {
        acknowledge(mo, id)
        expected = [0, 1]
      }
      1 => {
        archive(ann, id)
        expected = [0, 0]
      }
      2 => {
        set_limit(ann, id, days(1))
        publish(ann, id)
        expected = [0, 0]
      }
      3 => {
        move(ann, people.id_of(ann, "mo"), 2)
        expected = [0, 1]
      }
      4 => {
        // By then he's overdue again, and gets just that deadline's email.
        move(ann, people.id_of(ann, "mo"), 2)
        until = "Mon 14:00"
      }
      5 => expect ann.send(Server.reminders.remind_all(id)) == 2
      else => until = "Sat 12:00"
    }

    wait_until(until)
    since = checkpoint()
    set_peer("smtp", :ok)
    wait(30m)
    expect chased(since).map(times => Int(times.size)) == expected
  })
}
