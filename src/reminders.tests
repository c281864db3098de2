import random
import test_tabs
import server/scenarios {
  Checkpoint, OutgoingCall, PeerResponse, TestClient, checkpoint, last_as_reply, set_peer, wait,
}
import ../share/examples { memo_of, only }
import ../share/memo { Memo }
import ./details
import ./fixtures {
  acknowledge, archive, days, hours, two_part_memo, hours_on_monday, manager_of, move, open_chain,
  publish, rewrite, set_detail, set_limit, timed_memo, wait_until, write_memo,
}
import ./inbox
import ./main { play }

with scenarios

// How many emails each of these people has had.
fn mails(since: Checkpoint, names: [Str]) -> List<Int> {
  wait(10s)
  names.map(name => Int(since.outgoing_calls("MAIL {name}@example.com").size))
}

test "a manager is emailed when they come to have something to acknowledge, and only then" {
  play(() => {
    ann = open_chain()
    (mo, pat) = (manager_of(ann, 1, "mo").0, manager_of(ann, 2, "pat").0)
    _ = (manager_of(ann, 3, "yan"), manager_of(ann, 4, "tim"))
    (id, first) = (write_memo(ann, two_part_memo()), checkpoint())
    publish(ann, id)
    expect mails(first, ["mo", "pat", "yan", "tim"]) == [1, 1, 1, 0]
    expect last_as_reply(first.outgoing_calls("MAIL mo@")).contains("https://app.example/read/{id}")

    // Yan has already been asked, and Pat's words don't change.
    acknowledge(mo, id)
    acknowledge(pat, id)
    second = checkpoint()
    rewrite(ann, id, two_part_memo(ovens: "Ovens on."))
    publish(ann, id)
    expect mails(second, ["mo", "pat", "yan", "tim"]) == [1, 0, 0, 0]
  })
}

test "an author reminds those who still haven't acknowledged" with test_tabs {
  play(() => {
    ann = open_chain()
    id = write_memo(ann, two_part_memo())
    publish(ann, id)
    acknowledge(manager_of(ann, 1, "mo").0, id)
    _ = (manager_of(ann, 2, "pat"), manager_of(ann, 2, "pia"), manager_of(ann, 4, "tim"))
    (tab, since) = (ann.open_tab("/memos/{id}/acknowledgments"), checkpoint())
    tab.click("Remind 2 managers")
    tab.click("Send")
    expect mails(since, ["mo", "pat", "pia", "tim"]) == [0, 1, 1, 0]
  })
}

test "nobody is reminded of an archived memo" {
  play(() => {
    ann = open_chain()
    id = write_memo(ann, two_part_memo())
    publish(ann, id)
    archive(ann, id)
    expect ann.send(Server.reminders.remind_all(id)) fails e and e.message.contains("is archived")
  })
}

test "a manager is emailed when a memo comes out of the archive with new wording" {
  play(() => {
    ann = open_chain()
    id = write_memo(ann, two_part_memo())
    publish(ann, id)
    archive(ann, id)
    _ = manager_of(ann, 1, "mo")
    since = checkpoint()
    rewrite(ann, id, two_part_memo(ovens: "Ovens on."))
    publish(ann, id)
    expect mails(since, ["mo"]) == [1]
  })
}

test "a publish that sets or changes the limit sends one email to each manager who is waiting" {
  play(() => {
    (ann, _, yan, id) = hours_on_monday()
    expect mails(Checkpoint {}, ["mo", "yan"]) == [2, 2]  // The first was their invitation.
    acknowledge(yan, id)
    for (draft, expected) in [
      (timed_memo("Hours", days(1)), [1, 0]),
      (timed_memo("Hours", hours(24)), [0, 0]),
      (timed_memo("Hours", none), [0, 0]),
      (timed_memo("Hours", hours(24)), [1, 0]),
      (timed_memo("New hours", hours(3)), [1, 1]),
      (timed_memo("Newer hours", hours(3)), [0, 0]),
    ] {
      since = checkpoint()
      rewrite(ann, id, draft)
      publish(ann, id)
      expect mails(since, ["mo", "yan"]) == expected
      for mail in since.outgoing_calls("MAIL") {
        expect mail.header("subject") == "Please acknowledge: {draft.title}"
      }
    }
  })
}

test "an email that's held up doesn't go once the memo has been archived" {
  play(() => {
    ann = open_chain()
    id = write_memo(ann, two_part_memo())
    _ = manager_of(ann, 1, "mo")
    set_peer("smtp", :down)
    publish(ann, id)
    wait(1m)
    archive(ann, id)
    since = checkpoint()
    set_peer("smtp", :ok)
    wait(30m)
    expect mails(since, ["mo"]) == [0]
  })
}

test "an email is given up after three days without a relay, or at once if the relay refuses it" {
  set_time_limit(2m)
  (fault, lasts, expected): (PeerResponse, Duration, Int) = each(
    (:down, 71h, 1),
    (:down, 73h, 0),
    (:status(450), 1m, 1),
    (:status(550), 1m, 0),
    (:status(552), 1m, 0),
  )
  play(() => {
    ann = open_chain()
    id = write_memo(ann, two_part_memo())
    _ = manager_of(ann, 1, "mo")
    wait(10s)
    set_peer("smtp", fault)
    publish(ann, id)
    wait(lasts)
    since = checkpoint()
    set_peer("smtp", :ok)
    wait(30m)
    expect mails(since, ["mo"]) == [expected]
  })
}

fn is_asked(manager: TestClient) -> Bool {
  manager.send(Server.inbox.list()).rows.any(row => row.standing.is_asked(row.is_archived))
}

// York gets only the passage about ovens, so with that empty it doesn't get the memo.
const oven_passages: List<Text> = ["Ovens off.", "Ovens on.", ""]

test "whatever happens while mail is held up, it goes just to someone who is newly asked" {
  set_time_limit(2m)
  seed = each(0..3)
  play(() => {
    ann = open_chain()
    id = write_memo(ann, two_part_memo())
    publish(ann, id)
    (yan, _) = manager_of(ann, 3, "yan")
    var rng = random.new(u64(seed))
    for _ in 0..15 {
      set_peer("smtp", :down, optional: true)
      var is_news = false
      for _ in 0..=rng.below(3) {
        was_asked = is_asked(yan)
        match rng.below(4) {
          0 => archive(ann, id)
          1 => if was_asked { acknowledge(yan, id) }
          else => {
            rewrite(ann, id, two_part_memo(ovens: oven_passages[rng.below(3)]))
            publish(ann, id)
          }
        }

        is_news = is_asked(yan) and (is_news or not was_asked)
      }

      since = checkpoint()
      set_peer("smtp", :ok)
      wait(15m)
      expect (mails(since, ["yan"])[0] > 0) == is_news
    }
  })
}

// ## Subjects

// The subjects of someone's emails about memos, in the order that they came.
fn subjects(name: Str, since: Checkpoint = Checkpoint {}) -> List<Text> {
  wait(10s)
  since.outgoing_calls("MAIL {name}@")
    .map(it => it.header("subject"))
    .filter(it => it != "You're invited")
}

// The id of the memo that an email's link opens.
fn linked_memo(mail: OutgoingCall) -> Text {
  (_, some(id)) = mail.body.cut_text("https://app.example/read/") else panic("it has a link")
  id.trim()
}

test "an email has the memo's title in its subject, and its link but no passages in its body" {
  play(() => {
    (_, _, _, id) = hours_on_monday()
    for name in ["mo", "yan"] {
      expect subjects(name) == ["Please acknowledge: Hours"]
      [_, mail] = Checkpoint {}.outgoing_calls("MAIL {name}@") else panic("one is the invitation")
      expect mail.body.lines() == [
        "Please read your store's version of this memo, and acknowledge it:",
        "",
        "https://app.example/read/{id}",
      ]
      expect not mail.contains("Close at") and not mail.contains("9pm")
    }
  })
}

test "a reminder and an overdue email name the memo, to just the manager who is waiting" {
  play(() => {
    (ann, _, yan, id) = hours_on_monday()
    wait_until("Mon 10:00")
    acknowledge(yan, id)
    wait_until("Mon 10:15")
    since = checkpoint()
    expect ann.send(Server.reminders.remind_all(id)) == 1
    expect subjects("mo", since) == ["Please acknowledge: Hours"]
    wait_until("Mon 10:59")
    expect subjects("mo", since) == ["Please acknowledge: Hours"]
    wait_until("Mon 11:01")
    expect subjects("mo", since) == ["Please acknowledge: Hours", "Overdue: Hours"]
    expect subjects("yan", since) == []
  })
}

test "with two memos waiting, each link opens the one that its subject names" {
  play(() => {
    (ann, _, _, hours_id) = hours_on_monday()
    wait_until("Mon 09:30")
    recall_id = write_memo(ann, timed_memo("Recall", hours(1)))
    publish(ann, recall_id)
    wait_until("Mon 12:00")
    expect subjects("mo") == [
      "Please acknowledge: Hours",
      "Please acknowledge: Recall",
      "Overdue: Recall",
      "Overdue: Hours",
    ]
    expect Checkpoint {}.outgoing_calls("MAIL mo@")[1..].map(linked_memo)
      == [hours_id, recall_id, recall_id, hours_id]
  })
}

test "a new title is in each later email, but sends none to a manager who was already waiting" {
  play(() => {
    (ann, _, yan, id) = hours_on_monday()
    wait_until("Mon 09:30")
    acknowledge(yan, id)
    wait_until("Mon 10:00")
    since = checkpoint()
    rewrite(ann, id, timed_memo("Winter hours", hours(2)))
    publish(ann, id)
    expect subjects("yan", since) == ["Please acknowledge: Winter hours"]
    wait_until("Mon 10:59")
    expect subjects("mo", since) == []
    wait_until("Mon 11:01")
    expect subjects("mo", since) == ["Overdue: Winter hours"]
  })
}

test "a new limit's email names the memo" {
  play(() => {
    (ann, _, _, id) = hours_on_monday()
    wait_until("Mon 10:00")
    set_limit(ann, id, days(1))
    publish(ann, id)
    for name in ["mo", "yan"] {
      expect subjects(name) == ["Please acknowledge: Hours", "Please acknowledge: Hours"]
    }
  })
}

test "a title arrives whole, and as it was typed" {
  play(() => {
    (ann, _, yan, id) = hours_on_monday()
    acknowledge(yan, id)
    for title in [Text(`Crème fraîche: "£2 off" ends`), "é".repeat(120), "=?utf-8?q?Hours?="] {
      wait(1m)
      since = checkpoint()
      rewrite(ann, id, timed_memo(title, none))
      publish(ann, id)
      expect subjects("yan", since) == ["Please acknowledge: {title}"]
      acknowledge(yan, id)
    }
  })
}

test "each manager's subject has their own store's published title, and never the draft's" {
  play(() => {
    ann = open_chain()
    _ = (manager_of(ann, 1, "mo"), manager_of(ann, 3, "yan"))
    title = `{Store name}  closes at {Closing time}`
    id = write_memo(ann, Memo { ..two_part_memo(), title, limit: hours(1) })
    publish(ann, id)
    rewrite(ann, id, Memo { ..two_part_memo(), title: "Not ready" })
    wait(1m)
    set_detail(ann, 3, "Closing time", "11pm")
    wait(1h)
    expect subjects("mo")
      == ["Please acknowledge: Leith closes at 9pm", "Overdue: Leith closes at 9pm"]
    expect subjects("yan")
      == ["Please acknowledge: York closes at 10pm", "Overdue: York closes at 11pm"]
  })
}

test "a memo that has stopped applying goes by the title that the manager last acknowledged" {
  play(() => {
    ann = open_chain()
    (yan, _) = manager_of(ann, 3, "yan")
    id = write_memo(ann, two_part_memo())
    for title in ["Hours", "Winter hours"] {
      rewrite(ann, id, Memo { ..two_part_memo(), title })
      publish(ann, id)
      wait(1m)
      acknowledge(yan, id)
    }

    // York is sent a title that Yan doesn't acknowledge, and then none of the memo.
    rewrite(ann, id, Memo { ..two_part_memo(), title: "Spring hours" })
    publish(ann, id)
    wait(1m)
    since = checkpoint()
    rewrite(ann, id, Memo { ..two_part_memo(ovens: ""), title: "Scotland only", limit: hours(1) })
    publish(ann, id)
    wait(1h)
    expect subjects("yan", since) == ["Please acknowledge: Winter hours", "Overdue: Winter hours"]
    expect yan.send(Server.inbox.open(id)).title == "Winter hours"
  })
}

test "an email that's held up has the title that the manager would see when it goes" {
  (store, title) = each((3, "York hours"), (1, "Leith hours"), (4, "Hours"))
  play(() => {
    ann = open_chain()
    (yan, yan_id) = manager_of(ann, 3, "yan")
    id = write_memo(ann, two_part_memo())
    publish(ann, id)
    wait(1m)
    acknowledge(yan, id)
    set_peer("smtp", :down)
    for typed in ["Winter hours", `{Store name} hours`] {
      rewrite(ann, id, Memo { ..two_part_memo(), title: typed })
      publish(ann, id)
      wait(1m)
    }

    move(ann, yan_id, store)
    since = checkpoint()
    set_peer("smtp", :ok)
    wait(30m)
    expect subjects("yan", since) == ["Please acknowledge: {title}"]
    expect yan.send(Server.inbox.open(id)).title == title
  })
}

test "blanks can make a title of 8,000 characters, and that arrives whole too" {
  value = each("é", "a", "🥐").repeat(200)
  play(() => {
    ann = open_chain()
    _ = manager_of(ann, 1, "mo")
    ann.send(Server.details.add("X", :text, []))
    set_detail(ann, 1, "X", value)
    publish(ann, write_memo(ann, memo_of(`{X}`.repeat(40), [("Hello", [only("X", [value])])])))
    expect subjects("mo") == ["Please acknowledge: {value.repeat(40)}"]
  })
}
