import test_tabs { BrowserTab, css, role }
import server/scenarios { TestClient, anonymous, becomes_true, checkpoint }
import ../share/examples { memo_of, named_store }
import ./account { mailed_code, signed_in }
import ./fixtures {
  acknowledge, archive, days, drawn, hours, hours_on_monday, manager_of, open_chain, opened_id,
  publish, remove_store, rewrite, set_detail, set_limit, timed_memo, two_part_memo, wait_until,
  write_memo,
}
import ./inbox
import ./main { play }
import ./people
import ./reset
import ./stores

with scenarios

// Mo and Max acknowledged Leith's first wording, and only Mo its second. Perth's never changed.
// Neither of York's managers has acknowledged, Ayr has no manager, and Truro doesn't get the memo.
fn part_way_through() -> (TestClient, Text) {
  ann = open_chain()
  ann.send(Server.stores.add(named_store(5, "Ayr", "Scotland", "No", "9pm")))
  id = write_memo(ann, two_part_memo())
  publish(ann, id)
  (mo, _) = manager_of(ann, 1, "mo")
  (leaver, leaver_id) = manager_of(ann, 2, "lee")
  for manager in [copy mo, leaver, manager_of(ann, 1, "max").0, manager_of(ann, 2, "pat").0] {
    acknowledge(manager, id)
  }

  for (store, name) in [(3, "yan"), (3, "yve"), (3, "zoe"), (4, "tim")] {
    _ = manager_of(ann, store, name)
  }

  ann.send(Server.people.set_disabled(leaver_id, true))
  rewrite(ann, id, two_part_memo(ovens: "Ovens on."))
  publish(ann, id)
  acknowledge(mo, id)
  (ann, id)
}

test "an author sees who still hasn't acknowledged, first" with test_tabs {
  play(() => {
    (ann, id) = part_way_through()
    tab = ann.open_tab("/memos")
    expect tab.texts(css(".progress :is(span, small)"))
      == ["2 of 6 acknowledged", "1 store has no manager"]

    tab.click(css(".memo-card"))
    expect tab.texts(css(".stats dd")) == ["2", "3", "1", "1"]
    expect tab.texts(css("tbody td")).chunks(5).map(row => row[..3].join(", ")) == [
      "York, yan, Not yet",
      "York, yve, Not yet",
      "York, zoe, Not yet",
      "Leith, max, Changed since",
      "Ayr, Invite one, No manager",
      "Leith, mo, Acknowledged",
      "Perth, pat, Acknowledged",
      "Perth, lee, No longer asked",
    ]

    expect tab.is_visible("Remind 4 managers")
    expect tab.has_text("What max acknowledged", "Mar 1, 2027")

    acknowledge(signed_in("yan"), id)
    expect becomes_true(2s, () => tab.texts(css(".stats dd")) == ["3", "2", "1", "1"])
  })
}

test "an author can read the exact words of each acknowledgment" with test_tabs {
  play(() => {
    (ann, id) = part_way_through()
    acknowledge(signed_in("mo"), id)  // A second press adds nothing.
    tab = ann.open_tab("/memos/{id}/acknowledgments")
    tab.click("What mo acknowledged")
    expect tab.texts(css("dialog .letter p"))
      == ["Close at 9pm.", "Ovens on.", "Close at 9pm.", "Ovens off."]
    tab.click("Close")
    tab.click("What lee acknowledged")
    expect tab.texts(css("dialog .letter p")) == ["Close at 9pm."]
  })
}

test "the list puts each memo under its stage" with test_tabs {
  play(() => {
    ann = open_chain()
    ids = ["Draft", "Out", "Edited", "Old"].map(title => write_memo(ann, memo_of(title, [
      ("Hi", []),
    ])))
    for id in ids[1..] { publish(ann, id) }
    rewrite(ann, ids[2], memo_of("Edited", [("Hello", [])]))
    archive(ann, ids[3])

    tab = ann.open_tab("/memos")
    expect ["Drafts", "Published", "Archived"].map(
      it => tab.texts(css("[aria-label={it}] strong")).join(", ")
    ) == ["Draft", "Edited, Out", "Old"]
    expect tab.count(css(".progress")) == 2 and tab.count(css(".memo-card .badge")) == 1
  })
}

// ## Deadlines

// Each manager, their deadline and their last acknowledgment.
fn times(tab: BrowserTab) -> List<Text> {
  tab.texts(css("tbody td")).chunks(6).map(row => "{row[1]} | {row[3]} | {row[5]}")
}

test "an author sees each deadline, who is overdue, and who was late" with test_tabs {
  play(() => {
    (ann, mo, yan, id) = hours_on_monday()
    wait_until("Mon 10:00")
    acknowledge(yan, id)
    wait_until("Mon 10:59")
    tab = ann.open_tab("/memos/{id}/acknowledgments")
    expect times(tab) == ["mo | Mar 1, 2027, 11:00 AM | ", "yan |  | Mar 1, 2027, 10:00 AM"]
    expect tab.texts(css(".stats dd")) == ["1", "1", "0", "0", "0"]
    wait_until("Mon 11:01")
    expect times(tab)[0] == "mo | Mar 1, 2027, 11:00 AM Overdue | "
    expect tab.texts(css(".stats dd")) == ["1", "1", "0", "0", "1"]

    acknowledge(mo, id)
    set_limit(ann, id, days(90))
    publish(ann, id)
    tab.reload()
    expect times(tab) == ["mo |  | Mar 1, 2027, 11:01 AM Late", "yan |  | Mar 1, 2027, 10:00 AM"]
    for (name, marks) in [("mo", 1), ("yan", 0)] {
      tab.click("What {name} acknowledged")
      expect tab.count(css("dialog .badge", text: "Late")) == marks
      tab.click("Close")
    }
  })
}

test "each acknowledgment keeps its own mark, even once its manager has left" {
  play(() => {
    (ann, mo, _, id) = hours_on_monday()
    (mo_id, opened) = (people.id_of(ann, "mo"), opened_id(mo, id))
    set_detail(ann, 1, "Closing time", "10pm")
    (first, second, marks) =
      each(("Mon 10:30", "Mon 12:31", [true, false]), ("Mon 11:30", "Mon 13:29", [false, true]))

    wait_until(first)
    mo.send(Server.inbox.acknowledge(opened))
    wait_until(second)
    acknowledge(mo, id)
    ann.send(Server.people.set_disabled(mo_id, true))
    expect ann.send(Server.tracking.record(id, mo_id)).map(it => it.is_late) == marks
    former = ann.send(Server.tracking.recipients(id)).filter(it => it.status is :former)
    expect former.map(it => it.was_late) == [marks[0]]
  })
}

// ## At each stage of a memo

test "an archived memo keeps its count of who hadn't acknowledged, but asks nobody" with test_tabs {
  play(() => {
    (ann, mo, yan, id) = hours_on_monday()
    acknowledge(yan, id)
    archive(ann, id)
    office = ann.open_tab("/memos/{id}/acknowledgments")
    expect totals(office) == [
      "Acknowledged: 1",
      "Not yet acknowledged: 1",
      "Changed since acknowledged: 0",
      "Stores with no manager: 0",
    ]
    expect office.count(css("button", showing: "Remind")) == 0
    expect office.has_text(css("thead"), "Status") and not office.has_text(css("thead"), "Deadline")

    shop = mo.open_tab("/")
    expect shop.is_visible("You're up to date. There's nothing to acknowledge.")
    expect shop.texts(css(".archived strong")) == ["Hours"]
    expect shop.count(css(".memo-card")) == 1 and shop.count(css(".badge")) == 0

    office.click("Proofread and publish")
    expect office.texts(css(".publish-panel p")) == [
      "It comes out of the archive, and anyone who hasn't acknowledged their wording is asked to. "
        + "They have 2 hours to do so.",
    ]
  })
}

test "a memo with unpublished changes is still in force" with test_tabs {
  play(() => {
    (ann, _, _, id) = hours_on_monday()
    rewrite(ann, id, timed_memo("Winter hours", hours(2)))
    tab = ann.open_tab("/memos")
    expect tab.texts(css("[aria-label=Published] :is(strong, .badge, .progress span)"))
      == ["Winter hours", "Unpublished changes", "0 of 2 acknowledged"]

    tab.visit("/memos/{id}/acknowledgments")
    expect tab.is_visible("Remind 2 managers") and totals(tab).has("Overdue: 0")
    tab.click("More")
    expect tab.texts(role(:menuitem))
      == ["Copy to a new memo", "Discard unpublished changes", "Archive memo"]
  })
}

fn totals(tab: BrowserTab) -> List<Text> {
  tab.texts(css(".stats :is(dt, dd)")).chunks(2).map(pair => pair.join(": "))
}

// ## When a store or a manager goes

// Each row's store, manager and status, for a memo that has a time limit.
fn statuses(tab: BrowserTab) -> List<Text> {
  tab.texts(css("tbody td")).chunks(6).map(row => row[..3].join(", "))
}

test "a removed store's manager is no longer asked, and their record keeps its words"
    with test_tabs {
  play(() => {
    (ann, mo, _, id) = hours_on_monday()
    acknowledge(mo, id)
    remove_store(ann, 1)
    tab = ann.open_tab("/memos/{id}/acknowledgments")
    expect statuses(tab) == ["York, yan, Not yet", "Removed store, mo, No longer asked"]
    tab.click("What mo acknowledged")
    expect tab.has_text(css("dialog"), "at Removed store")
    expect drawn(tab, "dialog") == ["p: Close at 9pm."]
    expect mo.open_tab("/").has_text(css("main"), "hasn't given you a store yet")
  })
}

test "withdrawing an invitation ends its link, and leaves the store with no manager"
    with test_tabs {
  play(() => {
    (ann, _, _, id) = hours_on_monday()
    ann.send(Server.stores.add(named_store(3, "Ayr", "North", closing_time: "9pm")))
    since = checkpoint()
    ann.send(Server.people.invite("Pat", "pat@example.com", :manager, 3))
    code = mailed_code("pat", since)
    tab = ann.open_tab("/memos/{id}/acknowledgments")
    expect statuses(tab).has("Ayr, Pat, Not yet")

    tab.click("People")
    tab.click("Change pat@example.com")
    tab.click("Withdraw invitation")
    expect anonymous().send(Server.reset.set_password(code, "a-password")) fails e
      and e.kind is :invalid
    expect tab.has_text(css("tbody"), "mo@example.com") and not tab.has_text(css("tbody"), "Pat")
    tab.visit("/memos/{id}/acknowledgments")
    expect statuses(tab)
      == ["Leith, mo, Not yet", "York, yan, Not yet", "Ayr, Invite one, No manager"]
  })
}
