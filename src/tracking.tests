import test_tabs { BrowserTab, css }
import server/scenarios { TestClient, becomes_true }
import ../share/examples { memo_of, named_store }
import ./fixtures {
  acknowledge, archive, days, hours_on_monday, manager_of, open_chain, opened_id, publish, rewrite,
  set_detail, set_limit, two_part_memo, wait_until, write_memo,
}
import ./inbox
import ./main { play }
import ./people
import ./stores

with scenarios

// Mo and Max acknowledged Leith's first wording, and only Mo its second. Perth's never changed.
// Neither of York's managers has acknowledged, Ayr has no manager, and Truro doesn't get the memo.
fn part_way_through() -> (TestClient, Text) {
  ann = open_chain()
  ann.send(Server.stores.add(named_store(5, "Ayr", "Scotland", "No", "9pm")))
  id = write_memo(ann, two_part_memo())
  publish(ann, id)
  (mo, _) = manager_of(ann, 1, "mo")
  (leaver, leaver_id) = manager_of(ann, 2, "lee")
  for manager in [copy mo, leaver, manager_of(ann, 1, "max").0, manager_of(ann, 2, "pat").0] {
    acknowledge(manager, id)
  }

  for (store, name) in [(3, "yan"), (3, "yve"), (3, "zoe"), (4, "tim")] {
    _ = manager_of(ann, store, name)
  }

  ann.send(Server.people.set_disabled(leaver_id, true))
  rewrite(ann, id, two_part_memo(ovens: "Ovens on."))
  publish(ann, id)
  acknowledge(mo, id)
  (ann, id)
}

test "an author sees who still hasn't acknowledged, first" with test_tabs {
  play(() => {
    (ann, id) = part_way_through()
    tab = ann.open_tab("/memos")
    expect tab.texts(css(".progress :is(span, small)"))
      == ["2 of 6 acknowledged", "1 store has no manager"]

    tab.click(css(".memo-card"))
    expect tab.texts(css(".stats dd")) == ["2", "3", "1", "1"]
    expect tab.texts(css("tbody td")).chunks(5).map(row => row[..3].join(", ")) == [
      "York, yan, Not yet",
      "York, yve, Not yet",
      "York, zoe, Not yet",
      "Leith, max, Changed since",
      "Ayr, Invite one, No manager",
      "Leith, mo, Acknowledged",
      "Perth, pat, Acknowledged",
      "Perth, lee, No longer asked",
    ]

    expect tab.is_visible("Remind 4 managers")
    expect tab.has_text("What max acknowledged", "Mar 1, 2027")

    acknowledge(account.signed_in("yan"), id)
    expect becomes_true(2s, () => tab.texts(css(".stats dd")) == ["3", "2", "1", "1"])
  })
}

test "an author can read the exact words of each acknowledgment" with test_tabs {
  play(() => {
    (ann, id) = part_way_through()
    acknowledge(account.signed_in("mo"), id)  // A second press adds nothing.
    tab = ann.open_tab("/memos/{id}/acknowledgments")
    tab.click("What mo acknowledged")
    expect tab.texts(css("dialog .letter p"))
      == ["Close at 9pm.", "Ovens on.", "Close at 9pm.", "Ovens off."]
    tab.click("Close")
    tab.click("What lee acknowledged")
    expect tab.texts(css("dialog .letter p")) == ["Close at 9pm."]
  })
}

test "the list puts each memo under its stage" with test_tabs {
  play(() => {
    ann = open_chain()
    ids = ["Draft", "Out", "Edited", "Old"].map(title => write_memo(ann, memo_of(title, [
      ("Hi", []),
    ])))
    for id in ids[1..] { publish(ann, id) }
    rewrite(ann, ids[2], memo_of("Edited", [("Hello", [])]))
    archive(ann, ids[3])

    tab = ann.open_tab("/memos")
    expect ["Drafts", "Published", "Archived"].map(
      it => tab.texts(css("[aria-label={it}] strong")).join(", ")
    ) == ["Draft", "Edited, Out", "Old"]
    expect tab.count(css(".progress")) == 2 and tab.count(css(".memo-card .badge")) == 1
  })
}

// ## Deadlines

// Each manager, their deadline and their last acknowledgment.
fn times(tab: BrowserTab) -> List<Text> {
  tab.texts(css("tbody td")).chunks(6).map(row => "{row[1]} | {row[3]} | {row[5]}")
}

test "an author sees each deadline, who is overdue, and who was late" with test_tabs {
  play(() => {
    (ann, mo, yan, id) = hours_on_monday()
    wait_until("Mon 10:00")
    acknowledge(yan, id)
    wait_until("Mon 10:59")
    tab = ann.open_tab("/memos/{id}/acknowledgments")
    expect times(tab) == ["mo | Mar 1, 2027, 11:00 AM | ", "yan |  | Mar 1, 2027, 10:00 AM"]
    expect tab.texts(css(".stats dd")) == ["1", "1", "0", "0", "0"]
    wait_until("Mon 11:01")
    expect times(tab)[0] == "mo | Mar 1, 2027, 11:00 AM Overdue | "
    expect tab.texts(css(".stats dd")) == ["1", "1", "0", "0", "1"]

    acknowledge(mo, id)
    set_limit(ann, id, days(90))
    publish(ann, id)
    tab.reload()
    expect times(tab) == ["mo |  | Mar 1, 2027, 11:01 AM Late", "yan |  | Mar 1, 2027, 10:00 AM"]
    for (name, marks) in [("mo", 1), ("yan", 0)] {
      tab.click("What {name} acknowledged")
      expect tab.count(css("dialog .badge", text: "Late")) == marks
      tab.click("Close")
    }
  })
}

test "each acknowledgment keeps its own mark, even once its manager has left" {
  play(() => {
    (ann, mo, _, id) = hours_on_monday()
    (mo_id, opened) = (people.id_of(ann, "mo"), opened_id(mo, id))
    set_detail(ann, 1, "Closing time", "10pm")
    (first, second, marks) =
      each(("Mon 10:30", "Mon 12:31", [true, false]), ("Mon 11:30", "Mon 13:29", [false, true]))

    wait_until(first)
    mo.send(Server.inbox.acknowledge(opened))
    wait_until(second)
    acknowledge(mo, id)
    ann.send(Server.people.set_disabled(mo_id, true))
    expect ann.send(Server.tracking.record(id, mo_id)).map(it => it.is_late) == marks
    former = ann.send(Server.tracking.recipients(id)).filter(it => it.status is :former)
    expect former.map(it => it.was_late) == [marks[0]]
  })
}
