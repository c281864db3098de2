import calls { Seen }
import test_tabs { BrowserTab, css }
import server/scenarios { TestClient, becomes_true, wait }
import ../share/chain { Detail }
import ../share/examples { named_store }
import ./details
import ./fixtures {
  acknowledge, hours, hours_on_monday, manager_of, move, publish, rewrite, set_detail, timed_memo,
  wait_until, write_memo,
}
import ./main { play }
import ./importing
import ./people
import ./stores

with scenarios

fn listed(tab: BrowserTab) -> List<Text> {
  tab.texts(css("tbody td")).chunks(5).map(row => row.join(" | "))
}

test "the Overdue screen and the list of memos keep up with the time" with test_tabs {
  play(() => {
    (ann, mo, yan, id) = hours_on_monday()
    acknowledge(yan, id)
    wait_until("Mon 10:59")
    (screen, memos) = (ann.open_tab("/memos"), ann.open_tab("/memos"))
    screen.click("Overdue")
    expect screen.is_visible("Nobody is overdue.") and memos.count(css(".overdue")) == 0

    wait_until("Mon 11:01")
    expect listed(screen) == ["1 | Leith | mo | Hours | Mar 1, 2027, 11:00 AM"]
    expect memos.texts(css(".overdue")) == ["1 overdue"]
    acknowledge(mo, id)
    expect becomes_true(5s, () => screen.is_visible("Nobody is overdue."))
    expect becomes_true(5s, () => memos.count(css(".overdue")) == 0)
  })
}

// Returns Ann and Mo at noon. Mo and Yan are overdue on "Recall" and "Hours", and "News" has no
// limit.
fn three_memos_at_noon() -> (TestClient, TestClient) {
  (ann, mo, _, id) = hours_on_monday()
  wait_until("Mon 09:30")
  publish(ann, write_memo(ann, timed_memo("Recall", hours(1))))
  wait_until("Mon 09:45")
  publish(ann, write_memo(ann, timed_memo("News", none)))
  rewrite(ann, id, timed_memo("Unpublished", hours(2)))
  wait_until("Mon 12:00")
  (ann, mo)
}

test "the earliest deadline comes first, and the screen can be narrowed to a region"
    with test_tabs {
  play(() => {
    (ann, mo) = three_memos_at_noon()
    everyone: List<Text> = [
      "1 | Leith | mo | Recall | Mar 1, 2027, 10:30 AM",
      "2 | York | yan | Recall | Mar 1, 2027, 10:30 AM",
      "1 | Leith | mo | Hours | Mar 1, 2027, 11:00 AM",
      "2 | York | yan | Hours | Mar 1, 2027, 11:00 AM",
    ]

    tab = ann.open_tab("/overdue")
    expect listed(tab) == everyone
    tab.type("Narrow by", "Region")
    tab.type("Value", "South")
    expect listed(tab) == [copy everyone[1], copy everyone[3]]
    tab.reload()
    expect listed(tab) == [copy everyone[1], copy everyone[3]] and tab.value("Value") == "South"

    set_detail(ann, 2, "Region", "North")
    expect becomes_true(5s, () => tab.is_visible("Nobody is overdue there."))
    tab.type("Narrow by", "Closing time")
    expect listed(tab) == everyone
    tab.type("Value", "9pm")
    expect listed(tab) == everyone

    tab.click("Memos")
    expect tab.texts(css(".memo-card strong, .overdue"))
      == ["News", "Recall", "2 overdue", "Unpublished", "2 overdue"]
    expect mo.send(Server.overdue.rows()) fails e and e.kind is :forbidden
    expect mo.send(Server.overdue.counts()) fails e and e.kind is :forbidden
  })
}

test "a screen that's narrowed by a detail says so when that's removed" with test_tabs {
  play(() => {
    (ann, _, _, _) = hours_on_monday()
    wait_until("Mon 12:00")
    both: List<Text> = [
      "1 | Leith | mo | Hours | Mar 1, 2027, 11:00 AM",
      "2 | York | yan | Hours | Mar 1, 2027, 11:00 AM",
    ]

    tab = ann.open_tab("/overdue")
    tab.type("Narrow by", "Region")
    tab.type("Value", "South")
    expect listed(tab) == both[1..]

    region = Detail { name: "Region", kind: :choice, choices: ["North", "South"] }
    ann.send(Server.details.remove(Seen.of(region)))
    expect becomes_true(5s, () => tab.is_visible("Nobody is overdue there."))
    expect tab.texts(css(".narrowing option:checked")) == ["Region (removed)", "South (no store)"]
    tab.type("Narrow by", "All stores")
    expect listed(tab) == both
  })
}

test "ties go by store number, and the order runs on over the pages" with test_tabs {
  play(() => {
    (ann, _, _, _) = hours_on_monday()
    ann.send(Server.stores.add(named_store(10, "Ayr", "North", "", "9pm")))
    move(ann, people.id_of(ann, "mo"), 10)
    _ = (manager_of(ann, 1, "pat"), manager_of(ann, 1, "pia"))
    publish(ann, write_memo(ann, timed_memo("Recall", hours(1))))
    wait_until("Mon 10:30")

    tab = ann.open_tab("/overdue?page_size=3")
    expect tab.texts(css("tbody td:first-child")) == ["1", "1", "2"]
    tab.click("Next page")
    expect tab.texts(css("tbody td:first-child")) == ["10"]
    tab.type("Narrow by", "Region")
    tab.type("Value", "North")
    expect tab.texts(css("tbody td:first-child")) == ["1", "1", "10"]
  })
}

test "the screen has one page at a time of 500 stores that are overdue on 20 memos" with test_tabs {
  set_time_limit(10m)
  play(() => {
    (ann, _, _, _) = hours_on_monday()
    var text = "Store number,Store name,Region,Closing time"
    for n in 3..=500 {
      text.add("\n{n},Store {n},{if n % 2 == 0 { "South" } else { "North" }},9pm")
    }

    ann.send(Server.importing.apply(text, Seen.of(ann.send(Server.importing.preview(text)))))
    for n in 3..=500 {
      ann.send(Server.people.invite("m{n}", "m{n}@example.com", :manager, n))
    }

    scenarios.set_peer("smtp", :down)
    for n in 1..20 {
      publish(ann, write_memo(ann, timed_memo("Memo {n}", hours(3))))
    }

    wait(4h)
    expect ann.send(Server.overdue.rows()).total == 10_000
    tab = ann.open_tab("/overdue?detail=Region&only=South&page=100")
    expect listed(tab).size == 50
      and listed(tab)[49].starts_with("500 | Store 500 | m500 | Memo 19")
  })
}
