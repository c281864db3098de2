// A manager's list of memos, and the screen where they read and acknowledge one.
import test_tabs { css, open_blank_tab }
import server/scenarios { TestClient, becomes_true, wait }
import ../share/examples { memo_of, only }
import ./account { sign_in_by_form }
import ./details
import ./fixtures {
  acknowledge, current_standing, drawn, hours, hours_on_monday, last_lines, manager_of,
  open_two_stores, publish, republish, rewrite, set_detail, timed_memo, wait_until,
  with_two_parts_published, write_memo,
}
import ./main { play }
import ./people { invited }

with scenarios

test "a manager acknowledges a memo, and is later shown what has changed" with test_tabs {
  play(() => {
    (ann, id) = with_two_parts_published()
    publish(ann, write_memo(ann, memo_of("Uniforms", [("Wear green.", [])])))
    tab = manager_of(ann, 1, "mo").0.open_tab("/")
    expect tab.texts(css(".due strong")) == ["Uniforms", "Hours"]
    tab.click("Read Hours")
    expect tab.texts(css("article p")) == ["Close at 9pm.", "Ovens off."]
    tab.click("Acknowledge")
    expect tab.has_text(css(".sign-off"), "You acknowledged these words on Mar 1, 2027")
    tab.click("Your memos")
    expect tab.texts(css(".due strong")) == ["Uniforms"]
      and tab.texts(css(".done strong")) == ["Hours"]

    republish(ann, id, "Ovens on.")
    expect becomes_true(2s, () => tab.texts(css(".due .badge")) == ["Changed", "New"])
    wait(1s)
    tab.click("Read Hours")
    expect tab.has_text(css(".what-changed del"), "off")
      and tab.has_text(css(".what-changed ins"), "on")
    expect tab.texts(css("article p")) == ["Close at 9pm.", "Ovens on."]
  })
}

test "the words stay put while an author publishes, and those are what's recorded" with test_tabs {
  play(() => {
    (ann, id) = with_two_parts_published()
    (mo, _) = manager_of(ann, 1, "mo")
    tab = mo.open_tab("/read/{id}")
    republish(ann, id, "Ovens on.")
    expect becomes_true(2s, () => tab.is_visible("Show the new wording"))
    expect tab.texts(css("article p")) == ["Close at 9pm.", "Ovens off."]
    wait(1s)
    tab.click("Acknowledge")
    expect last_lines(mo, id) == ["Close at 9pm.", "Ovens off."]
      and current_standing(mo) is :changed

    tab.click("Show the new wording")
    expect tab.texts(css("article p")) == ["Close at 9pm.", "Ovens on."]
    wait(1s)
    tab.click("Acknowledge")
    expect last_lines(mo, id) == ["Close at 9pm.", "Ovens on."]
      and current_standing(mo) is :acknowledged
  })
}

test "an acknowledgment that's slow or sent twice still has the words that were read"
    with test_tabs {
  play(() => {
    (ann, id) = with_two_parts_published()
    (mo, _) = manager_of(ann, 1, "mo")
    tab = mo.open_tab("/read/{id}")
    tab.set_network(each(:late_request(5s), :lost_request(1), :lost_reply(1), :repeat(5s)))
    tab.click("Acknowledge")
    republish(ann, id, "Ovens on.")
    wait(45s)
    expect last_lines(mo, id) == ["Close at 9pm.", "Ovens off."]
      and current_standing(mo) is :changed
  })
}

// Returns Ann, once each store has a value for Freezer.
fn with_freezers(leith: Str, york: Str) -> TestClient {
  ann = open_two_stores()
  ann.send(Server.details.add("Freezer", :text, []))
  set_detail(ann, 1, "Freezer", leith)
  set_detail(ann, 2, "Freezer", york)
  ann
}

test "a store's value keeps its dash or its hash, wherever it's drawn" with test_tabs {
  play(() => {
    ann = with_freezers(leith: "- 18°C", york: "# 2 freezer")
    id = write_memo(ann, memo_of("Freezers", [(`{Freezer} is the limit.`, [])]))
    publish(ann, id)
    (store, line) = each((1, "p: - 18°C is the limit."), (2, "p: # 2 freezer is the limit."))
    shop = manager_of(ann, store, "mo").0.open_tab("/read/{id}")
    expect drawn(shop, "article") == [line]
    shop.click("Acknowledge")

    office = ann.open_tab("/memos/{id}")
    office.type("Preview for", "{store}")
    expect drawn(office, ".preview") == [line]
    office.visit("/memos/{id}/proofread?store={store}")
    expect drawn(office, ".versions") == [line]
    office.visit("/memos/{id}/acknowledgments")
    office.click("What mo acknowledged")
    expect drawn(office, "dialog") == [line]
  })
}

test "an author's dash before a value that has its own makes one bullet" with test_tabs {
  play(() => {
    ann = with_freezers(leith: "- 18°C", york: "# 2 freezer")
    id = write_memo(ann, memo_of("Freezers", [(`- {Freezer} is the limit.`, [])]))
    publish(ann, id)
    shop = manager_of(ann, 1, "mo").0.open_tab("/read/{id}")
    expect drawn(shop, "article") == ["li: - 18°C is the limit."]
  })
}

test "a bullet and a plain line that begins with a dash are different text" with test_tabs {
  play(() => {
    ann = with_freezers(leith: "- 18°C", york: "- 18°C")
    id = write_memo(ann, memo_of("Freezers", [("- 18°C", [])]))
    publish(ann, id)
    (mo, yan) = (manager_of(ann, 1, "mo").0, manager_of(ann, 2, "yan").0)
    shop = mo.open_tab("/read/{id}")
    expect drawn(shop, "article") == ["li: 18°C"]
    for manager in [copy mo, copy yan] { acknowledge(manager, id) }

    rewrite(ann, id, memo_of("Freezers", [
      ("- 18°C", [only("Region", ["South"])]),
      (`{Freezer}`, [only("Region", ["North"])]),
    ]))
    expect ann.open_tab("/memos/{id}/proofread").is_visible("2 versions for 2 stores")
    publish(ann, id)
    expect current_standing(mo) is :changed and current_standing(yan) is :acknowledged
    shop.reload()
    expect drawn(shop, "article") == ["p: - 18°C"]
    expect shop.texts(css(".what-changed ins")).any(added => added.starts_with("-"))
  })
}

test "a manager is told when a memo no longer applies" with test_tabs {
  play(() => {
    (ann, id) = with_two_parts_published()
    (yan, _) = manager_of(ann, 3, "yan")
    acknowledge(yan, id)
    set_detail(ann, 3, "Bakery", "No")
    tab = yan.open_tab("/")
    tab.click("Read Hours")
    expect tab.texts(css("article p")) == ["This memo no longer applies to your store."]
    tab.click("Acknowledge")
    expect tab.texts(css("article h2")) == ["Hours"]
    tab.click("Your memos")
    expect tab.is_visible("You're up to date. There's nothing to acknowledge.")
  })
}

test "a withdrawn memo vanishes at once for a reader who never acknowledged it" with test_tabs {
  play(() => {
    (ann, id) = with_two_parts_published()
    tab = manager_of(ann, 3, "yan").0.open_tab("/read/{id}")
    expect tab.is_visible("Ovens off.")
    set_detail(ann, 3, "Bakery", "No")
    expect becomes_true(2s, () => not tab.is_visible("Ovens off."))
  })
}

test "someone with no store is told so, and an author is taken to the memos" with test_tabs {
  play(() => {
    expect invited("mo").0.open_tab("/").has_text(css("main"), "hasn't given you a store yet")
    expect invited("ann", :author).0.open_tab("/").address() == "/memos"
  })
}

// ## Deadlines

test "a manager sees their deadline in their own time, and then that it has passed" with test_tabs {
  play(() => {
    (_, mo, _, id) = hours_on_monday()
    wait_until("Mon 10:59")
    (list, page) = (mo.open_tab("/"), open_blank_tab())
    expect list.texts(css(".deadline")) == ["Due by Mar 1, 2027, 11:00 AM"]
    expect list.texts(css(".due .badge")) == ["New"]
    page.set_time_zone("Asia/Tokyo")
    page.visit("/read/{id}")
    sign_in_by_form(page, "mo", "a-password")
    expect page.texts(css(".deadline")) == ["Please acknowledge this by Mar 1, 2027, 8:00 PM."]

    wait_until("Mon 11:01")
    expect list.texts(css(".due .badge")) == ["Overdue", "New"]
    expect page.texts(css(".deadline"))
      == ["Overdue. This was due by Mar 1, 2027, 8:00 PM, and you can still acknowledge it."]
    expect page.texts(css("article p")) == ["Close at 9pm."]
    page.click("Acknowledge")
    expect page.count(css(".deadline")) == 0
    expect becomes_true(5s, () => list.count(css(".deadline, .badge")) == 0)
  })
}

test "the notice of a deadline lines up with the memo, on any screen" with test_tabs {
  play(() => {
    (_, mo, _, id) = hours_on_monday()
    tab = mo.open_tab("/read/{id}")
    for width in [390, 1_600] {
      tab.resize(width, 800)
      (notice, paper) = (tab.bounding_box(css(".deadline")), tab.bounding_box(css(".paper")))
      expect (notice.x, notice.width) == (paper.x, paper.width)
    }
  })
}

test "the earliest deadline is listed first, and otherwise the most recently sent" with test_tabs {
  play(() => {
    (ann, mo, _, _) = hours_on_monday()
    for (time, title, limit) in [
      ("Mon 09:30", "Recall", some(hours(1))),
      ("Mon 09:45", "News", none),
      ("Mon 09:50", "Rota", some(hours(2))),
      ("Mon 09:55", "Menu", none),
    ] {
      wait_until(time)
      publish(ann, write_memo(ann, timed_memo(title, limit)))
    }

    tab = mo.open_tab("/")
    expect tab.texts(css(".due strong")) == ["Recall", "Hours", "Rota", "Menu", "News"]
    expect tab.texts(css(".deadline")).map(text => Text(text[text.size - 8..]))
      == ["10:30 AM", "11:00 AM", "11:50 AM"]

    // A newcomer's clocks all start together, so two of her deadlines are the same.
    expect manager_of(ann, 1, "pat").0.open_tab("/").texts(css(".due strong"))
      == ["Recall", "Rota", "Hours", "Menu", "News"]
  })
}
