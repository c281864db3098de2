import random
import test_tabs { BrowserTab, css, role }
import server/scenarios { TestClient, becomes_true, wait }
import ../share/chain { Detail, Name, Store }
import ../share/examples { except, memo_of, named_store, only, plain_lines }
import ../share/memo { Condition }
import ../share/time_limit { TimeLimit }
import ./details
import ./fixtures { hours, manager_of, open_chain, publish, rewrite, set_detail, write_memo }
import ./home
import ./inbox
import ./main { play }
import ./people { invited }
import ./stores

with scenarios

fn texts(draft: Memo) -> List<Text> { draft.passages.map(passage => Text(passage.text)) }

test "an author writes a memo, reorders and removes passages, and saves it" with test_tabs {
  play(() => {
    ann = open_chain()
    tab = ann.open_tab("/memos")
    tab.click("New memo")
    tab.type("Title", "Winter hours")
    for number, text in ["One", "Two", "Three"] {
      if number > 0 { tab.click("Add a passage") }
      tab.type("Text of passage {number + 1}", text)
    }

    tab.click("Remove passage 2")
    tab.click("Remove")
    tab.press_in("Move Passage 2", "space")
    tab.press("up")
    tab.press("space")
    expect tab.is_visible("Not saved yet")
    tab.click("Save draft")
    expect tab.is_visible("Saved") and tab.texts(css("h1")) == ["Winter hours"]
    expect texts(ann.send(Server.memos.one(tab.address().cut_last('/').1 else "")).draft)
      == ["Three", "One"]
  })
}

test "two authors who edit different passages both keep their work" with test_tabs {
  play(() => {
    ann = open_chain()
    id = write_memo(ann, memo_of("News", [("One", []), ("Two", [])]))
    tab = invited("al", :author).0.open_tab("/memos/{id}")
    tab.type("Text of passage 2", "Al's")
    rewrite(ann, id, memo_of("News", [("Ann's", []), ("Two", [])]))
    expect becomes_true(2s, () => tab.value("Text of passage 1") == "Ann's")
    wait(1s)

    // The first press is stopped, to point out Ann's change.
    tab.click("Save draft")
    tab.click("Save draft")
    expect texts(ann.send(Server.memos.one(id)).draft) == ["Ann's", "Al's"]
  })
}

test "Remove takes the passage that was chosen, though another author removes one above it"
    with test_tabs {
  play(() => {
    ann = open_chain()
    id = write_memo(ann, memo_of("News", [("One", []), ("Two", []), ("Three", [])]))
    tab = invited("al", :author).0.open_tab("/memos/{id}")
    tab.click("Remove passage 2")
    saved = ann.send(Server.memos.one(id)).draft
    rewrite(ann, id, Memo { ..saved, passages: saved.passages[1..] })
    expect becomes_true(10s, () => tab.count(css(".passage")) == 2)
    wait(1s)
    tab.click("Remove")
    tab.click("Save draft")
    tab.click("Save draft")
    expect texts(ann.send(Server.memos.one(id)).draft) == ["Three"]
  })
}

// Each way that another author can add, remove or move one passage.
type Rearrangement = add_at(Int) | remove_at(Int) | swap_with_next(Int)

fn rearranged(draft: Memo, change: Rearrangement) -> Memo {
  var passages = copy draft.passages
  match change {
    :add_at(at) => passages.insert(at, Passage { id: 99, text: "New" })
    :remove_at(at) => _ = passages.remove(at)
    :swap_with_next(at) => passages.swap(at, at + 1)
  }

  Memo { ..draft, passages }
}

test "however the passages move while an author confirms, only the chosen one goes" with test_tabs {
  set_time_limit(2m)
  chosen = each(0..3)
  change: Rearrangement = each(
    :add_at(0),
    :add_at(2),
    :remove_at(0),
    :remove_at(1),
    :remove_at(2),
    :swap_with_next(0),
    :swap_with_next(1),
  )

  play(() => {
    ann = open_chain()
    first = memo_of("News", [("One", []), ("Two", []), ("Three", [])])
    (id, theirs) = (write_memo(ann, first), rearranged(first, change))
    tab = ann.open_tab("/memos/{id}")
    tab.click("Remove passage {chosen + 1}")
    rewrite(ann, id, theirs)
    expect becomes_true(2s, () => tab.texts(css(".letter p")) == texts(theirs))
    wait(1s)

    // The question is withdrawn if its passage has gone.
    if theirs.passages.has(first.passages[chosen]) { tab.click("Remove") }
    for _ in 0..2 { tab.click("Save draft") }
    expect texts(ann.send(Server.memos.one(id)).draft)
      == texts(theirs).filter(text => text != first.passages[chosen].text)
  })
}

test "a save or a delete from a screen that's behind is refused" {
  play(() => {
    (ann, first) = (open_chain(), memo_of("News", [("One", [])]))
    id = write_memo(ann, first)
    rewrite(ann, id, memo_of("News", [("Two", [])]))
    expect ann.send(Server.memos.save(id, Edit.of(first, first))) fails e
      and e.code == "changed_elsewhere"
    expect ann.send(Server.memos.delete(Seen.of(SeenDraft { id, draft: first }))) fails e
      and e.code == "changed_elsewhere"
  })
}

test "a memo can be copied, and a draft deleted" with test_tabs {
  play(() => {
    ann = open_chain()
    id = write_memo(ann, memo_of("News", [("One", [])]))
    tab = ann.open_tab("/memos/{id}")
    tab.click("More")
    tab.click("Copy to a new memo")
    expect tab.address() != "/memos/{id}" and tab.value("Text of passage 1") == "One"
    tab.click("More")
    tab.click("Delete draft")
    tab.click("Delete")
    expect tab.texts(css(".memo-card strong")) == ["News"]
  })
}

test "conditions choose a passage's stores, and the preview follows" with test_tabs {
  play(() => {
    ann = open_chain()
    tab = ann.open_tab("/memos/{write_memo(ann, memo_of("News", [("Hello", []), ("Ovens", [])]))}")
    tab.click("Add a condition to passage 2")
    expect tab.texts(css(".reach")) == ["Every store", "Nobody would receive this"]
    tab.type("Values for condition 1 of passage 2", "Scot")
    tab.click(role(:option, "Scotland"))
    expect tab.texts(css(".reach"))[1] == "2 of 4 stores"

    tab.click("Add a condition to passage 2")
    tab.type("Detail for condition 2 of passage 2", "Bakery")
    tab.type("Test for condition 2 of passage 2", "is not")
    tab.type("Values for condition 2 of passage 2", "Y")
    tab.click(role(:option, "Yes"))
    expect tab.texts(css(".reach"))[1] == "1 of 4 stores"
    expect tab.texts(css(".letter p")) == ["Hello"]
    tab.type("Preview for", "2")
    expect tab.texts(css(".letter p")) == ["Hello", "Ovens"]
  })
}

test "a double click removes one condition, and a later click removes the next" with test_tabs {
  play(() => {
    ann = open_chain()
    (bakery, closing) = (only("Bakery", ["Yes"]), only("Closing time", ["9pm"]))
    id = write_memo(ann, memo_of("News", [("Ovens", [bakery, closing])]))
    tab = ann.open_tab("/memos/{id}")
    tab.double_click("Remove condition 1 of passage 1")
    expect tab.count(css(".condition")) == 1
    expect tab.value("Detail for condition 1 of passage 1") == "Closing time"
    wait(2s)
    tab.click("Remove condition 1 of passage 1")
    expect tab.count(css(".condition")) == 0
  })
}

test "removing a condition by a key leaves the focus on the next one's button" with test_tabs {
  play(() => {
    ann = open_chain()
    id = write_memo(ann, memo_of("News", [
      ("Ovens", [only("Bakery", ["Yes"]), only("Region", ["Wales"])]),
    ]))
    tab = ann.open_tab("/memos/{id}")
    tab.press_in("Remove condition 1 of passage 1", "enter")
    expect tab.count(css(".condition")) == 1 and tab.is_focused("Remove condition 1 of passage 1")
  })
}

type Press = click | double_click | double_tap

// Saves a new copy of `draft` after pressing one of its buttons, and returns what was saved.
fn after_pressing(author: TestClient, draft: Memo, button: Str, press: Press) -> Memo {
  id = write_memo(author, draft)
  tab = author.open_tab("/memos/{id}")
  match press {
    :click => tab.click(button)
    :double_click => tab.double_click(button)
    :double_tap => for _ in 0..2 {
      if tab.is_visible(button) { tab.tap(button) }
    }
  }

  wait(2s)
  tab.click("Save draft")
  tab.close()
  author.send(Server.memos.one(id)).draft
}

// The passages are empty, so that they go with no question. Two of the conditions are the same.
test "whatever is removed from a memo, a double click or tap does just what a click does"
    with test_tabs {
  set_time_limit(2m)
  (region, bakery) = (only("Region", ["Scotland", "Wales", "England"]), only("Bakery", ["Yes"]))
  draft =
    memo_of("News", [("", [region, copy bakery, bakery, except("Store number", ["1"])]), ("", [])])
  button: Text = each(
    "Remove condition {each(1..=4)} of passage 1",
    "Remove: {each("Scotland", "Wales", "England")}",
    "Remove passage {each(1, 2)}",
  )

  play(() => {
    ann = open_chain()
    once = after_pressing(ann, draft, button, :click)
    expect once != draft and after_pressing(ann, draft, button, :double_click) == once
    if button.starts_with("Remove condition") {
      expect after_pressing(ann, draft, button, :double_tap) == once
    }
  })
}

test "a blank is offered, filled in the preview, and marked where it can't be" with test_tabs {
  play(() => {
    ann = open_chain()
    tab = ann.open_tab("/memos/{write_memo(ann, memo_of("News", [("", [])]))}")
    tab.type("Text of passage 1", "# Hours\n- Close at \{clo")
    tab.press("enter")
    expect tab.texts(css(".letter h3, .letter li")) == ["Hours", "Close at 9pm"]
    wait(1s)
    expect tab.has_text(css(".preview .alert"), "There's an unfilled blank for Truro.")
    tab.click("Show me")
    expect tab.texts(css("mark.gap")) == [`{Closing time}`]

    tab.type("Text of passage 1", "Café ")
    tab.click("Insert a blank in passage 1")
    tab.click(role(:menuitem, "Store name"))
    expect tab.texts(css(".letter p")) == ["Café Truro"]
  })
}

// ## The time limit

test "an author gives a draft a time limit, which a copy keeps, and takes it off" with test_tabs {
  play(() => {
    ann = open_chain()
    id = write_memo(ann, memo_of("News", [("One", [])]))
    tab = ann.open_tab("/memos/{id}")
    tab.click("Give managers a time limit")
    expect tab.texts(css(".letter p")) == ["One"]
    tab.type("Time limit", "90")
    tab.type("Hours or days", "days")
    tab.click("Save draft")
    expect ann.send(Server.memos.one(id)).draft.limit == TimeLimit { count: 90, unit: :days }

    copy_id = ann.send(Server.memos.duplicate(id))
    tab.click("Give managers a time limit")
    tab.click("Save draft")
    expect ann.send(Server.memos.one(id)).draft.limit is none
    tab.visit("/memos/{copy_id}")
    expect tab.value("Time limit") == "90" and tab.value("Hours or days") == "days"
  })
}

test "the form refuses a limit that isn't a whole number from 1 hour to 90 days" with test_tabs {
  play(() => {
    ann = open_chain()
    id = write_memo(ann, memo_of("News", [("One", [])]))
    tab = ann.open_tab("/memos/{id}")
    tab.click("Give managers a time limit")
    for (count, unit, reason) in [
      ("0", "hours", "Enter a time limit from 1 hour to 90 days."),
      ("1.5", "hours", "Enter a whole number."),
      ("2161", "hours", "Enter a time limit from 1 hour to 90 days."),
      ("91", "days", "Enter a time limit from 1 hour to 90 days."),
    ] {
      tab.type("Time limit", count)
      tab.type("Hours or days", unit)
      tab.click("Save draft")
      expect tab.texts(css("#memo .field-error")) == [reason]
      expect tab.attribute("Time limit", "aria-invalid") == "true" and tab.is_focused("Time limit")
      expect tab.attribute("Hours or days", "aria-invalid") is none
      expect ann.send(Server.memos.one(id)).draft.limit is none
    }

    // Changing just the unit can put it right.
    tab.type("Hours or days", "hours")
    tab.click("Save draft")
    expect tab.count(css("#memo .field-error, #memo [aria-invalid]")) == 0
    expect ann.send(Server.memos.one(id)).draft.limit == TimeLimit { count: 91 }
  })
}

test "the server refuses such a limit too" {
  play(() => {
    ann = open_chain()
    id = write_memo(ann, Memo {})
    for (count, unit, status) in [
      ("0", "hours", 400),
      ("-1", "days", 400),
      ("1.5", "hours", 400),
      ("91", "days", 400),
      ("2161", "hours", 400),
      ("9223372036854775807", "days", 400),
      ("1", "weeks", 400),
      ("2160", "hours", 200),
    ] {
      typed = "\{\"limit\": \{\"count\": {count}, \"unit\": \"{unit}\"}}"
      body = "\{\"id\": \"{id}\", \"change\": \{\"was\": \{}, \"now\": {typed}}}"
      expect ann.post("/_calls/memos/save", body).status() == status
    }
  })
}

// ## Leaving the editor

const warning = "Leave without saving this memo?"

fn memo_count(author: TestClient) -> Int { author.send(Server.home.memo_list()).memos.size }

test "the tab for proofreading warns of an unsaved edit, which is there to save after staying"
    with test_tabs {
  play(() => {
    (ann, both) = (open_chain(), "Withdraw batch 41. And batch 42.")
    id = write_memo(ann, memo_of("Recall", [("Withdraw batch 41.", [])]))
    tab = ann.open_tab("/memos/{id}")
    tab.type("Text of passage 1", both)
    tab.click("Proofread and publish")
    expect tab.browser_messages() == [warning]
    expect tab.value("Text of passage 1") == both and tab.is_visible("Not saved yet")
    expect tab.texts(css("[role=tab][aria-selected=true]")) == ["Write"]
    expect texts(ann.send(Server.memos.one(id)).draft) == ["Withdraw batch 41."]

    tab.click("Save and proofread")
    tab.click("Publish")
    tab.click("Publish now")
    expect tab.browser_messages() == [warning]
    expect manager_of(ann, 1, "mo").0.open_tab("/read/{id}").texts(css("article p")) == [both]
  })
}

test "an unsaved time limit is warned of, and staying makes no copy" with test_tabs {
  play(() => {
    ann = open_chain()
    id = write_memo(ann, Memo { ..memo_of("News", [("One", [])]), limit: hours(2) })
    tab = ann.open_tab("/memos/{id}")
    tab.type("Time limit", "5")
    tab.click("Acknowledgments")
    tab.click("More")
    tab.click("Copy to a new memo")
    expect tab.browser_messages() == [warning, warning]
    expect tab.address() == "/memos/{id}" and memo_count(ann) == 1

    tab.click("Save draft")
    tab.click("Acknowledgments")
    expect tab.address() == "/memos/{id}/acknowledgments"
    tab.click("Write")
    tab.click("More")
    tab.click("Copy to a new memo")
    expect tab.browser_messages().size == 2 and memo_count(ann) == 2
    expect tab.address() != "/memos/{id}" and tab.value("Time limit") == "5"
  })
}

type UnsavedEdit = title | passage | condition | limit

fn make_edit(tab: BrowserTab, kind: UnsavedEdit) {
  match kind {
    :title => tab.type("Title", "Unsaved")
    :passage => tab.type("Text of passage 1", "Unsaved")
    :condition => tab.click("Add a condition to passage 1")
    :limit => tab.click("Give managers a time limit")
  }
}

// The clicks that reach each link, tab and menu item around the editor. They're read from the
// screen, so that one that's added later is tried too.
fn controls_around(tab: BrowserTab) -> List<List<Text>> {
  var found = List<List<Text>>()
  for selector in ["nav a", "a:not(nav a)", "[role=tab]"] {
    for text in tab.texts(css(selector)) { found.push([css(selector, text: text)]) }
  }

  for menu in ["More", "Account of ann"] {
    tab.click(menu)
    for text in tab.texts(role(:menuitem)) { found.push([menu, role(:menuitem, text)]) }
    tab.press("escape")
  }

  found
}

// The author stays if they're told of their edit, and agrees to anything else.
test "whatever is pressed around the editor, an author who heeds the warnings keeps their edit"
    with test_tabs {
  set_time_limit(2m)
  (kind, is_published) = (each(UnsavedEdit.all), each(false, true))
  play(() => {
    (ann, saved) = (open_chain(), memo_of("News", [("One", [])]))
    id = write_memo(ann, saved)
    if is_published { publish(ann, id) }
    tab = ann.open_tab("/memos/{id}")
    make_edit(tab, kind)
    for clicks in controls_around(tab) {
      for target in clicks { tab.click(target) }
      if tab.is_visible(css("dialog")) {
        is_warned = tab.has_text(css("dialog"), "unsaved edits")
        tab.click(if is_warned { "Cancel" } else { css("dialog button:last-child") })
      }

      wait(1s)
      expect tab.address() == "/memos/{id}" and tab.is_visible("Not saved yet")
      expect memo_count(ann) == 1 and ann.send(Server.memos.one(id)).draft == saved
    }

    for key in ["right", "end"] { tab.press_in("Write", key) }
    expect tab.address() == "/memos/{id}" and tab.is_visible("Not saved yet")
  })
}

test "an author who agrees to leave is asked once, and nothing is saved" with test_tabs {
  play(() => {
    (ann, saved) = (open_chain(), memo_of("News", [("One", [])]))
    id = write_memo(ann, saved)
    tab = ann.open_tab("/memos/{id}")
    tab.set_allowed(:dialogs, true)
    make_edit(tab, :passage)
    tab.click("Write")
    clicks: List<Text> = each(["Proofread and publish"], ["More", "Copy to a new memo"])
    for target in clicks { tab.click(target) }
    expect tab.browser_messages() == [warning] and tab.address() != "/memos/{id}"
    expect not tab.has_text(css("main"), "Unsaved")
      and ann.send(Server.memos.one(id)).draft == saved

    // The edit is still on the device, and coming back to it brings the warning back too.
    tab.back()
    expect tab.value("Text of passage 1") == "Unsaved"
    tab.click("Acknowledgments")
    expect tab.browser_messages() == [warning, warning]
  })
}

test "an edit that's begun while a copy is being made is warned of too" with test_tabs {
  play(() => {
    ann = open_chain()
    id = write_memo(ann, memo_of("News", [("One", [])]))
    tab = ann.open_tab("/memos/{id}")
    tab.set_network(:late_request(3s))
    tab.click("More")
    tab.click("Copy to a new memo")
    make_edit(tab, each(UnsavedEdit.all))
    wait(5s)
    expect tab.browser_messages() == [warning]
    expect tab.address() == "/memos/{id}" and tab.is_visible("Not saved yet")
  })
}

test "the editor takes no edit while a slow screen is on its way to replace it" with test_tabs {
  play(() => {
    ann = open_chain()
    id = write_memo(ann, memo_of("News", [("One", [])]))
    tab = ann.open_tab("/memos/{id}")
    tab.set_network(:late_request(3s), only: "changed_stores")
    tab.click("Proofread and publish")
    expect tab.attribute(css("#memo"), "inert") is not none
    tab.click("Write")
    wait(5s)
    make_edit(tab, :limit)
    expect tab.address() == "/memos/{id}" and tab.is_visible("Not saved yet")
  })
}

// ## Proofreading

test "proofreading groups identical versions, and shows each one's words" with test_tabs {
  play(() => {
    ann = open_chain()
    set_detail(ann, 4, "Closing time", "9pm")
    tab = ann.open_tab("/memos/{write_memo(ann, memo_of("Hours", [("", [])]))}")
    tab.type("Text of passage 1", `Close at {Closing time}.`)
    tab.click("Save and proofread")
    expect tab.is_visible("2 versions for 4 stores") and tab.count(css(".findings li")) == 0
    expect tab.texts(css("[role=tab] .end")) == ["3 stores", "1 store"]
    expect tab.texts(css(".store-chips li")) == ["1 Leith", "2 Perth", "4 Truro"]
    expect tab.texts(css(".letter p")) == ["Close at 9pm."]

    tab.type("Find a store's version", "3")
    expect tab.texts(css(".store-chips li")) == ["3 York"]
    expect tab.texts(css(".letter p")) == ["Close at 10pm."]
    tab.type("Show", "Compare with version 1")
    expect tab.has_text(css(".letter del"), "9pm") and tab.has_text(css(".letter ins"), "10pm")
  })
}

test "proofreading points out unfilled blanks, unreached passages and stores left out"
    with test_tabs {
  play(() => {
    ann = open_chain()
    set_detail(ann, 3, "Bakery", "")
    id = write_memo(ann, memo_of("Hours", [
      (`Close at {Closing time}. Ring {Phone} or {.`, [only("Region", ["England"])]),
      ("Ovens off.", [only("Bakery", ["Yes"])]),
      ("Croeso.", [only("Region", ["Wales"])]),
    ]))

    expect ann.open_tab("/memos/{id}/proofread").texts(css(".findings li")) == [
      `{Phone} isn't one of your store details. Check its spelling.`,
      `{ has no partner. A blank needs a curly bracket at each end.`,
      `{Closing time} isn't set for Truro.`,
      "Nobody would receive passage 3: Croeso.",
      "A condition asks about Bakery, which isn't set for York.",
      "No passage applies to Perth, so the memo won't go there.",
    ]
  })
}

fn set_regions(author: TestClient, choices: List<Name>) {
  region = author.send(Server.details.list()).first_where(it => it.name == "Region")
  _ = author.send(Server.details.set_choices("Region", Edit.of(region?.choices else [], choices)))
}

test "proofreading warns of each condition on a choice that's gone, and the memo can still go out"
    with test_tabs {
  play(() => {
    (ann, _) = invited("ann", :author)
    ann.send(Server.details.add("Region", :choice, ["England", "Scotland", "Wales"]))
    ann.send(Server.stores.add(named_store(1, "York", "England", "", "")))
    ann.send(Server.stores.add(named_store(2, "Tenby", "Wales", "", "")))
    id = write_memo(ann, memo_of("News", [
      ("One", [except("Region", ["Wales"])]),
      ("Two", [only("Region", ["England", "Wales"])]),
      ("Three", [except("Region", ["Scotland"])]),
    ]))

    set_regions(ann, ["England", "Scotland", "Wales", "Cymru"])
    set_detail(ann, 2, "Region", "Cymru")
    tab = ann.open_tab("/memos/{id}/proofread")
    expect tab.count(css(".findings li")) == 0
    set_regions(ann, ["England", "Scotland", "Cymru"])
    wait(5s)
    expect tab.texts(css(".findings .warning")) == [
      "Passage 1 has a condition on “Wales”, which is no longer a choice for Region.",
      "Passage 2 has a condition on “Wales”, which is no longer a choice for Region.",
    ]

    tab.click("Publish")
    tab.click("Publish now")
    (york, tenby) = (manager_of(ann, 1, "yan").0, manager_of(ann, 2, "tim").0)
    expect plain_lines(york.send(Server.inbox.open(id)).letter.wording) == ["One", "Two", "Three"]
    expect plain_lines(tenby.send(Server.inbox.open(id)).letter.wording) == ["One", "Three"]
  })
}

// Nobody has a value for Zone, so it's free to change. It can come back as another kind of detail.
test "however a detail's choices change, just the conditions' values that it lacks are warned of"
    with test_tabs {
  set_time_limit(2m)
  seed = each(0..3)
  play(() => {
    (ann, _) = invited("ann", :author)
    ann.send(Server.stores.add(Store { number: 1, name: "Leith" }))
    values: List<Name> = ["North", "north", "South", "Yes"]
    var rng = random.new(u64(seed)), parts = List<(Text, List<Condition>)>()
    for _ in 0..3 {
      parts.push(
        (
          "Hello",
          List.filled_by(rng.below(4), _ => Condition {
            detail: if rng.below(4) == 0 { "Store number" } else { "Zone" },
            is_negated: rng.below(2) == 0,
            values: values.filter(_ => rng.below(2) == 0).map(it => Text(it)),
          }),
        )
      )
    }

    tab = ann.open_tab("/memos/{write_memo(ann, memo_of("News", parts))}/proofread")
    for zone in [
      Detail { name: "Zone", kind: :choice, choices: ["North", "South", "Yes"] },
      Detail { name: "Zone", kind: :choice, choices: ["north"] },
      Detail { name: "Zone", kind: :yes_no, choices: ["Yes", "No"] },
      Detail { name: "Zone", kind: :text },
    ] {
      ann.send(Server.details.add(zone.name, zone.kind, zone.choices))
      var expected = List<Text>()
      for at, (_, conditions) in parts {
        for value in conditions.filter(it => it.detail == "Zone").flat_map(it => copy it.values) {
          if zone.kind is :text or zone.choices.any(it => it == value) { continue }
          expected.push(
            "Passage {at + 1} has a condition on “{value}”, which is no longer a choice for Zone."
          )
        }
      }

      wait(5s)
      expect tab.texts(css(".findings li", showing: "a choice")) == expected
      ann.send(Server.details.remove(Seen.of(zone)))
    }
  })
}
