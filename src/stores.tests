import random
import test_tabs { BrowserTab, css }
import server/scenarios { TestClient, anonymous, becomes_true, wait }
import ../share/examples { except, memo_of, named_store, only }
import ../share/memo { Memo }
import ../share/wording { wording_for }
import ./fixtures {
  archive, open_chain, open_two_stores, publish, remove_store, rewrite, set_detail, write_memo,
}
import ./importing
import ./main { play }
import ./people { invited }

with scenarios

test "a new chain has no stores" with test_tabs {
  play(() => {
    tab = invited("ann", :author).0.open_tab("/stores")
    expect tab.is_visible("There are no stores yet.")
  })
}

test "only head office sees the stores" {
  play(() => {
    expect invited("mo").0.send(Server.stores.list()) fails e and e.kind is :forbidden
    expect anonymous().send(Server.stores.list()) fails e and e.kind is :signed_out
  })
}

test "an author adds a store, edits one and removes another" with test_tabs {
  play(() => {
    tab = open_chain().open_tab("/stores")
    tab.click("Add a store")
    tab.type("Store name", " Tenby ")
    tab.type("Store number", "1012")
    tab.type("Region", "Wales")
    tab.click("Add store")
    tab.click("Truro")
    tab.type("Closing time", "8pm")
    tab.click("Save")
    tab.click("Perth")
    tab.click("Remove store")
    tab.click("Remove")
    expect tab.texts(css("tbody td")).chunks(6).map(row => row.join(", ")) == [
      "Leith, 1, None, Scotland, Yes, 9pm",
      "York, 3, None, England, Yes, 10pm",
      "Truro, 4, None, England, No, 8pm",
      "Tenby, 1012, None, Wales, Not set, Not set",
    ]
  })
}

test "the search finds stores by their details" with test_tabs {
  play(() => {
    tab = open_chain().open_tab("/stores")
    tab.type(css("input[type=search]"), "england")
    expect becomes_true(1s, () => tab.texts(css(".row-link")) == ["York", "Truro"])
  })
}

test "a store needs a number of its own, and choices from the list" {
  play(() => {
    ann = open_chain()
    expect ann.send(Server.stores.add(named_store(1, "Ayr", "Scotland", "No", ""))) fails e
      and e.message == "Leith already has the number 1."
    expect set_detail(ann, 1, "Region", "Narnia") fails e
      and e.message == "“Narnia” isn't one of the choices for Region."
  })
}

test "one author's edit of a store doesn't undo another's" with test_tabs {
  play(() => {
    ann = open_chain()
    (before, tab) = (ann.send(Server.stores.one(1)), invited("al", :author).0.open_tab("/stores/1"))
    tab.type("Closing time", "7pm")
    set_detail(ann, 1, "Bakery", "No")
    expect ann.send(Server.stores.update(1, Edit.of(before, before))) fails e
      and e.code == "changed_elsewhere"

    expect becomes_true(2s, () => tab.value("Bakery") == "No")
    wait(1s)
    tab.click("Save")
    tab.click("Save")
    expect ann.send(Server.stores.one(1)) == named_store(1, "Leith", "Scotland", "No", "7pm")
  })
}

// The store's form previews what's typed, and the managers get what's saved.
test "a store gets the same wording as it's typed and as it's saved" {
  gaps: List<Text> = ["", " ", "  ", "\t", "\u{a0}", "\u{200b}"]
  (edge, middle) = (gaps[each(0..6)], gaps[each(0..6)])
  value = "{edge}{each("10{middle}pm", "")}{edge}"
  fact = Fact { detail: "Closing time", value }
  typed = Store { number: 1, name: "{edge}Leith{middle}Walk", facts: [fact] }
  memo = memo_of(`Hours at {Store name}`, [
    ("Book a guard.", [only("Closing time", ["10pm", "10 pm"])]),
    (`Close at "{Closing time}".`, [except("Closing time", ["10pm"])]),
    (`Well done, "{Store name}".`, []),
  ])

  saved = checked(typed, [Detail { name: "Closing time", kind: :text }])
  expect wording_for(memo, typed) == wording_for(memo, saved)
}

// ## A number that's used again

const warning_of_2 = "Number 2 belonged to a removed store, so its managers will see the removed "
  + "store's memos. A different store needs a new number."

// Returns Ann, once York has been sent a memo that's now archived.
fn with_archived_memo() -> TestClient {
  ann = open_two_stores()
  id = write_memo(ann, memo_of("News", [("Stocktake on Monday.", [])]))
  publish(ann, id)
  archive(ann, id)
  ann
}

fn store_names(author: TestClient) -> List<Text> {
  author.send(Server.stores.list()).map(store => Text(store.name))
}

test "the form warns of a removed store's number, and the author may go ahead" with test_tabs {
  play(() => {
    ann = with_archived_memo()
    remove_store(ann, 2)
    tab = ann.open_tab("/stores/new")
    tab.type("Store number", "2")
    expect tab.texts(css(".reused")) == [warning_of_2]
    tab.type("Store name", "Bath")
    expect tab.texts(css(".reused")) == [warning_of_2] and store_names(ann) == ["Leith"]
    tab.click("Add store")
    expect store_names(ann) == ["Leith", "Bath"]
  })
}

test "the import's check warns of a removed store's number alone, and saves every row"
    with test_tabs {
  play(() => {
    ann = with_archived_memo()
    remove_store(ann, 2)
    tab = ann.open_tab("/stores/import")
    tab.type("Rows", "Store number,Store name\n1,Leith Walk\n2,Bath\n3,Ayr")
    tab.click("Check the rows")
    expect tab.texts(css(".reused")) == [warning_of_2]
    tab.click("Save 3 stores")
    expect store_names(ann) == ["Leith Walk", "Bath", "Ayr"]
  })
}

test "an author whose form or check is out of date is still told before anything is saved"
    with test_tabs {
  play(() => {
    ann = with_archived_memo()
    tab = ann.open_tab("/stores/new")
    tab.type("Store name", "Bath")
    tab.type("Store number", "2")
    rows = "Store number,Store name\n2,Bath"
    checked_before = Seen.of(ann.send(Server.importing.preview(rows)))
    tab.set_network(:late_request(5s))
    tab.click("Add store")
    remove_store(ann, 2)
    expect becomes_true(30s, () => tab.has_text(css("form"), "To go ahead"))
    expect ann.send(Server.importing.apply(rows, checked_before)) fails e
      and e.code == "changed_elsewhere"
    expect tab.has_text(css("form"), warning_of_2) and store_names(ann) == ["Leith"]

    tab.set_network(:ok)
    wait(30s)
    tab.click("Add store")
    expect store_names(ann) == ["Leith", "Bath"]
  })
}

test "there's no warning for a removed store that was never sent a memo" with test_tabs {
  play(() => {
    ann = with_archived_memo()
    ann.send(Server.stores.add(Store { number: 3, name: "Ayr" }))
    remove_store(ann, 3)
    tab = ann.open_tab("/stores/new")
    tab.type("Store name", "Ayr")
    tab.type("Store number", "3")
    expect tab.count(css(".alert")) == 0
    tab.click("Add store")
    expect store_names(ann) == ["Leith", "York", "Ayr"]
  })
}

// The numbers that the screen's warning names.
fn warned_of(tab: BrowserTab) -> List<Int> {
  tab.texts(css(".reused"))
    .join(" ")
    .replace(",", "")
    .words()
    .list()
    .filter_map(word => word.to_int())
}

// The memo is for one store at a time, so some are never sent it and others have it withdrawn.
test "whatever has happened, just the numbers of removed stores that had a memo are warned of"
    with test_tabs {
  set_time_limit(2m)
  seed = each(0..4)
  play(() => {
    (ann, _) = invited("ann", :author)
    ids = [write_memo(ann, Memo {}), write_memo(ann, Memo {})]
    var rng = random.new(u64(seed)), open = Set<Int>(), ever_sent = Set<Int>()
    (numbers, tab) = ([1, 2, 3, 4, 5], ann.open_tab("/stores"))
    for step in 1..=30 {
      (number, id) = (numbers[rng.below(numbers.size)], ids[rng.below(2)])
      if open.add(number) {
        ann.send(Server.stores.add(Store { number, name: "Store" }))
      } else if rng.below(2) == 0 {
        remove_store(ann, number)
        _ = open.swap_remove(number)
      } else {
        rewrite(ann, id, memo_of("News", [("Hello", [only("Store number", ["{number}"])])]))
        publish(ann, id)
        _ = ever_sent.add(number)
        if rng.below(2) == 0 { archive(ann, id) }
      }

      if step % 10 != 0 { continue }
      expected = numbers.filter(it => ever_sent.has(it) and not open.has(it))
      tab.visit("/stores/new")
      for it in numbers {
        tab.type("Store number", "{it}")
        expect warned_of(tab) == expected.filter(other => other == it)
      }

      tab.visit("/stores/import")
      tab.type("Rows", "Store number,Store name\n{numbers.map(it => "{it},Renamed").join("\n")}")
      tab.click("Check the rows")
      expect warned_of(tab) == expected
    }
  })
}
