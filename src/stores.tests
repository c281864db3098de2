import test_tabs { css }
import server/scenarios { anonymous, becomes_true, wait }
import ../share/examples { except, memo_of, only }
import ../share/wording { wording_for }
import ./fixtures { new_store, open_chain, set_detail }
import ./main { play }
import ./people { invited }

with scenarios

test "a new chain has no stores" with test_tabs {
  play(() => {
    tab = invited("ann", :author).0.open_tab("/stores")
    expect tab.is_visible("There are no stores yet.")
  })
}

test "only head office sees the stores" {
  play(() => {
    expect invited("mo").0.send(Server.stores.list()) fails e and e.kind is :forbidden
    expect anonymous().send(Server.stores.list()) fails e and e.kind is :signed_out
  })
}

test "an author adds a store, edits one and removes another" with test_tabs {
  play(() => {
    tab = open_chain().open_tab("/stores")
    tab.click("Add a store")
    tab.type("Store name", " Tenby ")
    tab.type("Store number", "1012")
    tab.type("Region", "Wales")
    tab.click("Add store")
    tab.click("Truro")
    tab.type("Closing time", "8pm")
    tab.click("Save")
    tab.click("Perth")
    tab.click("Remove store")
    tab.click("Remove")
    expect tab.texts(css("tbody td")).chunks(6).map(row => row.join(", ")) == [
      "Leith, 1, None, Scotland, Yes, 9pm",
      "York, 3, None, England, Yes, 10pm",
      "Truro, 4, None, England, No, 8pm",
      "Tenby, 1012, None, Wales, Not set, Not set",
    ]
  })
}

test "the search finds stores by their details" with test_tabs {
  play(() => {
    tab = open_chain().open_tab("/stores")
    tab.type(css("input[type=search]"), "england")
    expect becomes_true(1s, () => tab.texts(css(".row-link")) == ["York", "Truro"])
  })
}

test "a store needs a number of its own, and choices from the list" {
  play(() => {
    ann = open_chain()
    expect ann.send(Server.stores.add(new_store(1, "Ayr", "Scotland", "No", ""))) fails e
      and e.message == "Leith already has the number 1."
    expect set_detail(ann, 1, "Region", "Narnia") fails e
      and e.message == "“Narnia” isn't one of the choices for Region."
  })
}

test "one author's edit of a store doesn't undo another's" with test_tabs {
  play(() => {
    ann = open_chain()
    (before, tab) = (ann.send(Server.stores.one(1)), invited("al", :author).0.open_tab("/stores/1"))
    tab.type("Closing time", "7pm")
    set_detail(ann, 1, "Bakery", "No")
    expect ann.send(Server.stores.update(1, Edit.of(before, before))) fails e
      and e.code == "changed_elsewhere"

    expect becomes_true(2s, () => tab.value("Bakery") == "No")
    wait(1s)
    tab.click("Save")
    tab.click("Save")
    expect ann.send(Server.stores.one(1)) == new_store(1, "Leith", "Scotland", "No", "7pm")
  })
}

// The store's form previews what's typed, and the managers get what's saved.
test "a store gets the same wording as it's typed and as it's saved" {
  gaps: List<Text> = ["", " ", "  ", "\t", "\u{a0}", "\u{200b}"]
  (edge, middle) = (gaps[each(0..6)], gaps[each(0..6)])
  value = "{edge}{each("10{middle}pm", "")}{edge}"
  fact = Fact { detail: "Closing time", value }
  typed = Store { number: 1, name: "{edge}Leith{middle}Walk", facts: [fact] }
  memo = memo_of(`Hours at {Store name}`, [
    ("Book a guard.", [only("Closing time", ["10pm", "10 pm"])]),
    (`Close at "{Closing time}".`, [except("Closing time", ["10pm"])]),
    (`Well done, "{Store name}".`, []),
  ])

  saved = checked(typed, [Detail { name: "Closing time", kind: :text }])
  expect wording_for(memo, typed) == wording_for(memo, saved)
}
