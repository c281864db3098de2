// What an author is shown of a draft's versions, and warned of.
import calls { Edit, Seen }
import random
import test_tabs { css }
import server/scenarios { TestClient, wait }
import ../share/chain { Detail, Name, Store }
import ../share/examples { except, memo_of, named_store, only, plain_lines }
import ../share/memo { Condition, Passage }
import ./details
import ./fixtures { manager_of, open_chain, set_detail, write_memo }
import ./inbox
import ./main { play }
import ./people { invited }
import ./stores

with scenarios

test "proofreading groups identical versions, and shows each one's words" with test_tabs {
  play(() => {
    ann = open_chain()
    set_detail(ann, 4, "Closing time", "9pm")
    tab = ann.open_tab("/memos/{write_memo(ann, memo_of("Hours", [("", [])]))}")
    tab.type("Text of passage 1", `Close at {Closing time}.`)
    tab.click("Save and proofread")
    expect tab.is_visible("2 versions for 4 stores") and tab.count(css(".findings li")) == 0
    expect tab.texts(css("[role=tab] .end")) == ["3 stores", "1 store"]
    expect tab.texts(css(".store-chips li")) == ["1 Leith", "2 Perth", "4 Truro"]
    expect tab.texts(css(".letter p")) == ["Close at 9pm."]

    tab.type("Find a store's version", "3")
    expect tab.texts(css(".store-chips li")) == ["3 York"]
    expect tab.texts(css(".letter p")) == ["Close at 10pm."]
    tab.type("Show", "Compare with version 1")
    expect tab.has_text(css(".letter del"), "9pm") and tab.has_text(css(".letter ins"), "10pm")
  })
}

test "proofreading points out unfilled blanks, unreached passages and stores left out"
    with test_tabs {
  play(() => {
    ann = open_chain()
    set_detail(ann, 3, "Bakery", "")
    id = write_memo(ann, memo_of("Hours", [
      (`Close at {Closing time}. Ring {Phone} or {.`, [only("Region", ["England"])]),
      ("Ovens off.", [only("Bakery", ["Yes"])]),
      ("Croeso.", [only("Region", ["Wales"])]),
    ]))

    expect ann.open_tab("/memos/{id}/proofread").texts(css(".findings li")) == [
      `{Phone} isn't one of your store details. Check its spelling.`,
      `{ has no partner. A blank needs a curly bracket at each end.`,
      `{Closing time} isn't set for Truro.`,
      "Nobody would receive passage 3: Croeso.",
      "A condition asks about Bakery, which isn't set for York.",
      "No passage applies to Perth, so the memo won't go there.",
    ]
  })
}

fn set_regions(author: TestClient, choices: List<Name>) {
  region = author.send(Server.details.list()).first_where(it => it.name == "Region")
  _ = author.send(Server.details.set_choices("Region", Edit.of(region?.choices else [], choices)))
}

test "proofreading warns of each condition on a choice that's gone, and the memo can still go out"
    with test_tabs {
  play(() => {
    (ann, _) = invited("ann", :author)
    ann.send(Server.details.add("Region", :choice, ["England", "Scotland", "Wales"]))
    ann.send(Server.stores.add(named_store(1, "York", "England", "", "")))
    ann.send(Server.stores.add(named_store(2, "Tenby", "Wales", "", "")))
    id = write_memo(ann, memo_of("News", [
      ("One", [except("Region", ["Wales"])]),
      ("Two", [only("Region", ["England", "Wales"])]),
      ("Three", [except("Region", ["Scotland"])]),
    ]))

    set_regions(ann, ["England", "Scotland", "Wales", "Cymru"])
    set_detail(ann, 2, "Region", "Cymru")
    tab = ann.open_tab("/memos/{id}/proofread")
    expect tab.count(css(".findings li")) == 0
    set_regions(ann, ["England", "Scotland", "Cymru"])
    wait(5s)
    expect tab.texts(css(".findings .warning")) == [
      "Passage 1 has a condition on “Wales”, which is no longer a choice for Region.",
      "Passage 2 has a condition on “Wales”, which is no longer a choice for Region.",
    ]

    tab.click("Publish")
    tab.click("Publish now")
    (york, tenby) = (manager_of(ann, 1, "yan").0, manager_of(ann, 2, "tim").0)
    expect plain_lines(york.send(Server.inbox.open(id)).letter.wording) == ["One", "Two", "Three"]
    expect plain_lines(tenby.send(Server.inbox.open(id)).letter.wording) == ["One", "Three"]
  })
}

// Nobody has a value for Zone, so it's free to change. It can come back as another kind of detail.
test "however a detail's choices change, just the conditions' values that it lacks are warned of"
    with test_tabs {
  set_time_limit(2m)
  seed = each(0..3)
  play(() => {
    (ann, _) = invited("ann", :author)
    ann.send(Server.stores.add(Store { number: 1, name: "Leith" }))
    values: List<Name> = ["North", "north", "South", "Yes"]
    var rng = random.new(u64(seed)), parts = List<(Text, List<Condition>)>()
    for _ in 0..3 {
      parts.push(
        (
          "Hello",
          List.filled_by(rng.below(4), _ => Condition {
            detail: if rng.below(4) == 0 { "Store number" } else { "Zone" },
            is_negated: rng.below(2) == 0,
            values: values.filter(_ => rng.below(2) == 0).map(it => Text(it)),
          }),
        )
      )
    }

    tab = ann.open_tab("/memos/{write_memo(ann, memo_of("News", parts))}/proofread")
    for zone in [
      Detail { name: "Zone", kind: :choice, choices: ["North", "South", "Yes"] },
      Detail { name: "Zone", kind: :choice, choices: ["north"] },
      Detail { name: "Zone", kind: :yes_no, choices: ["Yes", "No"] },
      Detail { name: "Zone", kind: :text },
    ] {
      ann.send(Server.details.add(zone.name, zone.kind, zone.choices))
      var expected = List<Text>()
      for at, (_, conditions) in parts {
        for value in conditions.filter(it => it.detail == "Zone").flat_map(it => copy it.values) {
          if zone.kind is :text or zone.choices.any(it => it == value) { continue }
          expected.push(
            "Passage {at + 1} has a condition on “{value}”, which is no longer a choice for Zone."
          )
        }
      }

      wait(5s)
      expect tab.texts(css(".findings li", showing: "a choice")) == expected
      ann.send(Server.details.remove(Seen.of(zone)))
    }
  })
}
