import ./examples { DrawnPassages, DrawnStores, memo_of, only, store }

const details = [
  Detail { name: "Region", kind: :choice, choices: ["Scotland", "England", "Wales"] },
  Detail { name: "Bakery", kind: :yes_no, choices: ["Yes", "No"] },
  Detail { name: "Closing time", kind: :text },
]

const stores = [
  store(1, "Scotland", bakery: "Yes", closing_time: "9pm"),
  store(2, "England", bakery: "No", closing_time: "9pm"),
  store(3, "England", closing_time: "9pm"),
  store(4, "England", bakery: "No"),
]

fn numbers(group: [Store]) -> List<Int> { group.map(it => Int(it.number)) }

fn why_not(memo: Memo) -> Text? { obstacle(memo, stores, details)?.explanation() }

test "stores that reach the same words by different passages share a version" {
  memo = memo_of("Hours", [
    ("Close at 9pm.", [only("Region", ["Scotland"])]),
    (`Close at {Closing time}.`, [only("Region", ["England"])]),
  ])

  expect versions(memo, stores).map(it => numbers(it.stores)) == [[1, 2, 3], [4]]
}

test "stores are grouped exactly when a plain model gives them the same lines" (
  passages: DrawnPassages,
  drawn: DrawnStores,
) {
  (memo, all) = (examples.memo_from(passages), examples.stores_from(drawn))
  found = versions(memo, all)
  for at, it in all {
    expected = examples.expected_lines(passages, drawn[at])
    own = found
      .filter(version => version.stores.has(it))
      .map(version => examples.plain_lines(version.wording))
    expect if expected.is_empty() { own.is_empty() } else { own == [copy expected] }
    expect left_out(memo, all).has(it) == expected.is_empty()
  }

  expect Set.of(found.map(it => copy it.wording)).size == found.size
  expect found.sum(it => it.stores.size) + left_out(memo, all).size == all.size
}

test "a passage is unreached if no store meets its conditions together" {
  memo = memo_of("News", [
    ("a", [only("Region", ["Wales"])]),
    ("b", [only("Bakery", ["Yes"])]),
    ("c", [only("Region", ["England"]), only("Bakery", ["Yes"])]),
  ])

  expect unreached(memo, stores) == [0, 2] and unreached(memo, []) == [0, 1, 2]
  expect undecided(memo, stores, details).map((name, group) => (copy name, numbers(group)))
    == [("Bakery", [3])]
}

test "each obstacle is explained" {
  expect why_not(memo_of("News", [("Hello", [])])) is none
  expect why_not(memo_of(each(" ", "\u{200b}"), [("Hello", [])])) == "It has no title."
  expect why_not(memo_of("News", [(each(" ", "\u{200b}"), [])]))
    == "No store would receive any of it."
  expect why_not(memo_of("News", [(`{Closing time} {Bakery}`, [])]))
    == "There's an unfilled blank for Store 3 and Store 4."

  unfinished = each(only("Region", []), only("Removed", ["Yes"]))
  expect why_not(memo_of("News", [("Hello", []), ("Hi", [unfinished])]))
    == "Passage 2 has an unfinished condition."
}

test "a gap lists each store once" {
  memo = memo_of("News", [(`{Bakery} {Bakery} {Phone}`, [])])
  expect gaps(memo, stores).map((blank, group) => (is_known(blank, details), numbers(group)))
    == [(false, [1, 2, 3, 4]), (true, [3])]
}

expect name_some(stores[..] + stores) == "Store 1, Store 2, Store 3 and 5 more"
