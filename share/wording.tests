import ./examples { DrawnPassages, DrawnStore, except, memo_of, only, store }

const leith = store(1, "Scotland", bakery: "Yes", closing_time: "9pm")
const truro = store(4, "England")

test "a store gets the passages that apply to it, in order, with its own details" {
  memo = memo_of(`Hours at {Store name}`, [
    (`Close at {Closing time}.`, [only("Region", ["Scotland"])]),
    ("Thank you.", []),
    ("Bread is delivered.", [except("Bakery", ["Yes"])]),
    ("Your refit starts soon.", [only("Store number", ["4"])]),
  ])

  expect wording_for(memo, leith)
    == Wording { title: "Hours at Store 1", lines: ["Close at 9pm.", "Thank you."] }
  expect wording_for(memo, truro).lines
    == ["Thank you.", "Bread is delivered.", "Your refit starts soon."]
}

test "a line that's written twice is read twice, in its places" {
  memo = memo_of("Checks", [("Sign.\nLock up.\nSign.", []), ("Go home.\nSign.", [])])
  expect wording_for(memo, leith).lines == ["Sign.", "Lock up.", "Sign.", "Go home.", "Sign."]
}

test "a blank only counts where its passage applies" {
  memo =
    memo_of("Hours", [(`Close at {Closing time}.`, [only("Region", ["Scotland"])]), ("Hi", [])])
  expect unfilled_blanks(memo, truro).is_empty()
  expect unfilled_blanks(memo, store(2, "Scotland")) == [`{Closing time}`]
}

test "a blank in the title counts, but only for a store that gets the memo" {
  memo = memo_of(`Open until {Closing time}`, [("Hello", [only("Region", ["Wales"])])])
  expect wording_for(memo, truro) == no_wording
  expect not wording_for(memo, store(5, "Wales")).is_filled()
}

test "spacing, and splitting a passage, make no difference to the wording" {
  expect wording_for(memo_of(" A  title", [("One  two \r\n\n three", [])]), leith)
    == wording_for(memo_of("A title", [("One two", []), ("", []), ("three\n", [])]), leith)
}

test "a version matches a plain model" (passages: DrawnPassages, drawn: DrawnStore) {
  (memo, its_store) = (examples.memo_from(passages), examples.stores_from([drawn])[0])
  (wording, expected) = (wording_for(memo, its_store), examples.expected_lines(passages, drawn))
  expect wording.lines == expected
  expect wording.is_filled() == expected.all(line => line is "Hello all" | "Close at 9pm")
  expect wording.is_filled() == unfilled_blanks(memo, its_store).is_empty()
}
