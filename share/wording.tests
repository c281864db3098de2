import ./chain { Fact }
import ./examples {
  DrawnPassages, DrawnStore, except, memo_of, only, plain_lines, plain_wording, store,
}

const leith = store(1, "Scotland", bakery: "Yes", closing_time: "9pm")
const truro = store(4, "England")

test "a store gets the passages that apply to it, in order, with its own details" {
  memo = memo_of(`Hours at {Store name}`, [
    (`Close at {Closing time}.`, [only("Region", ["Scotland"])]),
    ("Thank you.", []),
    ("Bread is delivered.", [except("Bakery", ["Yes"])]),
    ("Your refit starts soon.", [only("Store number", ["4"])]),
  ])

  expect wording_for(memo, leith)
    == plain_wording("Hours at Store 1", ["Close at 9pm.", "Thank you."])
  expect plain_lines(wording_for(memo, truro))
    == ["Thank you.", "Bread is delivered.", "Your refit starts soon."]
}

test "a line that's written twice is read twice, in its places" {
  memo = memo_of("Checks", [("Sign.\nLock up.\nSign.", []), ("Go home.\nSign.", [])])
  expect plain_lines(wording_for(memo, leith))
    == ["Sign.", "Lock up.", "Sign.", "Go home.", "Sign."]
}

test "a blank only counts where its passage applies" {
  memo =
    memo_of("Hours", [(`Close at {Closing time}.`, [only("Region", ["Scotland"])]), ("Hi", [])])
  expect unfilled_blanks(memo, truro).is_empty()
  expect unfilled_blanks(memo, store(2, "Scotland")) == [`{Closing time}`]
}

test "a blank in the title counts, but only for a store that gets the memo" {
  memo = memo_of(`Open until {Closing time}`, [("Hello", [only("Region", ["Wales"])])])
  expect wording_for(memo, truro) == no_wording
  expect not wording_for(memo, store(5, "Wales")).is_filled()
}

test "spacing, and splitting a passage, make no difference to the wording" {
  expect wording_for(memo_of(" A  title", [("One  two \r\n\n three", [])]), leith)
    == wording_for(memo_of("A title", [("One two", []), ("", []), ("three\n", [])]), leith)
}

test "a mark needs a space and some words after it, and only a line's first one counts" {
  memo = memo_of("- News", [("-\n# \n-5°C\n## Two\n- # Three\n# - Four", [])])
  expect wording_for(memo, leith).title == "- News"
  expect wording_for(memo, leith).lines.map(line => "{line.kind.name}: {line.text}") == [
    "paragraph: -",
    "paragraph: #",
    "paragraph: -5°C",
    "paragraph: ## Two",
    "bullet: # Three",
    "heading: - Four",
  ]
}

// All of Unicode's spaces, apart from the line feed, which ends a line.
const spaces = "\t\u{b}\u{c}\r \u{85}\u{a0}\u{1680}\u{2000}\u{2001}\u{2002}\u{2003}\u{2004}\u{2005}"
  + "\u{2006}\u{2007}\u{2008}\u{2009}\u{200a}\u{2028}\u{2029}\u{202f}\u{205f}\u{3000}"

const zero_width_spaces = "\u{200b}\u{2060}\u{feff}"

fn one_by_one(text: Str) -> List<Text> { text.chars.map(c => "{c}") }

// Each _ is a gap between words, and each ~ is somewhere that has none.
fn spaced(text: Str, gap: Str, no_gap: Str) -> Text { text.replace("_", gap).replace("~", no_gap) }

test "no kind of space changes a wording, wherever it is" {
  unseen = one_by_one(zero_width_spaces)[each(0..3)]
  memo_text = "_Ov~ens_off__at~_\{~Closing_time_}.\n_~\nThanks_"
  for space in one_by_one(spaces) {
    memo = memo_of(spaced("_Late_ho~urs", space, unseen), [(spaced(memo_text, space, unseen), [])])
    fact = Fact { detail: "Closing{space}time", value: spaced("9_p~m", space, unseen) }
    expect wording_for(memo, Store { ..leith, facts: [fact] })
      == plain_wording("Late hours", ["Ovens off at 9 pm.", "Thanks"])
  }
}

test "no kind of space fills a blank" {
  memo = memo_of("Hours", [(`Close at {Closing time}.`, [])])
  for space in one_by_one(spaces + zero_width_spaces) {
    expect not wording_for(memo, store(1, "Wales", closing_time: space)).is_filled()
  }
}

test "a version matches a plain model" (passages: DrawnPassages, drawn: DrawnStore) {
  (memo, its_store) = (examples.memo_from(passages), examples.stores_from([drawn])[0])
  (wording, expected) = (wording_for(memo, its_store), examples.expected_lines(passages, drawn))
  expect plain_lines(wording) == expected
  expect wording.is_filled() == expected.all(line => line is "Hello all" | "Close at 9pm")
  expect wording.is_filled() == unfilled_blanks(memo, its_store).is_empty()
}
