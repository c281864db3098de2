// The screen where an author writes a memo.
import test_tabs { css, role }
import server/scenarios { TestClient, becomes_true, wait }
import ../share/examples { except, memo_of, only }
import ../share/memo { Memo, Passage }
import ../share/time_limit { TimeLimit }
import ./fixtures { open_chain, passage_texts, rewrite, write_memo }
import ./main { play }
import ./memos
import ./people { invited }

with scenarios

// ## Passages

test "an author writes a memo, reorders and removes passages, and saves it" with test_tabs {
  play(() => {
    ann = open_chain()
    tab = ann.open_tab("/memos")
    tab.click("New memo")
    tab.type("Title", "Winter hours")
    for number, text in ["One", "Two", "Three"] {
      if number > 0 { tab.click("Add a passage") }
      tab.type("Text of passage {number + 1}", text)
    }

    tab.click("Remove passage 2")
    tab.click("Remove")
    tab.press_in("Move Passage 2", "space")
    tab.press("up")
    tab.press("space")
    expect tab.is_visible("Not saved yet")
    tab.click("Save draft")
    expect tab.is_visible("Saved") and tab.texts(css("h1")) == ["Winter hours"]
    expect passage_texts(ann.send(Server.memos.one(tab.address().cut_last('/').1 else "")).draft)
      == ["Three", "One"]
  })
}

test "two authors who edit different passages both keep their work" with test_tabs {
  play(() => {
    ann = open_chain()
    id = write_memo(ann, memo_of("News", [("One", []), ("Two", [])]))
    tab = invited("al", :author).0.open_tab("/memos/{id}")
    tab.type("Text of passage 2", "Al's")
    rewrite(ann, id, memo_of("News", [("Ann's", []), ("Two", [])]))
    expect becomes_true(2s, () => tab.value("Text of passage 1") == "Ann's")
    wait(1s)

    // The first press is stopped, to point out Ann's change.
    tab.click("Save draft")
    tab.click("Save draft")
    expect passage_texts(ann.send(Server.memos.one(id)).draft) == ["Ann's", "Al's"]
  })
}

test "Remove takes the passage that was chosen, though another author removes one above it"
    with test_tabs {
  play(() => {
    ann = open_chain()
    id = write_memo(ann, memo_of("News", [("One", []), ("Two", []), ("Three", [])]))
    tab = invited("al", :author).0.open_tab("/memos/{id}")
    tab.click("Remove passage 2")
    saved = ann.send(Server.memos.one(id)).draft
    rewrite(ann, id, Memo { ..saved, passages: saved.passages[1..] })
    expect becomes_true(10s, () => tab.count(css(".passage")) == 2)
    wait(1s)
    tab.click("Remove")
    tab.click("Save draft")
    tab.click("Save draft")
    expect passage_texts(ann.send(Server.memos.one(id)).draft) == ["Three"]
  })
}

// Each way that another author can add, remove or move one passage.
type Rearrangement = add_at(Int) | remove_at(Int) | swap_with_next(Int)

fn rearranged(draft: Memo, change: Rearrangement) -> Memo {
  var passages = copy draft.passages
  match change {
    :add_at(at) => passages.insert(at, Passage { id: 99, text: "New" })
    :remove_at(at) => _ = passages.remove(at)
    :swap_with_next(at) => passages.swap(at, at + 1)
  }

  Memo { ..draft, passages }
}

test "however the passages move while an author confirms, only the chosen one goes" with test_tabs {
  set_time_limit(2m)
  chosen = each(0..3)
  change: Rearrangement = each(
    :add_at(0),
    :add_at(2),
    :remove_at(0),
    :remove_at(1),
    :remove_at(2),
    :swap_with_next(0),
    :swap_with_next(1),
  )

  play(() => {
    ann = open_chain()
    first = memo_of("News", [("One", []), ("Two", []), ("Three", [])])
    (id, theirs) = (write_memo(ann, first), rearranged(first, change))
    tab = ann.open_tab("/memos/{id}")
    tab.click("Remove passage {chosen + 1}")
    rewrite(ann, id, theirs)
    expect becomes_true(2s, () => tab.texts(css(".letter p")) == passage_texts(theirs))
    wait(1s)

    // The question is withdrawn if its passage has gone.
    if theirs.passages.has(first.passages[chosen]) { tab.click("Remove") }
    for _ in 0..2 { tab.click("Save draft") }
    expect passage_texts(ann.send(Server.memos.one(id)).draft)
      == passage_texts(theirs).filter(text => text != first.passages[chosen].text)
  })
}

// ## Conditions and blanks

test "conditions choose a passage's stores, and the preview follows" with test_tabs {
  play(() => {
    ann = open_chain()
    tab = ann.open_tab("/memos/{write_memo(ann, memo_of("News", [("Hello", []), ("Ovens", [])]))}")
    tab.click("Add a condition to passage 2")
    expect tab.texts(css(".reach")) == ["Every store", "Nobody would receive this"]
    tab.type("Values for condition 1 of passage 2", "Scot")
    tab.click(role(:option, "Scotland"))
    expect tab.texts(css(".reach"))[1] == "2 of 4 stores"

    tab.click("Add a condition to passage 2")
    tab.type("Detail for condition 2 of passage 2", "Bakery")
    tab.type("Test for condition 2 of passage 2", "is not")
    tab.type("Values for condition 2 of passage 2", "Y")
    tab.click(role(:option, "Yes"))
    expect tab.texts(css(".reach"))[1] == "1 of 4 stores"
    expect tab.texts(css(".letter p")) == ["Hello"]
    tab.type("Preview for", "2")
    expect tab.texts(css(".letter p")) == ["Hello", "Ovens"]
  })
}

test "a double click removes one condition, and a later click removes the next" with test_tabs {
  play(() => {
    ann = open_chain()
    (bakery, closing) = (only("Bakery", ["Yes"]), only("Closing time", ["9pm"]))
    id = write_memo(ann, memo_of("News", [("Ovens", [bakery, closing])]))
    tab = ann.open_tab("/memos/{id}")
    tab.double_click("Remove condition 1 of passage 1")
    expect tab.count(css(".condition")) == 1
    expect tab.value("Detail for condition 1 of passage 1") == "Closing time"
    wait(2s)
    tab.click("Remove condition 1 of passage 1")
    expect tab.count(css(".condition")) == 0
  })
}

test "removing a condition by a key leaves the focus on the next one's button" with test_tabs {
  play(() => {
    ann = open_chain()
    id = write_memo(ann, memo_of("News", [
      ("Ovens", [only("Bakery", ["Yes"]), only("Region", ["Wales"])]),
    ]))
    tab = ann.open_tab("/memos/{id}")
    tab.press_in("Remove condition 1 of passage 1", "enter")
    expect tab.count(css(".condition")) == 1 and tab.is_focused("Remove condition 1 of passage 1")
  })
}

type Press = click | double_click | double_tap

// Saves a new copy of `draft` after pressing one of its buttons, and returns what was saved.
fn after_pressing(author: TestClient, draft: Memo, button: Str, press: Press) -> Memo {
  id = write_memo(author, draft)
  tab = author.open_tab("/memos/{id}")
  match press {
    :click => tab.click(button)
    :double_click => tab.double_click(button)
    :double_tap => for _ in 0..2 {
      if tab.is_visible(button) { tab.tap(button) }
    }
  }

  wait(2s)
  tab.click("Save draft")
  tab.close()
  author.send(Server.memos.one(id)).draft
}

// The passages are empty, so that they go with no question. Two of the conditions are the same.
test "whatever is removed from a memo, a double click or tap does just what a click does"
    with test_tabs {
  set_time_limit(2m)
  (region, bakery) = (only("Region", ["Scotland", "Wales", "England"]), only("Bakery", ["Yes"]))
  draft =
    memo_of("News", [("", [region, copy bakery, bakery, except("Store number", ["1"])]), ("", [])])
  button: Text = each(
    "Remove condition {each(1..=4)} of passage 1",
    "Remove: {each("Scotland", "Wales", "England")}",
    "Remove passage {each(1, 2)}",
  )

  play(() => {
    ann = open_chain()
    once = after_pressing(ann, draft, button, :click)
    expect once != draft and after_pressing(ann, draft, button, :double_click) == once
    if button.starts_with("Remove condition") {
      expect after_pressing(ann, draft, button, :double_tap) == once
    }
  })
}

test "a blank is offered, filled in the preview, and marked where it can't be" with test_tabs {
  play(() => {
    ann = open_chain()
    tab = ann.open_tab("/memos/{write_memo(ann, memo_of("News", [("", [])]))}")
    tab.type("Text of passage 1", "# Hours\n- Close at \{clo")
    tab.press("enter")
    expect tab.texts(css(".letter h3, .letter li")) == ["Hours", "Close at 9pm"]
    wait(1s)
    expect tab.has_text(css(".preview .alert"), "There's an unfilled blank for Truro.")
    tab.click("Show me")
    expect tab.texts(css("mark.gap")) == [`{Closing time}`]

    tab.type("Text of passage 1", "Café ")
    tab.click("Insert a blank in passage 1")
    tab.click(role(:menuitem, "Store name"))
    expect tab.texts(css(".letter p")) == ["Café Truro"]
  })
}

// ## The time limit

test "an author gives a draft a time limit, which a copy keeps, and takes it off" with test_tabs {
  play(() => {
    ann = open_chain()
    id = write_memo(ann, memo_of("News", [("One", [])]))
    tab = ann.open_tab("/memos/{id}")
    tab.click("Give managers a time limit")
    expect tab.texts(css(".letter p")) == ["One"]
    tab.type("Time limit", "90")
    tab.type("Hours or days", "days")
    tab.click("Save draft")
    expect ann.send(Server.memos.one(id)).draft.limit == TimeLimit { count: 90, unit: :days }

    copy_id = ann.send(Server.memos.duplicate(id))
    tab.click("Give managers a time limit")
    tab.click("Save draft")
    expect ann.send(Server.memos.one(id)).draft.limit is none
    tab.visit("/memos/{copy_id}")
    expect tab.value("Time limit") == "90" and tab.value("Hours or days") == "days"
  })
}

test "the form refuses a limit that isn't a whole number from 1 hour to 90 days" with test_tabs {
  play(() => {
    ann = open_chain()
    id = write_memo(ann, memo_of("News", [("One", [])]))
    tab = ann.open_tab("/memos/{id}")
    tab.click("Give managers a time limit")
    for (count, unit, reason) in [
      ("0", "hours", "Enter a time limit from 1 hour to 90 days."),
      ("1.5", "hours", "Enter a whole number."),
      ("2161", "hours", "Enter a time limit from 1 hour to 90 days."),
      ("91", "days", "Enter a time limit from 1 hour to 90 days."),
    ] {
      tab.type("Time limit", count)
      tab.type("Hours or days", unit)
      tab.click("Save draft")
      expect tab.texts(css("#memo .field-error")) == [reason]
      expect tab.attribute("Time limit", "aria-invalid") == "true" and tab.is_focused("Time limit")
      expect tab.attribute("Hours or days", "aria-invalid") is none
      expect ann.send(Server.memos.one(id)).draft.limit is none
    }

    // Changing just the unit can put it right.
    tab.type("Hours or days", "hours")
    tab.click("Save draft")
    expect tab.count(css("#memo .field-error, #memo [aria-invalid]")) == 0
    expect ann.send(Server.memos.one(id)).draft.limit == TimeLimit { count: 91 }
  })
}
