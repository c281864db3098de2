import test_tabs { css, role }
import server/scenarios { becomes_true, wait }
import ../share/examples { memo_of }
import ./fixtures { open_chain, rewrite, write_memo }
import ./main { play }
import ./people { invited }

with scenarios

fn texts(draft: Memo) -> List<Text> { draft.passages.map(passage => Text(passage.text)) }

test "an author writes a memo, reorders and removes passages, and saves it" with test_tabs {
  play(() => {
    ann = open_chain()
    tab = ann.open_tab("/memos")
    tab.click("New memo")
    tab.type("Title", "Winter hours")
    for number, text in ["One", "Two", "Three"] {
      if number > 0 { tab.click("Add a passage") }
      tab.type("Text of passage {number + 1}", text)
    }

    tab.click("Remove passage 2")
    tab.click("Remove")
    tab.press_in("Move Passage 2", "space")
    tab.press("up")
    tab.press("space")
    expect tab.is_visible("Not saved yet")
    tab.click("Save draft")
    expect tab.is_visible("Saved") and tab.texts(css("h1")) == ["Winter hours"]
    expect texts(ann.send(Server.memos.one(tab.address().cut_last('/').1 else "")).draft)
      == ["Three", "One"]
  })
}

test "two authors who edit different passages both keep their work" with test_tabs {
  play(() => {
    ann = open_chain()
    id = write_memo(ann, memo_of("News", [("One", []), ("Two", [])]))
    tab = invited("al", :author).0.open_tab("/memos/{id}")
    tab.type("Text of passage 2", "Al's")
    rewrite(ann, id, memo_of("News", [("Ann's", []), ("Two", [])]))
    expect becomes_true(2s, () => tab.value("Text of passage 1") == "Ann's")
    wait(1s)

    // The first press is stopped, to point out Ann's change.
    tab.click("Save draft")
    tab.click("Save draft")
    expect texts(ann.send(Server.memos.one(id)).draft) == ["Ann's", "Al's"]
  })
}

test "a save or a delete from a screen that's behind is refused" {
  play(() => {
    (ann, first) = (open_chain(), memo_of("News", [("One", [])]))
    id = write_memo(ann, first)
    rewrite(ann, id, memo_of("News", [("Two", [])]))
    expect ann.send(Server.memos.save(id, Edit.of(first, first))) fails e
      and e.code == "changed_elsewhere"
    expect ann.send(Server.memos.delete(Seen.of(SeenDraft { id, draft: first }))) fails e
      and e.code == "changed_elsewhere"
  })
}

test "a memo can be copied, and a draft deleted" with test_tabs {
  play(() => {
    ann = open_chain()
    id = write_memo(ann, memo_of("News", [("One", [])]))
    tab = ann.open_tab("/memos/{id}")
    tab.click("More")
    tab.click("Copy to a new memo")
    expect tab.address() != "/memos/{id}" and tab.value("Text of passage 1") == "One"
    tab.click("More")
    tab.click("Delete draft")
    tab.click("Delete")
    expect tab.texts(css(".title-link")) == ["News"]
  })
}

test "conditions choose a passage's stores, and the preview follows" with test_tabs {
  play(() => {
    ann = open_chain()
    tab = ann.open_tab("/memos/{write_memo(ann, memo_of("News", [("Hello", []), ("Ovens", [])]))}")
    tab.click("Add a condition to passage 2")
    expect tab.texts(css(".reach")) == ["Every store", "Nobody would receive this"]
    tab.type("Values for condition 1 of passage 2", "Scot")
    tab.click(role(:option, "Scotland"))
    expect tab.texts(css(".reach"))[1] == "2 of 4 stores"

    tab.click("Add a condition to passage 2")
    tab.type("Detail for condition 2 of passage 2", "Bakery")
    tab.type("Test for condition 2 of passage 2", "is not")
    tab.type("Values for condition 2 of passage 2", "Y")
    tab.click(role(:option, "Yes"))
    expect tab.texts(css(".reach"))[1] == "1 of 4 stores"
    expect tab.texts(css(".letter p")) == ["Hello"]
    tab.type("Preview for", "2")
    expect tab.texts(css(".letter p")) == ["Hello", "Ovens"]
  })
}

test "a blank is offered, filled in the preview, and marked where it can't be" with test_tabs {
  play(() => {
    ann = open_chain()
    tab = ann.open_tab("/memos/{write_memo(ann, memo_of("News", [("", [])]))}")
    tab.type("Text of passage 1", "# Hours\n- Close at \{clo")
    tab.press("enter")
    expect tab.texts(css(".letter h3, .letter li")) == ["Hours", "Close at 9pm"]
    expect tab.has_text(css(".preview .alert"), "There's an unfilled blank for Truro.")
    tab.click("Show me")
    expect tab.texts(css("mark.gap")) == [`{Closing time}`]

    tab.type("Text of passage 1", "Café ")
    tab.click("Insert a blank in passage 1")
    tab.click(role(:menuitem, "Store name"))
    expect tab.texts(css(".letter p")) == ["Café Truro"]
  })
}
