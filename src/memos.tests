import test_tabs { css }
import server/scenarios { becomes_true, wait }
import ../share/examples { memo_of }
import ./fixtures { open_chain, rewrite, write_memo }
import ./main { play }
import ./people { invited }

with scenarios

fn texts(draft: Memo) -> List<Text> { draft.passages.map(passage => Text(passage.text)) }

test "an author writes a memo, reorders and removes passages, and saves it" with test_tabs {
  play(() => {
    ann = open_chain()
    tab = ann.open_tab("/memos")
    tab.click("New memo")
    tab.type("Title", "Winter hours")
    for number, text in ["One", "Two", "Three"] {
      if number > 0 { tab.click("Add a passage") }
      tab.type("Text of passage {number + 1}", text)
    }

    tab.click("Remove passage 2")
    tab.click("Remove")
    tab.press_in("Move Passage 2", "space")
    tab.press("up")
    tab.press("space")
    expect tab.is_visible("Not saved yet")
    tab.click("Save draft")
    expect tab.is_visible("Saved") and tab.texts(css("h1")) == ["Winter hours"]
    expect texts(ann.send(Server.memos.one(tab.address().cut_last('/').1 else "")).draft)
      == ["Three", "One"]
  })
}

test "two authors who edit different passages both keep their work" with test_tabs {
  play(() => {
    ann = open_chain()
    id = write_memo(ann, memo_of("News", [("One", []), ("Two", [])]))
    tab = invited("al", :author).0.open_tab("/memos/{id}")
    tab.type("Text of passage 2", "Al's")
    rewrite(ann, id, memo_of("News", [("Ann's", []), ("Two", [])]))
    expect becomes_true(2s, () => tab.value("Text of passage 1") == "Ann's")
    wait(1s)

    // The first press is stopped, to point out Ann's change.
    tab.click("Save draft")
    tab.click("Save draft")
    expect texts(ann.send(Server.memos.one(id)).draft) == ["Ann's", "Al's"]
  })
}

test "a save or a delete from a screen that's behind is refused" {
  play(() => {
    (ann, first) = (open_chain(), memo_of("News", [("One", [])]))
    id = write_memo(ann, first)
    rewrite(ann, id, memo_of("News", [("Two", [])]))
    expect ann.send(Server.memos.save(id, Edit.of(first, first))) fails e
      and e.code == "changed_elsewhere"
    expect ann.send(Server.memos.delete(Seen.of(SeenDraft { id, draft: first }))) fails e
      and e.code == "changed_elsewhere"
  })
}

test "a memo can be copied, and a draft deleted" with test_tabs {
  play(() => {
    ann = open_chain()
    id = write_memo(ann, memo_of("News", [("One", [])]))
    tab = ann.open_tab("/memos/{id}")
    tab.click("More")
    tab.click("Copy to a new memo")
    expect tab.address() != "/memos/{id}" and tab.value("Text of passage 1") == "One"
    tab.click("More")
    tab.click("Delete draft")
    tab.click("Delete")
    expect tab.texts(css(".title-link")) == ["News"]
  })
}
