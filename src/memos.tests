// Saving, copying and deleting drafts.
import test_tabs { css }
import server/scenarios
import ../share/examples { memo_of }
import ./fixtures { open_chain, rewrite, write_memo }
import ./main { play }

with scenarios

test "a save or a delete from a screen that's behind is refused" {
  play(() => {
    (ann, first) = (open_chain(), memo_of("News", [("One", [])]))
    id = write_memo(ann, first)
    rewrite(ann, id, memo_of("News", [("Two", [])]))
    expect ann.send(Server.memos.save(id, Edit.of(first, first))) fails e
      and e.code == "changed_elsewhere"
    expect ann.send(Server.memos.delete(Seen.of(SeenDraft { id, draft: first }))) fails e
      and e.code == "changed_elsewhere"
  })
}

test "a memo can be copied, and a draft deleted" with test_tabs {
  play(() => {
    ann = open_chain()
    id = write_memo(ann, memo_of("News", [("One", [])]))
    tab = ann.open_tab("/memos/{id}")
    tab.click("More")
    tab.click("Copy to a new memo")
    expect tab.address() != "/memos/{id}" and tab.value("Text of passage 1") == "One"
    tab.click("More")
    tab.click("Delete draft")
    tab.click("Delete")
    expect tab.texts(css(".memo-card strong")) == ["News"]
  })
}

test "the server refuses a limit that isn't a whole number from 1 hour to 90 days" {
  play(() => {
    ann = open_chain()
    id = write_memo(ann, Memo {})
    for (count, unit, status) in [
      ("0", "hours", 400),
      ("-1", "days", 400),
      ("1.5", "hours", 400),
      ("91", "days", 400),
      ("2161", "hours", 400),
      ("9223372036854775807", "days", 400),
      ("1", "weeks", 400),
      ("2160", "hours", 200),
    ] {
      typed = "\{\"limit\": \{\"count\": {count}, \"unit\": \"{unit}\"}}"
      body = "\{\"id\": \"{id}\", \"change\": \{\"was\": \{}, \"now\": {typed}}}"
      expect ann.post("/_calls/memos/save", body).status() == status
    }
  })
}
