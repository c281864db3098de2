// The warning before a memo's unsaved edits are left behind.
import test_tabs { BrowserTab, css, role }
import server/scenarios { TestClient, wait }
import ../share/examples { memo_of }
import ../share/memo { Memo }
import ./fixtures { hours, manager_of, open_chain, passage_texts, publish, write_memo }
import ./home
import ./main { play }
import ./memos

with scenarios

const warning = "Leave without saving this memo?"

fn memo_count(author: TestClient) -> Int { author.send(Server.home.memo_list()).memos.size }

test "the tab for proofreading warns of an unsaved edit, which is there to save after staying"
    with test_tabs {
  play(() => {
    (ann, both) = (open_chain(), "Withdraw batch 41. And batch 42.")
    id = write_memo(ann, memo_of("Recall", [("Withdraw batch 41.", [])]))
    tab = ann.open_tab("/memos/{id}")
    tab.type("Text of passage 1", both)
    tab.click("Proofread and publish")
    expect tab.browser_messages() == [warning]
    expect tab.value("Text of passage 1") == both and tab.is_visible("Not saved yet")
    expect tab.texts(css("[role=tab][aria-selected=true]")) == ["Write"]
    expect passage_texts(ann.send(Server.memos.one(id)).draft) == ["Withdraw batch 41."]

    tab.click("Save and proofread")
    tab.click("Publish")
    tab.click("Publish now")
    expect tab.browser_messages() == [warning]
    expect manager_of(ann, 1, "mo").0.open_tab("/read/{id}").texts(css("article p")) == [both]
  })
}

test "an unsaved time limit is warned of, and staying makes no copy" with test_tabs {
  play(() => {
    ann = open_chain()
    id = write_memo(ann, Memo { ..memo_of("News", [("One", [])]), limit: hours(2) })
    tab = ann.open_tab("/memos/{id}")
    tab.type("Time limit", "5")
    tab.click("Acknowledgments")
    tab.click("More")
    tab.click("Copy to a new memo")
    expect tab.browser_messages() == [warning, warning]
    expect tab.address() == "/memos/{id}" and memo_count(ann) == 1

    tab.click("Save draft")
    tab.click("Acknowledgments")
    expect tab.address() == "/memos/{id}/acknowledgments"
    tab.click("Write")
    tab.click("More")
    tab.click("Copy to a new memo")
    expect tab.browser_messages().size == 2 and memo_count(ann) == 2
    expect tab.address() != "/memos/{id}" and tab.value("Time limit") == "5"
  })
}

type UnsavedEdit = title | passage | condition | limit

fn make_edit(tab: BrowserTab, kind: UnsavedEdit) {
  match kind {
    :title => tab.type("Title", "Unsaved")
    :passage => tab.type("Text of passage 1", "Unsaved")
    :condition => tab.click("Add a condition to passage 1")
    :limit => tab.click("Give managers a time limit")
  }
}

// The clicks that reach each link, tab and menu item around the editor. They're read from the
// screen, so that one that's added later is tried too.
fn controls_around(tab: BrowserTab) -> List<List<Text>> {
  var found = List<List<Text>>()
  for selector in ["nav a", "a:not(nav a)", "[role=tab]"] {
    for text in tab.texts(css(selector)) { found.push([css(selector, text: text)]) }
  }

  for menu in ["More", "Account of ann"] {
    tab.click(menu)
    for text in tab.texts(role(:menuitem)) { found.push([menu, role(:menuitem, text)]) }
    tab.press("escape")
  }

  found
}

// The author stays if they're told of their edit, and agrees to anything else.
test "whatever is pressed around the editor, an author who heeds the warnings keeps their edit"
    with test_tabs {
  set_time_limit(2m)
  (kind, is_published) = (each(UnsavedEdit.all), each(false, true))
  play(() => {
    (ann, saved) = (open_chain(), memo_of("News", [("One", [])]))
    id = write_memo(ann, saved)
    if is_published { publish(ann, id) }
    tab = ann.open_tab("/memos/{id}")
    make_edit(tab, kind)
    for clicks in controls_around(tab) {
      for target in clicks { tab.click(target) }
      if tab.is_visible(css("dialog")) {
        is_warned = tab.has_text(css("dialog"), "unsaved edits")
        tab.click(if is_warned { "Cancel" } else { css("dialog button:last-child") })
      }

      wait(1s)
      expect tab.address() == "/memos/{id}" and tab.is_visible("Not saved yet")
      expect memo_count(ann) == 1 and ann.send(Server.memos.one(id)).draft == saved
    }

    for key in ["right", "end"] { tab.press_in("Write", key) }
    expect tab.address() == "/memos/{id}" and tab.is_visible("Not saved yet")
  })
}

test "an author who agrees to leave is asked once, and nothing is saved" with test_tabs {
  play(() => {
    (ann, saved) = (open_chain(), memo_of("News", [("One", [])]))
    id = write_memo(ann, saved)
    tab = ann.open_tab("/memos/{id}")
    tab.set_allowed(:dialogs, true)
    make_edit(tab, :passage)
    tab.click("Write")
    clicks: List<Text> = each(["Proofread and publish"], ["More", "Copy to a new memo"])
    for target in clicks { tab.click(target) }
    expect tab.browser_messages() == [warning] and tab.address() != "/memos/{id}"
    expect not tab.has_text(css("main"), "Unsaved")
      and ann.send(Server.memos.one(id)).draft == saved

    // The edit is still on the device, and coming back to it brings the warning back too.
    tab.back()
    expect tab.value("Text of passage 1") == "Unsaved"
    tab.click("Acknowledgments")
    expect tab.browser_messages() == [warning, warning]
  })
}

test "an edit that's begun while a copy is being made is warned of too" with test_tabs {
  play(() => {
    ann = open_chain()
    id = write_memo(ann, memo_of("News", [("One", [])]))
    tab = ann.open_tab("/memos/{id}")
    tab.set_network(:late_request(3s))
    tab.click("More")
    tab.click("Copy to a new memo")
    make_edit(tab, each(UnsavedEdit.all))
    wait(5s)
    expect tab.browser_messages() == [warning]
    expect tab.address() == "/memos/{id}" and tab.is_visible("Not saved yet")
  })
}

test "the editor takes no edit while a slow screen is on its way to replace it" with test_tabs {
  play(() => {
    ann = open_chain()
    id = write_memo(ann, memo_of("News", [("One", [])]))
    tab = ann.open_tab("/memos/{id}")
    tab.set_network(:late_request(3s), only: "changed_stores")
    tab.click("Proofread and publish")
    expect tab.attribute(css("#memo"), "inert") is not none
    tab.click("Write")
    wait(5s)
    make_edit(tab, :limit)
    expect tab.address() == "/memos/{id}" and tab.is_visible("Not saved yet")
  })
}
