import test_tabs { css }
import server/scenarios
import ./fixtures { two_part_memo, open_chain, publish, set_detail, write_memo }
import ./main { play }
import ./people { invited }
import ./stores

with scenarios

test "an author pastes rows, sees what they'd change, and saves them" with test_tabs {
  play(() => {
    ann = open_chain()
    publish(ann, write_memo(ann, two_part_memo()))
    tab = ann.open_tab("/stores")
    tab.click("Import")
    tab.type("Rows", "Store number,Store name,Closing time\n1,Leith,7pm\n2,Perth,9pm\n9,Tenby,6pm")
    tab.click("Check the rows")
    expect tab.texts(css(".import-plan li"))
      == ["1 Leith Closing time: 9pm → 7pm", "9 Tenby New store. Closing time: 6pm"]
    expect tab.has_text(css(".import-plan .alert"), "“Hours”")
    tab.click("Save 2 stores")
    expect ann.send(Server.stores.list()).map(it => it.value("Closing time") else "")
      == ["7pm", "9pm", "10pm", "", "6pm"]
  })
}

test "no row is saved if one would leave a blank, or the stores have changed" {
  play(() => {
    ann = open_chain()
    publish(ann, write_memo(ann, two_part_memo()))
    text = "Store number,Closing time\n1,7pm\n2,"
    applying = Server.importing.apply(text, Seen.of(ann.send(Server.importing.preview(text))))
    expect ann.send(applying) fails e and e.message.contains("Perth would have nothing to fill")
    expect ann.send(Server.stores.one(1)).value("Closing time") == "9pm"

    set_detail(ann, 1, "Closing time", "6pm")
    expect ann.send(applying) fails e and e.code == "changed_elsewhere"
  })
}

test "rows with ditto marks are refused by their line, and no store changes" with test_tabs {
  play(() => {
    ann = open_chain()
    before = ann.send(Server.stores.list())
    text = "Store number\tStore name\tClosing time\n1\tLeith\t7pm\n2\tPerth\t\"\n3\tYork\t\""
    tab = ann.open_tab("/stores/import")
    tab.paste("Rows", text)
    tab.click("Check the rows")
    expect tab.has_text(css("form"), "Line 3 ") and tab.count(css(".import-plan")) == 0

    applying = Server.importing.apply(text, Seen.of(ImportPlan { changes: [], memos: [] }))
    expect ann.send(applying) fails e and e.message.starts_with("Line 3 ")
    expect ann.send(Server.stores.list()) == before
  })
}

test "bars can separate the columns, and checking the same rows again finds no change"
    with test_tabs {
  play(() => {
    (ann, _) = invited("ann", :author)
    rows = "Store number|Store name\n1|Leith, Shore"
    tab = ann.open_tab("/stores/import")
    tab.type("Rows", rows)
    tab.click("Check the rows")
    tab.click("Save 1 store")
    expect ann.send(Server.stores.one(1)).name == "Leith, Shore"

    tab.click("Import")
    tab.type("Rows", rows)
    tab.click("Check the rows")
    expect tab.is_visible("The stores already have these details.")
  })
}

test "a paste can have 2,000 stores, and no more" {
  play(() => {
    (ann, _) = invited("ann", :author)
    most = "Store number|Store name\n" + List.filled_by(2_000, at => "{at + 1}|Store").join("\n")
    expect ann.send(Server.importing.preview(most)).changes.size == 2_000
    expect ann.send(Server.importing.preview("{most}\n2001|Store")) fails e
      and e.message == "Paste a row of headings, and then up to 2,000 stores."
  })
}
