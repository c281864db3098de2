import test_tabs { css }
import server/scenarios
import ./fixtures { open_chain }
import ./main { play }
import ./people { invited }

with scenarios

test "a new chain can load the sample" with test_tabs {
  play(() => {
    tab = invited("ann", :author).0.open_tab("/memos")
    tab.click("Try a sample chain")
    expect tab.texts(css(".reach")) == [
      "Every store",
      "9 of 12 stores",
      "3 of 12 stores",
      "6 of 12 stores",
      "Nobody would receive this",
    ]
  })
}

test "the sample can't be mixed with real stores" with test_tabs {
  play(() => {
    ann = open_chain()
    expect not ann.open_tab("/memos").is_visible("Try a sample chain")
    expect ann.send(Server.sample.load()) fails e and e.kind is :invalid
  })
}
