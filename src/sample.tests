import test_tabs { css, open_tab }
import server/scenarios { checkpoint }
import ./account { mailed_code, sign_in_by_form }
import ./fixtures { open_chain }
import ./main { play }
import ./people { invited }

with scenarios

test "a new chain can load the sample" with test_tabs {
  play(() => {
    tab = invited("ann", :author).0.open_tab("/memos")
    tab.click("Try a sample chain")
    expect tab.texts(css(".reach")) == [
      "Every store",
      "9 of 12 stores",
      "3 of 12 stores",
      "6 of 12 stores",
      "Nobody would receive this",
    ]
  })
}

test "README.md's example leads from the sample to a manager's acknowledgment" with test_tabs {
  play(() => {
    office = open_tab("/")
    sign_in_by_form(office, "admin", "a-password")
    office.click("Try a sample chain")
    office.click("Proofread and publish")
    expect office.is_visible("There's an unfilled blank for Truro.")
    office.click("Truro")
    office.type("Closing time", "8pm")
    office.click("Save")
    office.click("Publish")
    office.click("Publish now")

    since = checkpoint()
    office.click("People")
    office.click("Invite someone")
    office.type("Their name", "Mo")
    office.type("Their email", "mo@example.com")
    office.type("Their store", "202")
    office.click("Invite")

    shop = open_tab("/reset#{mailed_code("mo", since)}", browser: "private")
    shop.type("Password", "mos-long-password")
    shop.click("Set password")
    shop.click("Sign in with it")
    sign_in_by_form(shop, "mo", "mos-long-password")
    shop.click("Read Easter weekend trading")
    for words in ["close at 10pm", "open from 10am to 6pm", "hot cross buns"] {
      expect shop.has_text(css("article"), words)
    }

    expect not shop.has_text(css("article"), "stay closed")
    shop.click("Acknowledge")

    office.click("Memos")
    expect office.is_visible("1 of 1 acknowledged")
    office.click(css(".memo-card"))
    expect office.has_text(css("tr", showing: "Leith Walk"), "Acknowledged")
  })
}

test "the sample can't be mixed with real stores" with test_tabs {
  play(() => {
    ann = open_chain()
    expect not ann.open_tab("/memos").is_visible("Try a sample chain")
    expect ann.send(Server.sample.load()) fails e and e.kind is :invalid
  })
}
