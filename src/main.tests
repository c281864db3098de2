// Scenes run the real main on a simulated network, disk and clock.
import test_tabs
import server/scenarios { TestClient, anonymous, checkpoint, wait }
import ./account { mailed_code, signed_in }

// stet eval needs open_chain.
import ./fixtures { drawn, hours, open_chain, opened_id, publish, set_limit }
import ./inbox { LetterId }
import ./overdue
import ./reminders
import ./reset
import ./memos

// Starts the server and runs a scene.
pub fn play(scene: fn()) { play_on([], scene) }

fn play_on(files: [(Str, [u8])], scene: fn()) {
  settings: [Str] = [
    "ADMIN_EMAIL=admin@example.com",
    "ADMIN_PASSWORD=a-password",
    "SMTP={scenarios.mail_relay_address("smtp")}",
    "MAIL_FROM=app@example.com",
    "SITE_URL=https://app.example",
  ]

  scenarios.run(main, settings: settings, files: files, scene)
}

// ## On an earlier release's data

// The release whose letters were at version 2 saved this. Leith's Freezer is "- 18°C", and York's
// is "-20°C". Their managers, Mo and Yan, have acknowledged "Freezers". Nobody has opened "News",
// whose first letter to Leith also said that York closes.
const state_0: [u8] = embed "version_2/state.0"
const state_1: [u8] = embed "version_2/state.1"
const state_end: [u8] = embed "version_2/state.end"

const version_2: [(Str, [u8])] = [
  ("data/state.0", state_0),
  ("data/state.1", state_1),
  ("data/state.end", state_end),
]

// A scene can't check a password that was hashed by the real server.
fn with_new_password(name: Str) -> TestClient {
  since = checkpoint()
  anonymous().send(Server.reset.send_link("{name}@example.com"))
  anonymous().send(Server.reset.set_password(mailed_code(name, since), "a-password"))
  signed_in(name)
}

fn inbox_row(manager: TestClient, title: Str) -> inbox.InboxRow {
  rows = manager.send(Server.inbox.list()).rows
  copy (rows.first_where(row => row.title == title) else panic("it isn't listed"))
}

test "an earlier release's letters can be acknowledged, but only once they're opened"
    with scenarios {
  play_on(version_2, () => {
    mo = with_new_password("mo")
    given = opened_id(mo, inbox_row(mo, "News").memo_id)
    expect mo.send(Server.inbox.acknowledge(LetterId { ..given, edition: 1 })) fails e
      and e.kind is :not_found
    mo.send(Server.inbox.acknowledge(given))
    expect inbox_row(mo, "News").standing is :acknowledged
  })
}

test "an earlier release's letters are drawn as they were, until publishing mends the wrong ones"
    with scenarios, test_tabs {
  play_on(version_2, () => {
    (mo, yan) = (with_new_password("mo"), with_new_password("yan"))
    id = inbox_row(mo, "Freezers").memo_id
    as_sent: List<Text> = ["h3: Limits", "li: 18°C is the limit.", "li: Check it daily."]
    shop = mo.open_tab("/read/{id}")
    expect drawn(shop, "article") == as_sent and not shop.is_visible("Acknowledge")

    office = with_new_password("admin").open_tab("/memos/{id}/proofread")
    expect office.is_visible(
      "The wording changes for 1 store: Leith. No other store is asked again."
    )
    office.click("Publish")
    office.click("Publish now")
    expect office.is_visible("There are no changes to publish.")
    expect inbox_row(mo, "Freezers").standing is :changed
    expect inbox_row(yan, "Freezers").standing is :acknowledged

    shop.reload()
    expect drawn(shop, "article")
      == ["h3: Limits", "p: - 18°C is the limit.", "li: Check it daily."]
    office.visit("/memos/{id}/acknowledgments")
    office.click("What mo acknowledged")
    expect drawn(office, "dialog") == as_sent
  })
}

test "an earlier release's memos have no limit, and setting one times just those who are waiting"
    with scenarios {
  play_on(version_2, () => {
    (admin, mo) = (with_new_password("admin"), with_new_password("mo"))
    expect mo.send(Server.inbox.list()).rows.all(row => row.deadline is none)
    id = inbox_row(mo, "News").memo_id
    expect admin.send(Server.memos.one(id)).stage is :published

    set_limit(admin, id, hours(1))
    publish(admin, id)
    expect admin.send(Server.overdue.rows()).total == 0
    wait(1h)
    expect admin.send(Server.overdue.rows()).rows.map(row => "{row.store}: {row.title}")
      == ["Leith: News", "York: News"]
  })
}

test "an earlier release's memo is named in a reminder, without being published again"
    with scenarios {
  play_on(version_2, () => {
    (admin, mo) = (with_new_password("admin"), with_new_password("mo"))
    since = checkpoint()
    expect admin.send(Server.reminders.remind_all(inbox_row(mo, "News").memo_id)) == 2
    wait(10s)
    expect since.outgoing_calls("MAIL").map(it => it.header("subject"))
      == ["Please acknowledge: News", "Please acknowledge: News"]
  })
}
