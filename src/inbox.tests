import random
import tasks
import test_tabs { css, open_blank_tab, role }
import server/scenarios { TestClient, becomes_true, kill, send_sigterm, start, wait }
import ../share/examples { memo_of, named_store, only, plain_lines }
import ../share/memo { Memo }
import ./account { sign_in_by_form }
import ./fixtures {
  acknowledge, archive, drawn, hours, hours_on_monday, manager_of, move, open_chain,
  open_two_stores, opened_id, publish, remove_store, rewrite, set_detail, timed_memo, two_part_memo,
  wait_until, write_memo,
}
import ./main { play }
import ./memos { SeenDraft }
import ./people { invited }
import ./publishing
import ./stores
import ./tracking
import ./details

with scenarios

// Returns Ann and the id of `two_part_memo`, which she has published.
fn with_two_parts_published() -> (TestClient, Text) {
  ann = open_chain()
  id = write_memo(ann, two_part_memo())
  publish(ann, id)
  (ann, id)
}

fn republish(author: TestClient, id: Str, ovens: Str) {
  rewrite(author, id, two_part_memo(ovens: ovens))
  publish(author, id)
}

// How a manager stands with the only memo.
fn standing(manager: TestClient) -> Standing {
  manager.send(Server.inbox.list()).rows.first()?.standing else :not_sent
}

fn lines(manager: TestClient, id: Str) -> List<Text> {
  plain_lines(manager.send(Server.inbox.open(id)).letter.wording)
}

test "each manager gets their own store's version, and nothing of a draft" {
  play(() => {
    ann = open_chain()
    id = write_memo(ann, two_part_memo())
    (leith, perth, truro) =
      (manager_of(ann, 1, "mo").0, manager_of(ann, 2, "pat").0, manager_of(ann, 4, "tim").0)
    expect lines(leith, id) fails e and e.kind is :not_found

    publish(ann, id)
    rewrite(ann, id, two_part_memo(ovens: "Unpublished."))
    expect lines(leith, id) == ["Close at 9pm.", "Ovens off."]
    expect lines(perth, id) == ["Close at 9pm."]
    expect lines(truro, id) fails e and e.kind is :not_found
  })
}

test "an edit asks again only where it changes the words, and undoing it stops asking" {
  play(() => {
    (ann, id) = with_two_parts_published()
    (leith, perth) = (manager_of(ann, 1, "mo").0, manager_of(ann, 2, "pat").0)
    expect standing(leith) is :unread
    acknowledge(leith, id)
    acknowledge(perth, id)

    republish(ann, id, "Ovens on.")
    expect standing(leith) is :changed and standing(perth) is :acknowledged
    republish(ann, id, "Ovens off.")
    expect standing(leith) is :acknowledged
  })
}

test "a no-break space that's pasted in doesn't ask anyone again" {
  play(() => {
    (ann, id) = with_two_parts_published()
    (mo, _) = manager_of(ann, 1, "mo")
    acknowledge(mo, id)
    republish(ann, id, "Ovens\u{a0}off.")
    expect standing(mo) is :acknowledged
  })
}

test "going back to earlier words asks again of someone who has acknowledged later ones" {
  play(() => {
    (ann, id) = with_two_parts_published()
    (mo, _) = manager_of(ann, 1, "mo")
    acknowledge(mo, id)
    republish(ann, id, "Ovens on.")
    acknowledge(mo, id)
    republish(ann, id, "Ovens off.")
    expect standing(mo) is :changed
  })
}

test "a change to a store asks again only if it changes the words" {
  play(() => {
    (ann, id) = with_two_parts_published()
    (leith, york) = (manager_of(ann, 1, "mo").0, manager_of(ann, 3, "yan").0)
    acknowledge(leith, id)
    acknowledge(york, id)
    rewrite(ann, id, two_part_memo(ovens: "Unpublished."))
    for number in [1, 3] { set_detail(ann, number, "Closing time", "7pm") }
    expect standing(leith) is :changed and standing(york) is :acknowledged
    expect lines(leith, id) == ["Close at 7pm.", "Ovens off."]
  })
}

test "a manager who moves is asked again only if the new store's words differ" {
  play(() => {
    (ann, id) = with_two_parts_published()
    ann.send(Server.stores.add(named_store(5, "Ayr", "Scotland", "Yes", "9pm")))
    (mo, mo_id) = manager_of(ann, 1, "mo")
    acknowledge(mo, id)
    expect standing(manager_of(ann, 1, "newcomer").0) is :unread

    move(ann, mo_id, 5)
    expect standing(mo) is :acknowledged
    move(ann, mo_id, each(2, 4))
    expect standing(mo) is :changed
    acknowledge(mo, id)
    expect not standing(mo).is_due()
  })
}

test "when a memo stops applying, only those who had acknowledged it are told" {
  play(() => {
    (ann, id) = with_two_parts_published()
    (yan, zoe) = (manager_of(ann, 3, "yan").0, manager_of(ann, 3, "zoe").0)
    acknowledge(yan, id)
    set_detail(ann, 3, "Bakery", "No")
    expect standing(yan) is :changed and lines(yan, id).is_empty() and standing(zoe) is :not_sent
    acknowledge(yan, id)
    expect standing(yan) is :not_sent
  })
}

test "a store that's removed misses the edits, and catches up when it's added again" {
  play(() => {
    (ann, id) = with_two_parts_published()
    (mo, mo_id) = manager_of(ann, 1, "mo")
    acknowledge(mo, id)
    leith = ann.send(Server.stores.one(1))
    remove_store(ann, 1)
    for ovens in ["Ovens on.", "Ovens low."] { republish(ann, id, ovens) }

    ann.send(Server.stores.add(leith))
    move(ann, mo_id, 1)
    expect lines(mo, id) == ["Close at 9pm.", "Ovens low."] and standing(mo) is :changed
    expect opened_id(mo, id).edition == 2
  })
}

test "an archived memo reaches no new store, but takes an acknowledgment that was on its way" {
  play(() => {
    (ann, id) = with_two_parts_published()
    (mo, _) = manager_of(ann, 1, "mo")
    shown = opened_id(mo, id)
    archive(ann, id)
    mo.send(Server.inbox.acknowledge(shown))
    expect last_lines(mo, id) == ["Close at 9pm.", "Ovens off."]

    ann.send(Server.stores.add(named_store(5, "Ayr", "Scotland", "Yes", "9pm")))
    expect standing(manager_of(ann, 5, "al").0) is :not_sent
  })
}

test "when two managers acknowledge as an author publishes, both records have the old words" {
  play(() => {
    simulate(only: [], () => {
      (ann, id) = with_two_parts_published()
      readers = [manager_of(ann, 1, "mo").0, manager_of(ann, 1, "pat").0]
      shown = readers.map(reader => reader.send(Server.inbox.open(id)).letter)
      rewrite(ann, id, two_part_memo(ovens: "Ovens on."))
      _ = tasks.map_index(3, i => if i == 2 {
        publish(ann, id)
      } else {
        readers[i].send(Server.inbox.acknowledge(shown[i].id))
      })

      for reader in readers {
        now = reader.send(Server.inbox.open(id))
        expect now.last_acknowledged?.wording == shown[0].wording and now.standing is :changed
      }
    })
  })
}

test "a manager can't acknowledge another store's letter, or one that was never sent" {
  play(() => {
    (ann, memo_id) = with_two_parts_published()
    (mo, _) = manager_of(ann, 1, "mo")
    expect each(mo, ann)
        .send(Server.inbox.acknowledge(LetterId { memo_id, store: 2, edition: 1 })) fails e
      and e.kind is :forbidden
    expect mo.send(Server.inbox.acknowledge(LetterId {
      memo_id,
      store: 1,
      edition: each(-1, 2),
    })) fails e and e.kind is :not_found

    expect standing(mo) is :unread
  })
}

test "a manager can't acknowledge, and so read, words that were taken back before they came" {
  play(() => {
    ann = open_two_stores()
    (stocktake, closure) = ("Stocktake on Monday.", "York closes in March.")
    id = write_memo(ann, memo_of("News", [(stocktake, []), (closure, [])]))
    publish(ann, id)
    rewrite(ann, id, memo_of("News", [(stocktake, []), (closure, [only("Region", ["South"])])]))
    publish(ann, id)

    (nia, nia_id) = manager_of(ann, 1, "nia")
    given = opened_id(nia, id)
    taken_back = nia.post_call(Server.inbox.acknowledge(LetterId { ..given, edition: 1 }))
    never_sent = nia.post_call(Server.inbox.acknowledge(LetterId { ..given, edition: 9 }))
    expect taken_back.status() == 404 and never_sent.status() == 404
    expect taken_back.body == never_sent.body
    expect ann.send(Server.tracking.record(id, nia_id)).is_empty()
    for reply in [
      taken_back,
      nia.post_call(Server.inbox.open(id)),
      nia.post_call(Server.inbox.list()),
    ] {
      expect not reply.contains("York closes")
    }

    nia.send(Server.inbox.acknowledge(given))
    expect last_lines(nia, id) == [stocktake]
  })
}

test "a letter that was opened can be acknowledged after newer words and a restart" {
  play(() => {
    ann = open_two_stores()
    id = write_memo(ann, memo_of("Hours", [("Close at 9pm.", [])]))
    publish(ann, id)
    (mo, mo_id) = manager_of(ann, 1, "mo")
    opened = opened_id(mo, id)
    rewrite(ann, id, memo_of("Hours", [("Close at 10pm.", [])]))
    publish(ann, id)
    kill()
    start([])

    mo.send(Server.inbox.acknowledge(opened))
    expect ann.send(Server.tracking.record(id, mo_id)).size == 1
    expect last_lines(mo, id) == ["Close at 9pm."]
    expect standing(mo) is :changed and lines(mo, id) == ["Close at 10pm."]
  })
}

test "a manager can't pile up acknowledgments by going back and forth between two letters" {
  play(() => {
    (ann, memo_id) = with_two_parts_published()
    (mo, mo_id) = manager_of(ann, 1, "mo")
    first = opened_id(mo, memo_id)
    republish(ann, memo_id, "Ovens on.")
    second = opened_id(mo, memo_id)
    for _ in 0..3 {
      for id in [copy first, copy second] { _ = mo.post_call(Server.inbox.acknowledge(id)) }
    }

    expect ann.send(Server.tracking.record(memo_id, mo_id)).map(it => copy it.wording.lines[1].text)
      == ["Ovens on.", "Ovens off."]
  })
}

test "a manager who has moved back can acknowledge their old letter, even as it's replaced" {
  play(() => {
    (ann, id) = with_two_parts_published()
    (mo, mo_id) = manager_of(ann, 1, "mo")
    for next_store in [2, 1] {
      acknowledge(mo, id)
      move(ann, mo_id, next_store)
    }

    shown = opened_id(mo, id)
    republish(ann, id, "Ovens on.")
    mo.send(Server.inbox.acknowledge(shown))
    expect last_lines(mo, id) == ["Close at 9pm.", "Ovens off."]
  })
}

// Edition 0 says that the memo doesn't apply, to a manager who has moved to a store without it.
fn acknowledge_nothing(manager: TestClient, memo_id: Str, store: Int) {
  manager.send(Server.inbox.acknowledge(LetterId {
    ..opened_id(manager, memo_id),
    store,
    edition: 0,
  }))
}

test "a manager can't acknowledge that a memo doesn't apply to a store that has always had it" {
  play(() => {
    (ann, id) = with_two_parts_published()
    (mo, mo_id) = manager_of(ann, 1, "mo")
    acknowledge(mo, id)
    store = each(1, 2)
    move(ann, mo_id, store)
    expect acknowledge_nothing(mo, id, store) fails e and e.kind is :not_found
    expect last_lines(mo, id) == ["Close at 9pm.", "Ovens off."]
  })
}

test "a manager who was told that a memo doesn't apply can acknowledge that after it arrives"
    with test_tabs {
  play(() => {
    (ann, id) = with_two_parts_published()
    (mo, mo_id) = manager_of(ann, 1, "mo")
    acknowledge(mo, id)
    move(ann, mo_id, 4)
    tab = mo.open_tab("/read/{id}")
    set_detail(ann, 4, "Bakery", "Yes")
    expect becomes_true(2s, () => tab.is_visible("Show the new wording"))
    expect tab.texts(css("article p")) == ["This memo no longer applies to your store."]
    wait(1s)
    tab.click("Acknowledge")
    expect ann.send(Server.tracking.record(id, mo_id)).map(it => it.wording.lines.size) == [0, 2]
    expect standing(mo) is :changed and lines(mo, id) == ["Ovens off."]
  })
}

test "publishing and acknowledging survive crashes and a restart" {
  play(() => {
    (ann, id) = with_two_parts_published()
    (mo, yan) = (manager_of(ann, 1, "mo").0, manager_of(ann, 3, "yan").0)
    acknowledge(mo, id)
    acknowledge(yan, id)
    draft = two_part_memo(ovens: "Ovens on.")
    rewrite(ann, id, draft)
    _ = simulate(() => ann.post_call(Server.publishing.publish(calls.Seen.of(SeenDraft {
      id,
      draft,
    }))))

    kill()
    start([])

    // The edit has reached both stores or neither.
    is_out = ann.send(Server.memos.one(id)).stage is :published
    expected: Standing = if is_out { :changed } else { :acknowledged }
    expect standing(mo) == expected and standing(yan) == expected
  })
}

// ## Through the page

test "a manager acknowledges a memo, and is later shown what has changed" with test_tabs {
  play(() => {
    (ann, id) = with_two_parts_published()
    publish(ann, write_memo(ann, memo_of("Uniforms", [("Wear green.", [])])))
    tab = manager_of(ann, 1, "mo").0.open_tab("/")
    expect tab.texts(css(".due strong")) == ["Uniforms", "Hours"]
    tab.click("Read Hours")
    expect tab.texts(css("article p")) == ["Close at 9pm.", "Ovens off."]
    tab.click("Acknowledge")
    expect tab.has_text(css(".sign-off"), "You acknowledged these words on Mar 1, 2027")
    tab.click("Your memos")
    expect tab.texts(css(".due strong")) == ["Uniforms"]
      and tab.texts(css(".done strong")) == ["Hours"]

    republish(ann, id, "Ovens on.")
    expect becomes_true(2s, () => tab.texts(css(".due .badge")) == ["Changed", "New"])
    wait(1s)
    tab.click("Read Hours")
    expect tab.has_text(css(".what-changed del"), "off")
      and tab.has_text(css(".what-changed ins"), "on")
    expect tab.texts(css("article p")) == ["Close at 9pm.", "Ovens on."]
  })
}

test "the words stay put while an author publishes, and those are what's recorded" with test_tabs {
  play(() => {
    (ann, id) = with_two_parts_published()
    (mo, _) = manager_of(ann, 1, "mo")
    tab = mo.open_tab("/read/{id}")
    republish(ann, id, "Ovens on.")
    expect becomes_true(2s, () => tab.is_visible("Show the new wording"))
    expect tab.texts(css("article p")) == ["Close at 9pm.", "Ovens off."]
    wait(1s)
    tab.click("Acknowledge")
    expect last_lines(mo, id) == ["Close at 9pm.", "Ovens off."] and standing(mo) is :changed

    tab.click("Show the new wording")
    expect tab.texts(css("article p")) == ["Close at 9pm.", "Ovens on."]
    wait(1s)
    tab.click("Acknowledge")
    expect last_lines(mo, id) == ["Close at 9pm.", "Ovens on."] and standing(mo) is :acknowledged
  })
}

fn last_lines(manager: TestClient, id: Str) -> List<Text> {
  plain_lines(manager.send(Server.inbox.open(id)).last_acknowledged?.wording else no_wording)
}

test "an acknowledgment that's slow or sent twice still has the words that were read"
    with test_tabs {
  play(() => {
    (ann, id) = with_two_parts_published()
    (mo, _) = manager_of(ann, 1, "mo")
    tab = mo.open_tab("/read/{id}")
    tab.set_network(each(:late_request(5s), :lost_request(1), :lost_reply(1), :repeat(5s)))
    tab.click("Acknowledge")
    republish(ann, id, "Ovens on.")
    wait(45s)
    expect last_lines(mo, id) == ["Close at 9pm.", "Ovens off."] and standing(mo) is :changed
  })
}

// Returns Ann, once each store has a value for Freezer.
fn with_freezers(leith: Str, york: Str) -> TestClient {
  ann = open_two_stores()
  ann.send(Server.details.add("Freezer", :text, []))
  set_detail(ann, 1, "Freezer", leith)
  set_detail(ann, 2, "Freezer", york)
  ann
}

test "a store's value keeps its dash or its hash, wherever it's drawn" with test_tabs {
  play(() => {
    ann = with_freezers(leith: "- 18°C", york: "# 2 freezer")
    id = write_memo(ann, memo_of("Freezers", [(`{Freezer} is the limit.`, [])]))
    publish(ann, id)
    (store, line) = each((1, "p: - 18°C is the limit."), (2, "p: # 2 freezer is the limit."))
    shop = manager_of(ann, store, "mo").0.open_tab("/read/{id}")
    expect drawn(shop, "article") == [line]
    shop.click("Acknowledge")

    office = ann.open_tab("/memos/{id}")
    office.type("Preview for", "{store}")
    expect drawn(office, ".preview") == [line]
    office.visit("/memos/{id}/proofread?store={store}")
    expect drawn(office, ".versions") == [line]
    office.visit("/memos/{id}/acknowledgments")
    office.click("What mo acknowledged")
    expect drawn(office, "dialog") == [line]
  })
}

test "an author's dash before a value that has its own makes one bullet" with test_tabs {
  play(() => {
    ann = with_freezers(leith: "- 18°C", york: "# 2 freezer")
    id = write_memo(ann, memo_of("Freezers", [(`- {Freezer} is the limit.`, [])]))
    publish(ann, id)
    shop = manager_of(ann, 1, "mo").0.open_tab("/read/{id}")
    expect drawn(shop, "article") == ["li: - 18°C is the limit."]
  })
}

test "a bullet and a plain line that begins with a dash are different text" with test_tabs {
  play(() => {
    ann = with_freezers(leith: "- 18°C", york: "- 18°C")
    id = write_memo(ann, memo_of("Freezers", [("- 18°C", [])]))
    publish(ann, id)
    (mo, yan) = (manager_of(ann, 1, "mo").0, manager_of(ann, 2, "yan").0)
    shop = mo.open_tab("/read/{id}")
    expect drawn(shop, "article") == ["li: 18°C"]
    for manager in [copy mo, copy yan] { acknowledge(manager, id) }

    rewrite(ann, id, memo_of("Freezers", [
      ("- 18°C", [only("Region", ["South"])]),
      (`{Freezer}`, [only("Region", ["North"])]),
    ]))
    expect ann.open_tab("/memos/{id}/proofread").is_visible("2 versions for 2 stores")
    publish(ann, id)
    expect standing(mo) is :changed and standing(yan) is :acknowledged
    shop.reload()
    expect drawn(shop, "article") == ["p: - 18°C"]
    expect shop.texts(css(".what-changed ins")).any(added => added.starts_with("-"))
  })
}

test "a manager is told when a memo no longer applies" with test_tabs {
  play(() => {
    (ann, id) = with_two_parts_published()
    (yan, _) = manager_of(ann, 3, "yan")
    acknowledge(yan, id)
    set_detail(ann, 3, "Bakery", "No")
    tab = yan.open_tab("/")
    tab.click("Read Hours")
    expect tab.texts(css("article p")) == ["This memo no longer applies to your store."]
    tab.click("Acknowledge")
    expect tab.texts(css("article h2")) == ["Hours"]
    tab.click("Your memos")
    expect tab.is_visible("You're up to date. There's nothing to acknowledge.")
  })
}

test "a withdrawn memo vanishes at once for a reader who never acknowledged it" with test_tabs {
  play(() => {
    (ann, id) = with_two_parts_published()
    tab = manager_of(ann, 3, "yan").0.open_tab("/read/{id}")
    expect tab.is_visible("Ovens off.")
    set_detail(ann, 3, "Bakery", "No")
    expect becomes_true(2s, () => not tab.is_visible("Ovens off."))
  })
}

test "someone with no store is told so, and an author is taken to the memos" with test_tabs {
  play(() => {
    expect invited("mo").0.open_tab("/").has_text(css("main"), "hasn't given you a store yet")
    expect invited("ann", :author).0.open_tab("/").address() == "/memos"
  })
}

// ## Restoring a backup

const data_files: List<Text> = ["data/state.0", "data/state.1", "data/state.end"]

data Backup { files: List<List<u8>> }

fn back_up() -> Backup {
  send_sigterm()
  files = data_files.map(path => scenarios.read_file_bytes(path) else panic("the store has it"))
  start([])
  Backup { files }
}

fn Backup.restore(self) {
  send_sigterm()
  for at, path in data_files { scenarios.write_file(path, @files[at]) }
  start([])
}

fn recall(words: Str) -> Memo { memo_of("Recall", [(words, [])]) }

fn publish_recall(author: TestClient, id: Str, words: Str) {
  rewrite(author, id, recall(words))
  publish(author, id)
}

// The oldest comes first.
fn on_record(author: TestClient, id: Str, manager_id: Str) -> List<Text> {
  author.send(Server.tracking.record(id, manager_id))
    .reversed()
    .flat_map(it => plain_lines(it.wording))
}

fn is_anyone_waiting(author: TestClient, id: Str) -> Bool {
  author.send(Server.tracking.recipients(id)).any(it => it.status.is_waiting())
}

test "words that a restore has lost can't be acknowledged, though they can after a restart"
    with test_tabs {
  is_restored = each(true, false)
  play(() => {
    ann = open_two_stores()
    ((mo, mo_id), id) = (manager_of(ann, 1, "mo"), write_memo(ann, recall("Withdraw batch 41.")))
    publish(ann, id)
    backup = back_up()
    (lost, current) = ("Withdraw batch 42.", "Withdraw batches 42 and 43.")
    publish_recall(ann, id, lost)
    tab = mo.open_tab("/read/{id}")
    if is_restored { backup.restore() } else { start([]) }
    publish_recall(ann, id, current)
    expect becomes_true(1m, () => tab.is_visible("Show the new wording"))
    expect tab.texts(css("article p")) == [lost]
    wait(1s)
    tab.click("Acknowledge")
    earlier: List<Text> = if is_restored { [] } else { [lost] }
    expect on_record(ann, id, mo_id) == earlier and is_anyone_waiting(ann, id)
    expect tab.count(role(:alert), showing: "nothing was recorded")
      == if is_restored { 1 } else { 0 }

    tab.click("Show the new wording")
    expect tab.texts(css("article p")) == [current]
    wait(1s)
    tab.click("Acknowledge")
    expect on_record(ann, id, mo_id) == earlier + [current] and not is_anyone_waiting(ann, id)
  })
}

// The words differ from each other in just the title, a line's kind or its text.
const recalls = [
  memo_of("Recall", [("Batch 41", [])]),
  memo_of("Urgent", [("Batch 41", [])]),
  memo_of("Recall", [("- Batch 41", [])]),
  memo_of("Recall", [("Batch 42", [])]),
]

// What the saved data should have: each wording that Leith has been sent, and Mo's record.
data Saved { sent: List<Wording>, record: List<Wording> = [] }

test "whatever is published or restored, the record gets the words on the screen or nothing" {
  set_time_limit(2m)
  seed = each(0..6)
  play(() => {
    ann = open_two_stores()
    ((mo, mo_id), id) = (manager_of(ann, 1, "mo"), write_memo(ann, recalls[0]))
    publish(ann, id)
    var rng = random.new(u64(seed)), screen = mo.send(Server.inbox.open(id)).letter
    var saved = Saved { sent: [copy screen.wording] }, is_restored_since = false
    var backups: List<(Backup, Saved)> = [(back_up(), copy saved)]
    for _ in 0..60 {
      match rng.below(10) {
        0..=2 => {
          rewrite(ann, id, recalls[rng.below(recalls.size)])
          publish(ann, id)
          saved.sent.push(mo.send(Server.inbox.open(id)).letter.wording)
        }
        3 => backups.push((back_up(), copy saved))
        4 | 5 => {
          (backup, then) = backups[rng.below(backups.size)]
          backup.restore()
          saved = copy then
          is_restored_since = true
        }
        6 => {
          screen = mo.send(Server.inbox.open(id)).letter
          is_restored_since = false
        }
        else => if mo.send(Server.inbox.acknowledge(screen.id)) fails _ {
          expect is_restored_since
        } else {
          expect saved.sent.has(screen.wording)
          if saved.record.last() != screen.wording { saved.record.push(screen.wording) }
        }
      }

      expect ann.send(Server.tracking.record(id, mo_id)).reversed().map(it => copy it.wording)
        == saved.record
      expect is_anyone_waiting(ann, id) == (saved.record.last() != saved.sent.last())
    }
  })
}

// ## Deadlines

test "a manager sees their deadline in their own time, and then that it has passed" with test_tabs {
  play(() => {
    (_, mo, _, id) = hours_on_monday()
    wait_until("Mon 10:59")
    (list, page) = (mo.open_tab("/"), open_blank_tab())
    expect list.texts(css(".deadline")) == ["Due by Mar 1, 2027, 11:00 AM"]
    expect list.texts(css(".due .badge")) == ["New"]
    page.set_time_zone("Asia/Tokyo")
    page.visit("/read/{id}")
    sign_in_by_form(page, "mo", "a-password")
    expect page.texts(css(".deadline")) == ["Please acknowledge this by Mar 1, 2027, 8:00 PM."]

    wait_until("Mon 11:01")
    expect list.texts(css(".due .badge")) == ["Overdue", "New"]
    expect page.texts(css(".deadline"))
      == ["Overdue. This was due by Mar 1, 2027, 8:00 PM, and you can still acknowledge it."]
    expect page.texts(css("article p")) == ["Close at 9pm."]
    page.click("Acknowledge")
    expect page.count(css(".deadline")) == 0
    expect becomes_true(5s, () => list.count(css(".deadline, .badge")) == 0)
  })
}

test "the notice of a deadline lines up with the memo, on any screen" with test_tabs {
  play(() => {
    (_, mo, _, id) = hours_on_monday()
    tab = mo.open_tab("/read/{id}")
    for width in [390, 1_600] {
      tab.resize(width, 800)
      (notice, paper) = (tab.bounding_box(css(".deadline")), tab.bounding_box(css(".paper")))
      expect (notice.x, notice.width) == (paper.x, paper.width)
    }
  })
}

test "the earliest deadline is listed first, and otherwise the most recently sent" with test_tabs {
  play(() => {
    (ann, mo, _, _) = hours_on_monday()
    for (time, title, limit) in [
      ("Mon 09:30", "Recall", some(hours(1))),
      ("Mon 09:45", "News", none),
      ("Mon 09:50", "Rota", some(hours(2))),
      ("Mon 09:55", "Menu", none),
    ] {
      wait_until(time)
      publish(ann, write_memo(ann, timed_memo(title, limit)))
    }

    tab = mo.open_tab("/")
    expect tab.texts(css(".due strong")) == ["Recall", "Hours", "Rota", "Menu", "News"]
    expect tab.texts(css(".deadline")).map(text => Text(text[text.size - 8..]))
      == ["10:30 AM", "11:00 AM", "11:50 AM"]

    // A newcomer's clocks all start together, so two of her deadlines are the same.
    expect manager_of(ann, 1, "pat").0.open_tab("/").texts(css(".due strong"))
      == ["Recall", "Rota", "Hours", "Menu", "News"]
  })
}

// ## Against a model

// Mo manages Leith, which has a bakery, or Perth, which doesn't. Each Bool picks one of two values.
type Step =
  | edit_draft(is_on: Bool)
  | publish_draft
  | set_closing_time(is_late: Bool)
  | move_mo(to_leith: Bool)
  | open_memo
  | press_acknowledge

// A scene's generated inputs are too few and short to get far, so the steps come from a seed.
fn random_steps(seed: Int) -> List<Step> {
  var rng = random.new(u64(seed)), steps = List<Step>()
  for _ in 0..80 {
    choice = rng.below(2) == 0
    steps.push(match rng.below(6) {
      0 => :edit_draft(choice)
      1 => :publish_draft
      2 => :set_closing_time(choice)
      3 => :move_mo(choice)
      4 => :open_memo
      else => :press_acknowledge
    })
  }

  steps
}

// The brief's rules, with none of the app's code. `screen` has the store and the lines that Mo saw.
data Model {
  draft: Text = "Ovens off.",
  published: Text = "Ovens off.",
  leith_closes: Text = "9pm",
  store: Int = 1,
  screen: (Int, List<Text>)? = none,
  acknowledged: List<Text> = [],
}

fn Model.text(self) -> List<Text> {
  if @store == 1 { ["Close at {@leith_closes}.", copy @published] } else { ["Close at 9pm."] }
}

test "whatever happens, Mo is asked exactly when the text differs from what was on screen" {
  set_time_limit(2m)
  steps = random_steps(each(0..6))
  play(() => {
    (ann, id) = with_two_parts_published()
    (mo, mo_id) = manager_of(ann, 1, "mo")
    var model = Model {}, shown: LetterId? = none
    for step in steps {
      match step {
        :edit_draft(is_on) => {
          model.draft = if is_on { "Ovens on." } else { "Ovens off." }
          rewrite(ann, id, two_part_memo(ovens: model.draft))
        }
        :publish_draft => {
          model.published = copy model.draft
          publish(ann, id)
        }
        :set_closing_time(is_late) => {
          model.leith_closes = if is_late { "11pm" } else { "9pm" }
          set_detail(ann, 1, "Closing time", model.leith_closes)
        }
        :move_mo(to_leith) => {
          model.store = if to_leith { 1 } else { 2 }
          move(ann, mo_id, model.store)
        }
        :open_memo => {
          model.screen = (model.store, model.text())
          shown = opened_id(mo, id)
        }
        :press_acknowledge => if shown is some(letter_id) and model.screen is some((store, seen)) {
          is_refused = mo.send(Server.inbox.acknowledge(letter_id)) fails _
          expect is_refused == (store != model.store)
          if not is_refused { model.acknowledged = copy seen }
        }
      }

      is_due = model.text() != model.acknowledged
      expect lines(mo, id) == model.text() and last_lines(mo, id) == model.acknowledged
      expect standing(mo).is_due() == is_due
      expect ann.send(Server.tracking.recipients(id)).any(it => it.status.is_waiting()) == is_due
    }
  })
}

// Every acknowledgment is kept for ever with its words, so only head office may decide how many
// there can be. A letter may need two: its own, and one to get back from it to the current words.
test "whatever a manager sends, each letter that they opened goes on record, and the record stays small" {
  seed = each(0..4)
  play(() => {
    (ann, memo_id) = with_two_parts_published()
    (mo, mo_id) = manager_of(ann, 1, "mo")
    var rng = random.new(u64(seed)), sent: List<Text> = ["Ovens off."], named = Set<Text>()
    var opened: List<LetterId> = [opened_id(mo, memo_id)]
    for step in 1..=60 {
      if step % 15 == 0 {
        sent.push("Ovens at {step}.")
        republish(ann, memo_id, "Ovens at {step}.")
        opened.push(opened_id(mo, memo_id))
      }

      edition = 1 + rng.below(sent.size)
      _ = mo.post_call(Server.inbox.acknowledge(opened[edition - 1]))
      _ = named.add(sent[edition - 1])
      record =
        ann.send(Server.tracking.record(memo_id, mo_id)).map(it => copy it.wording.lines[1].text)
      expect Set.of(record) == named and record.size <= 2 * sent.size
      if edition == sent.size { expect standing(mo) is :acknowledged }
    }
  })
}

// A manager, with each letter that the server has shown them.
data Snooper { client: TestClient, id: Text, store: Int = 1, shown: List<ShownLetter> = [] }

fn Snooper.look(edit self, memo_id: Str) {
  letter = @client.send(Server.inbox.open(memo_id)).letter
  if not @shown.has(letter) { @shown.push(letter) }
}

fn Snooper.was_shown(self, memo_id: Str, wording: Wording) -> Bool {
  @shown.any(letter => letter.id.memo_id == memo_id and letter.wording == wording)
}

fn news(day: Int) -> Memo { memo_of("News", [("Day {day} at \{Store name}.", [])]) }

// No two letters have the same words. A call is made up from any id that either manager was given.
test "whatever a manager makes up, they read and acknowledge only what they were shown" {
  set_time_limit(2m)
  seed = each(0..4)
  play(() => {
    ann = open_two_stores()
    memo_ids = [write_memo(ann, news(-1)), write_memo(ann, news(0))]
    for id in memo_ids { publish(ann, id) }
    var rng = random.new(u64(seed)), team = List<Snooper>(), given = List<LetterId>()
    for name in ["mo", "pat"] {
      (client, id) = manager_of(ann, 1, name)
      team.push(Snooper { client, id })
    }

    for step in 1..=70 {
      memo_id = memo_ids[rng.below(2)]
      edit it = team[rng.below(2)]
      match if step <= 3 { 2 } else { rng.below(10) } {
        0 | 1 => {
          rewrite(ann, memo_id, news(step))
          publish(ann, memo_id)
        }
        2 | 3 => {
          it.look(memo_id)
          given.append(it.shown.map(letter => copy letter.id).filter(id => not given.has(id)))
        }
        4 => {
          it.store = 3 - it.store
          move(ann, it.id, it.store)
        }
        else => {
          var id = copy given[rng.below(given.size)]
          if rng.below(2) == 0 { id.edition = rng.below(6) }
          if rng.below(2) == 0 { id.memo_id = copy memo_id }
          if rng.below(2) == 0 { id.store = it.store }
          reply = it.client.post_call(Server.inbox.acknowledge(id))
          never_sent = it.client.post_call(Server.inbox.acknowledge(LetterId { ..id, edition: 99 }))
          is_turned_away = reply.status() == never_sent.status() and reply.body == never_sent.body
          expect is_turned_away == (id.store != it.store or not it.shown.any(own => own.id == id))
        }
      }

      for id in memo_ids {
        for entry in ann.send(Server.tracking.record(id, it.id)) {
          expect it.was_shown(id, entry.wording)
        }
      }
    }
  })
}
