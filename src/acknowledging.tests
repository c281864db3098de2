// Which acknowledgments are taken, and which words go on record.
import calls
import tasks
import test_tabs { css }
import server/scenarios { TestClient, becomes_true, kill, start, wait }
import ../share/examples { memo_of, named_store, only }
import ../share/standing { Standing }
import ./fixtures {
  acknowledge, archive, current_standing, last_lines, lines, manager_of, move, open_two_stores,
  opened_id, publish, republish, rewrite, set_detail, two_part_memo, with_two_parts_published,
  write_memo,
}
import ./inbox { LetterId }
import ./main { play }
import ./memos { SeenDraft }
import ./publishing
import ./stores
import ./tracking

with scenarios

test "an archived memo reaches no new store, but takes an acknowledgment that was on its way" {
  play(() => {
    (ann, id) = with_two_parts_published()
    (mo, _) = manager_of(ann, 1, "mo")
    shown = opened_id(mo, id)
    archive(ann, id)
    mo.send(Server.inbox.acknowledge(shown))
    expect last_lines(mo, id) == ["Close at 9pm.", "Ovens off."]

    ann.send(Server.stores.add(named_store(5, "Ayr", "Scotland", "Yes", "9pm")))
    expect current_standing(manager_of(ann, 5, "al").0) is :not_sent
  })
}

test "when two managers acknowledge as an author publishes, both records have the old words" {
  play(() => {
    simulate(only: [], () => {
      (ann, id) = with_two_parts_published()
      readers = [manager_of(ann, 1, "mo").0, manager_of(ann, 1, "pat").0]
      shown = readers.map(reader => reader.send(Server.inbox.open(id)).letter)
      rewrite(ann, id, two_part_memo(ovens: "Ovens on."))
      _ = tasks.map_index(3, i => if i == 2 {
        publish(ann, id)
      } else {
        readers[i].send(Server.inbox.acknowledge(shown[i].id))
      })

      for reader in readers {
        now = reader.send(Server.inbox.open(id))
        expect now.last_acknowledged?.wording == shown[0].wording and now.standing is :changed
      }
    })
  })
}

test "a manager can't acknowledge another store's letter, or one that was never sent" {
  play(() => {
    (ann, memo_id) = with_two_parts_published()
    (mo, _) = manager_of(ann, 1, "mo")
    expect each(mo, ann)
        .send(Server.inbox.acknowledge(LetterId { memo_id, store: 2, edition: 1 })) fails e
      and e.kind is :forbidden
    expect mo.send(Server.inbox.acknowledge(LetterId {
      memo_id,
      store: 1,
      edition: each(-1, 2),
    })) fails e and e.kind is :not_found

    expect current_standing(mo) is :unread
  })
}

test "a manager can't acknowledge, and so read, words that were taken back before they came" {
  play(() => {
    ann = open_two_stores()
    (stocktake, closure) = ("Stocktake on Monday.", "York closes in March.")
    id = write_memo(ann, memo_of("News", [(stocktake, []), (closure, [])]))
    publish(ann, id)
    rewrite(ann, id, memo_of("News", [(stocktake, []), (closure, [only("Region", ["South"])])]))
    publish(ann, id)

    (nia, nia_id) = manager_of(ann, 1, "nia")
    given = opened_id(nia, id)
    taken_back = nia.post_call(Server.inbox.acknowledge(LetterId { ..given, edition: 1 }))
    never_sent = nia.post_call(Server.inbox.acknowledge(LetterId { ..given, edition: 9 }))
    expect taken_back.status() == 404 and never_sent.status() == 404
    expect taken_back.body == never_sent.body
    expect ann.send(Server.tracking.record(id, nia_id)).is_empty()
    for reply in [
      taken_back,
      nia.post_call(Server.inbox.open(id)),
      nia.post_call(Server.inbox.list()),
    ] {
      expect not reply.contains("York closes")
    }

    nia.send(Server.inbox.acknowledge(given))
    expect last_lines(nia, id) == [stocktake]
  })
}

test "a letter that was opened can be acknowledged after newer words and a restart" {
  play(() => {
    ann = open_two_stores()
    id = write_memo(ann, memo_of("Hours", [("Close at 9pm.", [])]))
    publish(ann, id)
    (mo, mo_id) = manager_of(ann, 1, "mo")
    opened = opened_id(mo, id)
    rewrite(ann, id, memo_of("Hours", [("Close at 10pm.", [])]))
    publish(ann, id)
    kill()
    start([])

    mo.send(Server.inbox.acknowledge(opened))
    expect ann.send(Server.tracking.record(id, mo_id)).size == 1
    expect last_lines(mo, id) == ["Close at 9pm."]
    expect current_standing(mo) is :changed and lines(mo, id) == ["Close at 10pm."]
  })
}

test "a manager can't pile up acknowledgments by going back and forth between two letters" {
  play(() => {
    (ann, memo_id) = with_two_parts_published()
    (mo, mo_id) = manager_of(ann, 1, "mo")
    first = opened_id(mo, memo_id)
    republish(ann, memo_id, "Ovens on.")
    second = opened_id(mo, memo_id)
    for _ in 0..3 {
      for id in [copy first, copy second] { _ = mo.post_call(Server.inbox.acknowledge(id)) }
    }

    expect ann.send(Server.tracking.record(memo_id, mo_id)).map(it => copy it.wording.lines[1].text)
      == ["Ovens on.", "Ovens off."]
  })
}

test "a manager who has moved back can acknowledge their old letter, even as it's replaced" {
  play(() => {
    (ann, id) = with_two_parts_published()
    (mo, mo_id) = manager_of(ann, 1, "mo")
    for next_store in [2, 1] {
      acknowledge(mo, id)
      move(ann, mo_id, next_store)
    }

    shown = opened_id(mo, id)
    republish(ann, id, "Ovens on.")
    mo.send(Server.inbox.acknowledge(shown))
    expect last_lines(mo, id) == ["Close at 9pm.", "Ovens off."]
  })
}

// Edition 0 says that the memo doesn't apply, to a manager who has moved to a store without it.
fn acknowledge_nothing(manager: TestClient, memo_id: Str, store: Int) {
  manager.send(Server.inbox.acknowledge(LetterId {
    ..opened_id(manager, memo_id),
    store,
    edition: 0,
  }))
}

test "a manager can't acknowledge that a memo doesn't apply to a store that has always had it" {
  play(() => {
    (ann, id) = with_two_parts_published()
    (mo, mo_id) = manager_of(ann, 1, "mo")
    acknowledge(mo, id)
    store = each(1, 2)
    move(ann, mo_id, store)
    expect acknowledge_nothing(mo, id, store) fails e and e.kind is :not_found
    expect last_lines(mo, id) == ["Close at 9pm.", "Ovens off."]
  })
}

test "a manager who was told that a memo doesn't apply can acknowledge that after it arrives"
    with test_tabs {
  play(() => {
    (ann, id) = with_two_parts_published()
    (mo, mo_id) = manager_of(ann, 1, "mo")
    acknowledge(mo, id)
    move(ann, mo_id, 4)
    tab = mo.open_tab("/read/{id}")
    set_detail(ann, 4, "Bakery", "Yes")
    expect becomes_true(2s, () => tab.is_visible("Show the new wording"))
    expect tab.texts(css("article p")) == ["This memo no longer applies to your store."]
    wait(1s)
    tab.click("Acknowledge")
    expect ann.send(Server.tracking.record(id, mo_id)).map(it => it.wording.lines.size) == [0, 2]
    expect current_standing(mo) is :changed and lines(mo, id) == ["Ovens off."]
  })
}

test "publishing and acknowledging survive crashes and a restart" {
  play(() => {
    (ann, id) = with_two_parts_published()
    (mo, yan) = (manager_of(ann, 1, "mo").0, manager_of(ann, 3, "yan").0)
    acknowledge(mo, id)
    acknowledge(yan, id)
    draft = two_part_memo(ovens: "Ovens on.")
    rewrite(ann, id, draft)
    _ = simulate(() => ann.post_call(Server.publishing.publish(calls.Seen.of(SeenDraft {
      id,
      draft,
    }))))

    kill()
    start([])

    // The edit has reached both stores or neither.
    is_out = ann.send(Server.memos.one(id)).stage is :published
    expected: Standing = if is_out { :changed } else { :acknowledged }
    expect current_standing(mo) == expected and current_standing(yan) == expected
  })
}
