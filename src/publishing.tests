import calls { Edit }
import tasks
import test_tabs { css }
import server/scenarios
import ../share/examples { memo_of, named_store, only }
import ./details
import ./fixtures {
  archive, days, hours, hours_on_monday, manager_of, open_chain, publish, rewrite, set_detail,
  set_limit, timed_memo, two_part_memo, write_memo,
}
import ./main { play }
import ./stores

with scenarios

test "a memo can't go out until every store's blanks are filled" with test_tabs {
  play(() => {
    ann = open_chain()
    id = write_memo(ann, memo_of("Hours", [(`Close at {Closing time}.`, [])]))
    tab = ann.open_tab("/memos/{id}/proofread")
    expect tab.is_disabled("Publish") and tab.is_visible("There's an unfilled blank for Truro.")
    expect tab.texts(css("[role=tab]:has(.danger) small")) == ["Truro"]
    expect publish(ann, id) fails e
      and e.message == "This memo can't go out yet. There's an unfilled blank for Truro."

    tab.click("Truro")
    tab.type("Closing time", "8pm")
    tab.click("Save")
    expect tab.is_visible("It goes to 4 stores, and each manager is asked to acknowledge it.")
    tab.click("Publish")
    tab.click("Publish now")
    expect ann.send(Server.memos.one(id)).stage is :published
  })
}

test "a value that can't be seen doesn't fill a blank" {
  play(() => {
    ann = open_chain()
    set_detail(ann, 4, "Closing time", "\u{200b}")
    id = write_memo(ann, memo_of("Hours", [(`Close at {Closing time}.`, [])]))
    expect publish(ann, id) fails e and e.message.contains("unfilled blank for Truro")
  })
}

test "an author is told which stores an edit would reach" with test_tabs {
  play(() => {
    ann = open_chain()
    id = write_memo(ann, two_part_memo())
    publish(ann, id)
    rewrite(ann, id, two_part_memo(ovens: "Ovens off at noon."))
    tab = ann.open_tab("/memos/{id}/proofread")
    expect tab.texts(css(".publish-panel p"))
      == ["The wording changes for 2 stores: Leith and York. No other store is asked again."]
    expect tab.texts(css("[role=tab]:has(.warning) small")) == ["Leith", "York"]
    tab.type("Show", "Compare with what's published for Leith")
    expect tab.has_text(css(".letter ins"), "at noon")

    rewrite(ann, id, two_part_memo(ovens: " Ovens   off.\n"))
    tab.reload()
    expect tab.is_visible("No store's wording changes, so nobody is asked again.")
  })
}

test "an author can't publish a draft that has changed since they proofread it" with test_tabs {
  play(() => {
    ann = open_chain()
    id = write_memo(ann, two_part_memo())
    tab = ann.open_tab("/memos/{id}/proofread")
    tab.click("Publish")
    rewrite(ann, id, two_part_memo(ovens: "Unread words."))
    scenarios.wait(2s)
    tab.click("Publish now")
    expect tab.has_text(css("body"), "has changed since")

    behind = Seen.of(SeenDraft { id, draft: two_part_memo() })
    expect ann.send(Server.publishing.publish(behind)) fails e and e.code == "changed_elsewhere"
    expect ann.send(Server.memos.one(id)).published is none
  })
}

test "an author is told what a publish would do to the clocks" with test_tabs {
  play(() => {
    (ann, _, _, id) = hours_on_monday()
    tab = ann.open_tab("/memos/{id}/proofread")
    same_words = "No store's wording changes, so nobody is asked again."
    restart = "That restarts the clock of everyone who's waiting, and each of them is emailed."
    for (limit, expected) in [
      (some(days(1)), "{same_words} The time limit becomes 1 day. {restart}"),
      (some(hours(24)), Text(same_words)),
      (none, "{same_words} The time limit goes, so nobody has a deadline."),
      (some(hours(3)), "{same_words} The time limit becomes 3 hours. {restart}"),
    ] {
      set_limit(ann, id, limit)
      tab.reload()
      tab.click("Publish")
      expect tab.texts(css(".publish-panel p")) == [copy expected]
      expect tab.has_text(css("dialog"), expected)
      tab.click("Publish now")
      expect ann.send(Server.memos.one(id)).published?.memo.limit == limit
    }

    archive(ann, id)
    for memo_id in [id, write_memo(ann, timed_memo("New", hours(3)))] {
      tab.visit("/memos/{memo_id}/proofread")
      expect tab.texts(css(".publish-panel p"))[0].ends_with("They have 3 hours to do so.")
    }
  })
}

test "a publish from a screen that was too old to warn of a restart is refused once"
    with test_tabs {
  play(() => {
    (ann, _, _, id) = hours_on_monday()
    corrected = timed_memo("Opening hours", hours(2))
    rewrite(ann, id, corrected)
    tab = ann.open_tab("/memos/{id}/proofread")
    tab.click("Publish")

    // Another limit goes out, and the draft is put back as the screen had it.
    tab.set_network(:offline)
    set_limit(ann, id, days(1))
    publish(ann, id)
    rewrite(ann, id, corrected)
    tab.set_network(:ok)
    scenarios.wait(20s)
    tab.click("Publish now")
    expect tab.has_text(css("body"), "To go ahead, publish it again.")
    expect ann.send(Server.memos.one(id)).stage is :edited

    tab.click("Publish")
    tab.click("Publish now")
    expect ann.send(Server.memos.one(id)).stage is :published
  })
}

test "no change to the stores can leave a blank in a published memo" {
  play(() => {
    ann = open_chain()
    publish(ann, write_memo(ann, two_part_memo()))
    expect set_detail(ann, 1, "Closing time", " ") fails e
      and e.message
        == `“Hours” is published, and Leith would have nothing to fill its {Closing time}.`
    expect set_detail(ann, 4, "Region", "Scotland") fails e and e.kind is :invalid
    expect ann.send(Server.stores.add(named_store(5, "Ayr", "Scotland", "No", ""))) fails e
      and e.kind is :invalid

    for detail in ann.send(Server.details.list()) {
      expect ann.send(Server.details.remove(Seen.of(detail))) fails e
        and e.message == "“Hours” is published and uses {detail.name}, so that can't be removed."
    }

    // York's version has no blank.
    set_detail(ann, 3, "Closing time", "")
  })
}

test "if one author publishes while another clears a detail that it needs, only one succeeds" {
  play(() => {
    simulate(only: [], () => {
      ann = open_chain()
      (id, leith) = (write_memo(ann, two_part_memo()), ann.send(Server.stores.one(1)))
      cleared = Edit.of(leith, named_store(1, "Leith", "Scotland", "Yes", ""))
      seen = Seen.of(SeenDraft { id, draft: two_part_memo() })
      statuses = tasks.map_index(2, i => if i == 0 {
        ann.post_call(Server.publishing.publish(seen)).status()
      } else {
        ann.post_call(Server.stores.update(1, cleared)).status()
      })

      expect statuses.sorted() == [200, 400]
    })
  })
}

test "a memo that has been published can't be deleted" {
  play(() => {
    ann = open_chain()
    id = write_memo(ann, two_part_memo())
    publish(ann, id)
    expect ann.send(Server.memos.delete(Seen.of(SeenDraft { id, draft: two_part_memo() }))) fails e
      and e.kind is :invalid
  })
}

test "an archived memo stops asking and following the stores, until it's published again"
    with test_tabs {
  play(() => {
    ann = open_chain()
    id = write_memo(ann, two_part_memo())
    publish(ann, id)
    (office, shop) = (ann.open_tab("/memos/{id}"), manager_of(ann, 1, "mo").0.open_tab("/"))
    office.click("More")
    office.click("Archive memo")
    office.click("Archive")
    set_detail(ann, 1, "Closing time", "")
    shop.reload()
    expect shop.count(css(".due")) == 0 and shop.texts(css(".archived strong")) == ["Hours"]
    shop.click("Read Hours")
    expect shop.is_visible("Close at 9pm.") and not shop.is_visible("Acknowledge")

    expect publish(ann, id) fails e and e.message.contains("unfilled blank for Leith")
    set_detail(ann, 1, "Closing time", "7pm")
    publish(ann, id)
    shop.reload()
    expect shop.is_visible("Close at 7pm.") and shop.is_visible("Acknowledge")
  })
}

test "a draft can't be archived, and nor can a memo that has just been published again" {
  play(() => {
    ann = open_chain()
    id = write_memo(ann, two_part_memo())
    archiving = Server.publishing.archive(id, Seen.of(Moment.epoch()))
    expect ann.send(archiving) fails e and e.message == "This memo hasn't been published."
    publish(ann, id)
    expect ann.send(archiving) fails e and e.code == "changed_elsewhere"
  })
}

test "discarding changes puts the draft back to what was published" with test_tabs {
  play(() => {
    ann = open_chain()
    id = write_memo(ann, two_part_memo())
    publish(ann, id)
    rewrite(ann, id, two_part_memo(ovens: "A mistake."))
    tab = ann.open_tab("/memos/{id}")
    expect tab.is_visible("Unpublished changes")
    tab.click("More")
    tab.click("Discard unpublished changes")
    tab.click("Discard")
    expect tab.is_visible("Published") and tab.value("Text of passage 2") == "Ovens off."
  })
}

test "a store's form shows what saving would do to the published memos" with test_tabs {
  play(() => {
    ann = open_chain()
    publish(ann, write_memo(ann, two_part_memo()))
    publish(ann, write_memo(ann, memo_of("Uniforms", [("Wear green.", [])])))
    tab = ann.open_tab("/stores/1")
    expect tab.count(css(".effect")) == 0
    tab.type("Closing time", "7pm")
    expect tab.texts(css(".effect summary")) == ["Saving changes this store's wording of “Hours”"]
    expect tab.has_text(css(".effect ins"), "7pm")
    tab.type("Closing time", "")
    expect tab.texts(css(".effect"))
      == [`“Hours” is published, and this store would have nothing to fill its {Closing time}.`]

    tab.visit("/stores/new")
    tab.type("Store name", "Tenby")
    tab.type("Store number", "9")
    expect tab.texts(css(".effect summary")) == ["Saving sends “Uniforms” to this store"]
  })
}

test "a store's form warns of a memo that it will send, even if a value has a stray space"
    with test_tabs {
  play(() => {
    ann = open_chain()
    late = memo_of("Late", [("Book a guard.", [only("Closing time", ["10pm"])])])
    publish(ann, write_memo(ann, late))
    tab = ann.open_tab("/stores/1")
    tab.type("Closing time", "10pm ")
    expect tab.texts(css(".effect summary")) == ["Saving sends “Late” to this store"]
  })
}
