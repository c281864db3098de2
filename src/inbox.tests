// Which words each manager has, and when they're asked to acknowledge them.
import server/scenarios
import ../share/examples { named_store }
import ./fixtures {
  acknowledge, current_standing, lines, manager_of, move, open_chain, opened_id, publish,
  remove_store, republish, rewrite, set_detail, two_part_memo, with_two_parts_published, write_memo,
}
import ./main { play }
import ./stores

with scenarios

test "each manager gets their own store's version, and nothing of a draft" {
  play(() => {
    ann = open_chain()
    id = write_memo(ann, two_part_memo())
    (leith, perth, truro) =
      (manager_of(ann, 1, "mo").0, manager_of(ann, 2, "pat").0, manager_of(ann, 4, "tim").0)
    expect lines(leith, id) fails e and e.kind is :not_found

    publish(ann, id)
    rewrite(ann, id, two_part_memo(ovens: "Unpublished."))
    expect lines(leith, id) == ["Close at 9pm.", "Ovens off."]
    expect lines(perth, id) == ["Close at 9pm."]
    expect lines(truro, id) fails e and e.kind is :not_found
  })
}

test "an edit asks again only where it changes the words, and undoing it stops asking" {
  play(() => {
    (ann, id) = with_two_parts_published()
    (leith, perth) = (manager_of(ann, 1, "mo").0, manager_of(ann, 2, "pat").0)
    expect current_standing(leith) is :unread
    acknowledge(leith, id)
    acknowledge(perth, id)

    republish(ann, id, "Ovens on.")
    expect current_standing(leith) is :changed and current_standing(perth) is :acknowledged
    republish(ann, id, "Ovens off.")
    expect current_standing(leith) is :acknowledged
  })
}

test "a no-break space that's pasted in doesn't ask anyone again" {
  play(() => {
    (ann, id) = with_two_parts_published()
    (mo, _) = manager_of(ann, 1, "mo")
    acknowledge(mo, id)
    republish(ann, id, "Ovens\u{a0}off.")
    expect current_standing(mo) is :acknowledged
  })
}

test "going back to earlier words asks again of someone who has acknowledged later ones" {
  play(() => {
    (ann, id) = with_two_parts_published()
    (mo, _) = manager_of(ann, 1, "mo")
    acknowledge(mo, id)
    republish(ann, id, "Ovens on.")
    acknowledge(mo, id)
    republish(ann, id, "Ovens off.")
    expect current_standing(mo) is :changed
  })
}

test "a change to a store asks again only if it changes the words" {
  play(() => {
    (ann, id) = with_two_parts_published()
    (leith, york) = (manager_of(ann, 1, "mo").0, manager_of(ann, 3, "yan").0)
    acknowledge(leith, id)
    acknowledge(york, id)
    rewrite(ann, id, two_part_memo(ovens: "Unpublished."))
    for number in [1, 3] { set_detail(ann, number, "Closing time", "7pm") }
    expect current_standing(leith) is :changed and current_standing(york) is :acknowledged
    expect lines(leith, id) == ["Close at 7pm.", "Ovens off."]
  })
}

test "a manager who moves is asked again only if the new store's words differ" {
  play(() => {
    (ann, id) = with_two_parts_published()
    ann.send(Server.stores.add(named_store(5, "Ayr", "Scotland", "Yes", "9pm")))
    (mo, mo_id) = manager_of(ann, 1, "mo")
    acknowledge(mo, id)
    expect current_standing(manager_of(ann, 1, "newcomer").0) is :unread

    move(ann, mo_id, 5)
    expect current_standing(mo) is :acknowledged
    move(ann, mo_id, each(2, 4))
    expect current_standing(mo) is :changed
    acknowledge(mo, id)
    expect not current_standing(mo).has_new_words()
  })
}

test "when a memo stops applying, only those who had acknowledged it are told" {
  play(() => {
    (ann, id) = with_two_parts_published()
    (yan, zoe) = (manager_of(ann, 3, "yan").0, manager_of(ann, 3, "zoe").0)
    acknowledge(yan, id)
    set_detail(ann, 3, "Bakery", "No")
    expect current_standing(yan) is :changed
      and lines(yan, id).is_empty()
      and current_standing(zoe) is :not_sent
    acknowledge(yan, id)
    expect current_standing(yan) is :not_sent
  })
}

test "a store that's removed misses the edits, and catches up when it's added again" {
  play(() => {
    (ann, id) = with_two_parts_published()
    (mo, mo_id) = manager_of(ann, 1, "mo")
    acknowledge(mo, id)
    leith = ann.send(Server.stores.one(1))
    remove_store(ann, 1)
    for ovens in ["Ovens on.", "Ovens low."] { republish(ann, id, ovens) }

    ann.send(Server.stores.add(leith))
    move(ann, mo_id, 1)
    expect lines(mo, id) == ["Close at 9pm.", "Ovens low."] and current_standing(mo) is :changed
    expect opened_id(mo, id).edition == 2
  })
}
