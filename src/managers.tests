import calls { Seen }
import random
import test_tabs { css }
import server/scenarios { TestClient, checkpoint }
import ../share/examples { memo_of }
import ./fixtures {
  acknowledge, hours_on_monday, manager_of, move, open_chain, open_two_stores, publish,
  remove_store, write_memo,
}
import ./account { mailed_code, signed_in }
import ./inbox
import ./main { play }
import ./people { invited }
import ./roles { Role }
import ./tracking

with scenarios

test "an author invites a manager to one store, and moves them to another" with test_tabs {
  play(() => {
    tab = open_chain().open_tab("/people")
    tab.click("Invite someone")
    tab.type("Their name", "Mo")
    tab.type("Their email", "mo@example.com")
    tab.type("Their store", "2")
    tab.click("Invite")
    mo = css("tr", showing: "mo@example.com")
    expect tab.has_text(mo, "2 Perth") and tab.has_text(mo, "Invited")

    tab.click("Change mo@example.com")
    tab.click("Choose their store")
    tab.type("Store", "3")
    tab.click("Save")
    expect tab.has_text(mo, "3 York")
    tab.click("Stores")
    expect tab.texts(css("td.managers")) == ["None", "None", "Mo", "None"]
  })
}

test "inviting a manager again keeps their store, unless another is chosen" with test_tabs {
  play(() => {
    ann = open_two_stores()
    id = write_memo(ann, memo_of("News", [("Stocktake on Monday.", [])]))
    publish(ann, id)
    tab = ann.open_tab("/people")
    var links = Set<Text>()
    for (chosen, expected) in [("1", "Leith"), ("", "Leith"), ("2", "York")] {
      since = checkpoint()
      tab.click("Invite someone")
      tab.type("Their name", "Pat")
      tab.type("Their email", "pat@example.com")
      if not chosen.is_empty() { tab.type("Their store", chosen) }
      tab.click("Invite")
      expect links.add(mailed_code("pat", since))
      expect tab.has_text(css("tr", showing: "pat@example.com"), expected)
      waiting = ann.send(Server.tracking.recipients(id)).filter(it => it.status.has_new_words())
      expect waiting.map(it => "{it.manager} at {it.store}") == ["Pat at {expected}"]
    }
  })
}

test "inviting someone again gives them the role that the form shows" {
  play(() => {
    admin = signed_in("admin")
    for role in [Role.author, Role.manager] {
      admin.send(Server.people.invite("Pat", "pat@example.com", role))
      expect admin.send(Server.people.list()).first_where(it => it.name == "Pat")?.role == role
    }
  })
}

test "a manager loses their store if it's removed, or they're disabled or promoted" {
  play(() => {
    (ann, admin) = (open_chain(), signed_in("admin"))
    (_, id) = manager_of(ann, 1, "mo")
    _ = manager_of(ann, 2, "pat")
    match each(1, 2, 3) {
      1 => remove_store(ann, 1)
      2 => ann.send(Server.people.set_disabled(id, true))
      else => admin.send(Server.people.set_role(id, :author))
    }

    expect ann.send(Server.managers.list()).map(it => copy it.name) == ["pat"]
    expect move(ann, id, 1) fails _
  })
}

test "a disabled manager gets no store until they're enabled, and their record still counts" {
  play(() => {
    (ann, mo, _, id) = hours_on_monday()
    mo_id = people.id_of(ann, "mo")
    acknowledge(mo, id)
    ann.send(Server.people.set_disabled(mo_id, true))
    expect move(ann, mo_id, 1) fails e
      and e.message == "Enable their account before you give them a store."

    ann.send(Server.people.set_disabled(mo_id, false))
    returned = signed_in("mo")
    expect returned.send(Server.inbox.list()).store is none
    move(ann, mo_id, 1)
    expect returned.send(Server.inbox.list()).rows.map(row => (row.standing, row.deadline is none))
      == [(:acknowledged, true)]
    expect ann.send(Server.tracking.record(id, mo_id)).size == 1
  })
}

test "a manager can't choose their own store" {
  play(() => {
    (mo, id) = manager_of(open_chain(), 1, "mo")
    expect mo.send(Server.managers.set_store(id, Edit.of(some(1), some(2)))) fails e
      and e.kind is :forbidden
  })
}

// Nobody here accepts their invitation, so it can be sent again at any step.
test "whatever an admin does, someone's store changes only when that was asked for" {
  set_time_limit(2m)
  seed = each(0..3)
  play(() => {
    _ = open_two_stores()
    admin = signed_in("admin")
    var rng = random.new(u64(seed)), expected = Map<Text, Int>()
    for _ in 0..80 {
      name: Text = if rng.below(2) == 0 { "mo" } else { "pat" }
      role = if rng.below(3) == 0 { Role.all[rng.below(Role.all.size)] } else { Role.manager }
      chosen = if rng.below(2) == 0 { none } else { some(1 + rng.below(2)) }
      person = copy admin.send(Server.people.list()).first_where(it => it.name == name)
      match (person, rng.below(8)) {
        (some(it), 0) => {
          is_saved = admin.post_call(Server.managers.set_store(it.id, Edit.of(it.store, chosen)))
              .status()
            == 200
          expect is_saved == (chosen is none or it.role is :manager)
          if is_saved and chosen is some(number) {
            expected[name] = number
          } else {
            _ = expected.swap_remove(name)
          }
        }
        (some(it), 1) => {
          admin.send(Server.people.set_role(it.id, role))
          if role is not :manager { _ = expected.swap_remove(name) }
        }
        (some(it), 2) => {
          admin.send(Server.people.withdraw(it.id))
          _ = expected.swap_remove(name)
        }
        else => {
          inviting = Server.people.invite(name, "{name}@example.com", role, chosen)
          match (role, chosen) {
            (:manager, some(number)) => {
              admin.send(inviting)
              expected[name] = number
            }
            (:manager, none) => admin.send(inviting)
            (_, some(_)) => expect admin.send(inviting) fails e and e.kind is :invalid
            (_, none) => {
              admin.send(inviting)
              _ = expected.swap_remove(name)
            }
          }
        }
      }

      expect Map.of(admin.send(Server.managers.list()), it => (copy it.name, it.store)) == expected
    }
  })
}
