import calls { Seen }
import test_tabs { css }
import server/scenarios
import ./fixtures { manager_of, move, open_chain }
import ./account { signed_in }
import ./main { play }
import ./people { invited }
import ./stores

with scenarios

test "an author invites a manager to one store, and moves them to another" with test_tabs {
  play(() => {
    tab = open_chain().open_tab("/people")
    tab.click("Invite someone")
    tab.type("Their name", "Mo")
    tab.type("Their email", "mo@example.com")
    tab.type("Their store", "2")
    tab.click("Invite")
    mo = css("tr", showing: "mo@example.com")
    expect tab.has_text(mo, "2 Perth") and tab.has_text(mo, "Invited")

    tab.click("Change mo@example.com")
    tab.click("Choose their store")
    tab.type("Store", "3")
    tab.click("Save")
    expect tab.has_text(mo, "3 York")
    tab.click("Stores")
    expect tab.texts(css("td.managers")) == ["None", "None", "Mo", "None"]
  })
}

test "a manager loses their store if it's removed, or they're disabled or promoted" {
  play(() => {
    (ann, admin) = (open_chain(), signed_in("admin"))
    (_, id) = manager_of(ann, 1, "mo")
    _ = manager_of(ann, 2, "pat")
    match each(1, 2, 3) {
      1 => ann.send(Server.stores.remove(Seen.of(ann.send(Server.stores.one(1)))))
      2 => ann.send(Server.people.set_disabled(id, true))
      else => admin.send(Server.people.set_role(id, :author))
    }

    expect ann.send(Server.managers.list()).map(it => copy it.name) == ["pat"]
    expect move(ann, id, 1) fails _
  })
}

test "a manager can't choose their own store" {
  play(() => {
    (mo, id) = manager_of(open_chain(), 1, "mo")
    expect mo.send(Server.managers.set_store(id, Edit.of(some(1), some(2)))) fails e
      and e.kind is :forbidden
  })
}
