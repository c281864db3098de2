import test_tabs { css }
import server/scenarios
import ./fixtures { open_chain }
import ./main { play }
import ./people { invited }
import ./stores

with scenarios

test "an author adds a detail of each kind, edits its choices and removes one" with test_tabs {
  play(() => {
    tab = invited("ann", :author).0.open_tab("/stores/details")
    tab.type("Name", "Region")
    tab.type("Choices", "North, South,")
    tab.click("Add detail")
    for (name, kind) in [("Phone", "text"), ("Bakery", "yes_no")] {
      tab.type("Name", name)
      tab.type("Kind", kind)
      tab.click("Add detail")
    }

    tab.click("Edit the choices for Region")
    tab.type(css("dialog input"), "Wales,")
    tab.click("Save")
    expect tab.texts(css("main li small"))[2..] == ["North, South, Wales", "Yes or no", "Free text"]

    tab.click("Remove Bakery")
    tab.click("Remove")
    expect not tab.has_text(css("main ul"), "Bakery")
  })
}

test "no two details or choices have the same name" {
  play(() => {
    (ann, _) = invited("ann", :author)
    ann.send(Server.details.add("Car park", :text, []))
    expect ann.send(Server.details.add(each(" car  PARK", "store name"), :yes_no, [])) fails e
      and e.message.starts_with("Stores already have")
    expect ann.send(Server.details.add("Region", :choice, ["North", "north"])) fails e
      and e.message == "“north” is listed twice."
    expect ann.send(Server.details.add("Region", :choice, [])) fails e and e.kind is :invalid
  })
}

test "a detail can have 100 choices, and a chain can have 40 details" {
  play(() => {
    (ann, _) = invited("ann", :author)
    choices = List.filled_by(101, n => Name("Choice {n}"))
    ann.send(Server.details.add("Zone", :choice, choices[..100]))
    expect ann.send(Server.details.add("Area", :choice, choices)) fails e
      and e.message == "Enter from 1 to 100 choices."

    for n in 2..=40 { ann.send(Server.details.add("Detail {n}", :text, [])) }
    expect ann.send(Server.details.add("Detail 41", :text, [])) fails e
      and e.message == "You can keep up to 40 details."
    kept = ann.send(Server.details.list())
    expect kept.size == 40 and kept[0].choices == choices[..100]
  })
}

test "a choice can't be dropped while a store has it" {
  play(() => {
    ann = open_chain()
    was: List<Name> = ["Scotland", "Wales", "England"]
    expect ann.send(Server.details.set_choices("Region", Edit.of(was, was[..2]))) fails e
      and e.message == "3 York still has “England”. Change that store first."
    _ = ann.send(Server.details.set_choices("Region", Edit.of(was, ["England", "Scotland"])))
  })
}

test "a removed detail's values don't come back with a new one of that name" {
  play(() => {
    ann = open_chain()
    ann.send(Server.details.remove(Seen.of(Detail { name: "Closing time", kind: :text })))
    ann.send(Server.details.add("Closing time", :text, []))
    expect ann.send(Server.stores.one(1)).value("Closing time") is none
  })
}
