// A made-up chain and a draft memo, for trying the app. The draft has something for proofreading to
// find: Truro has no closing time, and no store in Wales has a fuel station.
import calls
import server/backend { Staff, Tx }
import ../share/chain { Detail, Fact, Name, Store, StoreNumber, Value }
import ../share/memo { Condition, Memo, Passage }
import ./access
import ./memos
import ./state { State }

// Returns the memo's id.
export mutation load(staff: Staff, edit db: State, edit tx: Tx) -> Text {
  if not access.is_unused(db, staff) {
    fail calls.invalid("The sample can only be loaded before there are any stores or memos.")
  }

  for detail in sample_details() { db.details.insert(detail.name, detail) }
  for it in sample_stores() { db.stores.insert(it.number, it) }
  memos.add_draft(edit db, edit tx, easter_memo())
}

fn sample_details() -> List<Detail> {
  [
    Detail { name: "Region", kind: :choice, choices: ["England", "Scotland", "Wales"] },
    Detail { name: "Bakery", kind: :yes_no, choices: ["Yes", "No"] },
    Detail { name: "Fuel station", kind: :yes_no, choices: ["Yes", "No"] },
    Detail { name: "Closing time", kind: :text },
  ]
}

fn sample_stores() -> List<Store> {
  [
    store(101, "Harrogate", ["England", "Yes", "No", "10pm"]),
    store(104, "York Foss Bank", ["England", "Yes", "No", "10pm"]),
    store(112, "Ludlow", ["England", "No", "No", "8pm"]),
    store(118, "Norwich Riverside", ["England", "Yes", "Yes", "10pm"]),
    store(123, "Lewes", ["England", "No", "No", "8pm"]),
    store(131, "Truro", ["England", "No", "No", ""]),
    store(202, "Leith Walk", ["Scotland", "Yes", "No", "10pm"]),
    store(207, "Perth", ["Scotland", "Yes", "No", "10pm"]),
    store(215, "Oban", ["Scotland", "No", "Yes", "8pm"]),
    store(301, "Cardiff Bay", ["Wales", "Yes", "No", "10pm"]),
    store(306, "Tenby", ["Wales", "No", "No", "8pm"]),
    store(309, "Bangor", ["Wales", "No", "No", "8pm"]),
  ]
}

fn store(number: StoreNumber, name: Name, values: [Value]) -> Store {
  details = sample_details()
  facts = List.filled_by(details.size, at => Fact { detail: details[at].name, value: values[at] })
  Store { number, name, facts }
}

fn easter_memo() -> Memo {
  Memo {
    title: "Easter weekend trading",
    passages: [
      Passage {
        id: 1,
        text: """
          Easter is our busiest weekend after Christmas. Please brief your team by Wednesday.
          # Opening hours
          On Good Friday and Saturday, open as usual and close at \{Closing time}.
          """,
      },
      Passage {
        id: 2,
        text: "You must stay closed on Easter Sunday. Put the door posters up a week ahead.",
        conditions: [Condition { detail: "Region", is_negated: true, values: ["Scotland"] }],
      },
      Passage {
        id: 3,
        text: "On Easter Sunday, open from 10am to 6pm.",
        conditions: [Condition { detail: "Region", values: ["Scotland"] }],
      },
      Passage {
        id: 4,
        text: """
          # Bakery
          - Double the first bake of hot cross buns from Thursday.
          - Check the allergen labels, since this year's recipe has sesame.
          """,
        conditions: [Condition { detail: "Bakery", values: ["Yes"] }],
      },
      Passage {
        id: 5,
        text: "Put up the Welsh and English holiday signs on the forecourt.",
        conditions: [
          Condition { detail: "Region", values: ["Wales"] },
          Condition { detail: "Fuel station", values: ["Yes"] },
        ],
      },
    ],
  }
}
