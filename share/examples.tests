// Stores and memos for the tests of the rules. A generated chain draws on so few values that its
// stores often share a version.
import ./chain { Fact, Store }
import ./memo { Condition, Memo, Passage }
import ./wording { Line, Wording }

pub fn store(number: Int, region: Str, bakery: Str = "", closing_time: Str = "") -> Store {
  named_store(number, "Store {number}", region, bakery, closing_time)
}

pub fn named_store(
  number: Int,
  name: Str,
  region: Str,
  bakery: Str = "",
  closing_time: Str = "",
) -> Store {
  facts: List<Fact> = [
    Fact { detail: "Region", value: region },
    Fact { detail: "Bakery", value: bakery },
    Fact { detail: "Closing time", value: closing_time },
  ]

  Store { number, name, facts }
}

pub fn only(detail: Str, values: List<Text>) -> Condition { Condition { detail, values } }

pub fn except(detail: Str, values: List<Text>) -> Condition {
  Condition { detail, values, is_negated: true }
}

pub fn memo_of(title: Str, parts: [(Text, List<Condition>)]) -> Memo {
  var passages = List<Passage>()
  for id, (text, conditions) in parts { passages.push(Passage { id, text, conditions }) }
  Memo { title, passages }
}

// A wording with no bullets or headings.
pub fn plain_wording(title: Str, lines: [Text]) -> Wording {
  Wording { title, lines: lines.map(text => Line { kind: :paragraph, text }) }
}

// The lines of a wording that has to have no bullets or headings.
pub fn plain_lines(wording: Wording) -> List<Text> {
  expect wording.lines.all(line => line.kind is :paragraph)
  wording.lines.map(line => copy line.text)
}

pub data DrawnStore { is_scottish: Bool, has_bakery: Bool?, has_closing_time: Bool }
pub type DrawnAudience = everyone | scotland | no_bakery | scottish_bakeries | wales
pub type DrawnText = greeting | closing_time | mistyped | spaces
pub data DrawnPassage { audience: DrawnAudience, text: DrawnText }
pub type DrawnPassages = List<DrawnPassage> where it.size <= 6
pub type DrawnStores = List<DrawnStore> where it.size <= 8

pub fn stores_from(drawn: [DrawnStore]) -> List<Store> {
  List.filled_by(drawn.size, at => {
    region = if drawn[at].is_scottish { "Scotland" } else { "England" }
    bakery = match drawn[at].has_bakery {
      some(true) => "Yes"
      some(false) => "No"
      none => ""
    }

    store(at + 1, region, bakery, if drawn[at].has_closing_time { "9pm" } else { "" })
  })
}

pub fn memo_from(drawn: [DrawnPassage]) -> Memo {
  memo_of("News", drawn.map(it => (Text(written(it.text)), conditions_for(it.audience))))
}

table written(text: DrawnText) -> Str {
  :greeting     => "Hello  all"
  :closing_time => `Close at {closing time}`
  :mistyped     => `Close at {Closing tim}`
  :spaces       => " \n "
}

fn conditions_for(audience: DrawnAudience) -> List<Condition> {
  match audience {
    :everyone => []
    :scotland => [only("Region", ["Scotland"])]
    :no_bakery => [except("Bakery", ["Yes"])]
    :scottish_bakeries => [only("Region", ["Wales", "Scotland"]), only("Bakery", ["Yes"])]
    :wales => [only("Region", ["Wales"])]
  }
}

// The lines that a store should get, worked out with none of the app's code.
pub fn expected_lines(drawn: [DrawnPassage], it: DrawnStore) -> List<Text> {
  var lines = List<Text>()
  for passage in drawn {
    applies = match passage.audience {
      :everyone => true
      :scotland => it.is_scottish
      :no_bakery => it.has_bakery != true
      :scottish_bakeries => it.is_scottish and it.has_bakery == true
      :wales => false
    }

    match passage.text {
      :greeting if applies => lines.push("Hello all")
      :closing_time if applies and it.has_closing_time => lines.push("Close at 9pm")
      :closing_time | :mistyped if applies => lines.push(written(passage.text))
      else => {}
    }
  }

  lines
}
