// What an author needs to know about a memo before it goes out.
import ./blanks
import ./chain { Detail, Store, as_read }
import ./memo { Condition, Memo, Passage }
import ./wording { Wording, can_fill_passages, unfilled_blanks, wording_for }

// ## Versions

pub data Version { wording: Wording, stores: List<Store> }

// The most widely read comes first. Stores that get nothing aren't in any.
pub fn versions(memo: Memo, stores: [Store]) -> List<Version> {
  // Reading each version once covers every store's words.
  claim every store in stores {
    wording_for(memo, store).is_empty() or any version in result { version.stores.has(store) }
  }

  claim every version in result {
    every store in version.stores { wording_for(memo, store) == version.wording }
  }

  claim every later in 0..result.size {
    every earlier in 0..later { result[earlier].wording != result[later].wording }
  }

  stores_by_wording(memo, stores)
    .map((wording, group) => Version { wording, stores: group })
    .filter(version => not version.wording.is_empty())
    .sorted_by(version => -version.stores.size)
}

fn stores_by_wording(memo: Memo, stores: [Store]) -> Map<Wording, List<Store>> {
  claim every store in stores {
    result.get(wording_for(memo, store)) is some(group) and group.has(store)
  }

  claim every wording, group in result {
    every store in group { wording_for(memo, store) == wording }
  }

  var groups = Map<Wording, List<Store>>()
  for store in stores {
    groups.get_or_insert(wording_for(memo, store), []).push(store)
  }

  groups
}

pub fn left_out(memo: Memo, stores: [Store]) -> List<Store> {
  stores.filter(store => wording_for(memo, store).is_empty())
}

// ## What's worth a second look

// The positions of the passages that nobody would receive.
pub fn unreached(memo: Memo, stores: [Store]) -> List<Int> {
  claim every at in 0..memo.passages.size {
    result.has(at) == every store in stores { not memo.passages[at].applies_to(store) }
  }

  var found = List<Int>()
  for at, passage in memo.passages {
    if not stores.any(store => passage.applies_to(store)) { found.push(at) }
  }

  found
}

// The stores that have no value for a detail that a condition asks about, by that detail. They may
// be getting the wrong passages.
pub fn undecided(memo: Memo, stores: [Store], details: [Detail]) -> Map<Text, List<Store>> {
  var found = Map<Text, List<Store>>()
  for detail in details {
    if not memo.passages.any(passage => passage.asks_about(detail.name)) { continue }
    unknown = stores.filter(store => store.value(detail.name) is none)
    if not unknown.is_empty() { found[detail.name] = unknown }
  }

  found
}

// The values that a condition names, and that its detail no longer has as choices. No store can
// have one, so "is not" may now let in the stores that it was meant to keep out.
pub fn lost_choices(condition: Condition, details: [Detail]) -> List<Text> {
  claim every value in result { condition.values.has(value) }
  claim every value in condition.values {
    result.has(value) == any detail in details {
      detail.name == condition.detail
        and detail.kind is :choice | :yes_no
        and every choice in detail.choices { choice != value }
    }
  }

  asked = details.filter(detail => detail.name == condition.detail and detail.kind is not :text)
  condition.values.filter(value => asked.any(detail => not detail.choices.any(it => it == value)))
}

// ## What stops a memo from going out

pub type Obstacle =
  | unfilled(List<Store>)
  | unfinished_condition(position: Int)
  | no_title
  | no_readers

pub fn obstacle(memo: Memo, stores: [Store], details: [Detail]) -> Obstacle? {
  // A memo may go out just when no store has an unfilled blank, and nothing else is missing.
  claim (result is none)
    == (stores.all(store => wording_for(memo, store).is_filled())
      and memo.passages.all(passage => is_finished(passage, details))
      and not as_read(memo.title).is_empty()
      and stores.any(store => not wording_for(memo, store).is_empty()))

  // No store is sent a passage that asks for a detail that it doesn't have.
  claim if result is none {
    every store in stores { can_fill_passages(memo.passages, store) }
  }

  unfilled = stores.filter(store => not wording_for(memo, store).is_filled())
  if not unfilled.is_empty() { return :unfilled(unfilled) }

  if memo.passages.find_where(passage => not is_finished(passage, details)) is some(position) {
    return :unfinished_condition(position)
  }

  if as_read(memo.title).is_empty() { return :no_title }
  if stores.all(store => wording_for(memo, store).is_empty()) { return :no_readers }
  none
}

fn is_finished(passage: Passage, details: [Detail]) -> Bool {
  passage.conditions.all(condition => is_usable(condition, details))
}

fn is_usable(condition: Condition, details: [Detail]) -> Bool {
  not condition.values.is_empty()
    and (condition.detail == chain.store_number
      or details.any(detail => detail.name == condition.detail))
}

pub fn Obstacle.explanation(self) -> Text {
  match self {
    :unfilled(stores) => "There's an unfilled blank for {name_some(stores)}."
    :unfinished_condition(position) => "Passage {position + 1} has an unfinished condition."
    :no_title => "It has no title."
    :no_readers => "No store would receive any of it."
  }
}

// The stores that can't fill each blank, by the blank as it's written.
pub fn gaps(memo: Memo, stores: [Store]) -> Map<Text, List<Store>> {
  var found = Map<Text, List<Store>>()
  for store in stores {
    for blank in Set.of(unfilled_blanks(memo, store)) { found.get_or_insert(blank, []).push(store) }
  }

  found
}

// Whether a blank names a detail. If it doesn't, the memo needs mending, and not the stores.
pub fn is_known(blank: Str, details: [Detail]) -> Bool {
  name = blanks.detail_name(blank) else return false
  chain.detail_names(details).any(known => chain.is_same_name(known, name))
}

// Such as "Leith, Perth, York and 4 more".
pub fn name_some(stores: [Store]) -> Text {
  names = stores.map(store => Text(store.name))
  match names.size {
    0 | 1 => names.join("")
    2..=4 => "{names[..names.size - 1].join(", ")} and {names[names.size - 1]}"
    else => "{names[..3].join(", ")} and {names.size - 3} more"
  }
}
