// A memo as its authors write it, and which of its passages apply to which stores.
import json { Json }
import ./blanks
import ./chain { Store }
import ./time_limit { TimeLimit }

pub const max_passages = 50
pub const max_conditions = 8

pub type Title = Text where it.char_count() <= 120, "Keep the title to 120 characters."

pub type PassageText = Text
  where it.char_count() <= 2_000, "A passage can have 2,000 characters. Split this one in two."

// Says that a store's value for `detail` is one of `values`, or else that it isn't.
pub data Condition { detail: Text, is_negated: Bool = false, values: List<Text> = [] }

// A passage goes to the stores that meet all of its conditions.
pub data Passage { key id: Int, text: PassageText = "", conditions: List<Condition> = [] }
  where conditions.size <= max_conditions, "A passage can have up to 8 conditions."

// The title and the passages may both have blanks. The limit is no part of any wording.
pub data Memo { title: Title = "", passages: List<Passage> = [], limit: TimeLimit? = none }
  where passages.size <= max_passages and have_own_ids(passages),
    "A memo can have up to 50 passages."

pub Condition is Json
pub Passage is Json
pub Memo is Json

fn have_own_ids(passages: [Passage]) -> Bool {
  Set.of(passages.map(passage => passage.id)).size == passages.size
}

// A store that has no value for the detail is in none of the listed groups.
pub fn Condition.is_met_by(self, store: Store) -> Bool {
  is_listed = store.value(@detail) is some(value) and @values.has(value)
  is_listed != @is_negated
}

pub fn Passage.applies_to(self, store: Store) -> Bool {
  claim result == every condition in @conditions {
    if store.value(condition.detail) is some(value) and condition.values.has(value) {
      not condition.is_negated
    } else {
      condition.is_negated
    }
  }

  @conditions.all(condition => condition.is_met_by(store))
}

pub fn Passage.asks_about(self, detail: Str) -> Bool {
  @conditions.any(condition => condition.detail == detail)
}

pub fn Memo.length_of_limit(self) -> Duration? { @limit.map(it => it.length()) }

// Whether publishing this, in place of a memo that's in force, sets or changes the limit.
pub fn Memo.restarts_clocks(self, in_force: Memo) -> Bool {
  @limit is not none and @length_of_limit() != in_force.length_of_limit()
}

pub fn Memo.uses_detail(self, detail: Str) -> Bool {
  blanks.has_one_for(@title, detail)
    or @passages.any(
      passage => passage.asks_about(detail) or blanks.has_one_for(passage.text, detail)
    )
}
