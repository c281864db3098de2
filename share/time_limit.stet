// How long a memo gives its managers to acknowledge it.
import json { Json }

pub table Unit | one: Str | length: Duration {
  hours        | "hour"   | 1h
  days         | "day"    | 24h
}

// This is kept as the author typed it, so compare two by their lengths.
pub data TimeLimit { count: Int, unit: Unit = :hours }
  where 1h <= unit.length * count <= 90 * 24h, "Enter a time limit from 1 hour to 90 days."

// For the editor, which places that message itself. A `where` can't name a constant, so a test
// keeps the two the same.
pub const out_of_range = "Enter a time limit from 1 hour to 90 days."

pub TimeLimit is Json

pub fn TimeLimit.length(self) -> Duration {
  claim 1h <= result <= 2_160h

  @unit.length * @count
}

pub fn TimeLimit.label(self) -> Text { @count.with_noun(@unit.one, @unit.name) }

// What an author is told before they publish a different limit.
pub fn TimeLimit.restart_warning(self) -> Text {
  "The time limit becomes {@label()}. That restarts the clock of everyone who's waiting, and each "
    + "of them is emailed."
}
