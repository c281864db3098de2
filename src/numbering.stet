// Letters and acknowledgments are saved under a memo's id, whose they are, and a number from 1.
// The latest is found by counting them, which is only right while no number is missing.
import server/store { Row, SavedKey, Table }

// If no row's number is over the count, then every number up to that is used.
pub spec fn has_no_gaps<K: SavedKey, V: Row + Copy + Owned>(
  rows: Table<(Text, K, Int), V>,
) -> Bool {
  opaque
  every memo_id: Text, whose: K, number: Int {
    count = rows.count_in(:under((memo_id, whose)))
    if rows.row((memo_id, whose, number)) is not none {
      1 <= number <= count <= Int.max_value() and rows.row((memo_id, whose, count)) is not none
    }
  }
}

pub fn add<K: SavedKey, V: Row + Copy + Owned>(
  edit rows: Table<(Text, K, Int), V>,
  memo_id: Str,
  whose: K,
  take row: V,
) {
  claim if has_no_gaps(old rows) { has_no_gaps(rows) }

  rows.insert((memo_id, whose, rows.count_under((memo_id, whose)) + 1), row)
  prove every id: Text, other: K {
    rows.count_in(:under((id, other)))
      == (old rows).count_in(:under((id, other))) + Int(id == memo_id and other == whose)
  }
}

// Tests the rows that have changed since `before`. At a start that's empty, and they all have.
pub fn counts_up<K: SavedKey, V: Row + Copy + Owned + Equal>(
  before: Table<(Text, K, Int), V>,
  rows: Table<(Text, K, Int), V>,
) -> Bool {
  claim if result and before.size() == 0 { has_no_gaps(rows) }

  if before.size() == 0 { return rows.all().keys().all(key => is_counted(rows, key)) }
  rows.all_changes(before, (key, _, row) => row is not none and is_counted(rows, key))
}

fn is_counted<K: SavedKey, V: Row + Copy + Owned>(
  rows: Table<(Text, K, Int), V>,
  key: (Text, K, Int),
) -> Bool {
  (memo_id, whose, number) = key
  count = rows.count_under((memo_id, whose))
  1 <= number <= count and rows.has((memo_id, whose, count))
}

pub proof fn same_rows_same_count<K: SavedKey, V: Row + Copy + Owned + Equal>(
  a: Table<(Text, K, Int), V>,
  b: Table<(Text, K, Int), V>,
  memo_id: Text,
  whose: K,
) {
  claim if has_no_gaps(a) and has_no_gaps(b) and every number: Int {
    a.row((memo_id, whose, number)) == b.row((memo_id, whose, number))
  } {
    a.count_in(:under((memo_id, whose))) == b.count_in(:under((memo_id, whose)))
  }
}
