// Reading stores from rows that were pasted from a spreadsheet.
import calls
import csv
import ../share/chain { Detail, Name, Store, StoreNumber, Value, as_read, is_same_name }
import ./stores

// `before` is none for a new store.
pub data StoreChange { before: Store?, after: Store }

const max_rows = 2_000

// The first row names the columns. A detail that has no column keeps its value, and an empty cell
// clears it. Stores that would stay as they are aren't returned.
pub fn read(text: Str, saved: [Store], details: [Detail]) -> List<StoreChange> {
  rows = split_into_cells(text)
  if not (2 <= rows.size <= max_rows + 1) {
    fail calls.invalid("Paste a row of headings, and then up to 2,000 stores.")
  }

  read_stores(rows, read_headings(rows[0], details), saved, details)
}

// ## From text to cells

fn split_into_cells(text: Str) -> List<List<Text>> {
  separator = separator_of(text)

  // A spreadsheet doesn't quote a copied cell just because it has a quotation mark.
  repaired = csv.repair(text, separator, csv.Leniency { quotes: :allow_stray })
  if line_of_runaway_cell(repaired, separator) is some(line) {
    fail calls.invalid(
      "Line {line} begins a quoted cell that may have swallowed a row. Check its quotation marks, "
        + "or put the cell on one line."
    )
  }

  csv.rows(repaired, separator) catch e {
    fail calls.invalid("Line {e.line} can't be read. Check its quotation marks.")
  }
}

const separators: List<csv.Separator> = ['\t', ',', ';', '|']

// Stray quotation marks can hide rows from the guess, so it's checked against the headings.
fn separator_of(text: Str) -> csv.Separator {
  guess = csv.guess_separator(text)
  headings = text.trim().cut('\n').0.replace(`"`, "")
  for separator in [guess] + separators {
    if headings.split(separator).any(it => is_same_name(it, chain.store_number)) {
      return separator
    }
  }

  guess
}

// The line on which the first quoted cell begins that has both a line break and the separator. Two
// stray marks in different rows make such a cell, and nothing tells it from one that was meant.
fn line_of_runaway_cell(repaired: Str, separator: csv.Separator) -> Int? {
  // Once its doubled marks are gone, every other piece is a quoted cell. The last is never closed.
  undoubled = repaired.replace(`""`, "")
  pieces = undoubled.split('"').list()
  var line = 1
  for at, piece in pieces {
    is_quoted = at % 2 == 1 and at < pieces.size - 1
    if is_quoted and piece.has(separator) and (piece.has('\n') or piece.has('\r')) { return line }
    line += piece.bytes.count(c => c == '\n')
  }

  none
}

// ## From cells to stores

// Returns the name of each column's detail.
fn read_headings(headings: [Text], details: [Detail]) -> List<Text> {
  known = chain.detail_names(details)
  var columns = List<Text>()
  for heading in headings {
    name = known.first_where(it => is_same_name(it, as_read(heading)))
      else fail calls.invalid("“{heading}” isn't a detail. The headings can be {known.join(", ")}.")
    if columns.has(name) { fail calls.invalid("There are two columns for {name}.") }
    columns.push(name)
  }

  if not columns.has(chain.store_number) { fail calls.invalid("Add a column for Store number.") }
  columns
}

// `rows` still begins with the headings.
fn read_stores(
  rows: [List<Text>],
  columns: [Text],
  saved: [Store],
  details: [Detail],
) -> List<StoreChange> {
  var changes = List<StoreChange>(), numbers = Set<Int>()
  for at, cells in rows {
    if at == 0 or cells.all(cell => cell.is_blank()) { continue }
    change = read_row(columns, cells, saved, details) catch e {
      fail calls.invalid("Row {at + 1}: {e.message}")
    }

    number = change.after.number
    if not numbers.add(number) {
      fail calls.invalid("Row {at + 1}: Store {number} is there twice.")
    }

    if change.before != change.after { changes.push(change) }
  }

  changes
}

fn read_row(columns: [Text], cells: [Text], saved: [Store], details: [Detail]) -> StoreChange {
  if cells.size != columns.size {
    fail calls.invalid("It needs a cell under each of the {columns.size} headings, and no more.")
  }

  row = Map.of(List.filled_by(cells.size, at => at), at => (copy columns[at], copy cells[at]))
  number = StoreNumber.of(as_read(row[chain.store_number]).to_int() else 0)
    else fail calls.invalid("A store's number has to be from 1 to 99,999.")
  before = copy saved.first_where(store => store.number == number)
  name = Name.of(row.get(chain.store_name) else before?.name else "")
    else fail calls.invalid("A store needs a name of up to 60 characters, with no curly brackets.")

  var after = Store { number, name, facts: before?.facts else [] }.with_details(details)
  for edit fact in after.facts {
    cell = row.get(fact.detail) else continue
    fact.value = Value.of(cell)
      else fail calls.invalid("Keep {fact.detail} to 200 characters, with no curly brackets.")
  }

  StoreChange { before, after: stores.checked(after, details) }
}
