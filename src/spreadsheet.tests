import ../share/chain { DetailKind }
import ../share/examples { named_store, store }

const details = [
  Detail { name: "Region", kind: :choice, choices: ["Scotland", "England"] },
  Detail { name: "Bakery", kind: :yes_no, choices: ["Yes", "No"] },
  Detail { name: "Closing time", kind: :text },
]

const saved = [store(1, "Scotland", "Yes", "9pm"), store(2, "England", "No", "8pm")]

test "a missing column keeps its values, and an empty cell clears one" {
  text = "store number\tBakery\tClosing time\r\n1\tno\t\r\n2\tNo\t8pm\r\n\t\t\r\n"
  expect read(text, saved, details)
    == [StoreChange { before: saved[0], after: store(1, "Scotland", "No", "") }]
}

test "a new number adds a store" {
  expect read("Store name,Store number,Region\nStore 3,3,England", saved, details)
    == [StoreChange { before: none, after: store(3, "England") }]
}

test "no kind of space gets in the way of a heading, a number or a choice" {
  gap = each("  ", "\u{a0}", "\u{200b} ")
  text = "Store{gap}number,Region{gap},Closing{gap}time\n1{gap},{gap}England,9pm"
  expect read(text, saved, details)
    == [StoreChange { before: saved[0], after: store(1, "England", "Yes", "9pm") }]
}

test "a quotation mark in a pasted cell is just part of it" {
  value = each(`9pm "sharp"`, `"Late" opening`, `12" sign says 9pm`)
  expect read("Store number\tClosing time\n1\t{value}\n2\t8pm", saved, details)
    == [StoreChange { before: saved[0], after: store(1, "Scotland", "Yes", value) }]
}

test "commas in a heading and its cells aren't taken for the separator" {
  hours = [Detail { name: "Hours (Mon, Tue, Wed)", kind: :text }]
  changes = read("Store number\tHours (Mon, Tue, Wed)\n1\t9pm, 9pm, 8pm", saved, hours)
  expect changes.map(it => it.after.value(hours[0].name)) == [some("9pm, 9pm, 8pm")]
}

test "a mistake is explained" {
  (text, explanation) = each(
    ("", "Paste a row of headings"),
    ("Store number,Colour\n1,red", "“Colour” isn't a detail"),
    ("Region\nEngland", "Add a column for Store number."),
    ("Store number,Region,region\n1,a,b", "There are two columns for Region."),
    ("Store number,Region\n1,Mars", "Row 2: “Mars” isn't one of the choices for Region."),
    ("Store number,Region\n1,England\n1,Scotland", "Row 3: Store 1 is there twice."),
    ("Store number,Region\n3,England", "Row 2: A store needs a name"),
    ("Store number,Region\nx,England", "Row 2: A store's number"),
    ("Store number,Region\n1", "Row 2: It needs a cell under each"),
    ("Store number,Closing time\n1,\{late}", "Row 2: Keep Closing time to"),
    ("Store number,Region\n1,\"England", "Line 2 can't be read"),
  )

  expect read(text, saved, details) fails e and e.message.starts_with(explanation)
}

// ## Quotation marks that run over a line's end

const at_eight = [
  named_store(1, "Leith", "", closing_time: "8pm"),
  named_store(2, "York", "", closing_time: "8pm"),
  named_store(3, "Perth", "", closing_time: "8pm"),
]

fn is_refused_at(text: Str, line: Int) -> Bool {
  read(text, at_eight, details) fails e and e.message.starts_with("Line {line} ")
}

test "marks that would swallow a row are refused, at the line where the cell begins" {
  (leith, york, perth, line) = each(
    ("9pm", `"`, `"`, 3),
    (`"Fresh`, "9pm", `Pizza 12"`, 2),
    (`"`, `"`, `"`, 2),
    ("9pm", `"`, `"Late" opening`, 3),
  )

  text = "Store number→Store name→Closing time\n1→Leith→{leith}\n2→York→{york}\n3→Perth→{perth}"
  expect is_refused_at(
    text.replace("→", each("\t", ",")).replace("\n", each("\n", "\r\n", "\r")),
    line,
  )
}

test "the line is named even if the swallowed rows look as if they had another separator" {
  text = "Store number\tClosing time\n1\t\"\n2\t9pm, or 8pm\n3\t9pm, or 7pm\n4\t6pm, or 5pm\n5\t\""
  expect is_refused_at(text, 2)
}

test "a quoted cell may have a line break or the separator" {
  text = "Store number\tClosing time\n1\t\"9pm\n(8pm on Sundays)\"\n2\tPizza 12\"\n3\tPizza 14\""
  expect read(text, at_eight, details).map(it => it.after.value("Closing time") else "")
    == ["9pm (8pm on Sundays)", `Pizza 12"`, `Pizza 14"`]
  expect read("Store number,Store name\n1,\"Leith, Shore\"", at_eight, details)
      .map(it => it.after.label())
    == ["1 Leith, Shore"]
}

table Dialect | separator: Str {
  tabs        | "\t"
  commas      | ","
  semicolons  | ";"
}

// Cells as someone types them into a spreadsheet, which copies them without adding quotes.
table TypedCell | text: Str {
  plain         | "9pm"
  ditto         | `"`
  two_marks     | `""`
  opened        | `"Fresh`
  inches        | `Pizza 12"`
  phrase        | `"Late" opening`
  quoted        | `"9pm"`
}

type TypedRows = List<(TypedCell, TypedCell)> where 1 <= it.size <= 5
type Column = Int where 0 <= it <= 2

test "whatever marks its cells have, an import reads every store's row or is refused" (
  rows: TypedRows,
  dialect: Dialect,
  number_column: Column,
) {
  var lines: List<List<Text>> = [["Store name", "Closing time"]]
  for (name, time) in rows { lines.push([name.text, time.text]) }
  for at in 0..lines.size {
    lines[at].insert(number_column, if at == 0 { "Store number" } else { "{at}" })
  }

  changes = read(lines.map(it => it.join(dialect.separator)).join("\n"), [], details) catch _ {
    return
  }

  expect changes.map(it => Int(it.after.number)) == List.filled_by(rows.size, at => at + 1)
}

// A cell that's quoted properly, and what it has between its words.
data QuotedCell { has_break: Bool, has_separator: Bool, has_mark: Bool }
data QuotedRow { follows_empty_line: Bool, name: QuotedCell, time: QuotedCell }
type QuotedRows = List<QuotedRow> where 1 <= it.size <= 4

fn QuotedCell.text(self, separator: Str) -> Text {
  var text = "a"
  if @has_break { text += "\nb" }
  if @has_mark { text += `"c` }
  if @has_separator { text += "{separator}d" }
  text
}

test "just a cell with both a line break and the separator is refused, by the first one's line" (
  rows: QuotedRows,
  dialect: Dialect,
) {
  separator = dialect.separator
  var text = "Store number{separator}Store name{separator}Closing time", refused_at: Int? = none
  for at, row in rows {
    text += "{if row.follows_empty_line { "\n\n" } else { "\n" }}{at + 1}"
    for cell in [row.name, row.time] {
      if cell.has_break and cell.has_separator and refused_at is none {
        refused_at = text.lines().size
      }

      text += "{separator}\"{cell.text(separator).replace(`"`, `""`)}\""
    }
  }

  if refused_at is some(line) {
    expect is_refused_at(text, line)
  } else {
    expect read(text, [], details)
        .map(it => (it.after.value("Store name"), it.after.value("Closing time")))
      == rows.map(
        it => (some(chain.tidy(it.name.text(separator))), some(chain.tidy(it.time.text(separator))))
      )
  }
}
