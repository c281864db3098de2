import ../../share/chain { Fact, Store }
import ../../share/memo { Memo, Passage }
import ../../share/wording { wording_for }

// What an author types at the start of a line.
table Opening   | typed: Str    | kind: LineKind {
  nothing       | ""            | :paragraph
  indent        | " \t"         | :paragraph
  dash          | "- "          | :bullet
  pasted_dash   | " -\u{a0}"    | :bullet
  hash          | "# "          | :heading
  indented_hash | "\u{200b} # " | :heading
}

table Filling | saved: Str    | as_read: Str {
  word        | "Cold"        | "Cold"
  negative    | "-18°C"       | "-18°C"
  dashed      | "- 18°C"      | "- 18°C"
  pasted      | "-\u{a0}18°C" | "- 18°C"
  hidden_dash | "\u{200b}- 5" | "- 5"
  numbered    | "# 2 freezer" | "# 2 freezer"
  only_dash   | "-"           | "-"
  only_hash   | "#"           | "#"
}

data TypedLine { opening: Opening, is_name: Bool, has_more: Bool, starts_passage: Bool }
type TypedLines = List<TypedLine> where 1 <= it.size <= 8

test "the author's marks alone give each line its kind, and a store's words are drawn whole" (
  typed: TypedLines,
  name: Filling,
  value: Filling,
) {
  var texts = List<Text>(), expected = List<(LineKind, Text)>()
  for line in typed {
    (blank, filling) = if line.is_name { (`{Store name}`, name) } else { (`{Freezer}`, value) }
    more = if line.has_more { " is it." } else { "" }
    if line.starts_passage or texts.is_empty() { texts.push("") }
    texts[texts.size - 1].add("{line.opening.typed}{blank}{more}\n")
    expected.push((line.opening.kind, "{filling.as_read}{more}"))
  }

  passages = List.filled_by(texts.size, id => Passage { id, text: texts[id] })
  facts: List<Fact> = [Fact { detail: "Freezer", value: value.saved }]
  wording =
    wording_for(Memo { title: "News", passages }, Store { number: 1, name: name.saved, facts })

  expect blocks(wording.lines).flat_map(((kind, words)) => words.map(text => (kind, copy text)))
    == expected
  expect paragraphs(wording)[1..].map(it => (it.kind is :paragraph, copy it.spans[0].text))
    == expected.map(((kind, text)) => (kind is :paragraph, copy text))
}
