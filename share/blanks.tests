import ./chain { Fact, has_bracket }

const leith = Store { number: 7, name: "Leith", facts: [Fact { detail: "Café", value: "open" }] }

expect fill(`{Store name}'s café is { café }.`, leith) == "Leith's café is open."
expect fill(`{Store  name}`, leith) == "Leith"
expect fill(`Ring {Phone}.`, leith) == `Ring {Phone}.`

expect found_in(`a {B} c {D}{}`) == [`{B}`, `{D}`, `{}`]
expect found_in(`{Store name and {B} or C}`) == [`{`, `{B}`, `}`]
expect found_in("\{Store\nname}") == [`{`, `}`]

table Scrap | text: Str {
  open      | `{`
  close     | `}`
  known     | `Café`
  unknown   | `Phone`
  line_end  | "\n"
}

test "a bracket is left exactly when a blank can't be filled" (scraps: List<Scrap>) {
  text = scraps.map(scrap => Text(scrap.text)).join("")
  expect has_bracket(fill(text, leith)) == found_in(text).any(blank => value(blank, leith) is none)
}

test "splitting a text into pieces loses nothing" (text: Text) {
  expect pieces(text)
      .map(piece => match piece {
        :words(part) | :blank(part) => copy part
      })
      .join("")
    == text
}
