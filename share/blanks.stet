// Blanks, such as {Closing time}, and filling them from a store's details.
import ./chain { Store }

// A blank is kept as it's written, with its brackets. A bracket that has no partner is probably a
// mistyped blank, so it counts as one that can't be filled.
pub type Piece = words(Text) | blank(Text)

pub fn pieces(text: Str) -> List<Piece> {
  var found = List<Piece>(), rest = text
  while rest.find_in(brackets) is some(start) {
    end = start + blank_size(rest[start..])
    if start > 0 { found.push(:words(rest[..start])) }
    found.push(:blank(rest[start..end]))
    rest = rest[end..]
  }

  if not rest.is_empty() { found.push(:words(rest)) }
  found
}

const brackets = ascii_set("\{}")
const blank_enders = ascii_set("\{}\n")

// `text` begins with a bracket.
fn blank_size(text: Str) -> Int {
  if text[0] == '{' and text[1..].find_in(blank_enders) is some(at) and text[at + 1] == '}' {
    at + 2
  } else {
    1
  }
}

// The blanks in `text`, as they're written.
pub fn found_in(text: Str) -> List<Text> {
  pieces(text).filter_map(piece => if piece is :blank(written) { some(copy written) } else { none })
}

// The name between a blank's brackets, or none for a stray bracket.
pub fn detail_name(blank: Str) -> Text? {
  chain.tidy(try (try blank.strip_prefix("\{")).strip_suffix("}"))
}

pub fn has_one_for(text: Str, detail: Str) -> Bool {
  found_in(text).any(blank => detail_name(blank) is some(name) and chain.is_same_name(name, detail))
}

pub fn for_detail(name: Str) -> Text { "\{{name}}" }

pub fn value(blank: Str, store: Store) -> Text? { store.value(try detail_name(blank)) }

// A blank that can't be filled stays as it's written.
pub fn fill(text: Str, store: Store) -> Text {
  var filled = ""
  for piece in pieces(text) {
    match piece {
      :words(words) => filled.add(words)
      :blank(blank) => filled.add(value(blank, store) else copy blank)
    }
  }

  filled
}
