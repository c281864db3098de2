// Blanks, such as {Closing time}, and filling them from a store's details.
import ./chain { Store, has_bracket }

// A blank is kept as it's written, with its brackets. A bracket that has no partner is probably a
// mistyped blank, so it counts as one that can't be filled.
pub type Piece = words(Text) | blank(Text)

spec fn Piece.written(self) -> [u8] {
  match self {
    :words(part) | :blank(part) => part.bytes
  }
}

// A name in curly brackets, on one line.
pub spec fn is_whole_blank(part: [u8]) -> Bool {
  part.size >= 2
    and part[0] == '{'
    and part[part.size - 1] == '}'
    and every at in 1..part.size - 1 { part[at] is not '{' | '}' | '\n' }
}

spec fn Piece.is_well_formed(self) -> Bool {
  match self {
    :words(words) => not has_bracket(words)
    :blank(blank) => has_bracket(blank) and (blank.size == 1 or is_whole_blank(blank))
  }
}

spec fn is_found_at(text: [u8], from: Int, found: [Piece]) -> Bool {
  require 0 <= from

  every to in from..=text.size {
    if is_whole_blank(text[from..to]) {
      any piece in found { piece is :blank(blank) and blank == text[from..to] }
    }
  }
}

pub fn pieces(text: Str) -> List<Piece> {
  claim result.flat_map(piece => piece.written()) == text
  claim every piece in result { piece.is_well_formed() }

  // No blank is overlooked, or taken for two stray brackets.
  claim every from in 0..text.size { is_found_at(text, from, result) }

  var found = List<Piece>(), rest = text
  while rest.find_in(brackets) is some(start) {
    invariant found.flat_map(piece => piece.written()) + rest == text
    invariant every piece in found { piece.is_well_formed() }
    invariant every from in 0..text.size - rest.size { is_found_at(text, from, found) }

    end = start + blank_size(rest[start..])
    if start > 0 { found.push(:words(rest[..start])) }
    found.push(:blank(rest[start..end]))
    rest = rest[end..]
  }

  if not rest.is_empty() { found.push(:words(rest)) }
  found
}

const brackets = ascii_set("\{}")
const blank_enders = ascii_set("\{}\n")

// `text` begins with a bracket.
fn blank_size(text: Str) -> Int {
  claim result == 1 or (2 <= result <= text.size and is_whole_blank(text.bytes[..result]))
  claim every size in 2..=text.size {
    if is_whole_blank(text.bytes[..size]) { result == size }
  }

  if text[0] == '{' and text[1..].find_in(blank_enders) is some(at) and text[at + 1] == '}' {
    at + 2
  } else {
    1
  }
}

// The blanks in `text`, as they're written.
pub fn found_in(text: Str) -> List<Text> {
  pieces(text).filter_map(piece => if piece is :blank(written) { some(copy written) } else { none })
}

// The name between a blank's brackets, or none for a stray bracket.
pub fn detail_name(blank: Str) -> Text? {
  chain.as_read(try (try blank.strip_prefix("\{")).strip_suffix("}"))
}

pub fn has_one_for(text: Str, detail: Str) -> Bool {
  found_in(text).any(blank => detail_name(blank) is some(name) and chain.is_same_name(name, detail))
}

pub fn for_detail(name: Str) -> Text { "\{{name}}" }

pub fn value(blank: Str, store: Store) -> Text? {
  claim if is_whole_blank(blank) {
    result == store.value(chain.as_read(blank[1..blank.size - 1]))
  }

  claim if blank.size == 1 { result is none }
  claim if result is some(found) { not has_bracket(found) }

  store.value(try detail_name(blank))
}

// Whether the store has a value for every blank in the text.
pub spec fn can_fill(text: Str, store: Store) -> Bool {
  opaque
  every piece in pieces(text) {
    if piece is :blank(blank) { value(blank, store) is not none }
  }
}

spec fn Piece.filled(self, store: Store) -> [u8] {
  if self is :blank(blank) and value(blank, store) is some(own) { own.bytes } else { @written() }
}

// A blank that can't be filled stays as it's written.
pub fn fill(text: Str, store: Store) -> Text {
  claim result == pieces(text).flat_map(piece => piece.filled(store))
  claim has_bracket(result) != can_fill(text, store)

  var filled = ""
  for piece in pieces(text) {
    match piece {
      :words(words) => filled.add(words)
      :blank(blank) => filled.add(value(blank, store) else copy blank)
    }
  }

  filled
}
