// One store's version of a memo.
import json { Json }
import ./blanks
import ./chain { Store, has_bracket, tidy }
import ./memo { Memo }

// The words as a screen shows them. Spacing and the joins between passages don't show, so they
// aren't kept, and changing them asks nobody to read the memo again.
pub data Wording { title: Text, lines: List<Text> }
pub Wording is Json

// What a store has if no passage applies to it.
pub const no_wording = Wording { title: "", lines: [] }

pub fn Wording.is_empty(self) -> Bool { @lines.is_empty() }

// No detail has a curly bracket, so any that's left is an unfilled blank.
pub fn Wording.is_filled(self) -> Bool {
  not has_bracket(@title) and not @lines.any(line => has_bracket(line))
}

pub fn wording_for(memo: Memo, store: Store) -> Wording {
  var lines = List<Text>()
  for passage in memo.passages {
    if passage.applies_to(store) { lines.append(shown_lines(blanks.fill(passage.text, store))) }
  }

  if lines.is_empty() { return no_wording }
  Wording { title: tidy(blanks.fill(memo.title, store)), lines }
}

fn shown_lines(text: Str) -> List<Text> {
  text.lines().map(line => tidy(line)).filter(line => not line.is_empty())
}

// The blanks in this store's version that its details can't fill, as they're written.
pub fn unfilled_blanks(memo: Memo, store: Store) -> List<Text> {
  wording = wording_for(memo, store)
  blanks.found_in(wording.title) + wording.lines.flat_map(line => blanks.found_in(line))
}
