// One store's version of a memo.
import json { Json }
import ./blanks
import ./chain { Store, as_read, has_bracket }
import ./memo { Memo, Passage }

// The words as a screen shows them. Spacing and the joins between passages don't show, so they
// aren't kept, and changing them asks nobody to read the memo again.
pub data Wording { title: Text, lines: List<Text> }
pub Wording is Json

// What a store has if no passage applies to it.
pub const no_wording = Wording { title: "", lines: [] }

pub fn Wording.is_empty(self) -> Bool { @lines.is_empty() }

// No detail has a curly bracket, so any that's left is an unfilled blank.
pub fn Wording.is_filled(self) -> Bool {
  not has_bracket(@title) and not @lines.any(line => has_bracket(line))
}

pub fn wording_for(memo: Memo, store: Store) -> Wording {
  // It's the lines of this store's passages, each once and in order, under the memo's own title.
  claim result.lines
    == memo.passages.filter(it => it.applies_to(store)).flat_map(it => lines_of(it, store))
  claim if result.lines.is_empty() {
    result == no_wording
  } else {
    result.title == as_read(blanks.fill(memo.title, store))
  }

  // Every line comes from a passage that's for this store, and none of those lines is left out.
  claim every line in result.lines {
    any passage in memo.passages {
      passage.applies_to(store) and lines_of(passage, store).has(line)
    }
  }

  claim every passage in memo.passages {
    if passage.applies_to(store) and lines_of(passage, store) returns own {
      every line in own { result.lines.has(line) }
    }
  }

  // A store that no passage is for learns nothing, not even the title.
  claim if every passage in memo.passages { not passage.applies_to(store) } { result == no_wording }

  // A bracket is left exactly when this store has nothing to put in one of its blanks.
  claim result.is_filled()
    == (can_fill_passages(memo.passages, store)
      and (result.is_empty() or blanks.can_fill(memo.title, store)))

  var lines = List<Text>()
  for at, passage in memo.passages {
    invariant lines.any(line => has_bracket(line)) != can_fill_passages(memo.passages[..at], store)

    if passage.applies_to(store) { lines.append(lines_of(passage, store)) }
  }

  if lines.is_empty() { return no_wording }
  Wording { title: as_read(blanks.fill(memo.title, store)), lines }
}

pub spec fn can_fill_passages(passages: [Passage], store: Store) -> Bool {
  every passage in passages {
    if passage.applies_to(store) { blanks.can_fill(passage.text, store) }
  }
}

fn lines_of(passage: Passage, store: Store) -> List<Text> {
  claim result.any(line => has_bracket(line)) != blanks.can_fill(passage.text, store)

  filled = blanks.fill(passage.text, store)
  proof chain.lines_keep_brackets(filled, '{')
  proof chain.lines_keep_brackets(filled, '}')
  prove filled.lines().any(line => has_bracket(line)) == has_bracket(filled)
  filled.lines().map(line => as_read(line)).filter(line => not line.is_empty())
}

// The blanks in this store's version that its details can't fill, as they're written.
pub fn unfilled_blanks(memo: Memo, store: Store) -> List<Text> {
  wording = wording_for(memo, store)
  blanks.found_in(wording.title) + wording.lines.flat_map(line => blanks.found_in(line))
}
