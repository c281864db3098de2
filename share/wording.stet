// One store's version of a memo.
import json { Json }
import ./blanks
import ./chain { Store, as_read, has_bracket }
import ./memo { Memo, Passage }

// An author begins a line with `mark` to give it that kind.
pub table LineKind | mark: Str {
  paragraph        | ""
  heading          | "# "
  bullet           | "- "
}

// `text` is drawn just as it is. If it begins with a mark, that's one of its words.
pub data Line { kind: LineKind, text: Text }
pub Line is Json

// The words as a screen shows them. Spacing and the joins between passages don't show, so they
// aren't kept, and changing them asks nobody to read the memo again.
pub data Wording { title: Text, lines: List<Line> }
pub Wording is Json

// What a store has if no passage applies to it.
pub const no_wording = Wording { title: "", lines: [] }

pub fn Wording.is_empty(self) -> Bool { @lines.is_empty() }

// No detail has a curly bracket, so any that's left is an unfilled blank.
pub fn Wording.is_filled(self) -> Bool {
  not has_bracket(@title) and not @lines.any(line => has_bracket(line.text))
}

pub fn wording_for(memo: Memo, store: Store) -> Wording {
  // It's the lines of this store's passages, each once and in order, under the memo's own title. So
  // a store that no passage is for learns nothing, not even the title.
  claim result.lines
    == memo.passages.filter(it => it.applies_to(store)).flat_map(it => lines_of(it, store))
  claim if result.lines.is_empty() {
    result == no_wording
  } else {
    result.title == as_read(blanks.fill(memo.title, store))
  }

  // A bracket is left exactly when this store has nothing to put in one of its blanks.
  claim result.is_filled()
    == (can_fill_passages(memo.passages, store)
      and (result.is_empty() or blanks.can_fill(memo.title, store)))

  var lines = List<Line>()
  for at, passage in memo.passages {
    invariant lines.any(line => has_bracket(line.text))
      != can_fill_passages(memo.passages[..at], store)

    if passage.applies_to(store) { lines.append(lines_of(passage, store)) }
  }

  if lines.is_empty() { return no_wording }
  Wording { title: as_read(blanks.fill(memo.title, store)), lines }
}

pub spec fn can_fill_passages(passages: [Passage], store: Store) -> Bool {
  every passage in passages {
    if passage.applies_to(store) { can_fill_lines(passage, store) }
  }
}

spec fn can_fill_lines(passage: Passage, store: Store) -> Bool {
  opaque
  every typed in passage.text.lines() { blanks.can_fill(typed, store) }
}

fn lines_of(passage: Passage, store: Store) -> List<Line> {
  claim result.any(line => has_bracket(line.text)) != can_fill_lines(passage, store)

  // Each comes from a line as the author typed it, before any store's value was put in.
  claim every line in result {
    any typed in passage.text.lines() { line == line_for(typed, store) }
  }

  passage.text.lines().map(typed => line_for(typed, store)).filter(line => not line.text.is_empty())
}

fn line_for(typed: Str, store: Store) -> Line {
  // Only a mark that the author typed gives a line its kind, and nothing else is taken off it.
  claim typed.starts_with(result.kind.mark) or as_read(typed).starts_with(result.kind.mark)
  claim concat([result.kind.mark, result.text]) == as_read(blanks.fill(typed, store))

  claim has_bracket(result.text) != blanks.can_fill(typed, store)

  filled = as_read(blanks.fill(typed, store))
  line = read_mark(filled)
  mark = line.kind.mark

  // Few marks have odd spaces around them, so the first test usually saves the second's work.
  if typed.starts_with(mark) or as_read(typed).starts_with(mark) { return line }
  Line { kind: :paragraph, text: filled }
}

// Takes the text to be all the author's own.
pub fn read_mark(text: Str) -> Line {
  claim has_bracket(result.text) == has_bracket(text)

  if text.strip_prefix(LineKind.heading.mark) is some(rest) {
    return Line { kind: :heading, text: rest }
  }

  if text.strip_prefix(LineKind.bullet.mark) is some(rest) {
    return Line { kind: :bullet, text: rest }
  }

  Line { kind: :paragraph, text }
}

// The blanks in this store's version that its details can't fill, as they're written.
pub fn unfilled_blanks(memo: Memo, store: Store) -> List<Text> {
  wording = wording_for(memo, store)
  blanks.found_in(wording.title) + wording.lines.flat_map(line => blanks.found_in(line.text))
}
