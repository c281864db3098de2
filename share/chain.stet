// The chain's stores, and the details that head office keeps about each.
import json { Json }
import unicode

// A store is known by its number, which never changes.
pub type StoreNumber = Int where 1 <= it <= 99_999, "Enter a number from 1 to 99,999."

pub type Name = Text
  where not tidy(it).is_empty() and fits_a_blank(it, 60),
    "Enter a name of up to 60 characters, with no curly brackets."

pub type Value = Text
  where fits_a_blank(it, 200), "Keep this to 200 characters, with no curly brackets."

pub type DetailKind = choice | yes_no | text

// Something that's kept about every store, such as its region. `choices` is empty for free text.
pub data Detail { key name: Name, kind: DetailKind, choices: List<Name> = [] }

// One store's value for a detail, which is empty if it isn't known.
pub data Fact { key detail: Name, value: Value }

pub data Store { key number: StoreNumber, name: Name, facts: List<Fact> = [] }

// Head office sees and sets the whole of these.
pub Detail is Json
pub Fact is Json
pub Store is Json

// Every store has these two details.
pub const store_name = "Store name"
pub const store_number = "Store number"

pub fn detail_names(details: [Detail]) -> List<Text> {
  var names: List<Text> = [store_name, store_number]
  for detail in details { names.push(detail.name) }
  names
}

pub fn Store.label(self) -> Text { "{@number} {@name}" }

// What an author is told before they add stores under the numbers of removed ones that had memos.
pub fn reuse_warning(numbers: [Int]) -> Text {
  require not numbers.is_empty()

  last = numbers[numbers.size - 1]
  others = numbers[..numbers.size - 1].map(number => "{number}").join(", ")
  effect = if others.is_empty() {
    "Number {last} belonged to a removed store, so its managers will see the removed store's memos."
  } else {
    "Numbers {others} and {last} belonged to removed stores, so their managers will see the "
      + "removed stores' memos."
  }

  "{effect} A different store needs a new number."
}

// Returns none if this store has no value for the detail, or there's no such detail. The value is
// as it would be saved, so a store that's still being typed gets the wording that it will have.
pub fn Store.value(self, detail: Str) -> Text? {
  // It's this store's own value, and for that detail.
  claim if is_same_name(detail, store_name) {
    result == tidy(@name)
  } else if is_same_name(detail, store_number) {
    result == "{@number}"
  } else if result is some(value) {
    any fact in @facts {
      is_same_name(fact.detail, detail)
        and not as_read(fact.value).is_empty()
        and tidy(fact.value) == value
    }
  } else {
    @facts.all(fact => not is_same_name(fact.detail, detail)) or any fact in @facts {
      is_same_name(fact.detail, detail) and as_read(fact.value).is_empty()
    }
  }

  claim if result is some(value) { not has_bracket(value) }

  if is_same_name(detail, store_name) { return tidy(@name) }
  if is_same_name(detail, store_number) { return "{@number}" }
  fact = try @facts.first_where(fact => is_same_name(fact.detail, detail))
  if as_read(fact.value).is_empty() { none } else { tidy(fact.value) }
}

// The same store with one fact for each of `details`, in their order, as its form shows it.
pub fn Store.with_details(self, details: [Detail]) -> Store {
  facts = details.map(detail => Fact {
    detail: detail.name,
    value: @facts.first_where(fact => fact.detail == detail.name)?.value else "",
  })

  Store { ..self, facts }
}

// Authors type details' names, so capitals and stray spaces don't count.
pub fn is_same_name(a: Str, b: Str) -> Bool {
  // Every blank and condition comes through here, so the usual case copies nothing.
  if is_plain(a) and is_plain(b) { return a.trim().equals_no_case_ascii(b.trim()) }
  as_read(a).equals_no_case_ascii(as_read(b))
}

// The text as someone reads it, to whom every kind of space looks alike.
pub fn as_read(text: Str) -> Text {
  claim has_bracket(result) == has_bracket(text)

  if is_plain(text) { tidy(text) } else { tidy(with_plain_spaces(text)) }
}

const printable = ascii_set_where(c => c is ' '..='~')

fn is_plain(text: Str) -> Bool { text.bytes.skip(0, printable) == text.size }

// What's pasted from a document or an email often has no-break spaces, and some with no width.
fn with_plain_spaces(text: Str) -> Text {
  claim has_bracket(result) == has_bracket(text)

  var plain = ""
  for c in text.chars {
    invariant has_bracket(text) == (has_bracket(plain) or has_bracket(_rest))

    if c is '\u{200b}' | '\u{2060}' | '\u{feff}' { continue }
    plain.push_char(if c.is_space() { ' ' } else { c })
  }

  plain
}

// The text as a name or a value is saved: on one line, with single spaces.
pub fn tidy(text: Str) -> Text {
  claim has_bracket(result) == has_bracket(text)

  // Each kind of bracket survives being split into words, and then joined again.
  proof words_keep_brackets(text, '{')
  proof words_keep_brackets(text, '}')
  proof joining_keeps_brackets(text.word_list(), '{')
  proof joining_keeps_brackets(text.word_list(), '}')
  unicode.trim(text.words().list().join(" "))
}

// Curly brackets mark a memo's blanks, so whatever fills a blank can't have any.
fn fits_a_blank(text: Str, max_chars: Int) -> Bool {
  text.char_count() <= max_chars and not has_bracket(text)
}

pub fn has_bracket(text: Str) -> Bool { text.has('{') or text.has('}') }

// ## Lemmas: changing the spacing neither hides a bracket nor adds one

proof fn words_keep_brackets(text: [u8], bracket: u8) {
  require bracket is '{' | '}'
  claim text.word_list().any(word => word.has(bracket)) == text.has(bracket)

  start = text.word_start(0)
  if start < text.size {
    words_keep_brackets(text[text.word_end(start + 1)..], bracket)
  }
}

proof fn joining_keeps_brackets(words: [[u8]], bracket: u8) {
  require bracket is '{' | '}'
  claim words.join(" ").has(bracket) == words.any(word => word.has(bracket))

  if words.size > 1 { joining_keeps_brackets(words[..words.size - 1], bracket) }
}
