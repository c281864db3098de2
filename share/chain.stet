// The chain's stores, and what head office knows about each.
import json { Json }

// A store is known by its number, which never changes.
pub type StoreNumber = Int where 1 <= it <= 99_999, "Enter a number from 1 to 99,999."

pub type StoreName = Text
  where not it.is_blank() and fits_a_blank(it, 60),
    "Enter a name of up to 60 characters, with no curly brackets."

pub data Store { key number: StoreNumber, name: StoreName }

// Head office sees and sets the whole of a store.
pub Store is Json

pub fn Store.label(self) -> Text { "{@number} {@name}" }

// Curly brackets mark a memo's blanks, so whatever fills a blank can't have any.
pub fn fits_a_blank(text: Str, max_chars: Int) -> Bool {
  text.char_count() <= max_chars and not has_bracket(text)
}

pub fn has_bracket(text: Str) -> Bool { text.has('{') or text.has('}') }
