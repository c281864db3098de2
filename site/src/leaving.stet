// The warning before a memo's unsaved edits are left behind. The editor has the router give it at a
// link, but code that moves has to ask for itself.
import browser
import form_state

pub const question = "Leave without saving this memo?"

pub fn has_unsaved_edits() -> Bool { form_state.is_dirty("memo") }

// This asks in the same pop-up as a link does.
pub fn may_leave() -> Bool { not has_unsaved_edits() or window.confirm(question) }
