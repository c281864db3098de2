// Whether a manager has to acknowledge a memo. That's two questions, which differ once it's
// archived:
// - They *have new words* if their text differs from what they last acknowledged. Head office's
//   list of a memo's managers shows that, even for an archived one.
// - They're *asked* if they have new words, and the memo isn't archived. Only then do they get a
//   badge, a button, an email or a deadline.
import ./wording { Wording, no_wording }

// ## As a manager sees it

pub type Standing = not_sent | unread | changed | acknowledged

pub fn Standing.has_new_words(self) -> Bool { self is :unread | :changed }

pub fn Standing.is_asked(self, is_archived: Bool) -> Bool { @has_new_words() and not is_archived }

// `current` is what the manager's store has now, and `last` is what they last acknowledged. Only
// the words count, and not how often the memo was published or which store they were at.
pub fn standing_of(current: Wording, last: Wording?) -> Standing {
  claim result.has_new_words() == (current != (last else no_wording))

  // Nobody is shown as having acknowledged words that they haven't, or is asked twice in a row for
  // the same ones.
  claim (result is :acknowledged) == (last == current)

  match last {
    none => if current == no_wording { :not_sent } else { :unread }
    some(words) => if words == current { :acknowledged } else { :changed }
  }
}

// ## As head office sees it

// `former` is for someone who acknowledged the memo, and has since left or stopped getting it.
pub type Status = unread | changed | no_manager | acknowledged | former

pub fn Status.has_new_words(self) -> Bool { self is :unread | :changed }

pub fn Status.is_asked(self, is_archived: Bool) -> Bool { @has_new_words() and not is_archived }
