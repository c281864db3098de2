// Whether a manager has to acknowledge a memo.
import ./wording { Wording, no_wording }

pub type Standing = not_sent | unread | changed | acknowledged

pub fn Standing.is_due(self) -> Bool { self is :unread | :changed }

// `current` is what the manager's store has now, and `last` is what they last acknowledged. Only
// the words count, and not how often the memo was published or which store they were at.
pub fn standing_of(current: Wording, last: Wording?) -> Standing {
  claim result.is_due() == (current != (last else no_wording))

  // Nobody is shown as having acknowledged words that they haven't, or is asked twice in a row for
  // the same ones.
  claim (result is :acknowledged) == (last == current)
  claim if last == current { result is not :unread and result is not :changed }

  match last {
    none => if current == no_wording { :not_sent } else { :unread }
    some(words) => if words == current { :acknowledged } else { :changed }
  }
}
