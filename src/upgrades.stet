// Rows as earlier releases saved them. Version 1 kept no-break and zero-width spaces in a wording.
// Left like that, it would differ from the same words now, and its managers would be asked again.
part of state

pub Letter is Row {
  version = 2

  fn upgrade(take old: LetterV1) -> Letter {
    // It's always filled, but the check that an upgrade can't fail needs to see that here.
    wording = respaced(old.wording)
    Letter {
      wording: if wording.is_filled() { wording } else { old.wording },
      sent_at: old.sent_at,
    }
  }
}

pub Acknowledgment is Row {
  version = 2

  fn upgrade(take old: AcknowledgmentV1) -> Acknowledgment {
    AcknowledgmentV1 { store, edition, wording, at } = take old
    Acknowledgment { store, edition, wording: respaced(wording), at }
  }
}

data LetterV1 { wording: Wording, sent_at: Moment } where wording.is_filled()
pub LetterV1 is Row

data AcknowledgmentV1 { store: Int, edition: Int, wording: Wording, at: Moment }
pub AcknowledgmentV1 is Row

fn respaced(wording: Wording) -> Wording {
  claim if wording.is_filled() { result.is_filled() }

  lines = wording.lines.map(line => as_read(line)).filter(line => not line.is_empty())

  // With no lines, it would say that the memo didn't apply.
  if lines.is_empty() { wording } else { Wording { title: as_read(wording.title), lines } }
}
