// Rows as earlier releases saved them. Letters and acknowledgments are upgraded alike, so that this
// asks nobody again.
part of state

// ## Version 2 left each line's mark in its text
// Whoever's mark it was, it was drawn as a bullet or a heading, and so it still is.

pub Letter is Row {
  version = 3

  fn upgrade(take old: LetterV2) -> Letter {
    Letter { wording: with_kinds(old.wording), sent_at: old.sent_at }
  }
}

pub Acknowledgment is Row {
  version = 3

  fn upgrade(take old: AcknowledgmentV2) -> Acknowledgment {
    AcknowledgmentV2 { store, edition, wording, at } = take old
    Acknowledgment { store, edition, wording: with_kinds(wording), at }
  }
}

data LetterV2 { wording: MarkedWording, sent_at: Moment } where wording.is_filled()
data AcknowledgmentV2 { store: Int, edition: Int, wording: MarkedWording, at: Moment }
data MarkedWording { title: Text, lines: List<Text> }

fn MarkedWording.is_filled(self) -> Bool {
  not has_bracket(@title) and not @lines.any(line => has_bracket(line))
}

fn with_kinds(wording: MarkedWording) -> Wording {
  claim if wording.is_filled() { result.is_filled() }

  Wording { title: wording.title, lines: wording.lines.map(line => read_mark(line)) }
}

// ## Version 1 kept no-break and zero-width spaces
// Left like that, a wording would differ from the same words now.

pub LetterV2 is Row {
  version = 2

  fn upgrade(take old: LetterV1) -> LetterV2 {
    // It's always filled, but the check that an upgrade can't fail needs to see that here.
    wording = respaced(old.wording)
    LetterV2 {
      wording: if wording.is_filled() { wording } else { old.wording },
      sent_at: old.sent_at,
    }
  }
}

pub AcknowledgmentV2 is Row {
  version = 2

  fn upgrade(take old: AcknowledgmentV1) -> AcknowledgmentV2 {
    AcknowledgmentV1 { store, edition, wording, at } = take old
    AcknowledgmentV2 { store, edition, wording: respaced(wording), at }
  }
}

data LetterV1 { wording: MarkedWording, sent_at: Moment } where wording.is_filled()
pub LetterV1 is Row

data AcknowledgmentV1 { store: Int, edition: Int, wording: MarkedWording, at: Moment }
pub AcknowledgmentV1 is Row

fn respaced(wording: MarkedWording) -> MarkedWording {
  claim if wording.is_filled() { result.is_filled() }

  lines = wording.lines.map(line => as_read(line)).filter(line => not line.is_empty())

  // With no lines, it would say that the memo didn't apply.
  if lines.is_empty() { wording } else { MarkedWording { title: as_read(wording.title), lines } }
}
