// A store's wording, drawn in the same way for its author and for its manager.
import extra/diff_view
import extra/prose_diff { Paragraph, Span }
import ../../share/blanks
import ../../share/wording { Line, LineKind, Wording }

// Puts neighboring bullets together, and leaves every other line by itself.
fn blocks(lines: [Line]) -> List<(LineKind, List<Text>)> {
  var found = List<(LineKind, List<Text>)>()
  for line in lines {
    Line { kind, text } = line
    if kind is :bullet and found.last() is some((:bullet, _)) {
      found[found.size - 1].1.push(text)
    } else {
      found.push((kind, [text]))
    }
  }

  found
}

pub view LetterText(wording: Wording) {
  <div class="letter">
    <h2><Words text={wording.title}/></h2>
    for at, (kind, texts) in blocks(wording.lines) key at {
      match kind {
        :heading => <h3><Words text={texts[0]}/></h3>
        :paragraph => <p><Words text={texts[0]}/></p>
        :bullet => <ul>
          for i, text in texts key i { <li><Words text={text}/></li> }
        </ul>
      }
    }
  </div>
}

// Marks any blanks that are left.
pub view Words(text: Str) {
  for at, piece in blanks.pieces(text) key at {
    match piece {
      :words(words) => "{words}"
      :blank(blank) => <mark class="gap">{blank}</mark>
    }
  }
}

// The later wording, with what has been added underlined and what has gone struck out.
pub view Changes(before: Wording, after: Wording, whole_text: Bool = true) {
  <diff_view.Prose
    class="letter"
    before={paragraphs(before)}
    after={paragraphs(after)}
    whole_text={whole_text}
  />
}

fn paragraphs(wording: Wording) -> List<Paragraph> {
  if wording.is_empty() { return [] }

  var found: List<Paragraph> = [
    Paragraph { kind: :heading(2), spans: [Span { text: wording.title }] },
  ]
  for line in wording.lines {
    Line { kind, text } = line
    found.push(Paragraph {
      kind: match kind {
        :heading => :heading(3)
        :bullet => :bullet(1)
        :paragraph => :paragraph
      },
      spans: [Span { text }],
    })
  }

  found
}
