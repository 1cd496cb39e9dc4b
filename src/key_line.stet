// The bottom line, which says what the keys do.
import extra/term_ui as ui
import extra/tui { Run, Style }
import ./palette { muted_text }

// A key, and what it does.
pub type Offer = (Text, Text)

// The offers close up to fit on one line. If that isn't enough, the line breaks between two of
// them.
pub fn show(offers: [Offer]) {
  ui.with_size(height: :fit, (columns, _) => {
    spaced = lines(offers, "  ", columns)
    for line in if spaced.size == 1 { spaced } else { lines(offers, " ", columns) } {
      ui.styled_text(line, wraps: false, align: :center)
    }
  })
}

fn lines(offers: [Offer], gap: Str, columns: Size) -> List<List<Run>> {
  var done = List<List<Run>>(), line = List<Run>()
  for (key, action) in offers {
    offer = [
      Run { text: key, style: Style { bold: true } },
      Run { text: " {action}", style: muted_text },
    ]

    if width(line) + gap.size + width(offer) > columns and not line.is_empty() {
      done.push(replace(edit line, []))
    }

    if not line.is_empty() { line.push(Run { text: gap }) }
    line.extend(offer)
  }

  done + [line]
}

fn width(runs: [Run]) -> Int { runs.sum(run => run.text.char_count()) }
