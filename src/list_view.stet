// The list of challenges.
import extra/term_ui as ui
import extra/tui { Run, Style }
import ./challenge { Challenge, seconds_text }
import ./palette { muted_text }

const panel_width = 56

const rules = "Win the speed back, against the clock. Get every car up to the goal, within 8 km/h "
  + "of every other, and keep it there for ten seconds."

pub fn show() {
  ui.with_size((columns, rows) => {
    ui.spacer()
    if columns >= panel_width and rows >= 16 {
      in_panel()
    } else {
      ui.label("Challenges", style: Style { bold: true }, align: :center)
      challenges(gap: 2)
    }

    ui.spacer()
  })
}

fn in_panel() {
  ui.row(() => {
    ui.spacer()
    ui.panel("Challenges", width: :fixed(panel_width), gap: 1, padding: (3, 1), () => {
      ui.text(rules)
      ui.column(() => challenges(gap: 4))
    })

    ui.spacer()
  })
}

fn challenges(gap: Size) {
  headings = ["#", "Cars", "Goal", "Gold"]
  row(headings.map(text => Run { text, style: muted_text }), gap)
  for challenge in Challenge.all { row(cells(challenge), gap) }
}

fn cells(challenge: Challenge) -> List<Run> {
  [
    Run { text: "{challenge.number()}", style: Style { color: palette.yours, bold: true } },
    Run { text: "{challenge.cars}" },
    Run { text: "{challenge.goal_kmh} km/h" },
    Run { text: seconds_text(challenge.gold_seconds) },
  ]
}

const widths = [1, 4, 7, 4]

fn row(runs: [Run], gap: Size) {
  ui.row(gap: gap, () => {
    ui.spacer()
    for index, run in runs {
      ui.label(run.text, style: run.style, width: :fixed(widths[index]))
    }

    ui.spacer()
  })
}
