// The list of challenges.
import extra/term_ui as ui
import extra/tui { Run, Style }
import ./challenge { Challenge, WinningTime, seconds_text, tenths_text }
import ./palette { muted_text }
import ./records { Records }

const panel_width = 56

const rules = "Win the speed back, against the clock. Get every car up to the goal, within 8 km/h "
  + "of every other, and keep it there for ten seconds."

pub fn show(records: Records) {
  ui.with_size((columns, rows) => {
    ui.spacer()
    if columns >= panel_width and rows >= 16 {
      in_panel(records)
    } else {
      ui.label("Challenges", style: Style { bold: true }, align: :center)
      challenges(records, gap: 2)
    }

    if records.trouble is some(trouble) {
      ui.label(trouble.words, style: palette.warning_text, align: :center)
    }

    ui.spacer()
  })
}

fn in_panel(records: Records) {
  ui.row(() => {
    ui.spacer()
    ui.panel("Challenges", width: :fixed(panel_width), gap: 1, padding: (3, 1), () => {
      ui.text(rules)
      ui.column(() => challenges(records, gap: 4))
    })

    ui.spacer()
  })
}

fn challenges(records: Records, gap: Size) {
  headings = ["#", "Cars", "Goal", "Gold", "Best", "Medal"]
  row(headings.map(text => Run { text, style: muted_text }), gap)
  for challenge in Challenge.all {
    row(cells(challenge) + best_cells(challenge, records.best.of(challenge)), gap)
  }
}

fn cells(challenge: Challenge) -> List<Run> {
  [
    Run { text: "{challenge.number()}", style: Style { color: palette.yours, bold: true } },
    Run { text: "{challenge.cars}" },
    Run { text: "{challenge.goal_kmh} km/h" },
    Run { text: seconds_text(challenge.gold_seconds) },
  ]
}

fn best_cells(challenge: Challenge, best: WinningTime?) -> List<Run> {
  some(time) = best else return List.filled(2, Run { text: "-", style: muted_text })
  medal = challenge.medal(time)
  [
    Run { text: tenths_text(time), style: Style { bold: true } },
    Run { text: medal.name, style: Style { color: palette.of_medal(medal), bold: true } },
  ]
}

const widths = [1, 4, 7, 4, 6, 6]

fn row(runs: [Run], gap: Size) {
  var line = List<Run>()
  for index, run in runs {
    if index > 0 { line.push(Run { text: " ".repeat(gap) }) }
    line.push(Run { ..run, text: run.text.pad_end(widths[index]) })
  }

  ui.styled_text(line, wraps: false, align: :center)
}
