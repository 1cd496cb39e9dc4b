// The card that covers the road when a challenge has ended.
import extra/term_ui as ui
import extra/tui { Run, Style }
import ./attempt { Attempt }
import ./challenge { WinningTime, seconds_text, tenths_text }
import ./palette
import ./records { PreviousBest, Report }

pub fn show(attempt: Attempt, report: Report?, is_roomy: Bool) {
  (width, padding) = if is_roomy { (44, (2, 1)) } else { (40, (1, 0)) }
  title = "Challenge {attempt.challenge.number()}"
  ui.overlay(:center, width: :fixed(width), () => {
    ui.panel(title, gap: padding.1, padding: padding, () => {
      if attempt.win() is none {
        out_of_time(attempt)
      } else {
        won(report else panic("every win is reported"))
      }
    })
  })
}

fn won(report: Report) {
  win = report.win
  medal = win.challenge.medal(win.time)
  banner("{medal.title} in {tenths_text(win.time)}", palette.of_medal(medal))
  ui.column(() => {
    compare(win.time, report.previous)
    if win.challenge.next_medal(medal) is some((next, seconds)) {
      line("{next.title} takes {seconds_text(seconds)}.")
    } else {
      line("There's no higher medal.")
    }
  })

  if report.warning is some(warning) {
    ui.column(() => {
      line("This win wasn't saved.", palette.warning_text)
      if warning.trouble is some(trouble) { line(trouble.words, palette.warning_text) }
    })
  }
}

fn compare(time: WinningTime, previous: PreviousBest) {
  if previous is :unknown { return line("Previous best: unknown") }

  line("Previous best: {if previous is :time(best) { tenths_text(best) } else { "none" }}")
  if previous is :time(best) and time >= best {
    line(if time == best { "A tie doesn't beat it." } else { "You didn't beat it." })
  } else {
    line("A new best!", Style { color: palette.green, bold: true })
  }
}

fn out_of_time(attempt: Attempt) {
  banner("Time is up at {tenths_text(attempt.tenths())}", palette.red)
  ui.column(() => {
    line("The traffic didn't hold {attempt.challenge.goal_kmh} km/h")
    line("for ten seconds.")
  })
}

fn banner(words: Str, color: tui.Color) {
  style = Style { color, bold: true, reverse: true }
  ui.styled_text([Run { text: "  {words}  ", style }], wraps: false, align: :center)
}

fn line(words: Str, style: Style = Style {}) { ui.label(words, style: style, align: :center) }
