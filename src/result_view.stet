// The card that covers the road when a challenge has ended.
import extra/term_ui as ui
import extra/tui { Run, Style }
import ./attempt { Attempt, Win }
import ./challenge { seconds_text, tenths_text }
import ./palette

pub fn show(attempt: Attempt, is_roomy: Bool) {
  (width, padding) = if is_roomy { (44, (2, 1)) } else { (38, (1, 0)) }
  title = "Challenge {attempt.challenge.number()}"
  ui.overlay(:center, width: :fixed(width), () => {
    ui.panel(title, gap: padding.1, padding: padding, () => {
      if attempt.win() is some(win) { won(win) } else { out_of_time(attempt) }
    })
  })
}

fn won(win: Win) {
  medal = win.challenge.medal(win.time)
  banner("{medal.title} in {tenths_text(win.time)}", palette.of_medal(medal))
  ui.column(() => {
    if win.challenge.next_medal(medal) is some((next, seconds)) {
      line("{next.title} takes {seconds_text(seconds)}.")
    } else {
      line("There's no higher medal.")
    }
  })
}

fn out_of_time(attempt: Attempt) {
  banner("Time is up at {tenths_text(attempt.tenths())}", palette.red)
  ui.column(() => {
    line("The traffic didn't hold {attempt.challenge.goal_kmh} km/h")
    line("for ten seconds.")
  })
}

fn banner(words: Str, color: tui.Color) {
  style = Style { color, bold: true, reverse: true }
  ui.styled_text([Run { text: "  {words}  ", style }], wraps: false, align: :center)
}

fn line(words: Str, style: Style = Style {}) { ui.label(words, style: style, align: :center) }
