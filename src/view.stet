// The layout of the screen, and what each key does.
import extra/term_ui as ui
import extra/tui { Color, Run, Style }
import ./coach { Mood }
import ./dashboard
import ./game { Game }
import ./judge { Verdict }
import ./palette { muted_text }
import ./ring_view
import ./trace_view
import ./units { tick_time }

const key_names = [
  ("space", "brake"),
  ("↑", "faster"),
  ("↓", "slower"),
  ("+/-", "cars"),
  ("p", "pause"),
  ("r", "restart"),
  ("q", "quit"),
]

// This runs again after every key or timer, so it changes the game only inside a handler.
pub fn show(edit game: Game) {
  // Short of starting again, a jam lasts until the 200th smooth tick, whatever is pressed.
  claim if old game.judge.verdict is :jammed and not (is_typed("rR") returned true) {
    game.judge.verdict
      == if game.judge.smooth_ticks >= 200 { Verdict.cleared } else { Verdict.jammed }
  }

  // A pause stops the cars and the judge's clocks, unless the player changes the traffic.
  claim if old game.is_paused and game.is_paused {
    (game.road.cars == old game.road.cars and identical(game.judge, old game.judge))
      or is_typed("+=") returned true
      or is_typed("-_") returned true
      or is_typed("rR") returned true
  }

  handle_keys(edit game)
  if not game.is_paused and ui.every("tick", tick_time) { game.tick() }

  status_line(game)
  ui.with_size((columns, rows) => road_and_trace(game, columns, rows))
  key_line()
}

fn status_line(game: Game) {
  style = Style { color: mood_color(coach.situation(game).mood), bold: true, reverse: true }
  note = if game.is_paused {
    Run { text: " {coach.pause_note(game)}", style: Style { bold: true } }
  } else {
    Run { text: " {coach.advice(game)}" }
  }

  ui.styled_text([Run { text: " {coach.headline(game)} ", style }, note], wraps: false)
}

table mood_color(mood: Mood) -> Color {
  :good => palette.green
  :wary => palette.amber
  :bad  => palette.red
}

fn road_and_trace(game: Game, columns: Size, rows: Size) {
  ring_columns = columns * 5 / 8
  has_dashboard = dashboard.fits(ring_columns, rows)
  if not has_dashboard { ui.label(dashboard.one_line(game)) }

  ui.row(height: :fill, gap: 1, () => {
    ui.canvas(width: :fixed(ring_columns), (edit frame) => {
      if has_dashboard { dashboard.draw(edit frame, game) }
      ring_view.draw(edit frame, game.road)
    })

    ui.panel("position →  time ↓", width: :fill, border_style: muted_text, () => {
      ui.canvas((edit frame) => trace_view.draw(edit frame, game.history))
    })
  })
}

fn key_line() {
  var runs = List<Run>()
  for (key, action) in key_names {
    runs.push(Run { text: " {key}", style: Style { bold: true } })
    runs.push(Run { text: " {action} ", style: muted_text })
  }

  ui.styled_text(runs, align: :center)
}

fn handle_keys(edit game: Game) {
  if is_typed(" bB") { game.pedals.tap_brakes() }
  if ui.is_pressed(:up) or is_typed("wW") { game.pedals.speed_up() }
  if ui.is_pressed(:down) or is_typed("sS") { game.pedals.slow_down() }
  if is_typed("+=") { game.add_car() }
  if is_typed("-_") { game.remove_car() }
  if is_typed("pP") { game.is_paused = not game.is_paused }
  if is_typed("rR") { game = Game.new() }
  if is_typed("qQ") { ui.quit() }
}

fn is_typed(keys: Str) -> Bool { keys.chars.any(key => ui.is_pressed(:char(key))) }
