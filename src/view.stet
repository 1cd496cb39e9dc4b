// The layout of the screen, and what each key does.
import extra/term_ui as ui
import extra/tui { Style }
import ./game { Game }
import ./palette
import ./ring_view
import ./trace_view
import ./units { tick_time, to_kmh }

const muted = Style { color: palette.muted }

// This runs again after every key or timer, so it changes the game only inside a handler.
pub fn show(edit game: Game) {
  handle_keys(edit game)
  if not game.is_paused and ui.every("tick", tick_time) { game.tick() }

  ui.label("speed {to_kmh(game.road.your_car().speed)} km/h")
  ui.row(height: :fill, gap: 1, () => {
    ui.canvas((edit frame) => ring_view.draw(edit frame, game.road))
    ui.panel("position →  time ↓", width: :percent(38), border_style: muted, () => {
      ui.canvas((edit frame) => trace_view.draw(edit frame, game.history))
    })
  })

  ui.label("space brake  ↑↓ pace  +/- cars  p pause  r restart  q quit", align: :center)
}

fn handle_keys(edit game: Game) {
  if is_typed(" bB") { game.pedals.tap_brakes() }
  if ui.is_pressed(:up) or is_typed("wW") { game.pedals.speed_up() }
  if ui.is_pressed(:down) or is_typed("sS") { game.pedals.slow_down() }
  if is_typed("+=") { game.add_car() }
  if is_typed("-_") { game.remove_car() }
  if is_typed("pP") { game.is_paused = not game.is_paused }
  if is_typed("rR") { game = Game.new() }
  if is_typed("qQ") { ui.quit() }
}

fn is_typed(keys: Str) -> Bool { keys.chars.any(key => ui.is_pressed(:char(key))) }
