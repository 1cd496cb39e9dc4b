// The layout of the screen.
import extra/term_ui as ui
import extra/tui { Color, Run, Style }
import ./app { App, handle_events }
import ./attempt { Attempt }
import ./coach
import ./dashboard
import ./game { Game }
import ./key_line { Offer }
import ./list_view
import ./palette { muted_text }
import ./records { Report }
import ./result_view
import ./ring_view
import ./situation { Mood }
import ./trace_view

// The interface runs this again after every key or timer. Events come first, so that the screen
// shows what they did.
pub fn show(edit app: App) {
  handle_events(edit app)
  draw(app)
}

fn draw(app: App) {
  if app.is_list_open {
    list_view.show(app.records)
  } else {
    game_screen(app.game, app.records.report)
  }

  bottom_line(app)
}

fn game_screen(game: Game, report: Report?) {
  top_line(game)
  if game.attempt is some(attempt) { goal_line(attempt) }
  ui.with_size((columns, rows) => {
    road_and_trace(game, columns, rows)
    if game.attempt is some(attempt) and attempt.has_ended() {
      is_roomy = columns >= 50 and rows >= 14
      result_view.show(attempt, report, is_roomy)
    }
  })
}

fn top_line(game: Game) {
  headline = coach.headline(game)
  style = Style { color: mood_color(headline.mood), bold: true, reverse: true }
  advice = Run { text: " {coach.advice(game)}", style: Style { bold: game.is_paused } }
  ui.styled_text([Run { text: " {headline.text} ", style }, advice], wraps: false)
}

fn goal_line(attempt: Attempt) {
  ui.with_size(height: :fixed(1), (columns, _) => {
    ui.styled_text(dashboard.goal_line(attempt, columns), wraps: false)
  })
}

table mood_color(mood: Mood) -> Color {
  :good => palette.green
  :wary => palette.amber
  :bad  => palette.red
}

fn road_and_trace(game: Game, columns: Size, rows: Size) {
  ring_columns = columns * 5 / 8
  has_dashboard = dashboard.fits(ring_columns, rows)
  if not has_dashboard { ui.label(dashboard.one_line(game)) }

  ui.row(height: :fill, gap: 1, () => {
    ui.canvas(width: :fixed(ring_columns), (edit frame) => {
      // A challenge's result would cut across the readings.
      if has_dashboard and not game.has_ended() { dashboard.draw(edit frame, game) }
      ring_view.draw(edit frame, game.road)
    })

    ui.panel("position →  time ↓", width: :fill, border_style: muted_text, () => {
      ui.canvas((edit frame) => trace_view.draw(edit frame, game.history))
    })
  })
}

// A notice takes the place of the keys, except under a result.
fn bottom_line(app: App) {
  if app.notice.refusal is some(refusal) and not app.game.has_ended() {
    ui.text(refusal.words, style: palette.warning_text, align: :center)
  } else {
    key_line.show(offers(app))
  }
}

fn offers(app: App) -> List<Offer> {
  if app.is_list_open {
    return [("1-5", "start"), ("0", "free play"), ("c", "back"), ("q", "quit")]
  }

  if app.game.has_ended() {
    return [("u", "undo"), ("r", "try again"), ("c", "challenges"), ("q", "quit")]
  }

  var all: List<Offer> = [("space", "brake"), ("↑↓", "pace")]
  if app.game.attempt is none { all.push(("+-", "cars")) }
  all + [("p", "pause"), ("u", "undo"), ("r", "restart"), ("c", "challenge"), ("q", "quit")]
}
