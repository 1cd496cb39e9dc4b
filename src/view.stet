// The layout of the screen, and what each key does.
import extra/term_ui as ui
import extra/tui { Color, Run, Style }
import ./attempt { Attempt }
import ./challenge { Challenge }
import ./coach
import ./dashboard
import ./game { Game }
import ./judge { Verdict }
import ./key_line { Offer }
import ./list_view
import ./notice { Notice }
import ./palette { muted_text }
import ./past { Past }
import ./records { Records }
import ./result_view
import ./ring_view
import ./situation { Mood }
import ./trace_view
import ./units { tick_time }

pub type App {
  pub readonly game: Game = Game.new(),
  past: Past = Past.new(),
  // Whether the list of challenges is open.
  is_choosing: Bool = false,
  notice: Notice = Notice.new(),
  records: Records = Records.new(),
}
  // Whatever is pressed, u can only bring back a moment on the way to this one.
  claim @past.leads_to(@game)

pub fn App.new() -> App { App {} }

// Nothing of the last game can be brought back.
fn App.begin(edit self, take game: Game) {
  proved require Past.new().leads_to(game)

  (@game, @past, @is_choosing) = (game, Past.new(), false)
  @notice.react_to(:began_game)
}

// This runs again after every key or timer, so it changes the game only inside a handler.
pub fn show(edit app: App) {
  // Short of going back or starting again, a jam lasts until the 200th smooth tick.
  claim if old app.game.judge.verdict is :jammed {
    (app.game.judge.verdict
        == if app.game.judge.smooth_ticks >= 200 { Verdict.cleared } else { Verdict.jammed })
      or is_typed("uU") returned true
      or is_typed("rR") returned true
      or (old app.is_choosing and chosen_game() returned some(_))
  }

  // A pause stops the cars and the judge's clocks, unless the player changes the traffic or goes
  // back.
  claim if old app.game.is_paused and app.game.is_paused {
    (app.game.road.cars == old app.game.road.cars and identical(app.game.judge, old app.game.judge))
      or is_typed("+=") returned true
      or is_typed("-_") returned true
      or is_typed("uU") returned true
      or is_typed("rR") returned true
      or (old app.is_choosing and chosen_game() returned some(_))
  }

  // The list leaves the game just as it was, unless another is chosen.
  claim if old app.is_choosing {
    (identical(app.game, old app.game) and identical(app.past, old app.past))
      or chosen_game() returned some(_)
  }

  if is_typed("qQ") {
    app.records.save_before_quitting()
    ui.quit()
  }

  if app.is_choosing { choose(edit app) } else { play(edit app) }

  if app.is_choosing {
    list_view.show(app.records)
  } else {
    top_line(app.game)
    if app.game.attempt is some(attempt) { goal_line(attempt) }
    ui.with_size((columns, rows) => {
      road_and_trace(app.game, columns, rows)
      if app.game.attempt is some(attempt) and attempt.has_ended() {
        is_roomy = columns >= 50 and rows >= 14
        result_view.show(attempt, app.records.report, is_roomy)
      }
    })
  }

  if app.notice.refusal is some(refusal) and not app.game.has_ended() {
    ui.text(refusal.words, style: palette.warning_text, align: :center)
  } else {
    key_line.show(offers(app))
  }
}

fn top_line(game: Game) {
  headline = coach.headline(game)
  style = Style { color: mood_color(headline.mood), bold: true, reverse: true }
  advice = Run { text: " {coach.advice(game)}", style: Style { bold: game.is_paused } }
  ui.styled_text([Run { text: " {headline.text} ", style }, advice], wraps: false)
}

fn goal_line(attempt: Attempt) {
  ui.with_size(height: :fixed(1), (columns, _) => {
    ui.styled_text(dashboard.goal_line(attempt, columns), wraps: false)
  })
}

table mood_color(mood: Mood) -> Color {
  :good => palette.green
  :wary => palette.amber
  :bad  => palette.red
}

fn road_and_trace(game: Game, columns: Size, rows: Size) {
  ring_columns = columns * 5 / 8
  has_dashboard = dashboard.fits(ring_columns, rows)
  if not has_dashboard { ui.label(dashboard.one_line(game)) }

  ui.row(height: :fill, gap: 1, () => {
    ui.canvas(width: :fixed(ring_columns), (edit frame) => {
      // A challenge's result would cut across the readings.
      if has_dashboard and not game.has_ended() { dashboard.draw(edit frame, game) }
      ring_view.draw(edit frame, game.road)
    })

    ui.panel("position →  time ↓", width: :fill, border_style: muted_text, () => {
      ui.canvas((edit frame) => trace_view.draw(edit frame, game.history))
    })
  })
}

fn offers(app: App) -> List<Offer> {
  if app.is_choosing {
    return [("1-5", "start"), ("0", "free play"), ("c", "back"), ("q", "quit")]
  }

  if app.game.has_ended() {
    return [("u", "undo"), ("r", "try again"), ("c", "challenges"), ("q", "quit")]
  }

  var all: List<Offer> = [("space", "brake"), ("↑↓", "pace")]
  if app.game.attempt is none { all.push(("+-", "cars")) }
  all + [("p", "pause"), ("u", "undo"), ("r", "restart"), ("c", "challenge"), ("q", "quit")]
}

fn choose(edit app: App) {
  if is_typed("cC") { app.is_choosing = false }
  if chosen_game() is some(game) { app.begin(game) }
}

fn chosen_game() -> Game? {
  if is_typed("0") { return Game.new() }
  for challenge in Challenge.all {
    if is_typed("{challenge.number()}") { return Game.start(challenge) }
  }

  none
}

fn play(edit app: App) {
  if not app.game.has_ended() {
    if app.game.attempt is not none and is_typed("+=-_") { app.notice.post(:fixed_traffic) }
    drive(edit app.game)
  }

  if is_typed("uU") {
    if app.past.is_empty() {
      app.notice.post(:nothing_left)
    } else {
      app.notice.react_to(:went_back)
    }

    app.past.take_back(edit app.game)
  }

  app.notice.run_timer()
  if is_typed("rR") { app.begin(app.game.restarted()) }
  if is_typed("cC") {
    app.is_choosing = true
    app.notice.react_to(:opened_list)
    app.records.sync_with_file()
  } else if app.game.is_running() and ui.every("tick", tick_time) {
    app.past.tick(edit app.game)
    app.notice.react_to(:ticked)
    if app.game.attempt?.win() is some(win) { app.records.save_win(win) }
  }
}

fn drive(edit game: Game) {
  if is_typed(" bB") { game.pedals.tap_brakes() }
  if ui.is_pressed(:up) or is_typed("wW") { game.pedals.speed_up() }
  if ui.is_pressed(:down) or is_typed("sS") { game.pedals.slow_down() }
  if is_typed("+=") { game.add_car() }
  if is_typed("-_") { game.remove_car() }
  if is_typed("pP") { game.is_paused = not game.is_paused }
}

fn is_typed(keys: Str) -> Bool { keys.chars.any(key => ui.is_pressed(:char(key))) }
