// All that the program keeps, and what each key and the clock do to it. Nothing here draws.
import extra/term_ui as ui
import ./challenge { Challenge }
import ./game { Game }
import ./judge { Verdict }
import ./notice { Notice }
import ./past { Past }
import ./records { Records }
import ./units { tick_time }

pub type App {
  pub readonly game: Game = Game.new(),
  past: Past = Past.new(),
  pub readonly is_list_open: Bool = false,
  pub readonly notice: Notice = Notice.new(),
  pub readonly records: Records = Records.new(),
}
  // Whatever is pressed, u can only bring back a moment on the way to this one.
  claim @past.leads_to(@game)

pub fn App.new() -> App { App {} }

// Nothing of the last game can be brought back.
fn App.begin(edit self, take game: Game) {
  proved require Past.new().leads_to(game)

  (@game, @past, @is_list_open) = (game, Past.new(), false)
  @notice.react_to(:began_game)
}

// This runs several times for each event, so it changes the app only in answer to a key or a timer.
pub fn handle_events(edit app: App) {
  // Short of going back or starting again, a jam lasts until the 200th smooth tick.
  claim if old app.game.judge.verdict is :jammed {
    (app.game.judge.verdict
        == if app.game.judge.smooth_ticks >= 200 { Verdict.cleared } else { Verdict.jammed })
      or is_typed("uU") returned true
      or is_typed("rR") returned true
      or (old app.is_list_open and chosen_game() returned some(_))
  }

  // A pause stops the cars and the judge's clocks, unless the player changes the traffic or goes
  // back.
  claim if old app.game.is_paused and app.game.is_paused {
    (app.game.road.cars == old app.game.road.cars and identical(app.game.judge, old app.game.judge))
      or is_typed("+=") returned true
      or is_typed("-_") returned true
      or is_typed("uU") returned true
      or is_typed("rR") returned true
      or (old app.is_list_open and chosen_game() returned some(_))
  }

  // The list leaves the game just as it was, unless another is chosen.
  claim if old app.is_list_open {
    (identical(app.game, old app.game) and identical(app.past, old app.past))
      or chosen_game() returned some(_)
  }

  if is_typed("qQ") {
    app.records.save_before_quitting()
    ui.quit()
  }

  if app.is_list_open {
    app.handle_list_keys()
  } else if is_typed("cC") {
    app.open_list()
  } else {
    app.handle_game_keys()

    // A timer runs only for as long as it's asked about, so the list stops the clock.
    app.notice.run_timer()
    if app.game.is_running() and ui.every("tick", tick_time) { app.tick() }
  }
}

fn App.open_list(edit self) {
  @is_list_open = true
  @notice.react_to(:opened_list)
  @records.sync_with_file()
}

fn App.handle_list_keys(edit self) {
  if is_typed("cC") { @is_list_open = false }
  if chosen_game() is some(game) { @begin(game) }
}

fn chosen_game() -> Game? {
  if is_typed("0") { return Game.new() }
  for challenge in Challenge.all {
    if is_typed("{challenge.number()}") { return Game.start(challenge) }
  }

  none
}

fn App.handle_game_keys(edit self) {
  if not @game.has_ended() {
    // Only the first handler to ask for a key gets it, so this has to come before the driving keys.
    if @game.attempt is not none and is_typed("+=-_") { @notice.post(:fixed_traffic) }
    handle_driving_keys(edit @game)
  }

  if is_typed("uU") { @go_back() }
  if is_typed("rR") { @begin(@game.restarted()) }
}

fn handle_driving_keys(edit game: Game) {
  if is_typed(" bB") { game.pedals.tap_brakes() }
  if ui.is_pressed(:up) or is_typed("wW") { game.pedals.speed_up() }
  if ui.is_pressed(:down) or is_typed("sS") { game.pedals.slow_down() }
  if is_typed("+=") { game.add_car() }
  if is_typed("-_") { game.remove_car() }
  if is_typed("pP") { game.is_paused = not game.is_paused }
}

fn App.go_back(edit self) {
  if @past.is_empty() { @notice.post(:nothing_left) } else { @notice.react_to(:went_back) }
  @past.take_back(edit @game)
}

fn App.tick(edit self) {
  @past.tick(edit @game)
  @notice.react_to(:ticked)
  if @game.attempt?.win() is some(win) { @records.save_win(win) }
}

fn is_typed(keys: Str) -> Bool { keys.chars.any(key => ui.is_pressed(:char(key))) }
