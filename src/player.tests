// A player for the tests, who presses keys and reads the screen. A Session runs the view with no
// terminal.
import extra/term_ui as ui
import extra/tui { Color, Frame, Run }
import ./app { App, put_game, tick_unseen }
import ./attempt { Attempt }
import ./game { Game }
import ./units { tick_time, ticks_per_second }
import ./view
import ./wins { Paces }

pub const up = "\x1b[A"
pub const down = "\x1b[B"

pub data Player { app: App, session: ui.Session }

// This one takes over a game, and hasn't seen the screen yet.
pub fn player_in(take game: Game, size: (Int, Int) = (80, 24)) -> Player {
  var app = App.new()
  put_game(edit app, game)
  Player { app, session: ui.Session.new(size) }
}

pub fn player_at(size: (Int, Int), keys: Str) -> Player {
  var player = Player { app: App.new(), session: ui.Session.new(size) }
  player.press(keys)
  player
}

pub fn after_pressing(keys: Str) -> Player { player_at((80, 24), keys) }

pub fn Player.frame(edit self) -> Frame {
  @session.render((edit provider) => with ui.View = edit provider { view.show(edit @app) })
}

// The whole screen, with its colors.
pub fn Player.picture(edit self) -> List<List<Run>> { @frame().runs() }

pub fn Player.headline_color(edit self) -> Color { @picture()[0][0].style.color }

// The screen's lines, with one space between words.
pub fn Player.lines(edit self) -> List<Text> {
  @frame().text().lines().map(line => line.words().list().join(" "))
}

pub fn Player.top_line(edit self) -> Text { @lines()[0] }

pub fn Player.sees(edit self, text: Str) -> Bool { @frame().text().contains(text) }

pub fn Player.sees_line(edit self, words: Str) -> Bool {
  @lines().any(line => line.contains(words))
}

pub fn Player.sees_all(edit self, lines: [Str]) -> Bool { lines.all(words => @sees_line(words)) }

pub fn Player.sees_warning(edit self) -> Bool { @sees("wasn't saved") or @sees("Your best times") }

// All that the screen says about best times, in order.
pub fn Player.remarks(edit self) -> List<Text> {
  @frame()
    .text()
    .split_text("│")
    .list()
    .flat_map(part => part.lines().map(line => Text(line.trim())))
    .filter(part => ["best", "beat", "saved"].any(word => part.contains(word)))
}

pub fn Player.press(edit self, keys: Str) {
  @session.send_keys(keys)
  _ = @frame()
}

// Sets the pace in a pause, and goes on.
pub fn Player.set_pace(edit self, kmh: Int) {
  if not @app.game.is_paused { @press("p") }
  steps = (kmh - @app.game.pedals.pace_kmh) / 2
  @press("{(if steps > 0 { up } else { down }).repeat(steps.abs())}p")
}

pub fn Player.wait(edit self, time: Duration) {
  for _ in 0..time.ms() / tick_time.ms() {
    @session.advance(tick_time)
    _ = @frame()
  }
}

// Waits until the screen has these words, which has to be within a minute.
pub fn Player.wait_for(edit self, words: Str) {
  for _ in 0..60 * ticks_per_second {
    if @sees(words) { return }
    @session.advance(tick_time)
  }

  expect @sees(words)
}

// Lets time go by without drawing it, which is much quicker.
pub fn Player.skip(edit self, time: Duration) {
  for _ in 0..time.ms() / tick_time.ms() { tick_unseen(edit @app) }
}

fn Player.attempt(self) -> Attempt { @app.game.attempt else panic("it's free play") }

// Presses the keys, sets each pace at its second on the challenge's clock, and drives to the end.
pub fn Player.drive(edit self, keys: Str, paces: Paces) {
  @press(keys)
  for (kmh, second) in paces {
    @skip(1s * second - tick_time * @attempt().ticks)
    @set_pace(kmh)
  }

  // The last few ticks go through the view.
  while @attempt().held_ticks < 195 and @attempt().ticks < 3595 { @skip(tick_time) }
  @wait(1s)
}
