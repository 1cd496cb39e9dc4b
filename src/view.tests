// A Session runs the view with no terminal.
import extra/tui { Frame }
import ./units { to_kmh }

const up = "\x1b[A"
const down = "\x1b[B"

type Player { game: Game = Game.new(), session: ui.Session = ui.Session.new((80, 24)) }

fn Player.frame(edit self) -> Frame {
  @session.render((edit provider) => with ui.View = edit provider { show(edit @game) })
}

fn Player.sees(edit self, text: Str) -> Bool { @frame().text().contains(text) }

fn Player.press(edit self, keys: Str) {
  @session.send_keys(keys)
  _ = @frame()
}

fn Player.wait(edit self, time: Duration) {
  for _ in 0..time.ms() / tick_time.ms() {
    @session.advance(tick_time)
    _ = @frame()
  }
}

fn after_pressing(keys: Str) -> Player {
  var player = Player {}
  player.press(keys)
  player
}

test "the game runs in real time" {
  var player = after_pressing("")
  player.wait(1s)
  expect player.game.road.your_car().nose / units.meter == 13  // 50 km/h is 13.9 m/s.
}

test "a tap of the brakes stops your car, which then pulls away by itself" {
  var player = after_pressing(each(" ", "b"))
  player.wait(2s)
  expect player.sees("speed         0 km/h")
  player.wait(2s)
  expect to_kmh(player.game.road.your_car().speed) >= 9
}

test "the arrows change your pace, and your car follows it" {
  (key, kmh) = each((up, 52), ("w", 52), (down, 48), ("s", 48))
  var player = after_pressing(key)
  player.wait(1s)
  expect player.sees("speed        {kmh} km/h")
}

test "nothing moves during a pause, and no time is made up afterward" {
  var player = after_pressing("p"), unpaused = after_pressing("")
  player.wait(1s)
  expect player.game.road.cars == Game.new().road.cars
  player.press("p")
  player.wait(1s)
  unpaused.wait(1s)
  expect player.game.road.cars == unpaused.game.road.cars
}

test "a tap of the brakes during a pause takes its full effect when the game goes on" {
  key = each(" ", "b")
  var player = after_pressing("p{key}"), unpaused = after_pressing(key)
  player.wait(3s)
  expect player.sees("BRAKING") and player.game.road.cars == Game.new().road.cars
  player.press("p")
  player.wait(2s)
  unpaused.wait(2s)
  expect player.sees("speed         0 km/h") and player.game.road.cars == unpaused.game.road.cars
}

test "if the terminal falls behind, the game doesn't skip ahead" {
  var player = after_pressing(""), prompt = after_pressing("")
  player.session.advance(5s)
  _ = player.frame()
  player.wait(1s)
  prompt.wait(1s + tick_time)
  expect player.game.road.cars == prompt.game.road.cars
}

type Action = brake | faster | slower | add | remove | pause | restart | nothing

table keys_for(action: Action) -> List<Text> {
  :brake   => [" ", "b", "B"]
  :faster  => [up, "w", "W"]
  :slower  => [down, "s", "S"]
  :add     => ["+", "="]
  :remove  => ["-", "_"]
  :pause   => ["p", "P"]
  :restart => ["r", "R"]
  :nothing => ["x", "\r", "\x1b[C"]
}

// Presses the key and lets some ticks go by, in the view and in a model that has no view.
fn Player.play(edit self, edit model: Game, action: Action, key: Str, ticks: Int) {
  match action {
    :brake => model.pedals.tap_brakes()
    :faster => model.pedals.speed_up()
    :slower => model.pedals.slow_down()
    :add => model.add_car()
    :remove => model.remove_car()
    :pause => model.is_paused = not model.is_paused
    :restart => model = Game.new()
    :nothing => {}
  }

  for _ in 0..ticks { model.tick() }
  @press(key)
  @wait(tick_time * ticks)
}

fn is_same(game: Game, other: Game) -> Bool {
  (game.road, game.pedals, game.is_paused, game.history)
      == (other.road, other.pedals, other.is_paused, other.history)
    and (game.judge.verdict, game.judge.jam_ticks, game.judge.smooth_ticks)
      == (other.judge.verdict, other.judge.jam_ticks, other.judge.smooth_ticks)
}

test "each key does its one job, in a jam or out of one, paused or not" {
  var model = Game.new()
  if each(false, true) { model.pedals.tap_brakes() }
  for _ in 0..100 { model.tick() }
  model.is_paused = each(false, true)

  var player = Player { game: model }
  action = each(Action.all)
  player.play(edit model, action, each(keys_for(action)), 3)
  expect is_same(player.game, model)
}

type Turn { action: Action, ticks: FewTicks }
type FewTicks = Int where 0 <= it <= 4
type Turns = List<Turn> where it.size <= 30

test "any run of keys plays the same game as a model with no view" (turns: Turns) {
  var player = after_pressing(""), model = Game.new()
  for turn in turns {
    player.play(edit model, turn.action, keys_for(turn.action)[0], turn.ticks)
    expect is_same(player.game, model)
  }
}

test "r starts again" {
  var player = after_pressing(" s")
  player.wait(3s)
  player.press("r")
  expect player.game.road.cars == Game.new().road.cars and player.game.pedals.pace_kmh == 50
  expect player.game.judge.verdict == :no_jam
}

test "+ and - add and remove traffic, even during a pause" {
  expect after_pressing("+=").game.road.cars.size == 24
  expect after_pressing("p-_-").game.road.cars.size == 19
}

test "a whole game: brake, see the jam, slow down and be told that it's cleared" {
  var player = after_pressing("")
  expect player.sees("FLOWING") and player.sees("Tap space")
  player.press(" ")
  expect player.sees("BRAKING")
  player.wait(5s)
  expect player.sees("JAM 0:02") and player.sees("about 30 km/h")
  player.press(down.repeat(10))
  player.wait(40s)
  expect player.sees("SMOOTHING") and not player.sees("CLEARED")
  player.wait(10s)
  expect player.sees("JAM CLEARED") and player.sees("████████████")
}

test "the screen says when the game is paused, and when the road is full" {
  expect after_pressing("p").sees("PAUSED") and not after_pressing("pp").sees("PAUSED")
  expect after_pressing("+".repeat(30)).sees("44 (full)")
}

test "a small screen says that the road is full too" {
  var player = Player { session: ui.Session.new((72, 22)) }
  player.press("+".repeat(30))
  expect player.sees("cars 44 (full)")
}

type Columns = Int where 45 <= it <= 120
type Rows = Int where 8 <= it <= 40
type Seconds = Int where 0 <= it <= 20

test "at any size, the screen says full just when + would add nothing" (
  columns: Columns,
  rows: Rows,
  seconds: Seconds,
) {
  var player = Player { session: ui.Session.new((columns, rows)) }
  player.game.pedals.tap_brakes()
  for _ in 0..seconds * units.ticks_per_second { player.game.tick() }
  loop {
    count = player.game.road.cars.size
    says_full = player.sees("{count} (full)")
    player.press("+")
    expect says_full == (player.game.road.cars.size == count)
    if says_full { break }
  }
}

test "the game can be drawn at any size, and a small screen keeps the readings" {
  var player = after_pressing(" ")
  player.wait(200ms)
  for columns in [0, 1, 2, 5, 13, 50, 300] {
    for rows in [0, 1, 2, 4, 6, 15, 90] {
      player.session.resize((columns, rows))
      text = player.frame().text()
      if columns >= 50 and rows >= 15 { expect text.contains("YOU") and text.contains("gap") }
    }
  }
}

test "the ring and its tag never cover a reading, even where the dashboard only just fits" {
  (size, has_dashboard) = each(
    ((64, 22), false),
    ((66, 26), false),
    ((76, 22), false),
    ((80, 20), false),
    ((64, 27), true),
    ((66, 27), true),
    ((77, 21), true),
    ((77, 22), true),
    ((80, 24), true),
  )

  var player = Player { session: ui.Session.new(size) }
  player.game.pedals.tap_brakes()
  for _ in 0..60 { player.game.tick() }

  // A lap and a half, in steps of about three meters.
  for _ in 0..250 {
    for _ in 0..5 { player.game.tick() }
    var alone = Frame.new((40, 19))
    dashboard.draw(edit alone, player.game)
    screen = player.frame().text()
    readings = if has_dashboard { alone.text() } else { dashboard.one_line(player.game) }
    for line in readings.lines() { expect screen.contains(line.trim()) }
  }
}

test "the screen shows the ring and the trace of the game as it is now" {
  var player = after_pressing(" ")
  player.wait(each(1s, 8s))
  var ring = Frame.new((50, 22)), chart = Frame.new((27, 20))
  dashboard.draw(edit ring, player.game)
  ring_view.draw(edit ring, player.game.road)
  trace_view.draw(edit chart, player.game.history)

  screen = player.frame().text().lines().map(line => copy line)
  for row, line in ring.text().lines() { expect screen[row + 1].starts_with(line) }
  for row, line in chart.text().lines() { expect screen[row + 2].contains("│{line}") }
}

test "the headline turns from green through amber to red" {
  (time, color) = each((0s, palette.green), (1s, palette.amber), (5s, palette.red))
  var player = after_pressing(" ")
  player.wait(time)
  expect player.frame().runs()[0][0].style.color == color
}
