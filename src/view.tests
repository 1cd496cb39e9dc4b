import system { FakeDisk, FakeEnv, FakeLog }
import extra/tui { Frame }
import ./games { after_a_tap, is_same, run }
import ./player { Player, after_pressing, down, player_at, player_in, up }
import ./times_file { env_with_home }
import ./units { to_kmh }
import ./wins { Drive }

with Env = env_with_home(), Fs, Disk, FileInfo, FileControl = FakeDisk.new(), Log = FakeLog.new()

// These two let other modules' tests take shortcuts that no key does.
pub fn put_game(edit app: App, take game: Game) { app.begin(game) }

pub fn tick_unseen(edit app: App) { app.past.tick(edit app.game) }

test "the game runs in real time" {
  var player = after_pressing("")
  player.wait(1s)
  expect player.app.game.road.your_car().nose / units.meter == 13  // 50 km/h is 13.9 m/s.
}

test "a tap of the brakes stops your car, which then pulls away by itself" {
  var player = after_pressing(each(" ", "b"))
  player.wait(2s)
  expect player.sees("speed         0 km/h")
  player.wait(2s)
  expect to_kmh(player.app.game.road.your_car().speed) >= 9
}

test "the arrows change your pace, and your car follows it" {
  (key, kmh) = each((up, 52), ("w", 52), (down, 48), ("s", 48))
  var player = after_pressing(key)
  player.wait(1s)
  expect player.sees("speed        {kmh} km/h")
}

test "nothing moves during a pause, and no time is made up afterward" {
  var player = after_pressing("p"), unpaused = after_pressing("")
  player.wait(1s)
  expect player.app.game.road.cars == Game.new().road.cars
  player.press("p")
  player.wait(1s)
  unpaused.wait(1s)
  expect player.app.game.road.cars == unpaused.app.game.road.cars
}

test "a tap of the brakes during a pause takes its full effect when the game goes on" {
  key = each(" ", "b")
  var player = after_pressing("p{key}"), unpaused = after_pressing(key)
  player.wait(3s)
  expect player.sees("BRAKING") and player.app.game.road.cars == Game.new().road.cars
  player.press("p")
  player.wait(2s)
  unpaused.wait(2s)
  expect player.sees("speed         0 km/h")
    and player.app.game.road.cars == unpaused.app.game.road.cars
}

test "if the terminal falls behind, the game doesn't skip ahead" {
  var player = after_pressing(""), prompt = after_pressing("")
  player.session.advance(5s)
  _ = player.frame()
  player.wait(1s)
  prompt.wait(1s + tick_time)
  expect player.app.game.road.cars == prompt.app.game.road.cars
}

type Action = brake | faster | slower | add | remove | pause | restart | nothing

table keys_for(action: Action) -> List<Text> {
  :brake   => [" ", "b", "B"]
  :faster  => [up, "w", "W"]
  :slower  => [down, "s", "S"]
  :add     => ["+", "="]
  :remove  => ["-", "_"]
  :pause   => ["p", "P"]
  :restart => ["r", "R"]
  :nothing => ["x", "\r", "\x1b[C", "0", "1", "5"]
}

// Presses the key and lets some ticks go by, in the view and in a model that has no view.
fn Player.play(edit self, edit model: Game, action: Action, key: Str, ticks: Int) {
  match action {
    :brake => model.pedals.tap_brakes()
    :faster => model.pedals.speed_up()
    :slower => model.pedals.slow_down()
    :add => model.add_car()
    :remove => model.remove_car()
    :pause => model.is_paused = not model.is_paused
    :restart => model = Game.new()
    :nothing => {}
  }

  for _ in 0..ticks { model.tick() }
  @press(key)
  @wait(tick_time * ticks)
}

test "each key does its one job, in a jam or out of one, paused or not" {
  var model = Game.new()
  if each(false, true) { model.pedals.tap_brakes() }
  run(edit model, 5)
  model.is_paused = each(false, true)

  var player = player_in(model)
  action = each(Action.all)
  player.play(edit model, action, each(keys_for(action)), 3)
  expect is_same(player.app.game, model)
}

type Turn { action: Action, ticks: FewTicks }
type FewTicks = Int where 0 <= it <= 4
type Turns = List<Turn> where it.size <= 30

test "any run of keys plays the same game as a model with no view" (turns: Turns) {
  var player = after_pressing(""), model = Game.new()
  for turn in turns {
    player.play(edit model, turn.action, keys_for(turn.action)[0], turn.ticks)
    expect is_same(player.app.game, model)
  }
}

test "r starts again" {
  var player = after_pressing(" s")
  player.wait(3s)
  player.press("r")
  expect player.app.game.road.cars == Game.new().road.cars and player.app.game.pedals.pace_kmh == 50
  expect player.app.game.judge.verdict == :no_jam
}

test "+ and - add and remove traffic, even during a pause" {
  expect after_pressing("+=").app.game.road.cars.size == 24
  expect after_pressing("p-_-").app.game.road.cars.size == 19
}

test "a whole game: brake, see the jam, slow down and be told that it's cleared" {
  var player = after_pressing("")
  expect player.sees("FLOWING") and player.sees("Tap space")
  player.press(" ")
  expect player.sees("BRAKING")
  player.wait(5s)
  expect player.sees("JAM 0:02") and player.sees("about 30 km/h")
  player.press(down.repeat(10))
  player.wait(40s)
  expect player.sees("SMOOTHING") and not player.sees("CLEARED")
  player.wait(10s)
  expect player.sees("JAM CLEARED") and player.sees("████████████")
}

test "the screen says when the game is paused, and when the road is full" {
  expect after_pressing("p").sees("PAUSED") and not after_pressing("pp").sees("PAUSED")
  expect after_pressing("+".repeat(30)).sees("44 (full)")
}

test "a small screen says that the road is full too" {
  var player = player_at((72, 22), "+".repeat(30))
  expect player.sees("cars 44 (full)")
}

type Columns = Int where 45 <= it <= 120
type Rows = Int where 8 <= it <= 40
type Seconds = Int where 0 <= it <= 20

test "at any size, the screen says full just when + would add nothing" (
  columns: Columns,
  rows: Rows,
  seconds: Seconds,
) {
  var player = player_in(after_a_tap(seconds), (columns, rows))
  loop {
    count = player.app.game.road.cars.size
    says_full = player.sees("{count} (full)")
    player.press("+")
    expect says_full == (player.app.game.road.cars.size == count)
    if says_full { break }
  }
}

test "the game can be drawn at any size, and a small screen keeps the readings" {
  var player = after_pressing(" ")
  player.wait(200ms)
  for columns in [0, 1, 2, 5, 13, 50, 300] {
    for rows in [0, 1, 2, 4, 6, 15, 90] {
      player.session.resize((columns, rows))
      text = player.frame().text()
      if columns >= 50 and rows >= 15 { expect text.contains("YOU") and text.contains("gap") }
    }
  }
}

test "the ring and its tag never cover a reading, even where the dashboard only just fits" {
  (size, has_dashboard) = each(
    ((64, 22), false),
    ((66, 26), false),
    ((76, 22), false),
    ((80, 20), false),
    ((64, 27), true),
    ((66, 27), true),
    ((77, 21), true),
    ((77, 22), true),
    ((80, 24), true),
  )

  var player = player_in(after_a_tap(3), size)

  // A lap and a half, in steps of about three meters.
  for _ in 0..250 {
    player.skip(tick_time * 5)
    var alone = Frame.new((40, 19))
    dashboard.draw(edit alone, player.app.game)
    screen = player.frame().text()
    readings = if has_dashboard { alone.text() } else { dashboard.one_line(player.app.game) }
    for line in readings.lines() { expect screen.contains(line.trim()) }
  }
}

test "the screen shows the ring and the trace of the game as it is now" {
  var player = after_pressing(" ")
  player.wait(each(1s, 8s))
  var ring = Frame.new((50, 22)), chart = Frame.new((27, 20))
  dashboard.draw(edit ring, player.app.game)
  ring_view.draw(edit ring, player.app.game.road)
  trace_view.draw(edit chart, player.app.game.history)

  screen = player.frame().text().lines().map(line => copy line)
  for row, line in ring.text().lines() { expect screen[row + 1].starts_with(line) }
  for row, line in chart.text().lines() { expect screen[row + 2].contains("│{line}") }
}

test "the headline turns from green through amber to red" {
  (time, color) = each((0s, palette.green), (1s, palette.amber), (5s, palette.red))
  var player = after_pressing(" ")
  player.wait(time)
  expect player.headline_color() == color
}

test "the line of keys offers u and c, and is one line from 72 columns" {
  var player = player_at((each(72..=90), 24), "")
  last = player.lines()[23]
  expect last == "space brake ↑↓ pace +- cars p pause u undo r restart c challenge q quit"
}

test "a challenge and its result offer u too" {
  var player = player_at((72, 24), "c1")
  expect player.sees_line("space brake ↑↓ pace p pause u undo r restart c challenge q quit")
  player.session.resize(each((72, 24), (40, 12)))
  player.drive("", each(Drive.gold.paces, [(50, 0)]))
  expect player.sees_line("u undo r try again c challenges q quit")
}

test "on a narrower screen, the line of keys breaks between two of them" {
  var player = player_at((40, 12), "")
  expect player.sees("space brake ↑↓ pace +- cars p pause\n")
  expect player.sees("u undo r restart c challenge q quit")
}

test "with 32 cars, the top line has you hold a crawl and then ease up, which clears the jam" {
  var player = after_pressing("{"+".repeat(10)} ")
  player.set_pace(16)
  player.wait_for("CRAWLING 0:48")
  expect player.top_line() == "CRAWLING 0:48 Hold this crawl until the last ripple has gone."
  player.wait_for("Ease up")
  expect player.top_line()
    == "CRAWLING 0:59 A crawl doesn't count. Ease up to a pace of 26 km/h with ↑."
  player.set_pace(26)
  player.wait_for("JAM CLEARED")
  expect player.top_line() == "JAM CLEARED 1:49 Well driven! Tap space for another."
}
