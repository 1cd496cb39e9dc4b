import io
import system { FakeDisk, FakeEnv, FakeLog }
import extra/tui { Frame }
import ./games { after_a_tap, is_same, run, too_late }
import ./player { Player, after_pressing, down, player_at, player_in, up }
import ./times_file { env_with_home, home }
import ./units { to_kmh }
import ./wins { Drive }

with Env = env_with_home(), Fs, Disk, FileInfo, FileControl = FakeDisk.new(), Log = FakeLog.new()

// These two let other modules' tests take shortcuts that no key does.
pub fn put_game(edit app: App, take game: Game) { app.begin(game) }

pub fn tick_unseen(edit app: App) { app.past.tick(edit app.game) }

test "the game runs in real time" {
  var player = after_pressing("")
  player.wait(1s)
  expect player.app.game.road.your_car().nose / units.meter == 13  // 50 km/h is 13.9 m/s.
}

test "a tap of the brakes stops your car, which then pulls away by itself" {
  var player = after_pressing(each(" ", "b"))
  player.wait(2s)
  expect player.sees("speed         0 km/h")
  player.wait(2s)
  expect to_kmh(player.app.game.road.your_car().speed) >= 9
}

test "the arrows change your pace, and your car follows it" {
  (key, kmh) = each((up, 52), ("w", 52), (down, 48), ("s", 48))
  var player = after_pressing(key)
  player.wait(1s)
  expect player.sees("speed        {kmh} km/h")
}

test "nothing moves during a pause, and no time is made up afterward" {
  var player = after_pressing("p"), unpaused = after_pressing("")
  player.wait(1s)
  expect player.app.game.road.cars == Game.new().road.cars
  player.press("p")
  player.wait(1s)
  unpaused.wait(1s)
  expect player.app.game.road.cars == unpaused.app.game.road.cars
}

test "a tap of the brakes during a pause takes its full effect when the game goes on" {
  key = each(" ", "b")
  var player = after_pressing("p{key}"), unpaused = after_pressing(key)
  player.wait(3s)
  expect player.sees("BRAKING") and player.app.game.road.cars == Game.new().road.cars
  player.press("p")
  player.wait(2s)
  unpaused.wait(2s)
  expect player.sees("speed         0 km/h")
    and player.app.game.road.cars == unpaused.app.game.road.cars
}

test "if the terminal falls behind, the game doesn't skip ahead" {
  var player = after_pressing(""), prompt = after_pressing("")
  player.session.advance(5s)
  _ = player.frame()
  player.wait(1s)
  prompt.wait(1s + tick_time)
  expect player.app.game.road.cars == prompt.app.game.road.cars
}

type Action = brake | faster | slower | add | remove | pause | restart | nothing

table keys_for(action: Action) -> List<Text> {
  :brake   => [" ", "b", "B"]
  :faster  => [up, "w", "W"]
  :slower  => [down, "s", "S"]
  :add     => ["+", "="]
  :remove  => ["-", "_"]
  :pause   => ["p", "P"]
  :restart => ["r", "R"]
  :nothing => ["x", "\r", "\x1b[C", "0", "1", "5"]
}

// Presses the key and lets some ticks go by, in the view and in a model that has no view.
fn Player.play(edit self, edit model: Game, action: Action, key: Str, ticks: Int) {
  match action {
    :brake => model.pedals.tap_brakes()
    :faster => model.pedals.speed_up()
    :slower => model.pedals.slow_down()
    :add => model.add_car()
    :remove => model.remove_car()
    :pause => model.is_paused = not model.is_paused
    :restart => model = Game.new()
    :nothing => {}
  }

  for _ in 0..ticks { model.tick() }
  @press(key)
  @wait(tick_time * ticks)
}

test "each key does its one job, in a jam or out of one, paused or not" {
  var model = Game.new()
  if each(false, true) { model.pedals.tap_brakes() }
  run(edit model, 5)
  model.is_paused = each(false, true)

  var player = player_in(model)
  action = each(Action.all)
  player.play(edit model, action, each(keys_for(action)), 3)
  expect is_same(player.app.game, model)
}

type Turn { action: Action, ticks: FewTicks }
type FewTicks = Int where 0 <= it <= 4
type Turns = List<Turn> where it.size <= 30

test "any run of keys plays the same game as a model with no view" (turns: Turns) {
  var player = after_pressing(""), model = Game.new()
  for turn in turns {
    player.play(edit model, turn.action, keys_for(turn.action)[0], turn.ticks)
    expect is_same(player.app.game, model)
  }
}

test "r starts again" {
  var player = after_pressing(" s")
  player.wait(3s)
  player.press("r")
  expect player.app.game.road.cars == Game.new().road.cars and player.app.game.pedals.pace_kmh == 50
  expect player.app.game.judge.verdict == :no_jam
}

test "+ and - add and remove traffic, even during a pause" {
  expect after_pressing("+=").app.game.road.cars.size == 24
  expect after_pressing("p-_-").app.game.road.cars.size == 19
}

test "a whole game: brake, see the jam, slow down and be told that it's cleared" {
  var player = after_pressing("")
  expect player.sees("FLOWING") and player.sees("Tap space")
  player.press(" ")
  expect player.sees("BRAKING")
  player.wait(5s)
  expect player.sees("JAM 0:02") and player.sees("about 30 km/h")
  player.press(down.repeat(10))
  player.wait(40s)
  expect player.sees("SMOOTHING") and not player.sees("CLEARED")
  player.wait(10s)
  expect player.sees("JAM CLEARED") and player.sees("████████████")
}

test "the screen says when the game is paused, and when the road is full" {
  expect after_pressing("p").sees("PAUSED") and not after_pressing("pp").sees("PAUSED")
  expect after_pressing("+".repeat(30)).sees("44 (full)")
}

test "a small screen says that the road is full too" {
  var player = player_at((72, 22), "+".repeat(30))
  expect player.sees("cars 44 (full)")
}

type Columns = Int where 45 <= it <= 120
type Rows = Int where 8 <= it <= 40
type Seconds = Int where 0 <= it <= 20

test "at any size, the screen says full just when + would add nothing" (
  columns: Columns,
  rows: Rows,
  seconds: Seconds,
) {
  var player = player_in(after_a_tap(seconds), (columns, rows))
  loop {
    count = player.app.game.road.cars.size
    says_full = player.sees("{count} (full)")
    player.press("+")
    expect says_full == (player.app.game.road.cars.size == count)
    if says_full { break }
  }
}

test "the game can be drawn at any size, and a small screen keeps the readings" {
  var player = after_pressing(" ")
  player.wait(200ms)
  for columns in [0, 1, 2, 5, 13, 50, 300] {
    for rows in [0, 1, 2, 4, 6, 15, 90] {
      player.session.resize((columns, rows))
      text = player.frame().text()
      if columns >= 50 and rows >= 15 { expect text.contains("YOU") and text.contains("gap") }
    }
  }
}

test "the ring and its tag never cover a reading, even where the dashboard only just fits" {
  (size, has_dashboard) = each(
    ((64, 22), false),
    ((66, 26), false),
    ((76, 22), false),
    ((80, 20), false),
    ((64, 27), true),
    ((66, 27), true),
    ((77, 21), true),
    ((77, 22), true),
    ((80, 24), true),
  )

  var player = player_in(after_a_tap(3), size)

  // A lap and a half, in steps of about three meters.
  for _ in 0..250 {
    player.skip(tick_time * 5)
    var alone = Frame.new((40, 19))
    dashboard.draw(edit alone, player.app.game)
    screen = player.frame().text()
    readings = if has_dashboard { alone.text() } else { dashboard.one_line(player.app.game) }
    for line in readings.lines() { expect screen.contains(line.trim()) }
  }
}

test "the screen shows the ring and the trace of the game as it is now" {
  var player = after_pressing(" ")
  player.wait(each(1s, 8s))
  var ring = Frame.new((50, 22)), chart = Frame.new((27, 20))
  dashboard.draw(edit ring, player.app.game)
  ring_view.draw(edit ring, player.app.game.road)
  trace_view.draw(edit chart, player.app.game.history)

  screen = player.frame().text().lines().map(line => copy line)
  for row, line in ring.text().lines() { expect screen[row + 1].starts_with(line) }
  for row, line in chart.text().lines() { expect screen[row + 2].contains("│{line}") }
}

test "the headline turns from green through amber to red" {
  (time, color) = each((0s, palette.green), (1s, palette.amber), (5s, palette.red))
  var player = after_pressing(" ")
  player.wait(time)
  expect player.headline_color() == color
}

test "the line of keys offers u and c, and is one line from 72 columns" {
  var player = player_at((each(72..=90), 24), "")
  last = player.lines()[23]
  expect last == "space brake ↑↓ pace +- cars p pause u undo r restart c challenge q quit"
}

test "a challenge and its result offer u too" {
  var player = player_at((72, 24), "c1")
  expect player.sees_line("space brake ↑↓ pace p pause u undo r restart c challenge q quit")
  player.session.resize(each((72, 24), (40, 12)))
  player.drive("", each(Drive.gold.paces, [(50, 0)]))
  expect player.sees_line("u undo r try again c challenges q quit")
}

test "on a narrower screen, the line of keys breaks between two of them" {
  var player = player_at((40, 12), "")
  expect player.sees("space brake ↑↓ pace +- cars p pause\n")
  expect player.sees("u undo r restart c challenge q quit")
}

test "c lists the challenges, even on a small screen" {
  var player = player_at(each((80, 24), (56, 17), (55, 16), (40, 12)), each("c", "C"))
  for line in [
    "1 22 47 km/h 0:55",
    "2 24 43 km/h 1:00",
    "3 26 39 km/h 1:15",
    "4 28 35 km/h 1:30",
    "5 30 31 km/h 1:45",
    "1-5 start 0 free play c back q quit",
  ] {
    expect player.sees_line(line)
  }

  expect not player.sees("…")
  player.press("q")
  expect player.session.has_quit()
}

test "a digit in the list starts that challenge, and r starts it again" {
  (key, cars, speed, gap) =
    each(("1", 22, 36, 3), ("2", 24, 2, 1), ("3", 26, 0, 1), ("4", 28, 0, 1), ("5", 30, 0, 1))

  var player = after_pressing(" s+c{key}")
  for _ in 0..2 {
    player.wait(1s)
    for words in [
      "JAM 0:00.0 PAUSED",
      "pace 50 km/h",
      "traffic 0-69 km/h",
      "speed {speed} km/h",
      "gap {gap} m",
      "cars {cars}",
    ] {
      expect player.sees_line(words)
    }

    player.press("ps ")
    player.wait(1s)
    expect player.sees("JAM 0:01.0")
    player.press("r")
  }
}

test "the list stops the road and ignores other keys, and c goes back to things as they were" {
  var player = after_pressing("c1p"), undisturbed = after_pressing("c1p")
  player.wait(10s)
  player.press("c {down}+-prw69")
  player.wait(3s)
  player.press("c")
  expect player.sees("JAM 0:10.0") and player.sees_line("pace 50 km/h")
  player.wait(1s)
  undisturbed.wait(11s)
  expect player.sees("JAM 0:11.0") and is_same(player.app.game, undisturbed.app.game)
}

test "c and c leave a paused game paused" {
  var player = after_pressing(each("p", "c1"))
  before = player.frame().text()
  player.press("cc")
  player.wait(1s)
  expect player.sees("PAUSED") and player.frame().text() == before
}

test "c and 0 start free play afresh, where + works and the digits do nothing" {
  var player = after_pressing(each("c3c0", " ++pc0"))
  expect is_same(player.app.game, Game.new()) and player.sees_line("traffic 50-50 km/h")
  player.press("+1")
  expect player.sees_line("cars 23") and player.app.game.attempt is none
}

test "in a challenge, + and - change nothing, and say why until three seconds after the last" {
  start = "c{each(1..=5)}{each("", "p")}"
  size = each((80, 24), (40, 12))
  var player = player_at(size, start), undisturbed = player_at(size, start)
  player.press(each("+++---", "=", "_"))
  player.wait(2s)
  expect player.sees("The traffic is fixed")
  player.press("+")
  player.wait(3s - tick_time)
  expect player.sees("The traffic is fixed")
  player.wait(tick_time)
  undisturbed.wait(5s)
  expect is_same(player.app.game, undisturbed.app.game)
  expect player.frame().text() == undisturbed.frame().text() and not player.sees("+- cars")
}

test "the notice doesn't follow you into the list or another game" {
  expect not after_pressing("c1+{each("c", "r", "c0", "c0+")}").sees("fixed")
}

test "a challenge always shows its goal, and how much of the ten seconds has been held" {
  var player = player_at((each(40, 44, 45, 69, 70, 80), each(12, 24)), "c1")
  expect player.sees_line("goal 47 km/h held 0.0 of 10 s")
  player.set_pace(26)
  player.skip(20s)
  player.set_pace(48)
  player.skip(42s)
  expect player.sees_line("goal 47 km/h held 5.0 of 10 s")
  expect not player.lines()[1].contains("…")
  player.press(" ")
  player.wait(1s)
  expect player.sees_line("goal 47 km/h held 0.0 of 10 s")
}

test "a win shows its time, its medal, your previous best and what the next medal takes" {
  size = each((80, 24), (40, 12))
  var player = player_at(size, "")
  player.drive("c1", Drive.silver.paces)
  expect player.sees("YOU WIN 1:07.0")
  expect player.sees("Silver in 1:07.0") and player.sees("Gold takes 0:55.")
  expect player.sees_all(["Previous best: none", "A new best!"])
  player.drive("r", Drive.silver.paces)
  expect player.sees_all(["Silver in 1:07.0", "Previous best: 1:07.0", "A tie doesn't beat it."])
  expect not player.sees("new best")
  player.drive("r", Drive.bronze.paces)
  expect player.sees_all(["Previous best: 1:07.0", "You didn't beat it."])
  expect player.sees("Bronze in 1:26.9") and player.sees("Silver takes 1:25.")

  var later = player_at(size, "c")
  expect later.sees_all(["0:55 1:07.0 silver", "1:00 - -", "1:15 - -", "1:30 - -", "1:45 - -"])

  player.drive("r", Drive.gold.paces)
  expect player.sees("Gold in 0:42.0") and not player.sees("takes")
  expect player.sees_all(["Previous best: 1:07.0", "A new best!"]) and not player.sees("saved")
}

test "time is up at three minutes, whether or not the jam was cleared, and nothing is saved" {
  var player = player_at((40, 12), "")
  player.drive("c1", [(each(30, 50), 0)])
  expect player.sees("TIME IS UP 3:00.0") and player.sees("Time is up at 3:00.0")
  player.press("cq")
  expect not io.exists(home)
}

test "with under ten seconds left and none held, the top line says it's too late, paused or not" {
  var player = after_pressing("c1p")
  player.skip(170s)
  expect player.top_line().contains("2:50.0") and player.top_line().contains("pace")
  player.wait(tick_time)
  expect player.top_line() == "JAM 2:50.1 {too_late}"
  player.press("p")
  expect player.top_line() == "JAM 2:50.1 PAUSED. {too_late}"
  player.press("p")
  player.wait(3s - tick_time)
  expect player.top_line() == "JAM 2:53.0 {too_late}"
  player.press("u")
  expect player.top_line() == "JAM 2:48.0 PAUSED. Press p to go on. Lower pace to 20 with ↓."
}

test "a win in the last ten seconds is never called too late" {
  var player = after_pressing("c1")
  player.set_pace(26)
  player.skip(132s)
  player.set_pace(48)
  while not player.app.game.has_ended() {
    expect not player.sees("Too late")
    player.wait(tick_time)
  }

  expect player.sees("Bronze in 2:58.9") and not player.sees("Too late")
}

test "the result stays until u, r, c or q" {
  var player = after_pressing("")
  player.drive("c1", Drive.gold.paces)
  (screen, game) = (player.frame().text(), player.app.game)
  expect player.sees_line("u undo r try again c challenges q quit")
  for keys in [" ", up, down, "+", "-", "p", "0", "2", "\r", "cc"] {
    player.press(keys)
    player.wait(1s)
    expect player.frame().text() == screen and is_same(player.app.game, game)
  }

  player.press("r")
  expect player.sees("JAM 0:00.0") and not player.sees("Gold in")
}

test "the goal's line gains its bar at 45 columns, and the gold time at 70" {
  bar = "░".repeat(12)
  (columns, rest) =
    each((44, ""), (45, " {bar}"), (69, " {bar}"), (70, " {bar} challenge 3, gold 1:15"))

  var player = player_at((columns, 24), "c3")
  expect player.lines()[1] == "goal 39 km/h held 0.0 of 10 s{rest}"
}

test "the list explains the challenges from 56 by 17, and below that still has all five" {
  (size, explains) = each(((56, 17), true), ((55, 17), false), ((56, 16), false))
  var player = player_at(size, "c")
  expect player.sees("Win the speed back") == explains
  expect player.sees_all(["1 22 47", "2 24 43", "3 26 39", "4 28 35", "5 30 31"])
}

test "with 32 cars, the top line has you hold a crawl and then ease up, which clears the jam" {
  var player = after_pressing("{"+".repeat(10)} ")
  player.set_pace(16)
  player.wait_for("CRAWLING 0:48")
  expect player.top_line() == "CRAWLING 0:48 Hold this crawl until the last ripple has gone."
  player.wait_for("Ease up")
  expect player.top_line()
    == "CRAWLING 0:59 A crawl doesn't count. Ease up to a pace of 26 km/h with ↑."
  player.set_pace(26)
  player.wait_for("JAM CLEARED")
  expect player.top_line() == "JAM CLEARED 1:49 Well driven! Tap space for another."
}

test "a cleared jam is green even when it's too late to win, and time being up is red" {
  var player = after_pressing("c1")
  player.set_pace(30)
  player.skip(175s)
  expect player.top_line() == "JAM CLEARED 2:55.0 {too_late}"
  expect player.headline_color() == palette.green
  player.wait(5s)
  expect player.sees("TIME IS UP 3:00.0") and player.headline_color() == palette.red
}
