// Presses keys in free play, and checks what they and the clock do to the game.
import system { FakeDisk, FakeLog }
import ./game { Game }
import ./games { is_same, run }
import ./player { Player, after_pressing, down, player_in, up }
import ./times_file { env_with_home }
import ./units { tick_time, to_kmh }

with Env = env_with_home(), Fs, Disk, FileInfo, FileControl = FakeDisk.new(), Log = FakeLog.new()

test "the game runs in real time" {
  var player = after_pressing("")
  player.wait(1s)
  expect player.app.game.road.your_car().nose / units.meter == 13  // 50 km/h is 13.9 m/s.
}

test "a tap of the brakes stops your car, which then pulls away by itself" {
  var player = after_pressing(each(" ", "b"))
  player.wait(2s)
  expect player.sees("speed         0 km/h")
  player.wait(2s)
  expect to_kmh(player.app.game.road.your_car().speed) >= 9
}

test "the arrows change your pace, and your car follows it" {
  (key, kmh) = each((up, 52), ("w", 52), (down, 48), ("s", 48))
  var player = after_pressing(key)
  player.wait(1s)
  expect player.sees("speed        {kmh} km/h")
}

test "nothing moves during a pause, and no time is made up afterward" {
  var player = after_pressing("p"), unpaused = after_pressing("")
  player.wait(1s)
  expect player.app.game.road.cars == Game.new().road.cars
  player.press("p")
  player.wait(1s)
  unpaused.wait(1s)
  expect player.app.game.road.cars == unpaused.app.game.road.cars
}

test "a tap of the brakes during a pause takes its full effect when the game goes on" {
  key = each(" ", "b")
  var player = after_pressing("p{key}"), unpaused = after_pressing(key)
  player.wait(3s)
  expect player.sees("BRAKING") and player.app.game.road.cars == Game.new().road.cars
  player.press("p")
  player.wait(2s)
  unpaused.wait(2s)
  expect player.sees("speed         0 km/h")
    and player.app.game.road.cars == unpaused.app.game.road.cars
}

test "if the terminal falls behind, the game doesn't skip ahead" {
  var player = after_pressing(""), prompt = after_pressing("")
  player.session.advance(5s)
  _ = player.frame()
  player.wait(1s)
  prompt.wait(1s + tick_time)
  expect player.app.game.road.cars == prompt.app.game.road.cars
}

type Action = brake | faster | slower | add | remove | pause | restart | nothing

table keys_for(action: Action) -> List<Text> {
  :brake   => [" ", "b", "B"]
  :faster  => [up, "w", "W"]
  :slower  => [down, "s", "S"]
  :add     => ["+", "="]
  :remove  => ["-", "_"]
  :pause   => ["p", "P"]
  :restart => ["r", "R"]
  :nothing => ["x", "\r", "\x1b[C", "0", "1", "5"]
}

// Presses the key and lets some ticks go by, in the view and in a model that has no view.
fn Player.play(edit self, edit model: Game, action: Action, key: Str, ticks: Int) {
  match action {
    :brake => model.pedals.tap_brakes()
    :faster => model.pedals.speed_up()
    :slower => model.pedals.slow_down()
    :add => model.add_car()
    :remove => model.remove_car()
    :pause => model.is_paused = not model.is_paused
    :restart => model = Game.new()
    :nothing => {}
  }

  for _ in 0..ticks { model.tick() }
  @press(key)
  @wait(tick_time * ticks)
}

test "each key does its one job, in a jam or out of one, paused or not" {
  var model = Game.new()
  if each(false, true) { model.pedals.tap_brakes() }
  run(edit model, 5)
  model.is_paused = each(false, true)

  var player = player_in(model)
  action = each(Action.all)
  player.play(edit model, action, each(keys_for(action)), 3)
  expect is_same(player.app.game, model)
}

type Turn { action: Action, ticks: FewTicks }
type FewTicks = Int where 0 <= it <= 4
type Turns = List<Turn> where it.size <= 30

test "any run of keys plays the same game as a model with no view" (turns: Turns) {
  var player = after_pressing(""), model = Game.new()
  for turn in turns {
    player.play(edit model, turn.action, keys_for(turn.action)[0], turn.ticks)
    expect is_same(player.app.game, model)
  }
}

test "r starts again" {
  var player = after_pressing(" s")
  player.wait(3s)
  player.press("r")
  expect player.app.game.road.cars == Game.new().road.cars and player.app.game.pedals.pace_kmh == 50
  expect player.app.game.judge.verdict == :no_jam
}

test "+ and - add and remove traffic, even during a pause" {
  expect after_pressing("+=").app.game.road.cars.size == 24
  expect after_pressing("p-_-").app.game.road.cars.size == 19
}

test "a whole game: brake, see the jam, slow down and be told that it's cleared" {
  var player = after_pressing("")
  expect player.sees("FLOWING") and player.sees("Tap space")
  player.press(" ")
  expect player.sees("BRAKING")
  player.wait(5s)
  expect player.sees("JAM 0:02") and player.sees("about 30 km/h")
  player.press(down.repeat(10))
  player.wait(40s)
  expect player.sees("SMOOTHING") and not player.sees("CLEARED")
  player.wait(10s)
  expect player.sees("JAM CLEARED") and player.sees("████████████")
}

test "with 32 cars, the top line has you hold a crawl and then ease up, which clears the jam" {
  var player = after_pressing("{"+".repeat(10)} ")
  player.set_pace(16)
  player.wait_for("CRAWLING 0:48")
  expect player.top_line() == "CRAWLING 0:48 Hold this crawl until the last ripple has gone."
  player.wait_for("Ease up")
  expect player.top_line()
    == "CRAWLING 0:59 A crawl doesn't count. Ease up to a pace of 26 km/h with ↑."
  player.set_pace(26)
  player.wait_for("JAM CLEARED")
  expect player.top_line() == "JAM CLEARED 1:49 Well driven! Tap space for another."
}
