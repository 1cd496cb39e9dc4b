// Helpers for the tests that play a game without a screen.
import ./challenge { Challenge }
import ./game { Game }
import ./units { ticks_per_second }

pub const too_late = "Too late to win. Press u or r."

// A generated pace is twice one of these, since paces go in steps of 2 km/h.
pub type HalfKmh = Int where 0 <= it <= 40

pub fn run(edit game: Game, seconds: Int) {
  for _ in 0..seconds * ticks_per_second { game.tick() }
}

pub fn set_pace(edit game: Game, kmh: Int) {
  while game.pedals.pace_kmh > kmh { game.pedals.slow_down() }
  while game.pedals.pace_kmh < kmh { game.pedals.speed_up() }
}

pub fn set_cars(edit game: Game, count: Int) {
  while game.road.cars.size > count { game.remove_car() }
  while game.road.cars.size < count { game.add_car() }
}

// Free play, this long after a tap of the brakes at its first instant.
pub fn after_a_tap(seconds: Int) -> Game {
  var game = Game.new()
  game.pedals.tap_brakes()
  run(edit game, seconds)
  game
}

// A jam that a tap started. The pace is set once it has begun, and the count of cars is changed
// `seconds` after the tap.
pub fn jam_of(count: Int, seconds: Int = 30, kmh: Int = 50) -> Game {
  var game = after_a_tap(3)
  expect game.judge.verdict == :jammed
  set_pace(edit game, kmh)
  run(edit game, seconds - 3)
  set_cars(edit game, count)
  game
}

// A challenge at its start, with the pause ended.
pub fn running(challenge: Challenge) -> Game {
  var game = Game.start(challenge)
  game.is_paused = false
  game
}

// Compares everything in two games, apart from what's kept only for the proofs.
pub fn is_same(game: Game, other: Game) -> Bool {
  (game.road, game.pedals, game.is_paused, game.history)
      == (other.road, other.pedals, other.is_paused, other.history)
    and (game.judge.verdict, game.judge.jam_ticks, game.judge.smooth_ticks)
      == (other.judge.verdict, other.judge.jam_ticks, other.judge.smooth_ticks)
    and game.attempt.map(it => (it.challenge, it.ticks, it.held_ticks))
      == other.attempt.map(it => (it.challenge, it.ticks, it.held_ticks))
}
