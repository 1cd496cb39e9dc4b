import ./challenge { Challenge }
import ./games { is_same }

type Key = brake | faster | slower | add | remove
type Move = press(Key) | wait(Ticks) | wait_fives(Few) | back(Few)
type Ticks = Int where 1 <= it <= 120
type Few = Int where 1 <= it <= 8
type Moves = List<Move> where it.size <= 25

fn press(edit game: Game, key: Key) {
  match key {
    :brake => game.pedals.tap_brakes()
    :faster => game.pedals.speed_up()
    :slower => game.pedals.slow_down()
    :add => game.add_car()
    :remove => game.remove_car()
  }
}

// A slow model, which keeps no moments. It notes when each key was pressed, and plays them again.
type Model {
  start: Game,
  is_paused: Bool,
  keys: List<(Int, Key)> = [],
  now: Int = 0,
  latest: Int = 0,
}

fn Model.go_back(edit self) {
  now = max(max(@now - 100, @latest - 600), 0)
  (@now, @is_paused) = (now, true)
  @keys.retain(((time, _)) => time <= now)
}

fn Model.replay(self) -> Game {
  var game = copy @start, now = 0
  game.is_paused = false
  for (time, key) in @keys {
    for _ in now..time { game.tick() }
    press(edit game, key)
    now = time
  }

  for _ in now..@now { game.tick() }
  game.is_paused = @is_paused
  game
}

// The real thing, beside its model.
type Pair { game: Game, past: Past = Past.new(), model: Model }

fn Pair.new(start: Game) -> Pair {
  Pair { game: start, model: Model { start, is_paused: start.is_paused } }
}

fn Pair.wait(edit self, ticks: Int) {
  (@game.is_paused, @model.is_paused) = (false, false)
  for _ in 0..ticks {
    if not @game.has_ended() { @model.now += 1 }
    @past.tick(edit @game)
  }

  @model.latest = max(@model.latest, @model.now)
}

fn Pair.play(edit self, move: Move) {
  match move {
    :press(key) => if not @game.has_ended() {
      press(edit @game, key)
      @model.keys.push((@model.now, key))
    }
    :wait(ticks) => @wait(ticks)
    :wait_fives(count) => @wait(100 * count)
    :back(count) => for _ in 0..count {
      was = @model.now
      @model.go_back()
      expect @past.is_empty() == (@model.now == was)
      @past.take_back(edit @game)
      expect @game.is_paused
    }
  }

  expect is_same(@game, @model.replay())
}

test "whatever is taken back, the game is the one that the keys that are left would give" (
  challenge: Challenge?,
  moves: Moves,
) {
  var pair = Pair(if challenge is some(chosen) { Game.start(chosen) } else { Game.new() })
  for move in moves { pair.play(move) }
}

test "a key stays pressed just if it came no later than the moment that's gone back to" {
  (ticks, cars) = each((99, 22), (100, 23), (101, 23))
  var pair = Pair(Game.new())
  for move in [Move.wait(7), :press(:add), :wait(ticks), :back(1)] { pair.play(move) }
  expect pair.game.road.cars.size == cars
}

test "the limit follows the latest time that was reached, and not the time now" {
  (ticks, earliest) = each((1, 400), (599, 400), (600, 400), (601, 401), (750, 550))
  var pair = Pair(Game.start(:one))
  pair.wait(1000)
  pair.play(:back(7))
  pair.wait(ticks)
  pair.play(:back(7))
  expect pair.game.attempt?.ticks == earliest
}

test "the trace gets back even the old lines that it had since dropped" {
  var pair = Pair(Game.new())
  for move in [Move.press(:brake), :wait_fives(8), :wait_fives(8), :wait_fives(8), :wait_fives(8)] {
    pair.play(move)
  }

  pair.play(:back(6))
  expect pair.game.history.latest(5000, 1).size == 1200
}

test "time in a pause leaves nothing to take back" {
  var game = Game.start(:one), past = Past.new()
  past.tick(edit game)
  expect past.is_empty()
}
