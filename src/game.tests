// These tests play whole games.
import ./road { car_length, ring_length }
import ./units { ticks_per_second }

fn Game.run(edit self, seconds: Int) {
  for _ in 0..seconds * ticks_per_second { @tick() }
}

fn Game.set_pace(edit self, kmh: Int) {
  while @pedals.pace_kmh > kmh { @pedals.slow_down() }
  while @pedals.pace_kmh < kmh { @pedals.speed_up() }
}

fn jammed_game() -> Game {
  var game = Game.new()
  game.pedals.tap_brakes()
  game.run(3)
  expect game.judge.verdict == :jammed
  game.run(27)
  game
}

test "a patient pace clears the jam within two minutes" {
  var game = jammed_game()
  game.set_pace(each(26, 30, 34, 38))
  game.run(120)
  expect game.judge.verdict == :cleared
}

test "stopping, crawling, doing nothing and racing don't clear it" {
  var game = jammed_game()
  game.set_pace(each(0, 10, 24, 50, 80))
  for _ in 0..300 {
    game.run(1)
    expect game.judge.verdict == :jammed
  }
}

fn jammed_game_of(count: Int) -> Game {
  var game = jammed_game()
  while game.road.cars.size > count { game.remove_car() }
  while game.road.cars.size < count { game.add_car() }
  game
}

// With more cars, a wave grows enough in one lap to block even this pace.
test "with up to 31 cars, one steady pace clears a jam from a standstill" {
  var game = jammed_game_of(each(1..=31))
  game.set_pace(0)
  game.run(60)
  game.set_pace(26)
  game.run(240)
  expect game.judge.verdict == :cleared
}

// Evenly spaced, 34 cars would be crawling.
test "with any number of cars that can flow, settling at a crawl and then easing up clears a jam" {
  var game = jammed_game_of(each(1..=33))
  game.set_pace(16)
  game.run(120)
  expect game.judge.verdict == :jammed
  for _ in 0..5 {
    game.pedals.speed_up()
    game.run(5)
  }

  game.run(60)
  expect game.judge.verdict == :cleared
}

test "changing the traffic starts the count of smooth seconds again" {
  var game = jammed_game()
  game.set_pace(30)
  game.run(120)
  if each(true, false) { game.add_car() } else { game.remove_car() }
  expect game.judge.verdict == :no_jam and game.judge.smooth_ticks == 0
}

type Move = brake | pace(Kmh) | add(Few) | remove(Few) | wait(Few)
type Kmh = Int where 0 <= it <= 80
type Few = Int where 1 <= it <= 20

test "whatever is played, the cars go around the loop once, in order and apart" (
  moves: List<Move>,
) {
  var game = Game.new()
  for move in moves {
    match move {
      :brake => game.pedals.tap_brakes()
      :pace(kmh) => game.set_pace(kmh)
      :add(count) => for _ in 0..count { game.add_car() }
      :remove(count) => for _ in 0..count { game.remove_car() }
      :wait(seconds) => game.run(seconds)
    }

    places = game.road.cars.map(car => car.place())
    if places.size == 1 { continue }
    spans = List.filled_by(
      places.size,
      at => (places[(at + 1) % places.size] - places[at]).floor_mod(ring_length),
    )
    expect spans.all(span => span >= car_length) and spans.sum() == ring_length
  }
}
