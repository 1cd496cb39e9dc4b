// These tests play whole games.
import ./coach
import ./games { after_a_tap, jam_of, run, running, set_cars, set_pace }
import ./road { car_length, ring_length }
import ./units { meter, to_kmh }
import ./wins { Drive, Paces, after_paces }

test "a patient pace clears the jam within two minutes" {
  var game = jam_of(22)
  set_pace(edit game, each(26, 30, 34, 38))
  run(edit game, 120)
  expect game.judge.verdict == :cleared
}

test "stopping, crawling, doing nothing and racing don't clear it" {
  var game = jam_of(22)
  set_pace(edit game, each(0, 10, 24, 50, 80))
  for _ in 0..300 {
    run(edit game, 1)
    expect game.judge.verdict == :jammed
  }
}

test "with 22 cars or more, a tap starts a jam within five seconds, and it outlasts ten minutes" {
  var game = Game.new()
  set_cars(edit game, each(22..=44))
  game.pedals.tap_brakes()
  run(edit game, 5)
  for _ in 0..600 {
    expect game.judge.verdict == :jammed
    run(edit game, 1)
  }
}

// Taps, sets a pace of 30 five seconds later, and drives until that jam is cleared.
fn just_cleared() -> Game {
  var game = after_a_tap(5)
  set_pace(edit game, 30)
  while game.judge.verdict is :jammed { game.tick() }
  game
}

test "a tap starts no jam while you're still closing a long gap, but does once you've closed it" {
  (seconds, jams) = each((7, false), (30, true))
  var game = just_cleared()
  set_pace(edit game, 70)
  run(edit game, seconds)
  expect game.judge.verdict != :jammed
  game.pedals.tap_brakes()
  run(edit game, 4)
  for _ in 0..100 {
    run(edit game, 1)
    expect (game.judge.verdict == :jammed) == jams
  }
}

test "at a patient pace, a tap starts a jam that clears with no key pressed" {
  var game = just_cleared()
  game.pedals.tap_brakes()
  run(edit game, 5)
  expect game.judge.verdict == :jammed
  run(edit game, 60)
  expect game.judge.verdict == :cleared
}

// With more cars, a wave grows enough in one lap to block even this pace.
test "with up to 31 cars, one steady pace clears a jam from a standstill" {
  var game = jam_of(each(1..=31))
  set_pace(edit game, 0)
  run(edit game, 60)
  set_pace(edit game, 26)
  run(edit game, 240)
  expect game.judge.verdict == :cleared
}

// Evenly spaced, 34 cars would be crawling.
test "with up to 33 cars, settling at a crawl and then easing up clears a jam" {
  var game = jam_of(each(1..=33))
  set_pace(edit game, 16)
  run(edit game, 120)
  expect game.judge.verdict == :jammed
  for _ in 0..5 {
    game.pedals.speed_up()
    run(edit game, 5)
  }

  run(edit game, 60)
  expect game.judge.verdict == :cleared
}

// Switches between 26 and 24 km/h, to average a speed that the pedals can't hold.
fn Game.feather(edit self, times: Int, fast_ticks: Int, slow_ticks: Int) {
  for _ in 0..times {
    set_pace(edit self, 26)
    for _ in 0..fast_ticks { @tick() }
    set_pace(edit self, 24)
    for _ in 0..slow_ticks { @tick() }
  }
}

// Settles the traffic at a crawl, and then creeps up on the car ahead too gently to start a wave.
fn Game.creep_up(edit self) {
  for kmh in [16, 16, 16, 18, 20, 22, 24] {
    set_pace(edit self, kmh)
    run(edit self, 60)
  }

  @feather(30, 10, 10)
  @feather(30, 7, 5)
  set_pace(edit self, 26)
}

test "with 34 cars, tailgating can just clear a jam, and the coach says so" {
  var game = jam_of(34)
  game.creep_up()
  run(edit game, 5)
  expect game.judge.verdict == :jammed and coach.advice(game).starts_with("That's it")
  run(edit game, 6)
  expect game.judge.verdict == :cleared and coach.advice(game).starts_with("Well driven")
  expect game.road.ahead_of(0).gap < 4000
}

test "with 35 cars or more, the same driving never beats a crawl" {
  var game = jam_of(each(35, 36, 40, 44))
  game.creep_up()
  for _ in 0..60 * ticks_per_second {
    game.tick()
    expect game.judge.verdict == :jammed and game.judge.smooth_ticks == 0
  }
}

type Crowd = Int where 35 <= it <= 44
type Stint { kmh: Kmh, ticks: Few }

// This is the best start that a crowd could have: already at speed, with no wave to calm. Slowing
// from 80 km/h to a crawl takes it about three seconds, and clearing a jam would take ten.
test "35 cars or more can't stay smooth for four seconds, from any speed or gap of yours" (
  count: Crowd,
  kmh: Kmh,
  your_gap: Few,
  stints: List<Stint>,
) {
  var game = Game { road: moving_road(count, your_gap * 500, kmh) }
  for stint in [Stint { kmh, ticks: 20 }] + stints + List.filled(10, Stint { kmh: 26, ticks: 20 }) {
    set_pace(edit game, stint.kmh)
    for _ in 0..stint.ticks {
      game.tick()
      expect game.judge.smooth_ticks < 4 * ticks_per_second
    }
  }
}

// The others share evenly the road that your gap leaves them.
fn moving_road(count: Size, your_gap: Int, kmh: Int) -> Road {
  var road = Road.new(count, 0)
  spacing = (ring_length - your_gap - car_length) / (count - 1)
  for _ in 0..100 {
    road.advance(List.filled_by(count, index => {
      goal = 20_000 + if index == 0 { 0 } else { your_gap + car_length + (index - 1) * spacing }
      units.Speed(min((goal - road.cars[index].nose) * ticks_per_second, units.top_speed))
    }))
  }

  road.advance(List.filled(count, units.from_kmh(kmh)))
  road
}

test "changing the traffic starts the count of smooth seconds again" {
  var game = jam_of(22)
  set_pace(edit game, 30)
  run(edit game, 120)
  if each(true, false) { game.add_car() } else { game.remove_car() }
  expect game.judge.verdict == :no_jam and game.judge.smooth_ticks == 0
}

type Move = brake | pace(Kmh) | add(Few) | remove(Few) | wait(Few)
type Kmh = Int where 0 <= it <= 80
type Few = Int where 1 <= it <= 20

fn Game.play(edit self, move: Move) {
  match move {
    :brake => @pedals.tap_brakes()
    :pace(kmh) => set_pace(edit self, kmh)
    :add(count) => for _ in 0..count { @add_car() }
    :remove(count) => for _ in 0..count { @remove_car() }
    :wait(seconds) => run(edit self, seconds)
  }
}

test "whatever is played, the cars go around the loop once, in order and apart" (
  moves: List<Move>,
) {
  var game = Game.new()
  for move in moves {
    game.play(move)
    places = game.road.cars.map(car => car.place())
    if places.size == 1 { continue }
    spans = List.filled_by(
      places.size,
      at => (places[(at + 1) % places.size] - places[at]).floor_mod(ring_length),
    )
    expect spans.all(span => span >= car_length) and spans.sum() == ring_length
  }
}

// The shortest gap at any tick of these moves, and of five more seconds.
fn closest_call(moves: [Move]) -> Int {
  var game = Game.new(), closest = ring_length
  for move in moves + [Move.wait(5)] {
    :wait(seconds) = move else {
      game.play(move)
      continue
    }

    for _ in 0..seconds * ticks_per_second {
      game.tick()
      for index in 0..game.road.cars.size { closest = min(closest, game.road.ahead_of(index).gap) }
    }
  }

  closest
}

// The road would stop a car at the next bumper, but that would look like a crash.
test "whatever is played, every car brakes in time to leave a gap" (moves: List<Move>) {
  expect closest_call(moves) > 0
}

test "a car that's squeezed into moving traffic may lose a little of its meter" {
  closest = closest_call([:add(1), :brake, :wait(2), :remove(1), :add(5), :wait(2), :add(19)])
  expect 0 < closest < 1000
}

test "a challenge starts paused, where free play would be a minute after adding cars and a tap" {
  (challenge, count, kmh, gap) = each(
    (Challenge.one, 22, 36, 3),
    (Challenge.two, 24, 2, 1),
    (Challenge.three, 26, 0, 1),
    (Challenge.four, 28, 0, 1),
    (Challenge.five, 30, 0, 1),
  )

  var free = Game.new(), game = Game.start(challenge)
  set_cars(edit free, count)
  free.pedals.tap_brakes()
  run(edit free, 60)

  // None of this may change anything.
  if each(true, false) { game.add_car() } else { game.remove_car() }
  run(edit game, 1)

  expect (game.road, game.history, game.pedals) == (free.road, free.history, free.pedals)
  expect game.is_paused and game.judge.verdict == :jammed and game.attempt?.ticks == 0
  (slowest, fastest) = judge.speed_range(game.road)
  expect (game.pedals.pace_kmh, to_kmh(slowest), to_kmh(fastest)) == (50, 0, 69)
  expect (to_kmh(game.road.your_car().speed), game.road.ahead_of(0).gap / meter) == (kmh, gap)
}

fn driven_to_the_end(challenge: Challenge, paces: Paces) -> Game {
  var game = after_paces(challenge, paces)
  run(edit game, 180)
  game
}

fn ending(challenge: Challenge, paces: Paces) -> Text {
  game = driven_to_the_end(challenge, paces)
  some(attempt) = game.attempt else panic("it's a challenge")
  expect game.has_ended()
  medal = attempt.win().map(win => challenge.medal(win.time).name) else "nothing"
  "{medal} at {attempt.tenths()}"
}

expect ending(:one, []) == "nothing at 1800"
expect ending(:one, [(30, 0)]) == "nothing at 1800"
expect ending(:three, [(10, 0), (14, 19), (42, 23)]) == "gold at 554"
expect ending(:four, [(20, 0), (36, 40)]) == "gold at 874"
expect ending(:five, [(16, 0), (32, 50)]) == "gold at 993"
expect ending(:five, [(16, 0), (32, 20)]) == "nothing at 1800"

test "each of the drives that the tests share wins its medal, in its time" {
  (drive, medal) = each(
    (Drive.gold, "gold"),
    (Drive.silver, "silver"),
    (Drive.bronze, "bronze"),
    (Drive.second, "gold"),
  )

  expect ending(drive.challenge, drive.paces) == "{medal} at {drive.tenths}"
}

test "the road stops at a win, or when time is up" {
  var game = driven_to_the_end(:one, each(Drive.silver.paces, [(26, 0)]))
  cars = copy game.road.cars
  run(edit game, 1)
  expect game.road.cars == cars
}

test "whatever was played, a challenge keeps its cars, and starts again the same" (
  challenge: Challenge,
  moves: List<Move>,
) {
  start = Game.start(challenge)
  var game = Game { ..start, is_paused: false }
  for move in moves { game.play(move) }
  expect game.road.cars.size == start.road.cars.size
  again = game.restarted()
  expect (again.road, again.history, again.pedals) == (start.road, start.history, start.pedals)
  expect again.is_paused and again.attempt?.ticks == 0 and again.attempt?.held_ticks == 0
}
