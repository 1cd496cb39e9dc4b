import ./games { after_a_tap, run, set_cars, set_pace }
import ./road { car_length, ring_length }
import ./terminals { bright_green, shown_with }
import ./units { ticks_per_second }

// The figure beside this label, as it's drawn.
fn shown(game: Game, name: Str) -> Text? {
  var frame = Frame.new((50, 22))
  draw(edit frame, game)
  frame.text().lines().filter_map(line => line.trim().strip_prefix("{name} ")?.trim()).first()
}

fn kmh(speed: Int) -> Int { speed * 3600 / 1_000_000 }

test "the opening readings" {
  game = Game.new()
  expect shown(game, "speed") == "50 km/h" and shown(game, "pace") == "50 km/h"
  expect shown(game, "gap") == "13 m" and shown(game, "cars") == "22"
  expect shown(game, "traffic") == "50-50 km/h" and shown(game, "smooth") is none
  expect one_line(game) == "50 km/h  pace 50  gap 13 m  cars 22"
}

test "every reading follows the road, through a jam and across the join" {
  var game = Game.new()
  count = each(1, 2, 22, 30)
  set_cars(edit game, count)
  set_pace(edit game, 44)
  game.pedals.tap_brakes()

  for _ in 0..90 {
    run(edit game, 1)
    cars = game.road.cars
    speeds = cars.map(car => kmh(car.speed)).sorted()

    // Of all the rear bumpers, the one that you'd reach first.
    gap = cars.map(car => (car.nose - car_length - cars[0].nose).floor_mod(ring_length)).sorted()[0]
    expect shown(game, "gap") == "{gap / 1000} m"
    expect shown(game, "speed") == "{kmh(cars[0].speed)} km/h"
    expect shown(game, "cars") == "{count}"
    expect shown(game, "traffic") == "{speeds[0]}-{speeds[count - 1]} km/h"
    expect one_line(game) == "{kmh(cars[0].speed)} km/h  pace 44  gap {gap / 1000} m  cars {count}"
  }
}

test "the pace is the one that you set, except while you brake" {
  var game = Game.new()
  game.pedals.speed_up()
  expect shown(game, "pace") == "52 km/h"
  game.pedals.tap_brakes()
  run(edit game, 1)
  expect shown(game, "pace") == "BRAKING"
  run(edit game, 1)
  expect shown(game, "pace") == "52 km/h"
}

test "the bar fills with the smooth ticks, and is full only when the jam is cleared" {
  var game = after_a_tap(5)
  expect shown(game, "smooth") == "░░░░░░░░░░░░"
  set_pace(edit game, 30)

  for _ in 0..90 * ticks_per_second {
    game.tick()
    if game.judge.smooth_ticks == 100 { expect shown(game, "smooth") == "██████░░░░░░" }
    expect (shown(game, "smooth") == "████████████") == (game.judge.verdict is :cleared)
  }

  expect game.judge.verdict == :cleared
}

test "with 16 colors, the legend's last swatch is green" {
  var frame = Frame.new((50, 22))
  draw(edit frame, Game.new())
  swatches =
    shown_with(:ansi16, frame).runs().flat_map(row => row.filter(run => run.text.contains("■")))
  expect swatches.last()?.style.color == bright_green
}
