// These tests hold the driving model's tuning in place.
import ./units { to_kmh }

type Drive { road: Road = flowing_road(starting_cars), pedals: Pedals = Pedals.new() }

fn Drive.run(edit self, seconds: Int) {
  for _ in 0..seconds * ticks_per_second { step(edit @road, edit @pedals) }
}

fn Drive.count_between(self, low_kmh: Int, high_kmh: Int) -> Int {
  @road.cars.count(car => low_kmh <= to_kmh(car.speed) <= high_kmh)
}

fn after_a_tap(seconds: Int) -> Drive {
  var drive = Drive {}
  drive.pedals.tap_brakes()
  drive.run(seconds)
  drive
}

test "traffic that's left alone keeps flowing" {
  var drive = Drive {}
  for _ in 0..600 {
    drive.run(1)
    expect drive.count_between(49, 50) == starting_cars
  }
}

test "a small ripple fades" {
  var drive = Drive {}
  drive.pedals.slow_down()
  drive.run(3)
  drive.pedals.speed_up()
  drive.run(120)
  expect drive.count_between(49, 50) == starting_cars
}

test "one tap all but stops the cars behind within five seconds, and not the cars ahead" {
  drive = after_a_tap(5)
  expect drive.road.cars.last_items(4).count(car => to_kmh(car.speed) < 15) >= 3
  expect drive.road.cars[1..12].all(car => to_kmh(car.speed) >= 49)
}

test "the jam travels backward around the loop" {
  var drive = after_a_tap(10)
  for _ in 0..20 {
    before = slowest_place(drive.road)
    drive.run(10)
    moved_back = (before - slowest_place(drive.road)).floor_mod(ring_length)
    expect 0 < moved_back < ring_length / 4
  }
}

fn slowest_place(road: Road) -> Int {
  (road.cars.min_by(car => car.speed) else panic("a road has a car")).place()
}

test "the jam is still there after ten minutes, whether you do nothing or hurry" {
  var drive = after_a_tap(10)
  for _ in 0..each(0, 15) { drive.pedals.speed_up() }
  for _ in 0..600 {
    drive.run(1)
    expect drive.count_between(0, 10) >= 2
  }
}

test "a steady 30 km/h dissolves the jam, whenever you begin, and 50 can then be regained" {
  var drive = after_a_tap(each(5, 15, 25, 35, 45, 200))
  for _ in 0..10 { drive.pedals.slow_down() }
  drive.run(70)
  expect drive.count_between(29, 31) == starting_cars

  for _ in 0..10 {
    drive.pedals.speed_up()
    drive.run(3)
  }

  drive.run(60)
  expect drive.count_between(49, 51) == starting_cars
}

test "in a jam, drivers keep a meter clear without the road having to stop them" {
  var drive = after_a_tap(0)
  for _ in 0..each(0, 15) { drive.pedals.speed_up() }
  for _ in 0..120 * ticks_per_second {
    step(edit drive.road, edit drive.pedals)
    for index in 0..starting_cars { expect drive.road.ahead_of(index).gap >= 1000 }
  }
}
