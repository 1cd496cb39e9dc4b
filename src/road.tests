import ./units { from_kmh, top_speed }

fn gaps(road: Road) -> List<Size> {
  List.filled_by(road.cars.size, index => road.ahead_of(index).gap)
}

test "a new road spaces its cars evenly" { expect gaps(Road.new(22, 0)) == List.filled(22, 13_500) }

test "a car alone follows itself around the loop" {
  expect Road.new(1, 7).ahead_of(0) == Ahead { gap: ring_length - car_length, speed: 7 }
}

test "a car's place starts again at the join" {
  var road = Road.new(1, 0)
  for _ in 0..40 * ticks_per_second { road.advance([from_kmh(36)]) }
  expect road.your_car().place() == 4 * meter
}

test "reckless drivers stop at the bumper of a parked car, even across the join" {
  var road = Road.new(3, 0)
  for _ in 0..60 * ticks_per_second { road.advance([0, top_speed, top_speed]) }
  expect road.cars.map(car => car.place())
    == [0, ring_length - 2 * car_length, ring_length - car_length]
  expect road.cars.all(car => car.speed == 0)
}
