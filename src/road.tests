import ./units { from_kmh, top_speed }

fn gaps(road: Road) -> List<Size> {
  List.filled_by(road.cars.size, index => road.ahead_of(index).gap)
}

test "a new road spaces its cars evenly" { expect gaps(Road.new(22, 0)) == List.filled(22, 13_500) }

test "a car alone follows itself around the loop" {
  expect Road.new(1, 7).ahead_of(0) == Ahead { gap: ring_length - car_length, speed: 7 }
}

test "a car's place starts again at the join" {
  var road = Road.new(1, 0)
  for _ in 0..40 * ticks_per_second { road.advance([from_kmh(36)]) }
  expect road.your_car().place() == 4 * meter
}

test "reckless drivers stop at the bumper of a parked car, even across the join" {
  var road = Road.new(3, 0)
  for _ in 0..60 * ticks_per_second { road.advance([0, top_speed, top_speed]) }
  expect road.cars.map(car => car.place())
    == [0, ring_length - 2 * car_length, ring_length - car_length]
  expect road.cars.all(car => car.speed == 0)
}

test "a new car takes the middle of the longest gap, even the one across the join" {
  var road = Road.new(2, 0)
  for _ in 0..ticks_per_second { road.advance([2 * meter, 0]) }
  expect road.add_car()
  expect road.cars.map(car => car.place() / meter) == [2, 198, 298]
  expect road.cars[2].speed == meter
}

test "cars can be added until the road is full" {
  var road = Road.new(22, 0)
  while road.add_car() {}
  expect road.cars.size == 44 and not road.has_room()
  expect gaps(road).all(gap => gap >= meter)
}

test "removing takes the most hemmed in car, and never yours" {
  var road = Road.new(3, 0)
  expect road.add_car() and road.remove_car()
  expect road.cars == Road.new(3, 0).cars
  expect road.remove_car() and road.remove_car() and not road.remove_car()
  expect road.cars == [Car { nose: 0, speed: 0 }]
}
