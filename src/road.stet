// Where the cars are. Drivers only ask for a speed, and this module decides how far each car really
// moves, so no driving model and no key can make two cars collide.
import ./units { Speed, meter, ticks_per_second }

pub const ring_length = 396 * meter
pub const car_length = 4500

// `nose` is how far the front bumper is along the road, counting every lap. It never wraps, so the
// order of the cars is just the order of their noses.
pub data Car { nose: Size, speed: Speed }

// Where the front bumper is on the loop, measured from the join.
pub fn Car.place(self) -> Size { @nose % ring_length }

// Your car is first, and each car follows the next. The last one follows yours, a lap further on.
pub type Road { pub readonly cars: List<Car> }
  claim @cars.size >= 1
  claim is_in_single_file(@cars)

// Each car is wholly ahead of every earlier one, and wholly behind that one's next lap.
pub spec fn is_in_single_file(cars: [Car]) -> Bool {
  every behind in 0..cars.size {
    every ahead in behind + 1..cars.size {
      car_length <= cars[ahead].nose - cars[behind].nose <= ring_length - car_length
    }
  }
}

// The harm that single file rules out: no point of the loop is ever under two cars.
pub proof fn cars_never_overlap(road: Road, first: Size, second: Size, point: Int) {
  require first < second < road.cars.size, 0 <= point < ring_length
  claim not (covers(road.cars[first], point) and covers(road.cars[second], point))
}

spec fn covers(car: Car, point: Int) -> Bool {
  (car.nose - point).floor_mod(ring_length) < car_length
}

// Spaces the cars evenly, with yours at the join.
pub fn Road.new(count: Size, speed: Speed) -> Road {
  require count >= 1, count <= ring_length / car_length
  claim result.cars.size == count

  spacing = ring_length / count
  Road { cars: List.filled_by(count, index => Car { nose: index * spacing, speed }) }
}

pub fn Road.your_car(self) -> Car { @cars[0] }

// All that a driver can see of the traffic: the clear road up to the next car, and that car's
// speed.
pub data Ahead { gap: Size, speed: Speed }

pub fn Road.ahead_of(self, index: Size) -> Ahead {
  require index < @cars.size
  claim result.gap == tail_ahead(@cars, index) - @cars[index].nose
  claim result.gap < ring_length
  claim result.speed == @cars[(index + 1) % @cars.size].speed

  (leader, lap) = if index + 1 < @cars.size {
    (@cars[index + 1], 0)
  } else {
    (@cars[0], ring_length)
  }

  Ahead { gap: leader.nose + lap - car_length - @cars[index].nose, speed: leader.speed }
}

// Where the rear bumper of the next car is.
pub spec fn tail_ahead(cars: [Car], index: Int) -> Int {
  require 0 <= index < cars.size

  if index + 1 < cars.size {
    cars[index + 1].nose - car_length
  } else {
    cars[0].nose + ring_length - car_length
  }
}

// Moves every car on by one tick. Each gets the speed that it asks for, unless that would take it
// further than the road that's clear ahead of it.
pub fn Road.advance(edit self, speeds: [Speed]) {
  require speeds.size == @cars.size
  claim @cars.size == (old @cars).size
  claim every index, was in old @cars {
    @cars[index].speed
        == min(speeds[index], (tail_ahead(old @cars, index) - was.nose) * ticks_per_second)
      and @cars[index].nose == was.nose + @cars[index].speed / ticks_per_second
  }

  // No car reverses, or jumps through the one ahead between two ticks.
  claim every index, was in old @cars {
    was.nose <= @cars[index].nose <= tail_ahead(old @cars, index)
  }

  @cars = List.filled_by(@cars.size, index => {
    speed: Speed = min(speeds[index], @ahead_of(index).gap * ticks_per_second)
    Car { nose: @cars[index].nose + speed / ticks_per_second, speed }
  })
}
