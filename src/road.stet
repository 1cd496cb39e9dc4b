// Where the cars are. Drivers only ask for a speed, and this module decides how far each car really
// moves, so no driving model and no key can make two cars collide.
import ./units { Speed, meter, ticks_per_second }

pub const ring_length = 396 * meter
pub const car_length = 4500

// `nose` is how far the front bumper is along the road, counting every lap. It never wraps, so the
// order of the cars is just the order of their noses.
pub data Car { nose: Size, speed: Speed }

// Where the front bumper is on the loop, measured from the join.
pub fn Car.place(self) -> Size { @nose % ring_length }

// Your car is first, and each car follows the next. The last one follows yours, a lap further on.
pub type Road { pub readonly cars: List<Car> }
  claim @cars.size >= 1
  claim is_in_single_file(@cars)

// Each car is wholly ahead of every earlier one, and wholly behind that one's next lap.
pub spec fn is_in_single_file(cars: [Car]) -> Bool {
  every behind in 0..cars.size {
    every ahead in behind + 1..cars.size {
      car_length <= cars[ahead].nose - cars[behind].nose <= ring_length - car_length
    }
  }
}

// The harm that single file rules out: no point of the loop is ever under two cars.
pub proof fn cars_never_overlap(road: Road, first: Size, second: Size, point: Int) {
  require first < second < road.cars.size, 0 <= point < ring_length
  claim not (covers(road.cars[first], point) and covers(road.cars[second], point))
}

spec fn covers(car: Car, point: Int) -> Bool {
  (car.nose - point).floor_mod(ring_length) < car_length
}

// Spaces the cars evenly, with yours at the join.
pub fn Road.new(count: Size, speed: Speed) -> Road {
  require count >= 1, count <= ring_length / car_length
  claim result.cars.size == count

  spacing = ring_length / count
  Road { cars: List.filled_by(count, index => Car { nose: index * spacing, speed }) }
}

pub fn Road.your_car(self) -> Car { @cars[0] }

// All that a driver can see of the traffic: the clear road up to the next car, and that car's
// speed.
pub data Ahead { gap: Size, speed: Speed }

pub fn Road.ahead_of(self, index: Size) -> Ahead {
  require index < @cars.size
  claim result.gap == tail_ahead(@cars, index) - @cars[index].nose
  claim result.gap < ring_length
  claim result.speed == @cars[(index + 1) % @cars.size].speed

  (leader, lap) = if index + 1 < @cars.size {
    (@cars[index + 1], 0)
  } else {
    (@cars[0], ring_length)
  }

  Ahead { gap: leader.nose + lap - car_length - @cars[index].nose, speed: leader.speed }
}

// Where the rear bumper of the next car is.
pub spec fn tail_ahead(cars: [Car], index: Int) -> Int {
  require 0 <= index < cars.size

  if index + 1 < cars.size {
    cars[index + 1].nose - car_length
  } else {
    cars[0].nose + ring_length - car_length
  }
}

// Moves every car on by one tick. Each gets the speed that it asks for, unless that would take it
// further than the road that's clear ahead of it.
pub fn Road.advance(edit self, speeds: [Speed]) {
  require speeds.size == @cars.size
  claim @cars.size == (old @cars).size
  claim every index, was in old @cars {
    @cars[index].speed
        == min(speeds[index], (tail_ahead(old @cars, index) - was.nose) * ticks_per_second)
      and @cars[index].nose == was.nose + @cars[index].speed / ticks_per_second
  }

  // No car reverses, or jumps through the one ahead between two ticks.
  claim every index, was in old @cars {
    was.nose <= @cars[index].nose <= tail_ahead(old @cars, index)
  }

  @cars = List.filled_by(@cars.size, index => {
    speed: Speed = min(speeds[index], @ahead_of(index).gap * ticks_per_second)
    Car { nose: @cars[index].nose + speed / ticks_per_second, speed }
  })
}

// A car joins only where it leaves a meter clear at each end.
const joining_gap = car_length + 2 * meter

// The car with the longest gap ahead of it.
fn Road.roomiest(self) -> Size {
  claim result < @cars.size
  claim every index in 0..@cars.size { gap_at(@cars, index) <= gap_at(@cars, result) }

  var best = 0
  for index in 1..@cars.size {
    if @ahead_of(index).gap > @ahead_of(best).gap { best = index }
  }

  best
}

pub spec fn gap_at(cars: [Car], index: Int) -> Int {
  require 0 <= index < cars.size

  tail_ahead(cars, index) - cars[index].nose
}

// The gap that each other driver would have if you left none, and they shared the road evenly.
pub fn Road.even_share(self) -> Size {
  require @cars.size >= 2
  claim result == (ring_length - @cars.size * car_length) / (@cars.size - 1)

  // However the cars are really spaced, one of those drivers has no more than that.
  claim any index in 1..@cars.size { gap_at(@cars, index) <= result }

  share = (ring_length - @cars.size * car_length) / (@cars.size - 1)
  proof gaps_add_up(@cars, @cars.size - 1, share)
  share
}

// If the drivers from the second to `last` each have more than `gap`, they take up this much road.
proof fn gaps_add_up(cars: [Car], last: Int, gap: Int) {
  require 1 <= last < cars.size
  claim if every index in 1..=last { gap_at(cars, index) > gap } {
    tail_ahead(cars, last) + car_length - cars[1].nose >= last * (gap + 1 + car_length)
  }

  if last > 1 { gaps_add_up(cars, last - 1, gap) }
}

pub fn Road.has_room(self) -> Bool {
  // That's 4.5 m for the car, and a meter at each end.
  claim result == any index in 0..@cars.size { gap_at(@cars, index) >= 6500 }

  @ahead_of(@roomiest()).gap >= joining_gap
}

// Adds a car in the middle of the longest gap, and returns false if it doesn't fit.
pub fn Road.add_car(edit self) -> Bool {
  claim result == (old self).has_room()
  claim if result { has_one_more(@cars, old @cars) } else { @cars == old @cars }
  claim if result {
    any added in 1..@cars.size { splits_longest_gap(@cars, old @cars, added) }
  }

  if not @has_room() { return false }
  behind = @roomiest()
  ahead = @ahead_of(behind)
  nose = @cars[behind].nose + (ahead.gap + car_length) / 2
  @cars.insert(behind + 1, Car { nose, speed: (@cars[behind].speed + ahead.speed) / 2 })
  prove old @cars == @cars[..behind + 1] + @cars[behind + 2..]
  true
}

// The car at `added` is new. It's in the middle of the longest gap, with a meter clear at each end.
spec fn splits_longest_gap(more: [Car], fewer: [Car], added: Int) -> Bool {
  require 1 <= added < more.size

  more.size == fewer.size + 1
    and fewer == more[..added] + more[added + 1..]
    and 1000 <= gap_at(more, added - 1) <= gap_at(more, added) <= gap_at(more, added - 1) + 1
    and every index in 0..fewer.size { gap_at(fewer, index) <= gap_at(fewer, added - 1) }
}

// Removes the car that leaves the shortest hole, and returns false if there's only yours.
pub fn Road.remove_car(edit self) -> Bool {
  claim result == (old @cars.size > 1)
  claim if result { has_one_more(old @cars, @cars) } else { @cars == old @cars }
  claim if result {
    any gone in 1..(old @cars).size {
      @cars == (old @cars)[..gone] + (old @cars)[gone + 1..]
        and every other in 1..(old @cars).size {
          hole_at(old @cars, gone) <= hole_at(old @cars, other)
        }
    }
  }

  if @cars.size == 1 { return false }
  var tightest = 1
  for index in 2..@cars.size {
    invariant every other in 1..index { hole_at(@cars, tightest) <= hole_at(@cars, other) }

    if @room_around(index) < @room_around(tightest) { tightest = index }
  }

  @cars.remove(tightest)
  true
}

fn Road.room_around(self, index: Size) -> Int {
  require 1 <= index < @cars.size
  claim result == hole_at(@cars, index) - car_length

  @ahead_of(index - 1).gap + @ahead_of(index).gap
}

// The gap that there would be if this car were gone.
spec fn hole_at(cars: [Car], index: Int) -> Int {
  require 1 <= index < cars.size

  tail_ahead(cars, index) - cars[index - 1].nose
}

// The two have the same cars at the same places and speeds, but for one that isn't yours.
pub spec fn has_one_more(more: [Car], fewer: [Car]) -> Bool {
  any extra in 1..more.size { fewer == more[..extra] + more[extra + 1..] }
}
