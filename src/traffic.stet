// Puts the drivers on the road.
import ./driver
import ./judge { crawl_kmh }
import ./pedals { Pedals }
import ./road { Ahead, Road, car_length, gap_at, ring_length, tail_ahead }
import ./units { Speed, from_kmh, ticks_per_second }

// As many as in Sugiyama's experiment, which first made a phantom jam on a real ring.
pub const starting_cars = 22

// The speed at which this many cars flow when they're evenly spaced.
pub fn even_speed(count: Size) -> Speed {
  require 1 <= count <= ring_length / car_length

  driver.comfortable_speed(ring_length / count - car_length)
}

// Whether there are too many cars to beat a crawl, even if you tailgate to give the others room.
pub fn must_crawl(road: Road) -> Bool {
  claim result == (road.cars.size >= 35)

  // However they're spaced, some other driver is too close to be content with 25 km/h.
  claim if result {
    any index in 1..road.cars.size {
      driver.comfortable_speed(gap_at(road.cars, index)) * 3600 < 25_000_000
    }
  }

  road.cars.size > 1 and driver.comfortable_speed(road.even_share()) < from_kmh(crawl_kmh)
}

pub fn flowing_road(count: Size) -> Road { Road.new(count, even_speed(count)) }

// Runs one tick. Every driver decides from the same moment, and then all the cars move.
pub fn step(edit road: Road, edit pedals: Pedals) {
  claim road.cars.size == (old road).cars.size

  // Another driver's new speed depends only on their old one and on the car ahead.
  claim every index in 1..road.cars.size {
    road.cars[index].speed == reaction((old road).cars[index].speed, (old road).ahead_of(index))
  }

  claim every index, was in (old road).cars {
    was.nose <= road.cars[index].nose <= tail_ahead((old road).cars, index)
  }

  var speeds = List.filled_by(road.cars.size, index => {
    driver.follow(road.cars[index].speed, road.ahead_of(index))
  })

  speeds[0] = pedals.drive(road.your_car().speed, road.ahead_of(0))
  road.advance(speeds)
}

// What the driver asks for, as far as the road ahead is clear.
pub spec fn reaction(speed: Speed, ahead: Ahead) -> Int {
  min(driver.follow(speed, ahead), ahead.gap * ticks_per_second)
}
