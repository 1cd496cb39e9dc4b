// The simulation counts in whole millimeters and ticks, so that it's exact and repeats exactly.

pub const meter = 1000
pub const ticks_per_second = 20
pub const tick_time = 1s / ticks_per_second

// No car can go faster than this, in km/h.
pub const top_kmh = 80

// In millimeters per second.
pub type Speed = Int where 0 <= it <= top_speed

pub const top_speed = (top_kmh * 2500).ceil_div(9)

// Rounds up, so that a car at this speed is never slower than the figure that was asked for.
pub fn from_kmh(kmh: Int) -> Speed {
  require 0 <= kmh <= top_kmh

  (kmh * 2500).ceil_div(9)
}

// Rounds down, so that a car that's shown at a speed has reached it.
pub fn to_kmh(speed: Speed) -> Int { speed * 9 / 2500 }

expect from_kmh(36) == 10 * meter

test "a whole number of km/h reads back the same" {
  kmh = each(0..=top_kmh)
  expect to_kmh(from_kmh(kmh)) == kmh
}
