// How your car drives. A terminal can't tell that a key is being held, so you set a pace, and the
// car holds it whenever the road ahead allows.
import ./driver
import ./road { Ahead }
import ./units { Speed, from_kmh, meter, ticks_per_second, top_kmh }

const starting_kmh = 50
pub const step_kmh = 2
const tap_ticks = 2 * ticks_per_second

// How quickly the car slows to a lower pace, in millimeters per second squared.
const gentle_braking = 2 * meter

type Pace = Int where 0 <= it <= top_kmh

pub type Pedals { pub readonly pace_kmh: Pace = starting_kmh, braking_ticks: Size = 0 }

pub fn Pedals.new() -> Pedals { Pedals {} }

pub fn Pedals.speed_up(edit self) { @pace_kmh = min(@pace_kmh + step_kmh, top_kmh) }

pub fn Pedals.slow_down(edit self) { @pace_kmh = max(@pace_kmh - step_kmh, 0) }

// Brakes hard for a moment. The car then returns to its pace.
pub fn Pedals.tap_brakes(edit self) { @braking_ticks = tap_ticks }

pub fn Pedals.is_braking(self) -> Bool { @braking_ticks > 0 }

// Spends one tick, and returns the speed that your car asks for.
pub fn Pedals.drive(edit self, speed: Speed, ahead: Ahead) -> Speed {
  if @is_braking() {
    @braking_ticks -= 1
    return driver.accelerate(speed, -driver.hard_braking / ticks_per_second, ahead)
  }

  change = max(from_kmh(@pace_kmh) - speed, -gentle_braking / ticks_per_second)
  driver.accelerate(speed, change, ahead)
}

test "the pace stays between a standstill and the top speed" {
  var pedals = Pedals.new()
  for _ in 0..100 { pedals.speed_up() }
  expect pedals.pace_kmh == 80
  for _ in 0..100 { pedals.slow_down() }
  expect pedals.pace_kmh == 0
}

test "a tap brakes hard for exactly two seconds, and another tap starts them again" {
  open_road = Ahead { gap: 300 * meter, speed: units.top_speed }
  var pedals = Pedals.new()
  pedals.tap_brakes()
  for _ in 0..each(0, 30) { _ = pedals.drive(10 * meter, open_road) }
  pedals.tap_brakes()
  for _ in 0..40 { expect pedals.drive(10 * meter, open_road) == 9600 }
  expect pedals.drive(10 * meter, open_road) > 10 * meter and pedals.pace_kmh == 50
}
