// How the other drivers drive: a full velocity difference model, with a slow start.
//
// The numbers are tuned so that the opening traffic has two stable states. At roomy gaps a driver's
// speed hardly depends on the gap, so small ripples fade. At close gaps it depends on it steeply,
// so a hard stop is passed back from car to car. And cars leave a queue too slowly for it to drain.
// traffic.tests checks the tuning.
import ./road { Ahead }
import ./units { Speed, from_kmh, meter, ticks_per_second }

// The gaps at which a driver is content to stand, to cruise and to go as fast as they ever do.
const standing_gap = 2500
const cruising_gap = 11 * meter
const open_gap = 23_500
const cruising_speed = from_kmh(45)
const open_speed = from_kmh(70)

// How long a driver takes to settle to the speed that suits the gap, and to the next car's speed.
const gap_response_ms = 700
const speed_response_ms = 3300

// In millimeters per second squared.
pub const hard_braking = 8 * meter
const planned_braking = 7 * meter
const starting_acceleration = 1200
const full_acceleration = 3 * meter

// What an emergency stop allows for.
const reaction_ms = 250
const spare_gap = 1500

// The speed that another driver asks for next. It's given nothing but their own speed and the car
// ahead, and it remembers nothing.
pub fn follow(speed: Speed, ahead: Ahead) -> Speed uses nothing {
  // Even behind a faster car, a driver never speeds up past 71 km/h.
  claim result <= speed or result * 3600 < 72_000_000

  toward_gap = (comfortable_speed(ahead.gap) - speed) * 1000 / gap_response_ms
  toward_leader = (ahead.speed - speed) * 1000 / speed_response_ms
  accelerate(speed, (toward_gap + toward_leader) / ticks_per_second, ahead)
}

// The speed at which a driver is content with this gap.
pub fn comfortable_speed(gap: Size) -> Speed {
  claim units.to_kmh(result) <= 70

  if gap <= standing_gap {
    0
  } else if gap <= cruising_gap {
    cruising_speed * (gap - standing_gap) / (cruising_gap - standing_gap)
  } else if gap <= open_gap {
    cruising_speed
      + (open_speed - cruising_speed) * (gap - cruising_gap) / (open_gap - cruising_gap)
  } else {
    open_speed
  }
}

// The speed after one tick of trying to change it by `change`. Every car, including yours, has the
// same engine and brakes, and makes an emergency stop if it has to.
pub fn accelerate(speed: Speed, change: Int, ahead: Ahead) -> Speed {
  engine = min(starting_acceleration + speed * 3 / 20, full_acceleration)
  possible = change.clamp(-hard_braking / ticks_per_second, engine / ticks_per_second)
  (speed + possible).clamp(0, min(safe_speed(ahead), units.top_speed))
}

// The fastest speed from which a car could still stop if the one ahead did, as in Gipps's model.
fn safe_speed(ahead: Ahead) -> Int {
  claim result >= 0

  lag = planned_braking * reaction_ms / 1000
  room = max(ahead.gap - spare_gap, 0)
  (lag * lag + ahead.speed * ahead.speed + 2 * planned_braking * room).isqrt() - lag
}

test "a driver at a comfortable gap keeps the same speed" {
  gap = each(0, 5 * meter, 13_500, 100 * meter)
  speed = comfortable_speed(gap)
  expect follow(speed, Ahead { gap, speed }) == speed
}

test "a driver speeds up into a long gap, and slows for a short one or a slower car" {
  speed = from_kmh(50)
  expect follow(speed, Ahead { gap: 30 * meter, speed }) > speed
  expect follow(speed, Ahead { gap: 8 * meter, speed }) < speed
  expect follow(speed, Ahead { gap: 13_500, speed: from_kmh(40) }) < speed
}
