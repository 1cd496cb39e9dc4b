// Times one run at a challenge, and says when it has been won or lost.
import ./challenge { Challenge, WinningTime }
import ./judge
import ./road { Car, Road }
import ./units { from_kmh, ticks_per_second }

pub const ticks_to_win = 10 * ticks_per_second
const ticks_allowed = 180 * ticks_per_second
const ticks_per_tenth = ticks_per_second / 10

pub type Attempt {
  pub readonly challenge: Challenge,
  pub readonly ticks: Size = 0,
  // How long the traffic has met the goal without a break.
  pub readonly held_ticks: Size = 0,
  // The cars at each tick so far.
  pub readonly seen: ProofOnly<List<List<Car>>> = proof_only([]),
}
  claim @ticks == @seen.size and @ticks <= 3600 and @held_ticks <= 200
  claim met_goal_for(@seen, @challenge, @held_ticks)

spec fn met_goal_for(seen: [List<Car>], challenge: Challenge, ticks: Int) -> Bool {
  ticks <= seen.size
    and every tick in seen.size - ticks..seen.size { meets_goal(seen[tick], challenge) }
}

// Every car is doing the goal or more, and is within 8 km/h of every other. As in the judge, this
// is in millimeters per hour, so that it shares no slip with the code.
pub spec fn meets_goal(cars: [Car], challenge: Challenge) -> Bool {
  every car in cars {
    car.speed * 3600 >= challenge.goal_kmh * 1_000_000
      and every other in cars { (car.speed - other.speed) * 3600 <= 8_000_000 }
  }
}

// Only an attempt can make one of these, so there's no other way to come by a best time.
pub type Win { pub readonly challenge: Challenge, pub readonly time: WinningTime }

pub fn Attempt.new(challenge: Challenge) -> Attempt { Attempt { challenge } }

// The clock, which rounds up.
pub fn Attempt.tenths(self) -> Int { @ticks.ceil_div(ticks_per_tenth) }

pub fn Attempt.has_ended(self) -> Bool {
  claim result == (@held_ticks == 200 or @ticks == 3600)

  @held_ticks >= ticks_to_win or @ticks >= ticks_allowed
}

// Whether less time is left than is still to be held.
pub fn Attempt.is_too_late(self) -> Bool {
  claim if @has_ended() { result == (@win() is none) }

  ticks_allowed - @ticks < ticks_to_win - @held_ticks
}

pub fn Attempt.win(self) -> Win? {
  claim (result is not none) == (@held_ticks == 200)

  // A win took every tick that was driven, and the last 200 of them met this challenge's goal.
  claim if result is some(win) {
    win.challenge == @challenge
      and @seen.size <= 2 * win.time <= @seen.size + 1
      and met_goal_for(@seen, @challenge, 200)
  }

  if @held_ticks < ticks_to_win { return none }
  Win { challenge: @challenge, time: @tenths() }
}

// Call this after each tick.
pub fn Attempt.watch(edit self, road: Road) {
  require not @has_ended()
  claim @challenge == old @challenge and @seen == old @seen + [road.cars]
  claim @held_ticks == if meets_goal(road.cars, @challenge) { old @held_ticks + 1 } else { 0 }

  // Once it's too late it stays so, and so can't end in a win. Until then, holding the goal wins.
  claim if (old self).is_too_late() { @is_too_late() }
  claim if meets_goal(road.cars, @challenge) { @is_too_late() == (old self).is_too_late() }

  @seen = proof_only(@seen + [road.cars])
  @ticks += 1
  @held_ticks = if is_at_goal(road, @challenge) { @held_ticks + 1 } else { 0 }
}

fn is_at_goal(road: Road, challenge: Challenge) -> Bool {
  claim result == meets_goal(road.cars, challenge)

  (slowest, _) = judge.speed_range(road)
  judge.flow(road) is :smooth and slowest >= from_kmh(challenge.goal_kmh)
}
