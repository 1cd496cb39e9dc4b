// Watches the traffic, and says when a jam has begun and when it has been cleared.
import ./road { Car, Road }
import ./units { Speed, from_kmh, ticks_per_second }

// A jam begins when another driver is forced below this speed.
const jam_kmh = 15

// Anything slower is a crawl, however even it is.
pub const crawl_kmh = 25

// The most that the fastest and the slowest car may differ by in smooth traffic.
const spread_kmh = 8

pub const ticks_to_clear = 10 * ticks_per_second

// How the traffic is moving at one moment.
pub type Flow = smooth | crawling | uneven

// `cleared` lasts for as long as the traffic stays smooth, and then gives way to `no_jam`.
pub type Verdict = no_jam | jammed | cleared

pub type Judge {
  pub readonly verdict: Verdict = :no_jam,
  // How long the current jam has lasted, or else how long the last one did.
  pub readonly jam_ticks: Size = 0,
  // How long the traffic has been smooth without a break.
  pub readonly smooth_ticks: Size = 0,
  // The cars at each tick so far.
  pub readonly seen: ProofOnly<List<List<Car>>> = proof_only([]),
}
  claim was_smooth_for(@seen, @smooth_ticks)
  claim if @verdict is :cleared { @smooth_ticks >= ticks_to_clear }
  claim if @verdict is :jammed { @smooth_ticks < ticks_to_clear }

spec fn was_smooth_for(seen: [List<Car>], ticks: Int) -> Bool {
  ticks <= seen.size and every tick in seen.size - ticks..seen.size { moves_smoothly(seen[tick]) }
}

// Every car is doing 25 km/h or more, and is within 8 km/h of every other. This has its own
// numbers, in millimeters per hour, so that it shares no slip with the code.
pub spec fn moves_smoothly(cars: [Car]) -> Bool {
  every car in cars {
    car.speed * 3600 >= 25_000_000
      and every other in cars { (car.speed - other.speed) * 3600 <= 8_000_000 }
  }
}

// Whenever a jam is shown as cleared, all the traffic has been smooth at each of the last 200
// ticks, which is ten seconds.
pub proof fn cleared_means_ten_smooth_seconds(judge: Judge) {
  claim if judge.verdict is :cleared { was_smooth_for(judge.seen, 200) }
}

// The speeds of the slowest car and the fastest.
pub fn speed_range(road: Road) -> (Speed, Speed) {
  claim every car in road.cars { result.0 <= car.speed <= result.1 }
  claim any car in road.cars { car.speed == result.0 }
  claim any car in road.cars { car.speed == result.1 }

  var slowest = road.your_car().speed, fastest = slowest
  for car in road.cars {
    slowest = min(slowest, car.speed)
    fastest = max(fastest, car.speed)
  }

  (slowest, fastest)
}

pub fn flow(road: Road) -> Flow {
  claim (result is :smooth) == moves_smoothly(road.cars)

  (slowest, fastest) = speed_range(road)
  if fastest - slowest >= from_kmh(spread_kmh) { return :uneven }
  if slowest < from_kmh(crawl_kmh) { :crawling } else { :smooth }
}

// Your own braking isn't a jam until it holds somebody up.
pub fn has_queue(road: Road) -> Bool {
  claim result == holds_someone_up(road.cars)

  road.cars[1..].any(car => car.speed < from_kmh(jam_kmh))
}

// Some other driver is below 15 km/h.
pub spec fn holds_someone_up(cars: [Car]) -> Bool {
  any index in 1..cars.size { cars[index].speed * 3600 < 15_000_000 }
}

pub fn Judge.new() -> Judge { Judge {} }

// Call this after each tick.
pub fn Judge.watch(edit self, road: Road) {
  claim @seen == old @seen + [road.cars]
  claim @smooth_ticks == if moves_smoothly(road.cars) { old @smooth_ticks + 1 } else { 0 }

  // A jam ends in only one way, and does end then.
  claim if old @verdict is :jammed {
    @verdict == if @smooth_ticks >= 200 { Verdict.cleared } else { Verdict.jammed }
  }

  // There's no credit without a jam.
  claim if old @verdict is :no_jam { @verdict is not :cleared }

  // A jam begins in only one way, and the credit for the last one lasts while the flow does.
  claim if old @verdict is not :jammed { (@verdict is :jammed) == holds_someone_up(road.cars) }
  claim if old @verdict is :cleared { (@verdict is :cleared) == moves_smoothly(road.cars) }

  // The clock runs only during a jam, and each new jam resets it.
  claim @jam_ticks
    == if old @verdict is :jammed {
      old @jam_ticks + 1
    } else if @verdict is :jammed {
      0
    } else {
      old @jam_ticks
    }

  @seen = proof_only(@seen + [road.cars])
  @smooth_ticks = if flow(road) is :smooth { @smooth_ticks + 1 } else { 0 }

  if @verdict is :jammed {
    @jam_ticks += 1
    if @smooth_ticks >= ticks_to_clear { @verdict = :cleared }
  } else if @smooth_ticks == 0 {
    @verdict = if has_queue(road) { :jammed } else { :no_jam }
    if @verdict is :jammed { @jam_ticks = 0 }
  }
}

// Call this when a car is added or removed. The new traffic has to show that it's smooth too.
pub fn Judge.start_count_again(edit self) {
  claim @smooth_ticks == 0
  claim (@verdict is :jammed) == (old @verdict is :jammed)

  @smooth_ticks = 0
  if @verdict is :cleared { @verdict = :no_jam }
}
