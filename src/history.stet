// Where everyone has been lately, for the trace.
import ./road { Car, Road }
import ./units { ticks_per_second }

pub const ticks_per_snapshot = 2
pub const max_snapshots = 120 * ticks_per_second / ticks_per_snapshot

// The snapshots are frozen because the interface copies the whole game for each event.
pub type History { snapshots: Deque<Frozen<List<Car>>> = Deque(), ticks: Size = 0 }
  claim @snapshots.size <= max_snapshots

pub fn History.new() -> History { History {} }

// Call this after each tick.
pub fn History.record(edit self, road: Road) {
  @ticks += 1
  if @ticks % ticks_per_snapshot != 0 { return }
  if @snapshots.size == max_snapshots { @snapshots.pop_front() }
  @snapshots.push_back(Frozen.of(road.cars))
}

// Up to `count` of the latest snapshots, `stride` apart and oldest first. The same ones are picked
// as time goes on, so the picture scrolls and doesn't shimmer.
pub fn History.latest(self, count: Size, stride: Size) -> List<Frozen<List<Car>>> {
  require stride >= 1

  var picked = List<Frozen<List<Car>>>()
  var index = @snapshots.size - 1 - @ticks / ticks_per_snapshot % stride
  while index >= 0 and picked.size < count {
    picked.push(@snapshots[index])
    index -= stride
  }

  picked.reverse()
  picked
}

test "the same snapshots are picked until a new one is due, and old ones are forgotten" {
  var history = History.new(), road = Road.new(1, 0)
  for tick in 1..=3000 {
    road.advance([ticks_per_second])  // A millimeter a tick, so that a nose tells the time.
    history.record(road)
    if tick == 5 { expect history.latest(3, 5).is_empty() }
    if 2990 <= tick <= 2999 {
      expect history.latest(3, 5).map(cars => cars[0].nose) == [2970, 2980, 2990]
    }
  }

  expect history.latest(5000, 1).size == 1200
}
