// Your speed is first.
fn road_at(kmh: [Int]) -> Road {
  var road = Road.new(kmh.size, 0)
  road.advance(kmh.map(each_kmh => from_kmh(each_kmh)))
  road
}

fn Judge.watch_for(edit self, ticks: Int, kmh: [Int]) {
  for _ in 0..ticks { @watch(road_at(kmh)) }
}

fn jammed() -> Judge {
  var judge = Judge.new()
  judge.watch_for(1, [50, 0, 50])
  judge
}

expect flow(road_at([25, 25, 32])) == :smooth
expect flow(road_at([25, 24, 25])) == :crawling
expect flow(road_at([0, 0, 0])) == :crawling
expect flow(road_at([50, 41, 50])) == :uneven

test "a jam begins when another driver is held below 15 km/h" {
  var judge = Judge.new()
  judge.watch_for(300, [50, 50, 50])
  judge.watch_for(300, [0, 15, 50])
  expect judge.verdict == :no_jam
  judge.watch_for(1, [0, 14, 50])
  expect judge.verdict == :jammed
}

test "a jam is cleared after ten smooth seconds, and its clock stops" {
  var judge = jammed()
  judge.watch_for(199, [30, 32, 34])
  expect judge.verdict == :jammed
  judge.watch_for(1, [30, 32, 34])
  expect judge.verdict == :cleared
  judge.watch_for(50, [30, 32, 34])
  expect judge.verdict == :cleared and judge.jam_ticks == 200
}

test "one rough moment, even of yours, starts the count again" {
  var judge = jammed()
  judge.watch_for(199, [40, 40, 40])
  judge.watch_for(1, each([30, 40, 40], [40, 40, 30]))
  judge.watch_for(199, [40, 40, 40])
  expect judge.verdict == :jammed
}

test "a crawl or a standstill never clears a jam" {
  var judge = jammed()
  kmh = each(0, 10, 24)
  judge.watch_for(2000, [kmh, kmh, kmh])
  expect judge.verdict == :jammed
}

test "the verdict is withdrawn when the flow ends, and a new jam has a new clock" {
  var judge = jammed()
  judge.watch_for(200, [30, 30, 30])
  judge.watch_for(1, [24, 24, 24])
  expect judge.verdict == :no_jam
  judge.watch_for(3, [0, 0, 24])
  expect judge.verdict == :jammed and judge.jam_ticks == 2
}
