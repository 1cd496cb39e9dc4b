// Your speed is first.
fn Attempt.watch_for(edit self, ticks: Int, kmh: [Int]) {
  var road = Road.new(kmh.size, 0)
  road.advance(kmh.map(each_kmh => from_kmh(each_kmh)))
  for _ in 0..ticks { @watch(road) }
}

test "ten seconds at the goal win, and the time is rounded up" {
  (challenge, goal) = each(
    (Challenge.one, 47),
    (Challenge.two, 43),
    (Challenge.three, 39),
    (Challenge.four, 35),
    (Challenge.five, 31),
  )

  var attempt = Attempt.new(challenge)
  attempt.watch_for(301, [goal - 1, goal, goal])
  attempt.watch_for(199, [goal, goal + 7, goal])
  expect not attempt.has_ended() and attempt.win() is none
  attempt.watch_for(1, [goal, goal, goal])
  expect attempt.has_ended() and attempt.win() == Win { challenge, time: 251 }
}

test "one slow or uneven moment, even of yours, starts the ten seconds again" {
  var attempt = Attempt.new(:one)
  attempt.watch_for(199, [48, 48, 48])
  attempt.watch_for(1, each([46, 48, 48], [48, 48, 46], [57, 48, 48], [48, 57, 48]))
  expect attempt.held_ticks == 0
}

test "time is up at three minutes, unless that very tick wins" {
  (wasted_ticks, time) = each((3400, some(1800)), (3401, none))
  var attempt = Attempt.new(:one)
  attempt.watch_for(wasted_ticks, [30, 30, 30])
  attempt.watch_for(3599 - wasted_ticks, [48, 48, 48])
  expect not attempt.has_ended()
  attempt.watch_for(1, [48, 48, 48])
  expect attempt.has_ended() and attempt.tenths() == 1800
  expect attempt.win().map(win => Int(win.time)) == time
}
