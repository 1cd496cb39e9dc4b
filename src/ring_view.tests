import ./units

test "the lane is one unbroken loop that stays on the screen" {
  (columns, rows) = each((48, 21), (120, 30), (30, 50), (40, 20))
  track = Track.fitting(columns, rows)
  var last = track.point(-1.0, track.half_lane)
  for along in steps(-1.0, track.length() + 1.0) {
    (x, y) = track.point(along, track.half_lane)
    expect 0.0 <= x < F64(columns) and 0.0 <= y < F64(2 * rows)
    expect (x - last.0).hypot(y - last.1) < 0.5
    last = (x, y)
  }
}

test "cars go clockwise from the top" {
  track = Track.fitting(61, 21)
  quarters = [0.0, 0.25, 0.5, 0.75].map(part => track.point(part * track.length(), 0.0))
  expect quarters.map(((x, y)) => (whole(x), whole(y / 2.0)))
    == [(30, 1), (58, 10), (30, 19), (2, 10)]
}

test "every car can be seen in the color of its speed, and yours stands out" {
  var road = Road.new(4, 0), frame = Frame.new((48, 21))
  road.advance([50, 0, 30, 70].map(kmh => units.from_kmh(kmh)))
  draw(edit frame, road)
  runs = frame.runs().flat_map(row => row)
  for color in [palette.yours, palette.red, palette.of_kmh(30), palette.of_kmh(70)] {
    expect runs.any(run => run.style.color == color)
  }

  expect runs.any(run => run.text == "YOU" and run.style.color == palette.green)
}
