import ./games { after_a_tap }
import ./terminals { bright_green, shown_with }
import ./units { ticks_per_second }

test "the lane is one unbroken loop that stays on the screen" {
  (columns, rows) = each((48, 21), (120, 30), (30, 50), (40, 20))
  track = Track.fitting(columns, rows)
  var last = track.point(-1.0, track.half_lane)
  for along in steps(-1.0, track.length() + 1.0) {
    (x, y) = track.point(along, track.half_lane)
    expect 0.0 <= x < F64(columns) and 0.0 <= y < F64(2 * rows)
    expect (x - last.0).hypot(y - last.1) < 0.5
    last = (x, y)
  }
}

test "cars go clockwise from the top" {
  track = Track.fitting(61, 21)
  quarters = [0.0, 0.25, 0.5, 0.75].map(part => track.point(part * track.length(), 0.0))
  expect quarters.map(((x, y)) => (whole(x), whole(y / 2.0)))
    == [(30, 1), (58, 10), (30, 19), (2, 10)]
}

test "every car can be seen in the color of its speed, and yours stands out" {
  var road = Road.new(4, 0), frame = Frame.new((48, 21))
  road.advance([50, 0, 30, 70].map(kmh => units.from_kmh(kmh)))
  draw(edit frame, road)
  runs = frame.runs().flat_map(row => row)
  for color in [palette.yours, palette.red, palette.of_kmh(30), palette.of_kmh(70)] {
    expect runs.any(run => run.text != "YOU" and run.style.color == color)
  }

  expect runs.any(run => run.text == "YOU" and run.style.color == palette.yours)
}

// The tests below read the cars back from the picture. They use none of the drawing's geometry.

// A patch of lit blocks, by the middle of it. As in the drawing, a row is two columns long.
data Patch { x: F64, y: F64, colors: List<Color> }

// The glyphs that light each quarter of a cell.
const quarters_lit = [
  (0, 0, "▘▀▌▚▛▜▙█"),
  (1, 0, "▝▀▐▞▛▜▟█"),
  (0, 1, "▖▄▌▞▛▙▟█"),
  (1, 1, "▗▄▐▚▜▙▟█"),
]

fn lit_blocks(frame: Frame) -> Map<(Int, Int), Color> {
  var lit = Map<(Int, Int), Color>()
  for row, runs in frame.runs() {
    var column = 0
    for run in runs {
      for glyph in run.text.chars {
        for (x, y, glyphs) in quarters_lit {
          if glyphs.chars.has(glyph) { lit[(2 * column + x, 2 * row + y)] = run.style.color }
        }

        column += 1
      }
    }
  }

  lit
}

// Blocks that share a side are one patch, so cars that run together are seen as one.
fn patches(frame: Frame) -> List<Patch> {
  var unseen = lit_blocks(frame), found = List<Patch>()
  for start in unseen.keys() {
    var blocks = List<(Int, Int)>(), colors = List<Color>(), to_visit: List<(Int, Int)> = [start]
    while to_visit.pop() is some((x, y)) {
      color = unseen.swap_remove((x, y)) else continue
      blocks.push((x, y))
      colors.push_unique(color)
      to_visit.extend([(x - 1, y), (x + 1, y), (x, y - 1), (x, y + 1)])
    }

    if blocks.is_empty() { continue }
    found.push(Patch {
      x: (F64(blocks.sum(block => block.0)) / F64(blocks.size) + 0.5) / 2.0,
      y: F64(blocks.sum(block => block.1)) / F64(blocks.size) + 0.5,
      colors,
    })
  }

  found
}

fn picture(road: Road, size: (Int, Int)) -> Frame {
  var frame = Frame.new(size)
  draw(edit frame, road)
  frame
}

// Cars that stand `gap` apart, with your nose `head` along the road, and a clear road ahead of you.
fn queue(count: Size, gap: Int, head: Int) -> Road {
  var road = Road.new(count, 0)
  goals = List.filled_by(count, index => {
    if index == 0 { head } else { head + ring_length - (count - index) * (car_length + gap) }
  })

  loop {
    speeds: List<units.Speed> = List.filled_by(count, index => {
      min((goals[index] - road.cars[index].nose) * ticks_per_second, units.top_speed)
    })

    road.advance(speeds)
    if speeds.all(speed => speed == 0) { return road }
  }
}

// How far a point is from where the middle of this car belongs: ahead of it, and outside it. The
// lane is two half circles and two straights, just inside the frame, and starts at the top.
fn offset_from(car: Car, x: F64, y: F64, frame: Frame) -> (F64, F64) {
  (half_width, half_height) = (F64(frame.columns) / 2.0, F64(frame.rows))
  (wide, tall) = (max(half_width - half_height, 0.0), max(half_height - half_width, 0.0))
  outer_radius = min(half_width, half_height)
  radius = outer_radius - max(outer_radius / 14.0, 2.0) - 0.3
  lap = 2.0 * pi * radius + 4.0 * (wide + tall)

  // This works on the right half, and mirrors the left.
  (right, down) = ((x - half_width).abs(), y - half_height)
  (center_x, center_y) = (min(right, wide), down.clamp(-tall, tall))
  straights = tall + center_y + if down < 0.0 { center_x } else { 2.0 * wide - center_x }
  from_top = straights + radius * (right - center_x).atan2(center_y - down)
  clockwise = if x < half_width { -from_top } else { from_top }

  laps_ahead = clockwise / lap - F64(car.nose - car_length / 2) / F64(ring_length)
  ((laps_ahead - laps_ahead.round()) * lap, (right - center_x).hypot(down - center_y) - radius)
}

// Rounding to whole blocks can move a car by a quarter of a column across, and half of one down.
fn is_at(car: Car, x: F64, y: F64, frame: Frame) -> Bool {
  (ahead, outside) = offset_from(car, x, y, frame)
  ahead.hypot(outside) <= 0.6
}

// What the ring gets of an 80 by 24 terminal, and then a round, a wide and a tall one.
const sizes = [(50, 22), (80, 40), (150, 30), (60, 50)]

test "each car is drawn once, where it is, in the color of its speed" {
  size = each(sizes)

  // The speeds differ, so the road looks different in a mirror, and some cars cross the join.
  speeds: List<units.Speed> = [40, 5, 12, 20, 30, 40, 50, 70].map(kmh => units.from_kmh(kmh))
  var road = Road.new(8, 0)
  for _ in 0..20 {
    for _ in 0..4 { road.advance(speeds) }
    frame = picture(road, size)
    seen = patches(frame)
    expect seen.size == 8
    for index, car in road.cars {
      color = if index == 0 { palette.yours } else { palette.of_speed(car.speed) }
      expect seen.filter(patch => is_at(car, patch.x, patch.y, frame)).map(patch => patch.colors)
        == [[color]]
    }
  }
}

test "with 16 colors, just one car has the color of the YOU tag, and the fastest are green" {
  game = after_a_tap(20)
  frame = shown_with(:ansi16, picture(game.road, (50, 22)))
  tag = frame.runs().flat_map(row => row.filter(run => run.text.contains("YOU")))[0]
  seen = patches(frame)
  expect seen.size == 22 and seen.count(patch => patch.colors.has(tag.style.color)) == 1

  fastest = game.road.cars[1..].filter(car => units.to_kmh(car.speed) >= 60)
  expect fastest.size == 3
  for car in fastest {
    expect seen.filter(patch => is_at(car, patch.x, patch.y, frame)).map(patch => patch.colors)
      == [[bright_green]]
  }
}

test "a queue shows every car in its place, on every part of the loop and across the join" {
  (size, gap) = each(
    ((50, 22), 2 * meter),
    ((62, 28), meter),
    ((80, 32), meter),
    ((86, 22), meter),
    ((120, 45), meter),
    ((60, 50), meter),
  )

  // Your car's tail, middle and nose each get a turn at the join.
  for head in 0..=7 * meter by 500 {
    road = queue(56, gap, head)
    frame = picture(road, size)
    seen = patches(frame)
    expect seen.size == 56
    for car in road.cars {
      expect seen.count(patch => is_at(car, patch.x, patch.y, frame)) == 1
    }
  }
}

test "cars a meter apart don't run together on any terminal from 100 by 30 to 260 by 70" {
  road = queue(66, meter, each(0, 1700, 3900))
  for columns in 62..=162 by 10 {
    for rows in 28..=68 by 5 { expect patches(picture(road, (columns, rows))).size == 66 }
  }
}

test "even where cars run together, none is hidden, and yours keeps its color" {
  size = each((50, 22), (40, 19), (31, 12))
  for head in 0..ring_length by 11 * meter {
    road = queue(40, meter, head)
    frame = picture(road, size)
    blocks = lit_blocks(frame)
    for index, car in road.cars {
      expect blocks.any(((x, y), color) => {
        is_at(car, (F64(x) + 0.5) / 2.0, F64(y) + 0.5, frame)
          and (index > 0 or color == palette.yours)
      })
    }
  }
}

test "the YOU tag rides just inside your car, all the way around" {
  size = each(sizes)
  for head in 0..ring_length by 11 * meter {
    road = queue(2, 100 * meter, head)
    frame = picture(road, size)
    lines = frame.text().lines()
    row = lines.find_where(line => line.contains("YOU")) else panic("there's no tag")
    column = lines[row].cut_text("YOU").0.char_count()
    (ahead, outside) = offset_from(road.your_car(), F64(column) + 1.5, F64(2 * row + 1), frame)
    expect ahead.abs() <= 2.0 and -7.5 <= outside <= -3.5
  }
}
