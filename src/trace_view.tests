import ./game { Game }
import ./games { run }

fn trace_after(take game: Game, seconds: Int) -> Frame {
  run(edit game, seconds)
  var frame = Frame.new((40 + scale_columns, 20))
  draw(edit frame, game.history)
  frame
}

// The first column of the row that has this color.
fn column_of(frame: Frame, row: Size, color: tui.Color) -> Int? {
  runs = frame.runs()[row]
  at = try runs.find_where(run => run.style.color == color)
  runs[..at].sum(run => run.text.char_count())
}

test "flowing traffic has no red, and your line leans forward" {
  frame = trace_after(Game.new(), 20)
  for row in 0..20 { expect column_of(frame, row, palette.red) is none }
  expect column_of(frame, 0, palette.yours) == 0
  expect column_of(frame, 10, palette.yours) is some(column) and 20 <= column <= 26
}

test "a jam is an unbroken red stripe that drifts backward" {
  var game = Game.new()
  game.pedals.tap_brakes()
  frame = trace_after(game, 45)
  columns =
    List.filled_by(20, row => column_of(frame, row, palette.red) else panic("no red in row {row}"))
  expect columns.reversed().is_sorted() and columns[0] - columns[19] >= 10
}

// The dots of a braille cell, as Unicode numbers them: across, down and bit.
const braille_dots: [(Int, Int, Int)] = [
  (0, 0, 1),
  (0, 1, 2),
  (0, 2, 4),
  (1, 0, 8),
  (1, 1, 16),
  (1, 2, 32),
  (0, 3, 64),
  (1, 3, 128),
]

// Each lit dot of the picture, and the color of its cell.
fn lit_dots(frame: Frame) -> Map<(Int, Int), tui.Color> {
  var lit = Map<(Int, Int), tui.Color>()
  for row, runs in frame.runs() {
    var column = 0
    for run in runs {
      for glyph in run.text.chars {
        for (x, y, bit) in braille_dots {
          if glyph != ' ' and column < 40 and (Int(glyph) & bit) != 0 {
            lit[(2 * column + x, 4 * row + y)] = run.style.color
          }
        }

        column += 1
      }
    }
  }

  lit
}

test "the trace has a dot for every car at each moment, and a cell shows you or its slowest car" {
  var game = Game.new(), marks = List<(Int, Int, Car)>(), yours = Set<(Int, Int)>()
  game.pedals.tap_brakes()

  // At 80 dots across there's a line for every 8 ticks, and the last 80 lines fit.
  for line in -20..80 {
    for _ in 0..8 { game.tick() }
    if line < 0 { continue }
    for index, car in game.road.cars {
      x = car.nose % ring_length * 80 / ring_length
      marks.push((x, line, car))
      if index == 0 { yours.add((x / 2, line / 4)) }
    }
  }

  lit = lit_dots(trace_after(game, 0))
  expect Set.of(lit.keys()) == Set.of(marks.map(((x, y, _)) => (x, y)))
  for (x, y), color in lit {
    in_cell = marks.filter(mark => (mark.0 / 2, mark.1 / 4) == (x / 2, y / 4))
    slowest = in_cell.map(mark => mark.2.speed).sorted()[0]
    expect color
      == if yours.has((x / 2, y / 4)) { palette.yours } else { palette.of_speed(slowest) }
  }
}

// Each mark of the scale, and its row.
fn marks(frame: Frame) -> List<(Text, Int)> {
  var found = List<(Text, Int)>()
  for row, runs in frame.runs() {
    for run in runs {
      if run.style == palette.muted_text { found.push((run.text.trim(), row)) }
    }
  }

  found
}

test "the scale is there from the start, and counts back from the newest line" {
  expect marks(trace_after(Game.new(), 0)).first_items(3) == [("now", 0), ("+5s", 3), ("+10s", 6)]
  expect marks(trace_after(Game.new(), 60)).last_items(3)
    == [("-10s", 13), ("-5s", 16), ("now", 19)]
}

// One tap leaves a red stripe, whose top is the moment when a car first all but stopped.
test "at any size, the scale tells how long ago a jam began" {
  size = each((12, 6), (27, 20), (42, 36), (72, 56))
  var game = Game.new(), frame = Frame.new(size)
  run(edit game, 120)
  game.pedals.tap_brakes()
  while game.road.cars[1..].all(car => palette.of_speed(car.speed) != palette.red) { game.tick() }
  run(edit game, 20)

  draw(edit frame, game.history)
  (_, row) = marks(frame).first_where(mark => mark.0 == "-20s") else panic("no mark")
  top = frame.runs().find_where(runs => runs.any(run => run.style.color == palette.red))
  expect top is some(first_red) and (first_red - row).abs() <= 1
}
