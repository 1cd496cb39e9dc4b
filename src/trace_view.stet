// Draws everyone's position over time. The loop is unrolled from left to right, starting at the
// join, and time runs down. So a moving car leans to the right, and a jam is a stripe that leans
// left. A scale in seconds runs down the right side.
import extra/tui { Frame }
import ./dots { Dots, Grain }
import ./history { History, max_snapshots, ticks_per_snapshot }
import ./palette
import ./road { Car, ring_length }
import ./units { ticks_per_second }

// About how many snapshots a car in flowing traffic takes to do a lap.
const snapshots_per_lap = 360

const scale_columns = 4

// A mark any further from now wouldn't fit in those columns.
const last_mark_seconds = 90

pub fn draw(edit frame: Frame, history: History) {
  var dots = Dots.new(:braille, max(frame.columns - scale_columns, 0), frame.rows)
  if dots.width() == 0 or dots.height() == 0 { return }

  // At any size, a flowing car moves about one dot across for each dot down, and so draws a line.
  stride = max(min(snapshots_per_lap / dots.width(), max_snapshots / dots.height()), 1)
  snapshots = history.latest(dots.height(), stride)

  // A cell has one color, so the slowest cars are drawn last, and then yours.
  var marks = List<(Int, Car)>()
  for y, cars in snapshots {
    for car in cars[1..] { marks.push((y, car)) }
  }

  marks.sort_by_int(((_, car)) => -car.speed)
  for (y, car) in marks { dots.plot(x_of(car, dots), y, palette.of_speed(car.speed)) }
  for y, cars in snapshots { dots.plot(x_of(cars[0], dots), y, palette.yours) }
  dots.draw(edit frame)
  draw_scale(edit frame, max(snapshots.size - 1, 0), stride * ticks_per_snapshot)
}

// The marks count from the newest line of dots, which moves down until the trace is full.
fn draw_scale(edit frame: Frame, newest_line: Size, ticks_per_line: Int) {
  lines_per_row = Grain.braille.dots_down
  step = seconds_between_marks(ticks_per_line * lines_per_row)
  for mark in -last_mark_seconds / step..=last_mark_seconds / step {
    seconds = mark * step
    line = newest_line + (seconds * ticks_per_second).floor_div(ticks_per_line)
    label = if seconds == 0 { "now" } else if seconds > 0 { "+{seconds}s" } else { "{seconds}s" }
    frame.put(
      frame.columns - scale_columns,
      line.floor_div(lines_per_row),
      label.pad_start(scale_columns),
      palette.muted_text,
    )
  }
}

// A round number that leaves a clear row between two marks, on all but the narrowest traces.
table seconds_between_marks(ticks_per_row: Int) -> Int {
  0..=40    => 5
  41..=100  => 10
  101..=200 => 20
  201..=300 => 30
  else      => 60
}

fn x_of(car: Car, dots: Dots) -> Int { car.place() * dots.width() / ring_length }
