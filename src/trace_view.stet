// Draws everyone's position over time. The loop is unrolled from left to right, starting at the
// join, and time runs down. So a moving car leans to the right, and a jam is a stripe that leans
// left.
import extra/tui { Frame }
import ./dots { Dots }
import ./history { History, max_snapshots }
import ./palette
import ./road { Car, ring_length }

// About how many snapshots a car in flowing traffic takes to do a lap.
const snapshots_per_lap = 360

pub fn draw(edit frame: Frame, history: History) {
  var dots = Dots.new(:braille, frame.columns, frame.rows)
  if dots.width() == 0 or dots.height() == 0 { return }

  // At any size, a flowing car moves about one dot across for each dot down, and so draws a line.
  stride = max(min(snapshots_per_lap / dots.width(), max_snapshots / dots.height()), 1)
  snapshots = history.latest(dots.height(), stride)

  // A cell has one color, so the slowest cars are drawn last, and then yours.
  var marks = List<(Int, Car)>()
  for y, cars in snapshots {
    for car in cars[1..] { marks.push((y, car)) }
  }

  marks.sort_by_int(((_, car)) => -car.speed)
  for (y, car) in marks { dots.plot(x_of(car, dots), y, palette.of_speed(car.speed)) }
  for y, cars in snapshots { dots.plot(x_of(cars[0], dots), y, palette.yours) }
  dots.draw(edit frame)
}

fn x_of(car: Car, dots: Dots) -> Int { car.place() * dots.width() / ring_length }
