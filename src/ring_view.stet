// Draws the road and its cars. Lengths on the screen are in columns, and a row is two of those.
import math { pi }
import extra/tui { Color, Frame, Style }
import ./dots { Dots }
import ./palette
import ./road { Car, Road, car_length, ring_length }
import ./units { meter }

// The shortest step that can't skip a dot.
const stroke = 0.3

// The loop is as large as fits: four quarter circles, with a pair of straights if the space isn't
// square. Cars go clockwise, and the join is at the top.
type Track {
  middle: (F64, F64),
  // From the middle to the centers of the quarter circles.
  reach: (F64, F64),
  radius: F64,
  half_lane: F64,
}

fn Track.fitting(columns: Size, rows: Size) -> Track {
  middle = (F64(columns) / 2.0, F64(rows))
  outer_radius = min(middle.0, middle.1)
  half_lane = max(outer_radius / 14.0, 2.0)
  Track {
    middle,
    reach: (middle.0 - outer_radius, middle.1 - outer_radius),
    radius: max(outer_radius - half_lane - stroke, 1.0),
    half_lane,
  }
}

fn Track.length(self) -> F64 { 4.0 * (@reach.0 + @reach.1) + 2.0 * pi * @radius }

// Converts a distance on the road to one on the screen.
fn Track.scale(self, distance: Int) -> F64 { F64(distance) / F64(ring_length) * @length() }

// The point that's `along` the lane from the join, and `outward` from its center line.
fn Track.point(self, along: F64, outward: F64) -> (F64, F64) {
  (x, y) = @reach
  var left = along + x
  left -= (left / @length()).floor() * @length()

  // Each side is a straight, and then a bend around its corner.
  corners = [(x, -y), (x, y), (-x, y), (-x, -y)]
  straights = [2.0 * x, 2.0 * y, 2.0 * x, 2.0 * y]
  bend = pi / 2.0 * @radius
  var side = 0
  while side < 3 and left >= straights[side] + bend {
    left -= straights[side] + bend
    side += 1
  }

  before_bend = max(straights[side] - left, 0.0)
  heading = F64(side) * pi / 2.0 + max(left - straights[side], 0.0) / @radius
  (
    @middle.0 + corners[side].0 - before_bend * heading.cos() + (@radius + outward) * heading.sin(),
    @middle.1 + corners[side].1 - before_bend * heading.sin() - (@radius + outward) * heading.cos(),
  )
}

pub fn draw(edit frame: Frame, road: Road) {
  track = Track.fitting(frame.columns, frame.rows)
  draw_curbs(edit frame, track)

  // Yours is drawn last, so that it keeps its color where two cars share a cell.
  var cars = Dots.new(:blocks, frame.columns, frame.rows)
  for car in road.cars[1..] { plot_car(edit cars, track, car, palette.of_speed(car.speed)) }
  plot_car(edit cars, track, road.your_car(), palette.yours)
  cars.draw(edit frame)
  draw_your_label(edit frame, track, road.your_car())
}

fn draw_curbs(edit frame: Frame, track: Track) {
  var curbs = Dots.new(:braille, frame.columns, frame.rows)
  for along in steps(0.0, track.length()) {
    for outward in [-track.half_lane, track.half_lane] {
      (x, y) = track.point(along, outward)
      curbs.plot(whole(x * 2.0), whole(y * 2.0), palette.muted)
    }
  }

  for outward in steps(-track.half_lane, track.half_lane) {
    (x, y) = track.point(0.0, outward)
    curbs.plot(whole(x * 2.0), whole(y * 2.0), palette.muted)
  }

  curbs.draw(edit frame)
}

// The side of the largest square that keeps cars a meter apart from running together, unless even
// the smallest can't. The worst case is a diagonal, where they're a whole side apart one way, and
// need a clear dot between them the other.
fn Track.car_side(self) -> Int {
  spacing = @scale(car_length + meter)
  var side = 1
  while F64(side + 1).hypot(F64(side + 2)) <= spacing { side += 1 }
  side
}

// A car is an upright square, since a turned shape flickers at this grain.
fn plot_car(edit cars: Dots, track: Track, car: Car, color: Color) {
  side = track.car_side()
  (x, y) = track.point(center_of(track, car), 0.0)
  left = whole(x * 2.0 - F64(side) + 0.5)
  top = whole(y - F64(side) / 2.0 + 0.5)
  for dot_y in top..top + side {
    for dot_x in left..left + 2 * side { cars.plot(dot_x, dot_y, color) }
  }
}

// The tag rides inside the loop.
fn draw_your_label(edit frame: Frame, track: Track, car: Car) {
  (x, y) = track.point(center_of(track, car), -track.half_lane - 3.0)
  style = Style { color: palette.yours, bold: true }
  frame.put(whole(x) - 1, whole(y / 2.0), "YOU", style)
}

fn center_of(track: Track, car: Car) -> F64 { track.scale(car.place() - car_length / 2) }

// Evenly spaced values that include both ends, at most a stroke apart.
fn steps(from: F64, to: F64) -> List<F64> {
  count = whole((to - from) / stroke) + 1
  List.filled_by(count + 1, index => from + (to - from) * F64(index) / F64(count))
}

fn whole(value: F64) -> Int { value.floor().to_int_clamped() }
