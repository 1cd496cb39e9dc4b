// The colors, which are all among the 256 that nearly every terminal has. One that has only 16
// shows the nearest of those, so a green with much blue in it would become your car's cyan.
import extra/tui { Color, Style }
import ./challenge { Medal }
import ./units { Speed, to_kmh }

pub const yours: Color = :numbered(39)
pub const muted: Color = :numbered(243)
pub const red: Color = :numbered(196)
pub const amber: Color = :numbered(214)
pub const green: Color = :numbered(40)

pub const muted_text = Style { color: muted }
pub const warning_text = Style { color: amber, bold: true }

pub table of_medal(medal: Medal) -> Color {
  :gold   => :numbered(220)
  :silver => :numbered(250)
  :bronze => :numbered(173)
}

// Reds and oranges are a crawl, and anything from yellow up is fast enough to clear a jam.
pub table of_kmh(kmh: Int) -> Color {
  0..=7   => red
  8..=14  => :numbered(202)
  15..=24 => :numbered(208)
  25..=34 => :numbered(220)
  35..=44 => :numbered(148)
  45..=59 => green
  else    => :numbered(47)
}

pub fn of_speed(speed: Speed) -> Color { of_kmh(to_kmh(speed)) }

test "colors run from red to green, leave orange at 25 km/h, and are never your car's" {
  var last_greenness = -5
  for kmh in 0..=units.top_kmh {
    // These are levels from 0 to 5, in the terminal's cube of colors.
    :numbered(number) = of_speed(units.from_kmh(kmh)) else panic("it isn't one of the 256")
    (red_level, green_level) = ((Int(number) - 16) / 36, (Int(number) - 16) / 6 % 6)
    greenness = green_level - red_level
    expect greenness >= last_greenness and :numbered(number) != yours
    expect (greenness <= -3) == (kmh < 25)
    last_greenness = greenness
  }

  expect of_speed(0) == red and last_greenness == 5
}
