// The colors, which are all among the 256 that nearly every terminal has.
import extra/tui { Color, Style }
import ./units { Speed, to_kmh }

pub const yours: Color = :numbered(39)
pub const muted: Color = :numbered(243)
pub const red: Color = :numbered(196)
pub const amber: Color = :numbered(214)
pub const green: Color = :numbered(40)

pub const muted_text = Style { color: muted }

// Reds and oranges are a crawl, and anything from yellow up is fast enough to clear a jam.
pub table of_kmh(kmh: Int) -> Color {
  0..=7   => red
  8..=14  => :numbered(202)
  15..=24 => :numbered(208)
  25..=34 => :numbered(220)
  35..=44 => :numbered(148)
  45..=59 => green
  else    => :numbered(48)
}

pub fn of_speed(speed: Speed) -> Color { of_kmh(to_kmh(speed)) }
