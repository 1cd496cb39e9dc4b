// The readings, which sit in the middle of the loop if there's room.
import extra/tui { Frame, Run, Style }
import ./attempt { Attempt, ticks_to_win }
import ./challenge { seconds_text }
import ./game { Game }
import ./judge { ticks_to_clear }
import ./palette
import ./units { meter, ticks_per_second, to_kmh }

const label_width = 8
const value_width = 12

// Whether a loop of this size has room inside it, with the YOU tag passing between the two.
pub fn fits(columns: Int, rows: Int) -> Bool {
  (columns >= 48 and rows >= 19) or (columns >= 40 and rows >= 24)
}

pub fn draw(edit frame: Frame, game: Game) {
  lines = readings(game)
  left = (frame.columns - label_width - value_width) / 2
  top = (frame.rows - lines.size) / 2
  for index, line in lines { frame.put_row(left, top + index, line) }
}

// For a small terminal.
pub fn one_line(game: Game) -> Text {
  speed = to_kmh(game.road.your_car().speed)
  "{speed} km/h  pace {game.pedals.pace_kmh}  gap {your_gap(game)}  cars {car_count(game)}"
}

// A challenge's goal, and how much of it has been held. The rest is left out where there's no room.
pub fn goal_line(attempt: Attempt, columns: Int) -> List<Run> {
  challenge = attempt.challenge
  tenths = attempt.held_ticks * 10 / ticks_per_second
  var line: List<Run> = [
    Run { text: " goal ", style: palette.muted_text },
    Run { text: "{challenge.goal_kmh} km/h", style: Style { bold: true } },
    Run { text: "  held ", style: palette.muted_text },
    Run { text: "{tenths / 10}.{tenths % 10} of 10 s ".pad_start(13) },
  ]

  if columns >= 45 { line.extend(bar(attempt.held_ticks, ticks_to_win)) }
  if columns >= 70 {
    text = "  challenge {challenge.number()}, gold {seconds_text(challenge.gold_seconds)}"
    line.push(Run { text, style: palette.muted_text })
  }

  line
}

fn readings(game: Game) -> List<List<Run>> {
  speed = game.road.your_car().speed
  (slowest, fastest) = judge.speed_range(game.road)
  [
    reading("speed", "{to_kmh(speed)} km/h", Style { color: palette.of_speed(speed), bold: true }),
    if game.pedals.is_braking() {
      reading("pace", "BRAKING", Style { color: palette.red, bold: true })
    } else {
      reading("pace", "{game.pedals.pace_kmh} km/h", Style { color: palette.yours, bold: true })
    },
    reading("gap", your_gap(game)),
    [],
    reading("cars", car_count(game)),
    reading("traffic", "{to_kmh(slowest)}-{to_kmh(fastest)} km/h"),
    if game.judge.verdict is :no_jam { [] } else { smooth_bar(game.judge.smooth_ticks) },
    [],
    legend(),
  ]
}

fn your_gap(game: Game) -> Text { "{game.road.ahead_of(0).gap / meter} m" }

fn car_count(game: Game) -> Text {
  full = if game.road.has_room() { "" } else { " (full)" }
  "{game.road.cars.size}{full}"
}

fn reading(name: Str, value: Str, style: Style = Style {}) -> List<Run> {
  [label(name), Run { text: value.pad_start(value_width), style }]
}

fn label(name: Str) -> Run {
  Run { text: name.pad_end(label_width), style: palette.muted_text }
}

// This fills up as the jam gets closer to being cleared.
fn smooth_bar(ticks: Size) -> List<Run> { [label("smooth")] + bar(ticks, ticks_to_clear) }

fn bar(ticks: Size, needed: Size) -> List<Run> {
  filled = min(ticks, needed) * value_width / needed
  [
    Run { text: "█".repeat(filled), style: Style { color: palette.green } },
    Run { text: "░".repeat(value_width - filled), style: palette.muted_text },
  ]
}

fn legend() -> List<Run> {
  swatches = [0, 10, 20, 30, 40, 50, 60].map(kmh => Run {
    text: "■",
    style: Style { color: palette.of_kmh(kmh) },
  })

  [Run { text: "stopped ", style: palette.muted_text }]
    + swatches
    + [Run { text: " fast", style: palette.muted_text }]
}
