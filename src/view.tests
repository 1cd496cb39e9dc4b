import system { FakeDisk, FakeLog }
import extra/tui { Frame }
import ./games { after_a_tap }
import ./player { after_pressing, player_at, player_in }
import ./times_file { env_with_home }
import ./units { tick_time }
import ./wins { Drive }

with Env = env_with_home(), Fs, Disk, FileInfo, FileControl = FakeDisk.new(), Log = FakeLog.new()

test "the screen says when the game is paused, and when the road is full" {
  expect after_pressing("p").sees("PAUSED") and not after_pressing("pp").sees("PAUSED")
  expect after_pressing("+".repeat(30)).sees("44 (full)")
}

test "a small screen says that the road is full too" {
  var player = player_at((72, 22), "+".repeat(30))
  expect player.sees("cars 44 (full)")
}

type Columns = Int where 45 <= it <= 120
type Rows = Int where 8 <= it <= 40
type Seconds = Int where 0 <= it <= 20

test "at any size, the screen says full just when + would add nothing" (
  columns: Columns,
  rows: Rows,
  seconds: Seconds,
) {
  var player = player_in(after_a_tap(seconds), (columns, rows))
  loop {
    count = player.app.game.road.cars.size
    says_full = player.sees("{count} (full)")
    player.press("+")
    expect says_full == (player.app.game.road.cars.size == count)
    if says_full { break }
  }
}

test "the game can be drawn at any size, and a small screen keeps the readings" {
  var player = after_pressing(" ")
  player.wait(200ms)
  for columns in [0, 1, 2, 5, 13, 50, 300] {
    for rows in [0, 1, 2, 4, 6, 15, 90] {
      player.session.resize((columns, rows))
      text = player.frame().text()
      if columns >= 50 and rows >= 15 { expect text.contains("YOU") and text.contains("gap") }
    }
  }
}

test "the ring and its tag never cover a reading, even where the dashboard only just fits" {
  (size, has_dashboard) = each(
    ((64, 22), false),
    ((66, 26), false),
    ((76, 22), false),
    ((80, 20), false),
    ((64, 27), true),
    ((66, 27), true),
    ((77, 21), true),
    ((77, 22), true),
    ((80, 24), true),
  )

  var player = player_in(after_a_tap(3), size)

  // A lap and a half, in steps of about three meters.
  for _ in 0..250 {
    player.skip(tick_time * 5)
    var alone = Frame.new((40, 19))
    dashboard.draw(edit alone, player.app.game)
    screen = player.frame().text()
    readings = if has_dashboard { alone.text() } else { dashboard.one_line(player.app.game) }
    for line in readings.lines() { expect screen.contains(line.trim()) }
  }
}

test "the screen shows the ring and the trace of the game as it is now" {
  var player = after_pressing(" ")
  player.wait(each(1s, 8s))
  var ring = Frame.new((50, 22)), chart = Frame.new((27, 20))
  dashboard.draw(edit ring, player.app.game)
  ring_view.draw(edit ring, player.app.game.road)
  trace_view.draw(edit chart, player.app.game.history)

  screen = player.frame().text().lines().map(line => copy line)
  for row, line in ring.text().lines() { expect screen[row + 1].starts_with(line) }
  for row, line in chart.text().lines() { expect screen[row + 2].contains("│{line}") }
}

test "the headline turns from green through amber to red" {
  (time, color) = each((0s, palette.green), (1s, palette.amber), (5s, palette.red))
  var player = after_pressing(" ")
  player.wait(time)
  expect player.headline_color() == color
}

test "the line of keys offers u and c, and is one line from 72 columns" {
  var player = player_at((each(72..=90), 24), "")
  last = player.lines()[23]
  expect last == "space brake ↑↓ pace +- cars p pause u undo r restart c challenge q quit"
}

test "a challenge and its result offer u too" {
  var player = player_at((72, 24), "c1")
  expect player.sees_line("space brake ↑↓ pace p pause u undo r restart c challenge q quit")
  player.session.resize(each((72, 24), (40, 12)))
  player.drive("", each(Drive.gold.paces, [(50, 0)]))
  expect player.sees_line("u undo r try again c challenges q quit")
}

test "on a narrower screen, the line of keys breaks between two of them" {
  var player = player_at((40, 12), "")
  expect player.sees("space brake ↑↓ pace +- cars p pause\n")
  expect player.sees("u undo r restart c challenge q quit")
}
