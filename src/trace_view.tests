import ./game { Game }
import ./units { ticks_per_second }

fn trace_after(take game: Game, seconds: Int) -> Frame {
  for _ in 0..seconds * ticks_per_second { game.tick() }
  var frame = Frame.new((40, 20))
  draw(edit frame, game.history)
  frame
}

// The first column of the row that has this color.
fn column_of(frame: Frame, row: Size, color: tui.Color) -> Int? {
  runs = frame.runs()[row]
  at = try runs.find_where(run => run.style.color == color)
  runs[..at].sum(run => run.text.char_count())
}

test "flowing traffic has no red, and your line leans forward" {
  frame = trace_after(Game.new(), 20)
  for row in 0..20 { expect column_of(frame, row, palette.red) is none }
  expect column_of(frame, 0, palette.yours) == 0
  expect column_of(frame, 10, palette.yours) is some(column) and 20 <= column <= 26
}

test "a jam is an unbroken red stripe that drifts backward" {
  var game = Game.new()
  game.pedals.tap_brakes()
  frame = trace_after(game, 45)
  columns =
    List.filled_by(20, row => column_of(frame, row, palette.red) else panic("no red in row {row}"))
  expect columns.reversed().is_sorted() and columns[0] - columns[19] >= 10
}
