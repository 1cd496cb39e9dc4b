// Helpers for the tests of colors.
import colors { ColorSupport }
import extra/tui { Color, Display, Frame, Modes, Pane }

// The bright green of the 16 colors.
pub const bright_green: Color = :numbered(10)

// The picture as a terminal with these colors shows it.
pub fn shown_with(support: ColorSupport, frame: Frame) -> Frame {
  var display = Display.new(Modes { palette: support })
  var pane = Pane.new(frame.columns, frame.rows, 0)
  _ = pane.push(display.draw(frame).bytes)
  pane.frame(0)
}
