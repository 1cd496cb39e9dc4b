import colors { ColorSupport }
import extra/tui { Frame }
import ./terminals { shown_with }

fn as_shown(support: ColorSupport, color: Color) -> Color {
  var frame = Frame.new((4, 2))
  frame.put(0, 0, "█", Style { color })
  shown_with(support, frame).runs()[0][0].style.color
}

// The road and the trace take every other car's color from of_speed, as their own tests check.
test "with 16 colors or more, no speed is shown in your car's color" {
  support = each(ColorSupport.ansi16, ColorSupport.ansi256, ColorSupport.true_color)
  for kmh in 0..=units.top_kmh {
    expect as_shown(support, of_speed(units.from_kmh(kmh))) != as_shown(support, yours)
  }
}

test "with 256 colors, there are seven shades of speed" {
  shades = List.filled_by(units.top_kmh + 1, kmh => as_shown(:ansi256, of_kmh(kmh)))
  expect Set.of(shades).size == 7
}
