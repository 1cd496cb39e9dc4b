// A picture that's finer than the terminal's cells. Each cell shows several dots, in one color.
import extra/tui { Color, Frame, Style }

// Braille is the finer grain, and blocks are the bolder. Both are two dots across.
pub table Grain | dots_down: Int {
  braille       | 4
  blocks        | 2
}

// Bit `2 * y + x` of `lit` is the dot at (x, y) in the cell.
type Cell { lit: u8 = 0, color: Color = :usual }

pub type Dots { grain: Grain, columns: Size, rows: Size, cells: List<Cell> }

pub fn Dots.new(grain: Grain, columns: Size, rows: Size) -> Dots {
  Dots { grain, columns, rows, cells: List.filled(columns * rows, Cell {}) }
}

pub fn Dots.width(self) -> Int { @columns * 2 }
pub fn Dots.height(self) -> Int { @rows * @grain.dots_down }

// Lights a dot, unless it's outside the picture. A cell takes the color of its latest dot.
pub fn Dots.plot(edit self, x: Int, y: Int, color: Color) {
  if not (0 <= x < @width() and 0 <= y < @height()) { return }
  edit cell = @cells[y / @grain.dots_down * @columns + x / 2]
  cell.lit |= u8(1 << (y % @grain.dots_down * 2 + x % 2))
  cell.color = color
}

// Cells with no dots leave the frame as it was.
pub fn Dots.draw(self, edit frame: Frame) {
  for index, cell in @cells {
    if cell.lit == 0 { continue }
    frame.put(index % @columns, index / @columns, "{glyph(@grain, cell.lit)}", Style {
      color: cell.color,
    })
  }
}

const block_glyphs = " ▘▝▀▖▌▞▛▗▚▐▜▄▙▟█".char_list()

// Unicode numbers the dots of a braille cell in an order of its own.
const braille_bits: [u32; 8] = [0x01, 0x08, 0x02, 0x10, 0x04, 0x20, 0x40, 0x80]

fn glyph(grain: Grain, lit: u8) -> Char {
  if grain is :blocks { return block_glyphs[lit] }
  var code: u32 = 0x2800
  for dot, bit in braille_bits {
    if (lit >> dot) & 1 == 1 { code += bit }
  }

  Char.of(code) else panic("every braille pattern is a character")
}

test "dots land in the right part of the right cell, and those outside are dropped" {
  (grain, expected) = each((Grain.braille, "⠑⢄"), (Grain.blocks, "▚"))
  var dots = Dots.new(grain, 2, 1), frame = Frame.new((2, 1))
  for at in -2..6 { dots.plot(at, at, :red) }
  dots.draw(edit frame)
  expect frame.text().trim() == expected
}
