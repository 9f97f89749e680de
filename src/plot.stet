// Line graphs in Braille characters, each of which is a grid of two dots by four.
import extra/tui { Frame, Style }

pub const dots_per_column = 2
pub const dots_per_row = 4

const blank_braille = 0x2800

// The bit for each dot of a character, by its row from the top and then its column.
const dot_bits: [[u8; 2]; 4] = [[0x01, 0x08], [0x02, 0x10], [0x04, 0x20], [0x40, 0x80]]

// `height` is in dots above the bottom of the plot.
pub data Point { height: Size, style: Style }

data Cell { dots: u8 = 0, style: Style = Style {} }

pub type Plot { lines: List<List<Cell>> }

// Spreads the points evenly across the width, and joins each to the one before. A missing point
// leaves a gap. Every point is drawn, even where several share a column, so no spike is lost.
pub fn Plot.new(columns: Size, rows: Size, points: [Point?]) -> Plot {
  require columns > 0

  var plot = Plot { lines: List.filled(rows, List.filled(columns, Cell {})) }
  width = columns * dots_per_column
  var previous: Size? = none
  for at, point in points {
    if point is some(Point { height, style }) {
      from = previous else height
      left = at * width / points.size
      right = (at + 1) * width / points.size
      for y in min(from, height)..=max(from, height) { plot.set(left, y, style) }
      for x in left..right { plot.set(x, height, style) }
    }

    previous = point?.height
  }

  plot
}

fn Plot.set(edit self, x: Size, y: Size, style: Style) {
  from_top = @lines.size * dots_per_row - 1 - y
  edit cell = @lines[from_top / dots_per_row][x / dots_per_column]
  cell.dots |= dot_bits[from_top % dots_per_row][x % dots_per_column]
  cell.style = style
}

// Leaves the frame as it was wherever there are no dots.
pub fn Plot.draw(self, edit frame: Frame, left: Int, top: Int) {
  for row, line in @lines {
    for column, cell in line {
      if cell.dots == 0 { continue }
      braille = Char.of(u32(cell.dots) + blank_braille) else panic("it's a Braille pattern")
      frame.put(left + column, top + row, "{braille}", cell.style)
    }
  }
}
