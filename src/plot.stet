// Line graphs in Braille characters, each of which is a grid of two dots by four.
import extra/tui { Frame, Style }

pub const dots_per_column = 2
pub const dots_per_row = 4

pub const up_arrow = '▲'
pub const down_arrow = '▼'

const blank_braille = 0x2800

// The bit for each dot of a character, by its row from the top and then its column.
const dot_bits: [[u8; 2]; 4] = [[0x01, 0x08], [0x02, 0x10], [0x04, 0x20], [0x40, 0x80]]

// A point's style covers that of less urgent points.
pub type Urgency = calm | warning | alert

// `height` is in dots above the bottom of the plot, and may be beyond either edge.
pub data Point { height: Int, style: Style, urgency: Urgency = :calm }

// A cell has one style, which is the last of its highest layer. The line that leads to one point
// can cross another that's just as urgent, and mustn't hide it.
type Layer = calm | way_to_warning | warning | way_to_alert | alert

// The layers of the line that leads to a point, and of the point itself.
table layers(urgency: Urgency) -> (Layer, Layer) {
  :calm    => (:calm, :calm)
  :warning => (:way_to_warning, :warning)
  :alert   => (:way_to_alert, :alert)
}

// An arrow points to an alert that's beyond the edge. It shows only if the cell has no dots.
data Cell { dots: u8 = 0, arrow: Char? = none, style: Style = Style {}, layer: Layer = :calm }

pub type Plot { lines: List<List<Cell>> }

// How many dots from the left edge a point starts, if `count` of them share these columns.
fn dot_of(at: Int, count: Size, columns: Size) -> Int { at * columns * dots_per_column / count }

// The column that holds that dot. Whatever has to line up with a plot goes by this.
pub fn column_of(at: Int, count: Size, columns: Size) -> Int {
  dot_of(at, count, columns) / dots_per_column
}

// Spreads the points evenly across the width, and joins each to the one before. A missing point
// leaves a gap. Every point is drawn, even where several share a column, so no spike is lost. The
// line is cut off at the top and the bottom.
pub fn Plot.new(columns: Size, rows: Size, points: [Point?]) -> Plot {
  require columns > 0

  var plot = Plot { lines: List.filled(rows, List.filled(columns, Cell {})) }
  var previous: Int? = none
  for at, point in points {
    if point is some(Point { height, style, urgency }) {
      from = previous else height
      left = dot_of(at, points.size, columns)
      right = dot_of(at + 1, points.size, columns)
      (way, end) = layers(urgency)
      for y in min(from, height)..=max(from, height) { plot.set(left, y, style, way) }
      for x in left..max(right, left + 1) { plot.set(x, height, style, end) }
    }

    previous = point?.height
  }

  plot
}

fn Plot.set(edit self, x: Size, y: Int, style: Style, layer: Layer) {
  top = @lines.size * dots_per_row - 1
  is_beyond = y < 0 or y > top
  if is_beyond and layer is not :alert { return }

  // An alert that's beyond an edge still takes the nearest cell, but gets no dot there.
  from_top = top - y.clamp(0, top)
  edit cell = @lines[from_top / dots_per_row][x / dots_per_column]
  if is_beyond {
    cell.arrow = if y < 0 { down_arrow } else { up_arrow }
  } else {
    cell.dots |= dot_bits[from_top % dots_per_row][x % dots_per_column]
  }

  if Int(layer) >= Int(cell.layer) { cell = Cell { ..cell, style, layer } }
}

// This holds even if dots hide all the arrows.
pub fn Plot.has_alert_beyond_edge(self) -> Bool {
  @lines.any(line => line.any(cell => cell.arrow is not none))
}

// Leaves the frame as it was wherever there are no dots and no arrow.
pub fn Plot.draw(self, edit frame: Frame, left: Int, top: Int) {
  for row, line in @lines {
    for column, cell in line {
      symbol = cell.symbol() else continue
      frame.put(left + column, top + row, "{symbol}", cell.style)
    }
  }
}

fn Cell.symbol(self) -> Char? {
  if @dots == 0 { return @arrow }
  Char.of(u32(@dots) + blank_braille) else panic("it's a Braille pattern")
}
