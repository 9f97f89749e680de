// Reads the stalls and the charts back from the frame that they were drawn on.
import extra/tui { Color, Frame, Run }

pub type Look = green | dim | plain

// `degrees` is the row's label, and `lines` has the color of any line or arrow in each of its
// columns.
pub data ChartRow {
  degrees: Int,
  look: Look,
  has_felt_line: Bool,
  lines: List<Color?>,
  arrows: List<Char?>,
  stippled: Int,
}

// The rows of temperature, from the bottom up.
pub fn chart_rows(frame: Frame) -> List<ChartRow> {
  var rows = List<ChartRow>()
  for runs in reverse frame.runs() {
    axis = runs.find_where(run => run.text == "│") else continue
    (label, some(_)) = runs[..axis].map(run => run.text).join("").cut_text("°") else continue
    degrees = label.words().last()?.to_int() else panic("{label} isn't a temperature")
    cells = cells_of(runs[axis + 1..])[..48]
    rows.push(ChartRow {
      degrees,
      look: look_of(cells),
      has_felt_line: cells.any(is_felt_line),
      lines: cells.map(line_color),
      arrows: cells.map(arrow),
      stippled: cells.count(cell => cell.text == "░"),
    })
  }

  rows
}

// How many notches tall each column's bar is, in the strip of three rows that has this label.
pub fn chart_bars(frame: Frame, label: Str) -> List<Int> {
  lines = frame.text().lines().map(line => "{line}")
  bottom =
    lines.find_where(line => line.contains("{label} │")) else panic("it has no {label} strip")
  var heights = List.filled(48, 0)
  for line in lines[bottom - 2..=bottom] {
    for column, bar in (line.cut_text("│").1 else panic("it has no axis")).char_list() {
      if ['▂', '▄', '▆', '█'].find(bar) is some(index) { heights[column] += index + 1 }
    }
  }

  heights
}

// The signs on the strip of changes, each with its column.
pub fn chart_signs(frame: Frame) -> List<(Int, Char)> {
  text = frame.text()
  (_, some(rest)) = text.cut_text("others │") else panic("it has no strip of changes")
  var signs = List<(Int, Char)>()
  for column, char in rest.cut('\n').0.char_list() {
    if char is not ' ' | '║' | '╎' { signs.push((column, char)) }
  }

  signs
}

pub data Marks { cursor: Int, sending: Int? }

// The columns that are lit on the time axis. Each has its own line in all its other free cells, and
// no other column has one.
pub fn chart_marks(frame: Frame) -> Marks {
  rows = frame.runs().map(cells_of)
  axis = rows.find_where(cells => cells.any(cell => cell.text == "├")) else panic("it has no axis")
  left = 1 + (rows[axis].find_where(cell => cell.text == "├") else panic("it has no axis"))
  var cursors = List<Int>(), sendings = List<Int>()
  for column in 0..48 {
    style = rows[axis][left + column].style
    free = if not style.reverse { " " } else if style.color == :numbered(231) { "║" } else { "╎" }
    if free == "║" { cursors.push(column) }
    if free == "╎" { sendings.push(column) }
    for cells in rows[axis - 11..axis + 8] {
      text = cells[left + column].text
      if text is " " | "║" | "╎" and text != free { panic("column {column} is marked in part") }
    }
  }

  if cursors.size != 1 or sendings.size > 1 { panic("the marks are at {cursors} and {sendings}") }
  Marks { cursor: cursors[0], sending: sendings.first() }
}

// The readout's two rows, with one space between words.
pub fn readout(frame: Frame) -> List<Text> {
  frame.text().lines()[21..23].map(line => line.words().list().join(" "))
}

fn line_color(cell: Run) -> Color? {
  if cell.text.char_list()[0] is '⠁'..='⣿' | '▲' | '▼' { cell.style.color } else { none }
}

fn arrow(cell: Run) -> Char? { cell.text.char_list().first_where(char => char is '▲' | '▼') }

fn cells_of(runs: [Run]) -> List<Run> {
  cells = runs.flat_map(run => run.text.char_list().map(char => Run { ..run, text: "{char}" }))
  cells + List.filled(48, Run { text: " " })
}

fn look_of(cells: [Run]) -> Look {
  background = cells[0].style.background
  if cells.any(cell => cell.style.background != background) { panic("the row is patchy") }
  match background {
    :numbered(22) => :green
    :numbered(237) => :dim
    :usual | :numbered(233) => :plain  // The whole screen has a background of its own.
    else => panic("the row has an unknown shade")
  }
}

// It's in Braille, and isn't the gray of the line for what was sent.
fn is_felt_line(cell: Run) -> Bool {
  cell.text.char_list()[0] is '⠁'..='⣿' and cell.style.color != :numbered(243)
}

// A stall's 16 columns of the screen, between the header and the keys, with a Run for each cell.
pub data Stall { rows: List<List<Run>> }

pub fn stalls(screen: Frame) -> List<Stall> {
  rows = screen.runs()[1..23].map(runs => cells_of(runs) + List.filled(32, Run { text: " " }))
  List.filled_by(5, at => Stall { rows: rows.map(cells => copy cells[at * 16..at * 16 + 16]) })
}

const head_column = 7
const head_row = 9

// Follows the pipe as the eye would, from the shower head back to the valves.
pub fn Stall.pipe(self) -> List<Run> {
  var cells = List<Run>(), column = head_column
  for row in reverse 5..head_row {
    step = if @rows[row][column + 1].text == " " { -1 } else { 1 }
    cells.push(@rows[row][column])
    while @rows[row][column + step].text != " " {
      column += step
      cells.push(@rows[row][column])
    }
  }

  cells
}

// What's written to the right of the shower head.
pub fn Stall.delay(self) -> Text {
  "{@rows[head_row][head_column + 3..].map(cell => cell.text).join("").trim()}"
}

// The drops between the shower head and the bather's feet.
pub fn Stall.spray(self) -> List<Run> {
  @rows[head_row + 1..head_row + 6].flat_map(cells => cells.filter(cell => cell.text is "╎" | "·"))
}

pub fn Stall.speech(self) -> List<Run> { @rows[head_row + 6].filter(cell => cell.text != " ") }

pub fn Stall.text(self) -> Text {
  @rows.map(cells => cells.map(cell => cell.text).join("")).join("\n")
}

// What's below the shower head, with each line trimmed and the blank ones left out.
pub fn Stall.lower_lines(self) -> List<Text> {
  @text().lines()[head_row + 1..].filter(line => not line.is_blank()).map(line => "{line.trim()}")
}
