// Reads a chart back from the frame that it was drawn on.
import extra/tui { Frame, Run }

pub type Look = green | dim | plain

// `degrees` is the row's label.
pub data ChartRow { degrees: Int, look: Look, has_felt_line: Bool }

// The rows of temperature, from the bottom up.
pub fn chart_rows(frame: Frame) -> List<ChartRow> {
  var rows = List<ChartRow>()
  for runs in reverse frame.runs() {
    axis = runs.find_where(run => run.text == "│") else continue
    (label, some(_)) = runs[..axis].map(run => run.text).join("").cut_text("°") else continue
    degrees = label.words().last()?.to_int() else panic("{label} isn't a temperature")
    cells = cells_of(runs[axis + 1..])[..48]
    rows.push(ChartRow { degrees, look: look_of(cells), has_felt_line: cells.any(is_felt_line) })
  }

  rows
}

fn cells_of(runs: [Run]) -> List<Run> {
  cells = runs.flat_map(run => run.text.char_list().map(char => Run { ..run, text: "{char}" }))
  cells + List.filled(48, Run { text: " " })
}

fn look_of(cells: [Run]) -> Look {
  background = cells[0].style.background
  if cells.any(cell => cell.style.background != background) { panic("the row is patchy") }
  match background {
    :numbered(22) => :green
    :numbered(235) => :dim
    :usual => :plain
    else => panic("the row has an unknown shade")
  }
}

// It's in Braille, and isn't the gray of the line for what was sent.
fn is_felt_line(cell: Run) -> Bool {
  cell.text.char_list()[0] is '⠁'..='⣿' and cell.style.color != :numbered(243)
}
