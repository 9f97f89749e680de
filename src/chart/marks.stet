// The two marks on a chart: the cursor, and when the water that's felt there left the valves.
import extra/tui { Frame, Style }
import /src/paint
import /src/shift { Record }
import ./layout { column_of }

// A mark runs down a column, behind everything else. That could hide all of it, so it also lights
// up its cell of the time axis.
pub table Mark | line: Str | style: Style {
  sending      | "╎"       | paint.gold
  cursor       | "║"       | paint.strong
}

// The column of the cursor, and the one where its portion left the valves, if that's on the chart.
pub fn marked_columns(record: Record, cursor: Size) -> List<(Int, Mark)> {
  samples = record.visit.samples
  var marks = List<(Int, Mark)>()
  if samples[cursor].felt is some(portion) and record.sending_offset(portion) is some(offset) {
    marks.push((column_of(offset, samples.size), :sending))
  }

  marks.push((column_of(cursor, samples.size), :cursor))
  marks
}

// From the row `top` to the bottom of the frame.
pub fn draw_marks(edit frame: Frame, left: Int, top: Int, marks: [(Int, Mark)]) {
  for (column, mark) in marks {
    for row in top..frame.rows { frame.put(left + column, row, mark.line, mark.style) }
  }
}
