// The line of times below a chart's temperatures.
import extra/tui { Frame, Style }
import /src/paint
import /src/water { ticks_per_second }
import ./layout { axis_row, column_of, plot_columns, plot_left }
import ./marks { Mark }

const line = '─'
const ticks_per_label = 10 * ticks_per_second

// A time, which starts in its own column and is written over the line.
data Label { column: Int, text: Text }

pub fn draw_time_axis(edit frame: Frame, ticks: Size, marks: [(Int, Mark)]) {
  labels = List.filled_by(ticks.ceil_div(ticks_per_label), at => {
    offset = at * ticks_per_label
    Label { column: column_of(offset, ticks), text: "{offset / ticks_per_second}s" }
  })

  frame.put(plot_left - 1, axis_row, "├" + "{line}".repeat(plot_columns), paint.faint)
  for label in labels {
    frame.put(plot_left + label.column, axis_row, label.text, paint.quiet)
  }

  // A mark only lights its cell up, so that the times can still be read.
  for (column, mark) in marks {
    lit = Style { ..mark.style, reverse: true }
    frame.put(plot_left + column, axis_row, "{symbol_at(labels, column)}", lit)
  }
}

fn symbol_at(labels: [Label], column: Int) -> Char {
  label = labels.last_where(each => each.column <= column) else return line
  label.text.char_list().get(column - label.column) else line
}
