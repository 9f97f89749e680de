// The line of times below a chart's temperatures.
import extra/tui { Frame, Style }
import /src/paint
import /src/water { ticks_per_second }
import ./layout { axis_row, column_of, plot_columns, plot_left }
import ./marks { Mark }

const ticks_per_label = 10 * ticks_per_second

pub fn draw_time_axis(edit frame: Frame, ticks: Size, marks: [(Int, Mark)]) {
  frame.put(plot_left - 1, axis_row, "├" + "─".repeat(plot_columns), paint.faint)
  for tick in 0..ticks by ticks_per_label {
    frame.put(
      plot_left + column_of(tick, ticks),
      axis_row,
      "{tick / ticks_per_second}s",
      paint.quiet,
    )
  }

  axis = frame.text().lines()[axis_row].char_list()
  for (column, mark) in marks {
    lit = Style { ..mark.style, reverse: true }
    frame.put(plot_left + column, axis_row, "{axis[plot_left + column]}", lit)
  }
}
