// Where the parts of a chart go. They all share the same columns.
import extra/tui { Frame, Style }
import /src/paint
import /src/plot
import ./scale { temperature_rows }

pub const plot_left = 8
pub const plot_columns = 48

pub const axis_row = temperature_rows
pub const strip_row = axis_row + 1
pub const valve_row = strip_row + 1

// The column that holds an offset in a visit that's this many ticks long. It's where the plot puts
// that sample's point, so the lines agree with every other part.
pub fn column_of(offset: Int, ticks: Size) -> Int { plot.column_of(offset, ticks, plot_columns) }

// How many of those ticks are to the left of a column.
pub fn ticks_before(column: Size, ticks: Size) -> Int {
  claim every offset in 0..ticks { (offset < result) == (column_of(offset, ticks) < column) }

  (column * ticks).ceil_div(plot_columns)
}

pub fn put_label(edit frame: Frame, row: Int, label: Str, style: Style) {
  frame.put(plot_left - 2 - tui.display_width(label), row, label, style)
  frame.put(plot_left - 1, row, "│", paint.faint)
}
