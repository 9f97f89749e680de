// The bars at the bottom of a chart, which show where a valve stood.
import extra/tui { Frame, Style }
import /src/mains { Notch, max_notch }
import ./layout { plot_columns, plot_left, put_label, ticks_before }

const notches_per_row = 4
pub const valve_rows = max_notch / notches_per_row

const bars = ["▂", "▄", "▆", "█"]

// A bar for each column, as tall as the valve was open.
pub fn draw_valve(edit frame: Frame, top: Int, name: Str, notches: [Notch], style: Style) {
  for row in 0..valve_rows {
    put_label(edit frame, top + row, if row == valve_rows - 1 { name } else { "" }, style)
  }

  for column, notch in by_column(notches) {
    for row in 0..valve_rows {
      filled = (notch - (valve_rows - 1 - row) * notches_per_row).clamp(0, notches_per_row)
      if filled > 0 {
        frame.put(plot_left + column, top + row, bars[filled - 1], style)
      }
    }
  }
}

// A column covers about a second. It shows the position that's furthest from where the valve stood
// as that second began, so that a quick turn and back isn't lost. In a visit of fewer ticks than
// columns, one that has no tick has no move.
fn by_column(notches: [Notch]) -> List<Notch> {
  List.filled_by(plot_columns, column => {
    (start, end) = (ticks_before(column, notches.size), ticks_before(column + 1, notches.size))
    before = notches[max(start - 1, 0)]
    notches[start..end].max_by(notch => (notch - before).abs()) else before
  })
}
