// The strip below a chart's time axis, which shows the changes at the other stalls.
import extra/tui { Frame }
import /src/changes { Change, Event }
import /src/paint
import /src/shift { Record }
import ./layout { column_of, plot_columns, plot_left, put_label, strip_row }

// What the strip shows for the changes in a column.
pub table Sign | symbol: Str | meaning: Str {
  arrival      | "+"         | "came"
  departure    | "-"         | "left"
  turn         | "↕"         | "turned"
  mixture      | "*"         | "mixed"
}

table sign_for(event: Event) -> Sign {
  :arrival(_)   => :arrival
  :departure(_) => :departure
  :turn(_, _)   => :turn
}

pub fn draw_strip(edit frame: Frame, record: Record, during: [Change]) {
  var signs = List<Sign?>.filled(plot_columns, none)
  for change in during {
    if change.shower == record.shower { continue }
    column = column_of(record.offset_of(change.tick), record.visit.samples.size)
    sign = sign_for(change.event)
    signs[column] = if signs[column] is some(other) and other != sign { Sign.mixture } else { sign }
  }

  put_label(edit frame, strip_row, "others", paint.quiet)
  for column, cell in signs {
    if cell is some(sign) {
      frame.put(plot_left + column, strip_row, sign.symbol, paint.plain)
    }
  }
}
