// One visit's chart: the temperatures, the changes at other stalls and the valves, all on the same
// time axis.
import colors { ColorSupport }
import extra/tui { Frame }
import ./changes { Change }
import ./chart/bars { draw_valve, valve_rows }
import ./chart/layout { axis_row, plot_columns, plot_left, strip_row, valve_row }
import ./chart/marks { draw_marks, marked_columns }
import ./chart/strip { draw_strip }
import ./chart/temperatures { Temperatures }
import ./chart/time_axis { draw_time_axis }
import ./paint
import ./shift { Record }

pub const size = (plot_left + plot_columns + 2, valve_row + 2 * valve_rows)

pub type Chart { record: read Record, is_zoomed: Bool, temperatures: Temperatures }

pub fn Chart.new(record: Record, is_zoomed: Bool) -> Chart {
  Chart { record, is_zoomed, temperatures: Temperatures.new(record.visit, is_zoomed) }
}

pub fn Chart.has_yelp_off_chart(self) -> Bool { @temperatures.has_yelp_off_chart() }

// `during` has the changes at every stall during the visit.
pub fn Chart.draw(self, edit frame: Frame, during: [Change], cursor: Size, palette: ColorSupport) {
  require cursor < @record.visit.samples.size

  samples = @record.visit.samples
  marks = marked_columns(@record, cursor)
  @temperatures.draw(edit frame, marks, palette)
  if @is_zoomed { frame.put(0, axis_row, "zoomed", paint.chosen) }
  draw_time_axis(edit frame, samples.size, marks)
  draw_marks(edit frame, plot_left, strip_row, marks)
  draw_strip(edit frame, @record, during)

  hot = samples.map(sample => sample.valves.hot)
  cold = samples.map(sample => sample.valves.cold)
  draw_valve(edit frame, valve_row, "hot", hot, paint.hot)
  draw_valve(edit frame, valve_row + valve_rows, "cold", cold, paint.cold)
}
