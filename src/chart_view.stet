// One visit's chart: the temperatures, the changes at other stalls and the valves, all on the same
// time axis.
import colors { ColorSupport }
import extra/tui { Frame, Style }
import ./bather { Reaction }
import ./changes { Change }
import ./chart/band { Shade, shade_of }
import ./chart/bars { draw_valve, valve_rows }
import ./chart/layout { axis_row, plot_columns, plot_left, put_label, strip_row, valve_row }
import ./chart/marks { Mark, draw_marks, marked_columns }
import ./chart/scale { Scale, rows_each_side, temperature_rows }
import ./chart/strip { Sign, draw_strip }
import ./chart/time_axis { draw_time_axis }
import ./paint
import ./plot { Plot, Urgency, dots_per_row }
import ./shift { Record }
import ./shower { Visit }

pub const size = (plot_left + plot_columns + 2, valve_row + 2 * valve_rows)

const sent_style = Style { color: :numbered(243) }

// `during` has the changes at every stall during the visit.
pub fn draw(
  edit frame: Frame,
  record: Record,
  during: [Change],
  cursor: Size,
  is_zoomed: Bool,
  palette: ColorSupport,
) {
  require cursor < record.visit.samples.size

  visit = record.visit
  marks = marked_columns(record, cursor)
  draw_temperatures(edit frame, visit, Scale.new(visit, is_zoomed), marks, palette)
  if is_zoomed { frame.put(0, axis_row, "zoomed", paint.chosen) }
  draw_time_axis(edit frame, visit.samples.size, marks)
  draw_marks(edit frame, plot_left, strip_row, marks)
  draw_strip(edit frame, record, during)

  hot = visit.samples.map(sample => sample.valves.hot)
  cold = visit.samples.map(sample => sample.valves.cold)
  draw_valve(edit frame, valve_row, "hot", hot, paint.hot)
  draw_valve(edit frame, valve_row + valve_rows, "cold", cold, paint.cold)
}

pub fn has_yelp_off_chart(visit: Visit, is_zoomed: Bool) -> Bool {
  scale = Scale.new(visit, is_zoomed)
  visit.samples.any(sample => {
    point = scale.point(sample.felt?.temperature, Style {}) else return false
    sample.reaction.is_yelp and not (0 <= point.height < temperature_rows * dots_per_row)
  })
}

pub fn draw_legend(
  edit frame: Frame,
  column: Int,
  row: Int,
  has_arrows: Bool,
  palette: ColorSupport,
) {
  frame.put(column, row, "⠒⠒ felt   ", paint.reaction_style(:content))
  frame.append("⠒⠒ sent", sent_style)
  frame.put(column, row + 1, Shade.green.filler(palette).repeat(2), Shade.green.style())
  frame.append(" wanted ", paint.quiet)
  frame.append(Shade.dim.filler(palette).repeat(2), Shade.dim.style())
  frame.append(" partly", paint.quiet)
  frame.put(column, row + 2, "▄▆ valves", paint.quiet)
  if has_arrows {
    frame.append(" {plot.up_arrow}{plot.down_arrow} beyond", paint.quiet)
  }

  for at, sign in Sign.all {
    frame.put(column + at % 2 * 10, row + 3 + at / 2, sign.symbol, paint.plain)
    frame.append(" {sign.meaning}", paint.quiet)
  }
}

// Where ticks share a cell, a complaint covers contentment, and a yelp covers both.
fn urgency_of(reaction: Reaction) -> Urgency {
  if reaction.is_yelp { :alert } else if reaction is :content { :calm } else { :warning }
}

fn draw_temperatures(
  edit frame: Frame,
  visit: Visit,
  scale: Scale,
  marks: [(Int, Mark)],
  palette: ColorSupport,
) {
  for row in 0..temperature_rows {
    degrees = scale.label(row) / 1_00
    put_label(
      edit frame,
      row,
      "{degrees}°",
      if row == rows_each_side { paint.strong } else { paint.quiet },
    )
  }

  sent = visit.samples.map(sample => scale.point(sample.sent, sent_style))
  felt = visit.samples.map(sample => {
    scale.point(
      sample.felt?.temperature,
      paint.reaction_style(sample.reaction),
      urgency_of(sample.reaction),
    )
  })

  shades = List.filled_by(temperature_rows, row => shade_of(scale, row, visit.bather.guest))
  var area = Frame.new((plot_columns, temperature_rows))
  for row, shade in shades {
    area.put(0, row, shade.filler(palette).repeat(plot_columns), shade.style())
  }

  draw_marks(edit area, 0, 0, marks)
  Plot.new(plot_columns, temperature_rows, sent).draw(edit area, 0, 0)
  Plot.new(plot_columns, temperature_rows, felt).draw(edit area, 0, 0)
  for row, runs in area.runs() { paint.fill_row(edit area, row, runs, shades[row].background) }
  frame.put_frame(plot_left, 0, area)
}
