// One visit's chart: the temperatures, the changes at other stalls and the valves, all on the same
// time axis.
import colors { ColorSupport }
import extra/tui { Frame, Style }
import ./bather { Reaction }
import ./changes { Change, Event }
import ./chart/band { Shade, shade_of }
import ./chart/scale { Scale, rows_each_side, temperature_rows }
import ./mains { Notch, max_notch }
import ./paint
import ./plot { Plot, Point, Urgency, dots_per_row }
import ./shift { Record }
import ./shower { Visit }
import ./water { ticks_per_second }

const plot_left = 8
const plot_columns = 48

const axis_row = temperature_rows
const strip_row = axis_row + 1
const valve_row = strip_row + 1
const notches_per_row = 4
const valve_rows = max_notch / notches_per_row

const bars = ["▂", "▄", "▆", "█"]

pub const size = (plot_left + plot_columns + 2, valve_row + 2 * valve_rows)

const ticks_per_label = 10 * ticks_per_second

const sent_style = Style { color: :numbered(243) }

// What the strip shows for the changes in a column.
table Sign  | symbol: Str | meaning: Str {
  arrival   | "+"         | "came"
  departure | "-"         | "left"
  turn      | "↕"         | "turned"
  mixture   | "*"         | "mixed"
}

table sign_for(event: Event) -> Sign {
  :arrival(_)   => :arrival
  :departure(_) => :departure
  :turn(_, _)   => :turn
}

// A mark runs down a column, behind everything else. That could hide all of it, so it also lights
// up its cell of the time axis.
pub table Mark | line: Str | style: Style {
  sending      | "╎"       | paint.gold
  cursor       | "║"       | paint.strong
}

// The column of the cursor, and the one where its portion left the valves, if that's on the chart.
fn marked_columns(record: Record, cursor: Size) -> List<(Int, Mark)> {
  samples = record.visit.samples
  var marks = List<(Int, Mark)>()
  if samples[cursor].felt is some(portion) and portion.sent_at >= record.began_at() {
    marks.push((column_of(portion.sent_at - record.began_at(), samples.size), :sending))
  }

  marks.push((column_of(cursor, samples.size), :cursor))
  marks
}

// `during` has the changes at every stall during the visit.
pub fn draw(
  edit frame: Frame,
  record: Record,
  during: [Change],
  cursor: Size,
  is_zoomed: Bool,
  palette: ColorSupport,
) {
  require cursor < record.visit.samples.size

  visit = record.visit
  marks = marked_columns(record, cursor)
  draw_temperatures(edit frame, visit, Scale.new(visit, is_zoomed), marks, palette)
  if is_zoomed { frame.put(0, axis_row, "zoomed", paint.chosen) }
  draw_time_axis(edit frame, visit.samples.size, marks)
  draw_marks(edit frame, plot_left, strip_row, marks)
  draw_strip(edit frame, record, during)

  hot = visit.samples.map(sample => sample.valves.hot)
  cold = visit.samples.map(sample => sample.valves.cold)
  draw_valve(edit frame, valve_row, "hot", hot, paint.hot)
  draw_valve(edit frame, valve_row + valve_rows, "cold", cold, paint.cold)
}

pub fn has_yelp_off_chart(visit: Visit, is_zoomed: Bool) -> Bool {
  scale = Scale.new(visit, is_zoomed)
  visit.samples.any(sample => {
    point = scale.point(sample.felt?.temperature, Style {}) else return false
    sample.reaction.is_yelp and not (0 <= point.height < temperature_rows * dots_per_row)
  })
}

pub fn draw_legend(
  edit frame: Frame,
  column: Int,
  row: Int,
  has_arrows: Bool,
  palette: ColorSupport,
) {
  frame.put(column, row, "⠒⠒ felt   ", paint.reaction_style(:content))
  frame.append("⠒⠒ sent", sent_style)
  frame.put(column, row + 1, Shade.green.filler(palette).repeat(2), Shade.green.style())
  frame.append(" wanted ", paint.quiet)
  frame.append(Shade.dim.filler(palette).repeat(2), Shade.dim.style())
  frame.append(" partly", paint.quiet)
  frame.put(column, row + 2, "▄▆ valves", paint.quiet)
  if has_arrows {
    frame.append(" {plot.up_arrow}{plot.down_arrow} beyond", paint.quiet)
  }

  for at, sign in Sign.all {
    frame.put(column + at % 2 * 10, row + 3 + at / 2, sign.symbol, paint.plain)
    frame.append(" {sign.meaning}", paint.quiet)
  }
}

// The column that holds a tick of a visit that's this many ticks long.
fn column_of(tick: Int, ticks: Size) -> Int { tick * plot_columns / ticks }

// How many of those ticks are to the left of a column.
fn ticks_before(column: Size, ticks: Size) -> Int {
  claim every tick in 0..ticks { (tick < result) == (column_of(tick, ticks) < column) }

  (column * ticks).ceil_div(plot_columns)
}

// Where ticks share a cell, a complaint covers contentment, and a yelp covers both.
fn urgency_of(reaction: Reaction) -> Urgency {
  if reaction.is_yelp { :alert } else if reaction is :content { :calm } else { :warning }
}

fn draw_temperatures(
  edit frame: Frame,
  visit: Visit,
  scale: Scale,
  marks: [(Int, Mark)],
  palette: ColorSupport,
) {
  for row in 0..temperature_rows {
    degrees = scale.label(row) / 1_00
    put_label(
      edit frame,
      row,
      "{degrees}°",
      if row == rows_each_side { paint.strong } else { paint.quiet },
    )
  }

  sent = visit.samples.map(sample => scale.point(sample.sent, sent_style))
  felt = visit.samples.map(sample => {
    scale.point(
      sample.felt?.temperature,
      paint.reaction_style(sample.reaction),
      urgency_of(sample.reaction),
    )
  })

  shades = List.filled_by(temperature_rows, row => shade_of(scale, row, visit.bather.guest))
  var area = Frame.new((plot_columns, temperature_rows))
  for row, shade in shades {
    area.put(0, row, shade.filler(palette).repeat(plot_columns), shade.style())
  }

  draw_marks(edit area, 0, 0, marks)
  Plot.new(plot_columns, temperature_rows, sent).draw(edit area, 0, 0)
  Plot.new(plot_columns, temperature_rows, felt).draw(edit area, 0, 0)
  for row, runs in area.runs() { paint.fill_row(edit area, row, runs, shades[row].background) }
  frame.put_frame(plot_left, 0, area)
}

// From the row `top` to the bottom of the frame.
fn draw_marks(edit frame: Frame, left: Int, top: Int, marks: [(Int, Mark)]) {
  for (column, mark) in marks {
    for row in top..frame.rows { frame.put(left + column, row, mark.line, mark.style) }
  }
}

fn draw_time_axis(edit frame: Frame, ticks: Size, marks: [(Int, Mark)]) {
  frame.put(plot_left - 1, axis_row, "├" + "─".repeat(plot_columns), paint.faint)
  for tick in 0..ticks by ticks_per_label {
    frame.put(
      plot_left + column_of(tick, ticks),
      axis_row,
      "{tick / ticks_per_second}s",
      paint.quiet,
    )
  }

  axis = frame.text().lines()[axis_row].char_list()
  for (column, mark) in marks {
    lit = Style { ..mark.style, reverse: true }
    frame.put(plot_left + column, axis_row, "{axis[plot_left + column]}", lit)
  }
}

fn draw_strip(edit frame: Frame, record: Record, during: [Change]) {
  var signs = List<Sign?>.filled(plot_columns, none)
  for change in during {
    if change.shower == record.shower { continue }
    column = column_of(change.tick - record.began_at(), record.visit.samples.size)
    sign = sign_for(change.event)
    signs[column] = if signs[column] is some(other) and other != sign { Sign.mixture } else { sign }
  }

  put_label(edit frame, strip_row, "others", paint.quiet)
  for column, cell in signs {
    if cell is some(sign) {
      frame.put(plot_left + column, strip_row, sign.symbol, paint.plain)
    }
  }
}

// A bar for each column, as tall as the valve was open.
fn draw_valve(edit frame: Frame, top: Int, name: Str, notches: [Notch], style: Style) {
  for row in 0..valve_rows {
    put_label(edit frame, top + row, if row == valve_rows - 1 { name } else { "" }, style)
  }

  for column, notch in by_column(notches) {
    for row in 0..valve_rows {
      filled = (notch - (valve_rows - 1 - row) * notches_per_row).clamp(0, notches_per_row)
      if filled > 0 {
        frame.put(plot_left + column, top + row, bars[filled - 1], style)
      }
    }
  }
}

// A column covers about a second. It shows the position that's furthest from where the valve stood
// as that second began, so that a quick turn and back isn't lost. In a visit of fewer ticks than
// columns, one that has no tick has no move.
fn by_column(notches: [Notch]) -> List<Notch> {
  List.filled_by(plot_columns, column => {
    (start, end) = (ticks_before(column, notches.size), ticks_before(column + 1, notches.size))
    before = notches[max(start - 1, 0)]
    notches[start..end].max_by(notch => (notch - before).abs()) else before
  })
}

fn put_label(edit frame: Frame, row: Int, label: Str, style: Style) {
  frame.put(plot_left - 2 - tui.display_width(label), row, label, style)
  frame.put(plot_left - 1, row, "│", paint.faint)
}
