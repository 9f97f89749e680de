// The screen at the end of a shift: how it went, the list of bathers, and the chosen one's chart
// and readout.
import colors { ColorSupport }
import extra/tui { Frame }
import ./bather { Bather }
import ./changes
import ./chart/legend { draw_legend }
import ./chart_view { Chart }
import ./paint { degrees }
import ./readout_view
import ./report { Report }
import ./roster { ShiftNumber }
import ./shift { Record, Shift }

// To the left of the chart are the rest of the summary, the list and the legend.
const list_row = 4
const legend_row = 16

const heading_row = 1
const chart_column = 22
const readout_row = 21

const keys: [(Str, Str)] = [
  ("↑↓", "bather"),
  ("←→", "second"),
  (", .", "complaint"),
  ("Z", "zoom"),
  ("N", "next shift"),
  ("R", "repeat"),
  ("Q", "quit"),
]

// By the percentage of the possible tips that were earned.
table rank(percent: Int) -> Str {
  80..=100 => "Master of the Mains"
  65..=79  => "Steady Hand"
  45..=64  => "Promising Plumber"
  20..=44  => "Valve Fiddler"
  else     => "Public Menace"
}

pub fn draw(
  edit frame: Frame,
  number: ShiftNumber,
  shift: Shift,
  report: Report,
  palette: ColorSupport,
) {
  draw_summary(edit frame, number, shift)
  for at, record in shift.records {
    style = if at == report.chosen { paint.chosen } else { paint.plain }
    frame.put(1, list_row + at, list_entry(record.visit.bather, at == report.chosen), style)
  }

  record = shift.records[report.chosen]
  chart = Chart.new(record, report.is_zoomed)
  draw_legend(edit frame, 1, legend_row, chart.has_yelp_off_chart(), palette)
  for row in heading_row..readout_row { frame.put(chart_column - 1, row, "┃", paint.faint) }

  frame.put(chart_column + 1, heading_row, heading(record), paint.strong)
  during = changes.during(shift.records, record.began_at(), record.ended_at)
  var area = Frame.new(chart_view.size)
  chart.draw(edit area, during, report.cursor, palette)
  frame.put_frame(chart_column, heading_row + 1, area)

  var readout = Frame.new(readout_view.size)
  readout_view.draw(edit readout, shift, record, report.cursor)
  frame.put_frame(0, readout_row, readout)

  paint.put_keys(edit frame, 1, paint.rows - 1, keys, gap: 2)
}

fn draw_summary(edit frame: Frame, number: ShiftNumber, shift: Shift) {
  best = shift.records.sum(record => record.visit.bather.guest.best_tip())
  frame.put(1, 0, "Shift {number} is over. Your rank: ", paint.plain)
  frame.append(rank(shift.tips() * 100 / best), paint.gold)
  paint.put_right(
    edit frame,
    0,
    "Tips {paint.dollars(shift.tips())} of {paint.dollars(best)}",
    paint.gold,
  )

  yelps = shift.records.sum(record => record.visit.bather.yelps).with_noun("yelp", "yelps")
  stormed = shift.records.count(record => record.visit.bather.has_stormed_out())
  frame.put(1, 1, yelps, paint.quiet)
  frame.put(1, 2, "{stormed} stormed out", paint.quiet)
  frame.put(1, 3, "{shift.boiler.percent_full()}% left in boiler", paint.quiet)
}

fn list_entry(person: Bather, is_chosen: Bool) -> Text {
  outcome = if person.has_stormed_out() { "stormed" } else { paint.dollars(person.tip()) }
  "{if is_chosen { ">" } else { " " }} {person.guest.name.pad_end(7)}{outcome.pad_start(7)} "
}

fn heading(record: Record) -> Text {
  person = record.visit.bather
  guest = person.guest
  range = "{degrees(guest.coolest())} to {degrees(guest.warmest())}"
  yelps = person.yelps.with_noun("yelp", "yelps")
  "{guest.name} wanted {degrees(guest.ideal)} ({range}), shower {record.shower + 1}, {yelps}"
}
