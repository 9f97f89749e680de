import ./bather { Guest, Tolerance }
import ./changes { Event }
import ./chart/scale { rows_each_side }
import ./chart/temperatures { sent_style }
import ./shower { Valve, Valves }
import ./testing/fixtures { mabel, record_of, send, stall_with }
import ./testing/read_back { Look, chart_bars, chart_marks, chart_rows, chart_signs }
import ./water { Temperature }

// Sends half a portion a tick, at each of these temperatures in turn, down a pipe of 4 seconds. The
// hot valve opens fully after 12 seconds.
fn record_sending(
  ideal: Temperature,
  sent: [Temperature],
  tolerance: Tolerance = mabel.tolerance,
) -> Record {
  var stall = stall_with(Guest { ..mabel, ideal, tolerance }, pipe_length: 20)
  for offset, temperature in sent {
    if offset == 120 { stall.turn(:hot, 12) }
    send(edit stall, 500, temperature)
  }

  record_of(stall)
}

fn drawn(
  record: Record,
  palette: ColorSupport,
  during: [Change] = [],
  is_zoomed: Bool = false,
) -> Frame {
  var frame = Frame.new(size)
  Chart.new(record, is_zoomed).draw(edit frame, during, record.visit.samples.size - 1, palette)
  frame
}

fn charted(record: Record, is_zoomed: Bool = false) -> List<Text> {
  drawn(record, :ansi16, is_zoomed: is_zoomed).text().lines().map(line => "{line.trim_end()}")
}

test "the chart sets what was felt against what was sent, and against the valves" {
  lines = charted(
    record_sending(
      38_00,
      List.filled(120, Temperature(38_00)) + List.filled(120, Temperature(46_00)),
    )
  )

  // The standing water lasts 4 seconds. What's sent at 12 seconds is felt at 16. The cursor is on
  // the last tick.
  expect lines == [
    "   48° │                                       ╎       ║",
    "   46° │                        ⡖⠒⠒⠒⠒⠒⠒⠒⡖⠒⠒⠒⠒⠒⠒⠒⠒⠒⠒⠒⠒⠒⠒⠒",
    "   44° │                        ⡇       ⡇      ╎       ║",
    "   42° │                        ⡇       ⡇      ╎       ║",
    "   40° │░░░░░░░░░░░░░░░░░░░░░░░░⡇░░░░░░░⡇░░░░░░╎░░░░░░░║",
    "   38° │⠒⠒⠒⠒⠒⠒⠒⠒⡖⠒⠒⠒⠒⠒⠒⠒⠒⠒⠒⠒⠒⠒⠒⠒⠒⠒⠒⠒⠒⠒⠒⠒⠃      ╎       ║",
    "   36° │░░░░░░░░⡇░░░░░░░░░░░░░░░░░░░░░░░░░░░░░░╎░░░░░░░║",
    "   34° │        ⡇                              ╎       ║",
    "   32° │        ⡇                              ╎       ║",
    "   30° │        ⡇                              ╎       ║",
    "   28° │⠒⠒⠒⠒⠒⠒⠒⠒⠃                              ╎       ║",
    "       ├0s──────────────────10s─────────────────20s─────",
    "others │                                       ╎       ║",
    "       │                        ████████████████████████",
    "       │                        ████████████████████████",
    "   hot │████████████████████████████████████████████████",
    "       │                                       ╎       ║",
    "       │▄▄▄▄▄▄▄▄▄▄▄▄▄▄▄▄▄▄▄▄▄▄▄▄▄▄▄▄▄▄▄▄▄▄▄▄▄▄▄▄▄▄▄▄▄▄▄▄",
    "  cold │████████████████████████████████████████████████",
  ]
}

test "zoomed in, the lines stop at the edges, and arrows stand for the yelps beyond them" {
  sent = List.filled(120, Temperature(38_00)) + List.filled(120, Temperature(46_00))
  expect charted(record_sending(38_00, sent), is_zoomed: true)[..12] == [
    "   43° │                        ⡇       ⡇▲▲▲▲▲▲▲▲▲▲▲▲▲▲▲",
    "   42° │                        ⡇       ⡇      ╎       ║",
    "   41° │                        ⡇       ⡇      ╎       ║",
    "   40° │                        ⡇       ⡇      ╎       ║",
    "   39° │                        ⡇       ⡇      ╎       ║",
    "   38° │⠒⠒⠒⠒⠒⠒⠒⠒⡖⠒⠒⠒⠒⠒⠒⠒⠒⠒⠒⠒⠒⠒⠒⠒⠒⠒⠒⠒⠒⠒⠒⠒⠃      ╎       ║",
    "   37° │        ⡇                              ╎       ║",
    "   36° │        ⡇                              ╎       ║",
    "   35° │        ⡇                              ╎       ║",
    "   34° │        ⡇                              ╎       ║",
    "   33° │▼▼▼▼▼▼▼▼⡇                              ╎       ║",
    "zoomed ├0s──────────────────10s─────────────────20s─────",
  ]
}

test "zoomed in, water is off the chart from 5.5° away, on either side" {
  (water, degrees, symbol) =
    each((43_49, 43, '⠉'), (43_50, 43, '▲'), (32_51, 33, '⣀'), (32_50, 33, '▼'))
  lines = charted(record_sending(38_00, List.filled(240, Temperature(water))), is_zoomed: true)
  expect lines[43 - degrees].ends_with("{symbol}".repeat(30))
}

test "any temperatures fit on the chart" (
  ideal: Temperature,
  first: Temperature,
  rest: List<Temperature>,
) {
  expect charted(record_sending(ideal, [first] + rest))[rows_each_side].contains("{ideal / 100}° │")
}

type Degrees = Int where 20 <= it <= 50
type Quarters = Int where 1 <= it <= 16

// The water sets the scale. Quarters of a degree often put an end of the range on a row's edge.
test "each row is shaded by how much of it the bather wanted" (
  ideal: Degrees,
  quarters: Quarters,
  water: Degrees,
) {
  rows = chart_rows(drawn(record_sending(ideal * 100, [water * 100], quarters * 25), :ansi256))
  expect rows.size == 11

  (coolest, warmest) = (ideal * 100 - quarters * 25, ideal * 100 + quarters * 25)
  half = (rows[1].degrees - rows[0].degrees) * 50
  for row in rows {
    var wanted = 0, is_inside = false
    for temperature in row.degrees * 100 - half..=row.degrees * 100 + half {
      if coolest <= temperature <= warmest { wanted += 1 }
      if coolest < temperature < warmest { is_inside = true }
    }

    expected: Look = if wanted == 2 * half + 1 { :green } else if is_inside { :dim } else { :plain }
    expect row.look == expected
  }
}

// In one tick, both valves are wide open, the water is 5° warmer, and someone comes to another
// stall. That water is felt two seconds later. This doesn't say which column is right, but only
// that the chart agrees with itself.
test "every part of a chart puts a tick in the same column" {
  (ticks, turned_at) = (each(260, 407, 479, 480, 481, 560), each(1..240))
  var stall = stall_with(Guest { ..mabel, ideal: 28_00 }, pipe_length: 20)
  for offset in 0..ticks {
    for valve in Valve.all {
      stall.turn(valve, if offset == turned_at { 12 } else { -12 })
    }

    send(edit stall, 1000, if offset == turned_at { 33_00 } else { 28_00 })
  }

  record = record_of(stall)
  during = [Change { tick: record.tick_at(turned_at), shower: 1, event: :arrival("Otto") }]
  var sending = Frame.new(size), landing = Frame.new(size)
  chart = Chart.new(record, is_zoomed: false)
  chart.draw(edit sending, during, turned_at, :ansi256)
  chart.draw(edit landing, during, turned_at + 20, :ansi256)

  column = chart_marks(sending).cursor
  top = chart_rows(sending)[10].lines
  expect top.find(sent_style.color) == column
  expect top.find(paint.reaction_style(:scalded).color) == chart_marks(landing).cursor
  expect chart_marks(landing).sending == column
  expect chart_signs(sending) == [(column, '+')]
  for name in ["hot", "cold"] { expect chart_bars(sending, name).find(12) == column }
}

test "a dim row is stippled just where its gray wouldn't show" {
  (palette, is_stippled) = each(
    (ColorSupport.true_color, false),
    (ColorSupport.ansi256, false),
    (ColorSupport.ansi16, true),
    (ColorSupport.no_color, true),
  )

  rows = chart_rows(drawn(record_sending(38_00, List.filled(240, Temperature(38_00))), palette))
  expect rows.count(row => row.look is :dim) == 2
  expect rows.all(row => (row.stippled > 0) == (is_stippled and row.look is :dim))
}

test "the strip has a sign for each kind of change elsewhere, and another for a mixture" {
  turn = Event.turn(Valves { hot: 4, cold: 6 }, Valves { hot: 5, cold: 6 })
  during = [
    Change { tick: 1, shower: 1, event: :arrival("Otto") },
    Change { tick: 10, shower: 2, event: :arrival("Fern") },
    Change { tick: 11, shower: 1, event: turn },
    Change { tick: 12, shower: 0, event: :departure("Mabel") },
    Change { tick: 21, shower: 1, event: turn },
    Change { tick: 22, shower: 1, event: :departure("Otto") },
    Change { tick: 23, shower: 2, event: turn },
    Change { tick: 31, shower: 0, event: turn },
    Change { tick: 480, shower: 2, event: :departure("Fern") },
  ]

  frame = drawn(record_sending(38_00, List.filled(480, Temperature(38_00))), :ansi256, during)
  expect chart_signs(frame) == [(0, '+'), (1, '↕'), (2, '*'), (47, '-')]
}
