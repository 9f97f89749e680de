import random
import extra/tui { Color }
import ./bather { Guest, Reaction }
import ./shower { Sample }
import ./testing/fixtures {
  Move, booking, finish, mabel, play, random_turn, record_of, send, stall_with,
}
import ./testing/read_back { ChartRow, Look, chart_bars, chart_rows, chart_signs }
import ./water { Temperature }

// The report on a shift in which no valve was touched, with this bather chosen.
fn report(number: ShiftNumber, name: Str, is_zoomed: Bool = false) -> Frame {
  var shift = Shift.new(roster.bookings(number))
  finish(edit shift)
  chosen = shift.records.find_where(record => record.visit.bather.guest.name == name)
  drawn(number, shift, Report { chosen: chosen else panic("{name} didn't come"), is_zoomed })
}

fn drawn(number: ShiftNumber, shift: Shift, state: Report) -> Frame {
  var frame = Frame.new((paint.columns, paint.rows))
  draw(edit frame, number, shift, state, :ansi256)
  frame
}

fn shaded_rows(frame: Frame) -> List<(Int, Look)> {
  chart_rows(frame).filter(row => row.look is not :plain).map(row => (row.degrees, row.look))
}

test "a row that only touches an end of the range is plain" {
  frame = report(19, "Wilbur")
  expect shaded_rows(frame) == [(32, :green), (33, :green), (34, :green)]
}

test "a bather who left the full tip stays in the band" {
  frame = report(7, "Otto")
  expect shaded_rows(frame) == [(32, :dim), (33, :green), (34, :green), (35, :green), (36, :dim)]

  felt = chart_rows(frame).filter(row => row.has_felt_line)
  expect not felt.is_empty() and felt.all(row => row.look is not :plain)
}

test "in 256 colors, a dim row looks the same all along, apart from the lines' dots" {
  row = chart_rows(report(7, "Otto")).first_where(each => each.degrees == 32) else panic("no 32°")
  expect row.look is :dim and row.lines.any(line => line is not none)
  expect row.stippled == 0
}

test "the band follows a coarse scale" {
  frame = report(19, "Mabel")
  expect shaded_rows(frame) == [(40, :dim), (43, :green), (46, :dim)]
}

test "the heading gives the ends of the range exactly" {
  expect report(19, "Wilbur")
    .text()
    .contains("Wilbur wanted 33° (31.5° to 34.5°), shower 1, 0 yelps")
  expect report(7, "Otto").text().contains("Otto wanted 34° (32.25° to 35.75°)")
  expect report(19, "Mabel").text().contains("Mabel wanted 43° (41° to 45°)")
}

test "the longest heading fits, even with hundreds of yelps" (number: ShiftNumber) {
  guests = roster.bookings(number).map(booking => booking.guest)
  guest = guests.max_by(each => (each.name.size, each.tolerance % 50)) else panic("nobody came")

  // Every other portion is ice cold.
  var stall = stall_with(guest, pipe_length: 1)
  for tick in 1..=guest.stay {
    send(edit stall, 1000, if tick % 2 == 0 { guest.ideal } else { 0 })
  }

  record = record_of(stall, shower: 4)
  expect record.visit.bather.is_done() and record.visit.bather.yelps >= 100
  expect tui.display_width(heading(record)) <= paint.columns - (chart_column + 1)
}

test "the summary adds up the shift" {
  lines = left_side(report(19, "Wilbur"))
  expect lines[0].ends_with("Tips $12.67 of $47.80")
  expect lines[1..4] == ["7 yelps", "8 stormed out", "45% left in boiler"]
}

// The screen's lines without the chart.
fn left_side(frame: Frame) -> List<Text> {
  frame.text().lines().map(line => "{line.cut_text("┃").0.trim()}")
}

test "the legend says what the lines, the band, the bars and the signs are" {
  expect left_side(report(19, "Wilbur"))[16..21] == [
    "⠒⠒ felt   ⠒⠒ sent", "wanted    partly", "▄▆ valves", "+ came    - left", "↕ turned  * mixed",
  ]
}

// The report on a shift that earned this much of a possible $10. Nothing counts for 80 ticks, and
// then Fern is content throughout, and Otto is scalded.
fn report_on_tips(cents: Size) -> List<Text> {
  var shift = Shift.new([
    booking(0, 1, 80 + cents, "Fern"),
    booking(1, 1, 80 + 1000 - cents, "Otto", ideal: 0),
  ])
  finish(edit shift)
  drawn(1, shift, Report {}).text().lines().map(line => "{line.trim()}")
}

test "the rank goes by the share of the possible tips, even those of a bather who stormed out" {
  (least, most, title) = each(
    (0, 199, "Public Menace"),
    (200, 449, "Valve Fiddler"),
    (450, 649, "Promising Plumber"),
    (650, 799, "Steady Hand"),
    (800, 1000, "Master of the Mains"),
  )

  for cents in [least, most] {
    summary = report_on_tips(cents)[0]
    expect summary.contains("Your rank: {title} ")
    expect summary.ends_with("Tips {paint.dollars(cents)} of $10.00")
  }
}

test "the list says what each bather tipped, or that they stormed out" {
  lines = report_on_tips(645)
  expect lines[list_row].starts_with("> Otto   stormed")
  expect lines[list_row + 1].starts_with("Fern     $6.45")
}

// The row, counted from the bottom, whose label is nearest. A tie goes to the higher one.
fn nearest_row(rows: [ChartRow], temperature: Int) -> Int {
  rows.find_min_by(row => ((row.degrees * 100 - temperature).abs(), -row.degrees))
    else panic("it has no rows")
}

// The same, but it's -1 or 11 for water that's off a zoomed chart.
fn place(rows: [ChartRow], temperature: Int, is_zoomed: Bool) -> Int {
  excess = temperature - rows[5].degrees * 100
  if is_zoomed and excess >= 5_50 { return 11 }
  if is_zoomed and excess <= -5_50 { return -1 }
  nearest_row(rows, temperature)
}

// The rows that a line crosses in a tick, on its way from the tick before.
fn rows_crossed(places: [Int?], offset: Size) -> List<Int> {
  to = places[offset] else return []
  from = if offset > 0 and places[offset - 1] is some(before) { before } else { to }
  List.filled_by(11, row => row).filter(row => min(from, to) <= row <= max(from, to))
}

fn expect_true_lines(frame: Frame, samples: [Sample], is_zoomed: Bool) {
  rows = chart_rows(frame)
  sent = samples.map(each => each.sent.map(water => place(rows, water, is_zoomed)))
  felt = samples.map(each => each.felt.map(water => place(rows, water.temperature, is_zoomed)))
  colors = samples.map(each => paint.reaction_style(each.reaction).color)
  columns = List.filled_by(samples.size, offset => offset * 48 / samples.size)
  offsets = List.filled_by(samples.size, offset => offset)
  complaints = offsets.filter(offset => samples[offset].reaction is :chilly | :too_warm | :trickle)
  yelps = offsets.filter(offset => samples[offset].reaction.is_yelp)

  // Each coat covers the ones before. The cell in which a complaint or a yelp was felt gets
  // another, since the line may cross it on the way to a different one.
  var cells = List.filled(11, List<Color?>.filled(48, none))
  for offset in offsets {
    for row in rows_crossed(sent, offset) { cells[row][columns[offset]] = Color.numbered(243) }
  }

  for offset in offsets + complaints {
    for row in rows_crossed(felt, offset) { cells[row][columns[offset]] = colors[offset] }
  }

  for offset in complaints {
    if felt[offset] is some(row) and 0 <= row <= 10 { cells[row][columns[offset]] = colors[offset] }
  }

  for offset in yelps {
    for row in rows_crossed(felt, offset) { cells[row][columns[offset]] = colors[offset] }
  }

  // A yelp that's off the chart has the cell at that edge, with an arrow unless the line is there.
  var arrows = List.filled(11, List<Char?>.filled(48, none))
  for offset in yelps {
    peak = felt[offset] else continue
    cells[peak.clamp(0, 10)][columns[offset]] = colors[offset]
    if peak == 11 { arrows[10][columns[offset]] = '▲' }
    if peak == -1 { arrows[0][columns[offset]] = '▼' }
  }

  for offset in offsets {
    for row in rows_crossed(felt, offset) { arrows[row][columns[offset]] = none }
  }

  for at, row in rows { expect row.lines == cells[at] and row.arrows == arrows[at] }
}

// Every tick of every yelp can be seen in its own color, at its temperature and its time. If
// that's off the chart, it's at the nearest edge.
fn expect_every_yelp(frame: Frame, samples: [Sample]) {
  rows = chart_rows(frame)
  for offset, sample in samples {
    if not sample.reaction.is_yelp { continue }
    row = nearest_row(rows, sample.felt?.temperature else panic("a dry bather yelped"))
    expect rows[row].lines[offset * 48 / samples.size]
      == paint.reaction_style(sample.reaction).color
  }
}

// No cell that stands for a tick of complaint is green, whether it was felt there or is on the way.
fn expect_no_green_complaint(frame: Frame, samples: [Sample], is_zoomed: Bool) {
  rows = chart_rows(frame)
  felt = samples.map(each => each.felt.map(water => place(rows, water.temperature, is_zoomed)))
  for offset, sample in samples {
    if sample.reaction is :content { continue }
    for row in rows_crossed(felt, offset) {
      expect rows[row].lines[offset * 48 / samples.size] != paint.reaction_style(:content).color
    }
  }
}

// Each bar is where the valve really stood in its column's time, and it moved no further then.
fn expect_true_bars(bars: [Int], notches: [Int]) {
  columns = List.filled_by(notches.size, offset => offset * 48 / notches.size)
  for column, bar in bars {
    start = columns.count(each => each < column)
    stood = notches[start..columns.count(each => each <= column)]
    before = notches[..start].last() else stood[0]
    expect stood.has(bar) and stood.all(notch => (notch - before).abs() <= (bar - before).abs())
  }
}

// Every ten seconds has a label, which starts in that time's column.
fn expect_true_times(frame: Frame, ticks: Size) {
  (_, some(axis)) = frame.text().cut_text("├") else panic("it has no time axis")
  cells = axis.lines()[0].char_list()
  for offset in 0..ticks by 100 {
    for along, char in "{offset / 10}s".char_list() {
      expect cells[offset * 48 / ticks + along] == char
    }
  }
}

// The band is the chosen bather's.
fn expect_true_band(rows: [ChartRow], ideal: Int, tolerance: Int) {
  half = (rows[1].degrees - rows[0].degrees) * 50
  for row in rows {
    distance = (row.degrees * 100 - ideal).abs()
    expect (row.look is :green) == (distance + half <= tolerance)
    expect (row.look is :plain) == (distance - half >= tolerance)
  }
}

fn expect_true_charts(number: ShiftNumber, moves: [Move]) {
  var shift = Shift.new(roster.bookings(number))
  play(edit shift, moves)
  finish(edit shift)
  expect shift.records.size == 12
  for chosen, record in shift.records {
    (guest, samples) = (record.visit.bather.guest, record.visit.samples)

    // Wherever the marks are, they hide nothing.
    cursor = (samples.size - 1) * chosen / 11
    frame = drawn(number, shift, Report { chosen, cursor })
    expect frame.text().contains("{guest.name} wanted") and frame.text().contains("> {guest.name}")
    expect frame.text().contains("shower {record.shower + 1}, {record.visit.bather.yelps} yelp")
    expect_every_yelp(frame, samples)
    expect_no_green_complaint(frame, samples, is_zoomed: false)
    expect_true_lines(frame, samples, is_zoomed: false)
    expect_true_bars(chart_bars(frame, "hot"), samples.map(sample => Int(sample.valves.hot)))
    expect_true_bars(chart_bars(frame, "cold"), samples.map(sample => Int(sample.valves.cold)))
    expect_true_times(frame, samples.size)
    expect_true_band(chart_rows(frame), guest.ideal, guest.tolerance)

    zoomed = drawn(number, shift, Report { chosen, cursor, is_zoomed: true })
    expect chart_rows(zoomed).map(row => row.degrees)
      == List.filled_by(11, row => guest.ideal / 100 - 5 + row)
    expect_every_yelp(zoomed, samples)
    expect_no_green_complaint(zoomed, samples, is_zoomed: true)
    expect_true_lines(zoomed, samples, is_zoomed: true)
    expect_true_band(chart_rows(zoomed), guest.ideal, guest.tolerance)
    has_arrows = samples.any(
      each => each.felt is some(water) and (water.temperature - guest.ideal).abs() >= 5_50
    )
    expect_same_outside_rows(frame, zoomed, has_arrows)
  }
}

fn right_of_legend(runs: [tui.Run]) -> List<tui.Run> {
  divider = runs.find_where(run => run.text == "┃") else panic("it has no divider")
  runs[divider..]
}

// The zoom leaves the marks alone, and all of the screen but the eleven rows, its own sign and
// the legend for any arrows.
fn expect_same_outside_rows(frame: Frame, zoomed: Frame, has_arrows: Bool) {
  expect read_back.chart_marks(zoomed) == read_back.chart_marks(frame)
  var expected = left_side(frame)
  if has_arrows { expected[18] = "▄▆ valves ▲▼ beyond" }
  expect left_side(zoomed) == expected

  (before, after) = (frame.runs(), zoomed.runs())
  expect after[..2] == before[..2]
    and after[14..18] == before[14..18]
    and after[19..] == before[19..]
  expect right_of_legend(after[18]) == right_of_legend(before[18])
  expect zoomed.text().lines()[13] == frame.text().lines()[13].replace("       ├", "zoomed ├")
}

test "every chart shows what its bather was sent, felt and wanted, and where the valves stood" (
  number: ShiftNumber,
  moves: List<Move>,
) {
  expect_true_charts(number, moves)
}

test "so does every chart of a shift in which the valves never rest" {
  var rng = random.new(each(1..=3))
  moves = List.filled_by(1000, _ => Move { turn: random_turn(edit rng, reach: 4), ticks: 2 })
  expect_true_charts(7, moves)
}

// A portion lands in each tick, and often at a quite different temperature from the last. So
// freezing and scalding share columns with each other, and with everything else.
test "every yelp shows, however wildly the water swings" {
  (ideal, swing) = (each(33..=43) * 1_00, each(5_00, 9_00, 19_00))
  var rng = random.new(ideal + swing), temperature: Temperature = ideal
  var stall = stall_with(Guest { ..mabel, ideal, tolerance: 1_25 }, pipe_length: 1)
  for _ in 1..=rng.between(260, 560) {
    if rng.below(3) == 0 { temperature = ideal + rng.between(-swing, swing) }
    send(edit stall, 1000, temperature)
  }

  record = record_of(stall)
  expect record.visit.bather.yelps > 0
  expect_true_felt_line(record, is_zoomed: each(false, true))
}

// The flow is about three portions a second, so a trickle comes and goes among the other reactions.
// A tolerance of 4° leaves room for a mild complaint that's off a zoomed chart.
test "no complaint is drawn in green, however briefly it's made" {
  (tolerance, swing) = (each(1_25, 2_00, 4_00), each(2_50, 4_50, 7_00))
  var rng = random.new(each(1..=10))
  var stall = stall_with(Guest { ..mabel, tolerance }, pipe_length: 1)
  for _ in 1..=rng.between(260, 560) {
    temperature: Temperature = mabel.ideal + rng.between(-swing, swing)
    drops = if rng.below(10) < 3 { 1000 } else { 0 }
    send(edit stall, drops, temperature)
  }

  record = record_of(stall)
  expect record.visit.samples.any(sample => sample.reaction is :trickle)
  expect_true_felt_line(record, is_zoomed: each(false, true))
}

fn expect_true_felt_line(record: Record, is_zoomed: Bool) {
  samples = record.visit.samples
  var frame = Frame.new(chart_view.size)
  Chart.new(record, is_zoomed).draw(edit frame, [], 0, :ansi256)
  expect_every_yelp(frame, samples)
  expect_no_green_complaint(frame, samples, is_zoomed)
  expect_true_lines(frame, samples, is_zoomed)
}

test "a bather who was only ever cold has no contentment in their line" {
  colors = chart_rows(report(19, "Mabel")).flat_map(row => row.lines)
  expect colors.has(paint.reaction_style(:freezing).color)
  expect not colors.has(paint.reaction_style(:content).color)
}

// The cells whose line is in this reaction's color, as degrees and a column, from the bottom up.
fn cells_in(frame: Frame, reaction: Reaction) -> List<(Int, Int)> {
  var cells = List<(Int, Int)>()
  for row in chart_rows(frame) {
    for column, color in row.lines {
      if color == paint.reaction_style(reaction).color { cells.push((row.degrees, column)) }
    }
  }

  cells
}

test "a brief yelp shows in the line, as well as in the heading" {
  frame = report(95, "Dmitri")
  lines = left_side(frame)
  expect lines[0].ends_with("Tips $7.59 of $50.60")
  expect lines[1..4] == ["9 yelps", "9 stormed out", "48% left in boiler"]
  expect frame.text().lines()[heading_row].trim().ends_with("shower 5, 2 yelps")

  // Of 40.8 seconds, he freezes from 32.3 to 33, and from 38.2 on.
  expect cells_in(frame, :freezing) == [(32, 38), (32, 44), (32, 45), (32, 46), (32, 47)]
}

test "a yelp that isn't counted shows too, right to its end" {
  frame = report(95, "Agnes")
  expect frame.text().contains("shower 2, 0 yelps")

  // A column is a second, and she freezes for four and a half.
  expect cells_in(frame, :freezing) == [(28, 0), (28, 1), (28, 2), (28, 3), (28, 4)]
  expect cells_in(frame, :content).first_items(2) == [(30, 4), (32, 4)]
}

test "that yelp still shows when the zoom leaves it off the chart" {
  frame = report(95, "Agnes", is_zoomed: true)
  expect cells_in(frame, :freezing) == [(29, 0), (29, 1), (29, 2), (29, 3), (29, 4)]
  expect frame.text().contains("29° │▼▼▼▼") and frame.text().contains("▲▼ beyond")
}

test "a brief complaint shows, though its cell ends in contentment" {
  (is_zoomed, coldest, arrows) = each((false, 28, 0), (true, 29, 5))
  frame = report(59, "Aino", is_zoomed)
  expect cells_in(frame, :freezing) == List.filled_by(6, column => (coldest, column))
  expect chart_rows(frame)[0].arrows
    == List.filled_by(48, column => if column < arrows { some('▼') } else { none })

  // She's chilly from 33.7s to 34.0s, at 31.99°.
  expect cells_in(frame, :chilly) == [(32, 32)]
}

test "the strip has the others' comings and goings, and not the bather's own" {
  expect chart_signs(report(95, "Dmitri"))
    == [(7, '-'), (15, '+'), (27, '+'), (28, '-'), (38, '+'), (46, '-')]
}
