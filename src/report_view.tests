import ./helpers { Look, chart_rows }
import ./roster
import ./shower { Shower }
import ./water { Water }

// The report on a shift in which no valve was touched, with this bather chosen.
fn report(number: ShiftNumber, name: Str) -> Frame {
  var shift = Shift.new(roster.bookings(number))
  while not shift.is_over() { shift.tick() }
  chosen = shift.records.find_where(record => record.visit.bather.guest.name == name)
  var frame = Frame.new((paint.columns, paint.rows))
  draw(edit frame, number, shift, chosen else panic("{name} didn't come"))
  frame
}

fn shaded_rows(frame: Frame) -> List<(Int, Look)> {
  chart_rows(frame).filter(row => row.look is not :plain).map(row => (row.degrees, row.look))
}

test "a row that only touches an end of the range is plain" {
  frame = report(19, "Wilbur")
  expect shaded_rows(frame) == [(32, :green), (33, :green), (34, :green)]
}

test "a bather who left the full tip stays in the band" {
  frame = report(7, "Otto")
  expect shaded_rows(frame) == [(32, :dim), (33, :green), (34, :green), (35, :green), (36, :dim)]

  felt = chart_rows(frame).filter(row => row.has_felt_line)
  expect not felt.is_empty() and felt.all(row => row.look is not :plain)
}

test "the band follows a coarse scale" {
  frame = report(19, "Mabel")
  expect shaded_rows(frame) == [(40, :dim), (43, :green), (46, :dim)]
}

test "the heading gives the ends of the range exactly" {
  expect report(19, "Wilbur")
    .text()
    .contains("Wilbur wanted 33° (31.5° to 34.5°), shower 1, 0 yelps")
  expect report(7, "Otto").text().contains("Otto wanted 34° (32.25° to 35.75°)")
  expect report(19, "Mabel").text().contains("Mabel wanted 43° (41° to 45°)")
}

test "the longest heading fits, even with hundreds of yelps" (number: ShiftNumber) {
  guests = roster.bookings(number).map(booking => booking.guest)
  guest = guests.max_by(each => (each.name.size, each.tolerance % 50)) else panic("nobody came")

  // Every other portion is ice cold.
  var stall = Shower.new(1)
  stall.admit(guest)
  for tick in 1..=guest.stay {
    temperature = if tick % 2 == 0 { guest.ideal } else { 0 }
    stall.run(Water { drops: 1000, temperature }, Water { drops: 0, temperature }, tick)
  }

  visit = stall.see_out() else panic("they're still here")
  expect visit.bather.yelps >= 100
  expect tui.display_width(heading(Record { shower: 4, visit, ended_at: guest.stay }))
    <= paint.columns - (chart_column + 1)
}

test "the summary adds up the shift" {
  lines = report(19, "Wilbur").text().lines().map(line => "{line.trim()}")
  expect lines[0].ends_with("Tips $12.67 of $47.80")
  expect lines[1] == "7 yelps, 8 stormed out, and 45% left in the boiler."
}
