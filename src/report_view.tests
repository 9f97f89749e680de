import ./helpers { Look, chart_rows }
import ./roster

// The report on a shift in which no valve was touched, with this bather chosen.
fn report(number: ShiftNumber, name: Str) -> Frame {
  var shift = Shift.new(roster.bookings(number))
  while not shift.is_over() { shift.tick() }
  chosen = shift.records.find_where(record => record.visit.bather.guest.name == name)
  var frame = Frame.new((paint.columns, paint.rows))
  draw(edit frame, number, shift, chosen else panic("{name} didn't come"))
  frame
}

fn shaded_rows(frame: Frame) -> List<(Int, Look)> {
  chart_rows(frame).filter(row => row.look is not :plain).map(row => (row.degrees, row.look))
}

test "a row that only touches an end of the range is plain" {
  frame = report(19, "Wilbur")
  expect shaded_rows(frame) == [(32, :green), (33, :green), (34, :green)]
}

test "a bather who left the full tip stays in the band" {
  frame = report(7, "Otto")
  expect shaded_rows(frame) == [(32, :dim), (33, :green), (34, :green), (35, :green), (36, :dim)]

  felt = chart_rows(frame).filter(row => row.has_felt_line)
  expect not felt.is_empty() and felt.all(row => row.look is not :plain)
}

test "the band follows a coarse scale" {
  frame = report(19, "Mabel")
  expect shaded_rows(frame) == [(40, :dim), (43, :green), (46, :dim)]
}

test "the summary adds up the shift" {
  lines = report(19, "Wilbur").text().lines().map(line => "{line.trim()}")
  expect lines[0].ends_with("Tips $12.67 of $47.80")
  expect lines[1] == "7 yelps, 8 stormed out, and 45% left in the boiler."
}
