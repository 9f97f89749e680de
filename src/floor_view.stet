// The screen during a shift: the boiler, the row of stalls and the keys.
import extra/tui { Frame }
import ./bather_view
import ./paint
import ./plumbing_view
import ./roster { ShowerIndex, shower_count }
import ./shift { Shift }
import ./water { ticks_per_second }

// The stalls have every row between the header and the keys.
const stall_row = 1
const stall_size = (paint.columns / shower_count, paint.rows - 2)
const boiler_cells = 25

// How long an empty stall shows who has just left, and how long any stall shows who's coming.
const farewell_ticks = 4 * ticks_per_second
const notice_ticks = 10 * ticks_per_second

const keys: [(Str, Str)] = [
  ("←→ 1-5", "shower"),
  ("W/S", "hot +/-"),
  ("E/D", "cold +/-"),
  ("Space", "pause"),
  ("Q", "quit"),
]

pub fn draw(edit frame: Frame, shift: Shift, selected: ShowerIndex) {
  draw_header(edit frame, shift)
  for at in 0..shower_count {
    var stall = Frame.new(stall_size)
    draw_stall(edit stall, shift, at, at == selected)
    frame.put_frame(at * stall.columns, stall_row, stall)
  }

  paint.put_keys(edit frame, 1, paint.rows - 1, keys)
}

fn draw_stall(edit frame: Frame, shift: Shift, at: ShowerIndex, is_selected: Bool) {
  shower = shift.showers[at]
  plumbing_view.draw(edit frame, shower)

  var sign = "{at + 1}"
  if shower.visit is some(visit) {
    bather_view.draw_bather(edit frame, visit.bather, shift.now)
    sign.add(" {visit.bather.guest.name}")
  } else {
    last = shift.records.find_last_where(record => record.shower == at)
    if last is some(index) and shift.now - shift.records[index].ended_at < farewell_ticks {
      bather_view.draw_farewell(edit frame, shift.records[index].visit.bather)
    }
  }

  if shift.next_booking(at) is some(booking) and booking.due - shift.now <= notice_ticks {
    if shower.visit is none {
      bather_view.draw_expected(edit frame, booking, shift.now)
      sign.add(" {booking.guest.name}")
    } else {
      bather_view.draw_next(edit frame, booking, shift.now)
    }
  }

  frame.put(0, bather_view.floor_row, "─".repeat(frame.columns), paint.faint)
  if is_selected {
    paint.put_centered(edit frame, bather_view.floor_row, "> {sign} <", paint.chosen)
    paint.fill_background(edit frame, paint.spotlight)
  } else {
    paint.put_centered(edit frame, bather_view.floor_row, " {sign} ", paint.strong)
  }
}

fn draw_header(edit frame: Frame, shift: Shift) {
  percent = shift.boiler.percent_full()
  filled = (percent * boiler_cells).ceil_div(100)
  frame.put(1, 0, "Boiler ", paint.plain)
  frame.append("█".repeat(filled), paint.hot)
  frame.append("░".repeat(boiler_cells - filled), paint.faint)
  frame.append(" {percent}%", paint.plain)

  frame.put(44, 0, "{shift.bookings.size.with_noun("guest", "guests")} to come", paint.quiet)
  paint.put_right(edit frame, 0, "Tips {paint.dollars(shift.tips())}", paint.gold)
}
