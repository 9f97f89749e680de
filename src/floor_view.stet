// The screen during a shift: the boiler, the row of stalls and the keys.
import extra/tui { Frame }
import ./paint
import ./plumbing_view
import ./roster { ShowerIndex, shower_count }
import ./shift { Shift }

const stall_row = 2
const stall_size = (paint.columns / shower_count, 20)

const keys: [(Str, Str)] = [
  ("←→ 1-5", "shower"),
  ("W/S", "more/less hot"),
  ("E/D", "more/less cold"),
  ("Q", "quit"),
]

pub fn draw(edit frame: Frame, shift: Shift, selected: ShowerIndex) {
  draw_header(edit frame, shift)
  for at, shower in shift.showers {
    var stall = Frame.new(stall_size)
    plumbing_view.draw(edit stall, shower)
    if at == selected { paint.fill_background(edit stall, paint.spotlight) }
    frame.put_frame(at * stall.columns, stall_row, stall)
  }

  paint.put_keys(edit frame, paint.rows - 1, keys)
}

const boiler_cells = 25

fn draw_header(edit frame: Frame, shift: Shift) {
  percent = shift.boiler.percent_full()
  filled = (percent * boiler_cells).ceil_div(100)
  frame.put(1, 0, "Boiler ", paint.plain)
  frame.append("█".repeat(filled), paint.hot)
  frame.append("░".repeat(boiler_cells - filled), paint.faint)
  frame.append(" {percent}%", paint.plain)

  frame.put(44, 0, "{shift.bookings.size.with_noun("guest", "guests")} to come", paint.quiet)
  paint.put_right(edit frame, 0, "Tips {paint.dollars(shift.tips())}", paint.gold)
}
