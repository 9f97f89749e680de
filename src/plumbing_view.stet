// The top half of a stall: the mains, the valves, the winding pipe and the shower head.
import extra/tui { Frame, Style }
import ./mains { Notch, max_notch }
import ./paint
import ./shower { Shower }
import ./water

// The column that the pipe starts and ends in.
pub const middle = 7

const mixer_row = 4
const pipe_row = 5
pub const head_row = 9

// Every few portions one is drawn thin, so that the water can be seen to move.
const portions_per_ripple = 4

table Bend      | thick: Str | thin: Str {
  straight      | "━"        | "─"
  up_to_right   | "┗"        | "└"
  up_to_left    | "┛"        | "┘"
  down_to_right | "┏"        | "┌"
  down_to_left  | "┓"        | "┐"
}

data Cell { column: Int, row: Int, bend: Bend }

// A cell for each portion, from the valves to the head. A longer pipe winds wider, by six portions
// for each step.
fn pipe_cells(length: Size) -> List<Cell> {
  require length >= 14 and length % 6 == 2

  reach = length / 6
  turns = [middle, middle + reach, middle - reach + 1, middle + reach, middle]
  var cells = List<Cell>()
  for leg in 0..4 {
    (from, to, row) = (turns[leg], turns[leg + 1], pipe_row + leg)
    step = (to - from).sign()
    cells.push(Cell { column: from, row, bend: if step > 0 { :up_to_right } else { :up_to_left } })
    for along in 1..(to - from).abs() {
      cells.push(Cell { column: from + along * step, row, bend: :straight })
    }

    cells.push(Cell {
      column: to,
      row,
      bend: if step > 0 { :down_to_left } else { :down_to_right },
    })
  }

  cells
}

pub fn draw(edit frame: Frame, shower: Shower) {
  draw_valves(edit frame, shower)
  draw_pipe(edit frame, shower)
  frame.put(middle - 2, head_row, "▄▟█▙▄", paint.quiet)
  if shower.delay() is some(ticks) {
    paint.put_right(edit frame, head_row, delay_label(ticks), paint.quiet)
  }
}

// There's room for five characters beside the head.
fn delay_label(ticks: Size) -> Text {
  if ticks < 100 * water.ticks_per_second { paint.seconds(ticks) } else { "ages" }
}

fn draw_valves(edit frame: Frame, shower: Shower) {
  frame.put(0, 0, "═╦══════════════", paint.hot)
  frame.put(0, 1, "══════════════╦═", paint.cold)
  for row in 1..mixer_row { frame.put(1, row, "║", paint.hot) }
  for row in 2..mixer_row { frame.put(14, row, "║", paint.cold) }
  draw_gauge(edit frame, 2, shower.valves.hot, paint.hot)
  draw_gauge(edit frame, 3, shower.valves.cold, paint.cold)

  frame.put(1, mixer_row, "╚═════", paint.hot)
  frame.append("╦", paint.plain)
  frame.append("══════╝", paint.cold)
  frame.put(3, mixer_row, "H{shower.valves.hot}", paint.hot)
  frame.put(10, mixer_row, "C{shower.valves.cold}", paint.cold)
}

fn draw_gauge(edit frame: Frame, row: Int, notch: Notch, style: Style) {
  frame.put(2, row, "■".repeat(notch), style)
  frame.append("·".repeat(max_notch - notch), paint.faint)
}

fn draw_pipe(edit frame: Frame, shower: Shower) {
  portions = shower.pipe.portions
  cells = pipe_cells(portions.size).reversed()
  for at, portion in portions {
    Cell { column, row, bend } = cells[at]
    is_ripple = (shower.pipe.delivered + at) % portions_per_ripple == 0
    style = Style { color: paint.water_color(portion.temperature) }
    frame.put(column, row, if is_ripple { bend.thin } else { bend.thick }, style)
  }

  // The ◆ waits at the mixer until the first portion that's all new has entered the pipe.
  if shower.portions_until_all_new > portions.size {
    frame.put(middle, mixer_row, "◆", paint.gold)
  } else if shower.portions_until_all_new > 0 {
    cell = cells[shower.portions_until_all_new - 1]
    frame.put(cell.column, cell.row, "◆", paint.gold)
  }
}
