import ./shift { Shift }
import ./water { Water }

fn drawn(shower: Shower) -> List<Text> {
  var frame = Frame.new((16, 10))
  draw(edit frame, shower)
  frame.text().lines().map(line => "{line.trim_end()}")
}

test "every pipe has a cell for each portion, and each cell touches the last" {
  for shower in Shift.new([]).showers {
    cells = pipe_cells(shower.pipe.portions.size)
    expect cells.size == shower.pipe.portions.size
    expect cells.all(cell => 1 <= cell.column <= 14)
    for at in 1..cells.size {
      expect (cells[at].column - cells[at - 1].column).abs() + cells[at].row - cells[at - 1].row
        == 1
    }
  }
}

test "a turn shows on the valves at once, and travels with the water" {
  var shower = Shower.new(20)
  shower.turn(:hot, 6)
  expect drawn(shower)[mixer_row] == " ╚═H10═◆══C6══╝"

  half_portion = Water { drops: 250, temperature: 40_00 }
  for now in 1..=16 { shower.run(half_portion, half_portion, now) }
  expect drawn(shower) == [
    "═╦══════════════",
    "═║════════════╦═",
    " ║■■■■■■■■■■··║",
    " ║■■■■■■······║",
    " ╚═H10═╦══C6══╝",
    "       ┗━━┐",
    "     ┏━─◆━┛",
    "     ┗─━━━┐",
    "       ┌━━┛",
    "     ▄▟█▙▄ 4.0s",
  ]
}
