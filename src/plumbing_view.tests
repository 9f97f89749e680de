import ./shift { Shift }
import ./water { Water }

fn drawn(shower: Shower) -> List<Text> {
  var frame = Frame.new((16, 10))
  draw(edit frame, shower)
  frame.text().lines().map(line => "{line.trim_end()}")
}

test "every pipe has a cell for each portion, and each cell touches the last" {
  for shower in Shift.new([]).showers {
    cells = pipe_cells(shower.pipe.portions.size)
    expect cells.size == shower.pipe.portions.size
    expect cells.all(cell => 1 <= cell.column <= 14)
    for at in 1..cells.size {
      expect (cells[at].column - cells[at - 1].column).abs() + cells[at].row - cells[at - 1].row
        == 1
    }
  }
}

test "a turn shows on the valves at once, and travels with the water" {
  var shower = Shower.new(20)
  shower.turn(:hot, 6)
  expect drawn(shower)[mixer_row] == " ╚═H10═◆══C6══╝"

  half_portion = Water { drops: 250, temperature: 40_00 }
  for now in 1..=16 { shower.run(half_portion, half_portion, now) }
  expect drawn(shower) == [
    "═╦══════════════",
    "═║════════════╦═",
    " ║■■■■■■■■■■··║",
    " ║■■■■■■······║",
    " ╚═H10═╦══C6══╝",
    "       ┗━━┐",
    "     ┏━◆━━┛",
    "     ┗─━━━┐",
    "       ┌━━┛",
    "     ▄▟█▙▄ 4.0s",
  ]
}

// How far the ◆ is from the shower head, if it shows. The mixer is just beyond the pipe.
fn diamond(shower: Shower) -> Int? {
  lines = drawn(shower).map(line => line.char_list())
  places = pipe_cells(shower.pipe.portions.size).reversed().map(cell => (cell.column, cell.row))
  (places + [(middle, mixer_row)]).find_where(((column, row)) => lines[row].get(column) == '◆')
}

// The hot valve is pushed, and then some ticks go by at one flow. Quarters of a portion often leave
// the cup empty, and a drop more or less leaves it nearly so, or nearly full.
data Spell { notches: i8, quarters: Quarters, odd_drops: OddDrops, ticks: Ticks }

type Quarters = Int where 0 <= it <= 18
type OddDrops = Int where -1 <= it <= 1
type Ticks = Int where 0 <= it <= 20

test "the ◆ rides with the first portion that's all mixed after the last turn, until it lands" (
  spells: List<Spell>,
) {
  var shower = Shower.new(14), now = 0

  // The tick that the last turn came after, until a portion that was begun later has landed.
  var awaited: Int? = none
  for spell in spells {
    before = shower.valves
    shower.turn(:hot, spell.notches)
    if shower.valves != before { awaited = now }
    expect_diamond(shower, awaited)

    inflow = Water { drops: max(spell.quarters * 250 + spell.odd_drops, 0), temperature: 40_00 }
    for _ in 0..spell.ticks {
      now += 1
      pipe = copy shower.pipe
      shower.run(inflow, Water { ..inflow, drops: 0 }, now)
      landed = pipe.portions[..shower.pipe.delivered - pipe.delivered]
      if awaited is some(tick) and landed.any(portion => portion.begun_at > tick) { awaited = none }
      expect_diamond(shower, awaited)
    }
  }
}

fn expect_diamond(shower: Shower, awaited: Int?) {
  portions = shower.pipe.portions
  expect diamond(shower) == awaited.map(
    tick => portions.find_where(portion => portion.begun_at > tick) else portions.size
  )
}
