// The first screen, which says how to play.
import extra/tui { Frame, Style }
import ./paint
import ./roster { ShiftNumber }

const banner = [
  "█ █ █▀█ ▀█▀   █   █ █▀█ ▀█▀ █▀▀ █▀█",
  "█▀█ █ █  █    █ █ █ █▀█  █  █▀▀ █▀▄",
  "▀ ▀ ▀▀▀  ▀    ▀▀▀▀▀ ▀ ▀  ▀  ▀▀▀ ▀ ▀",
]

const story = """
  You work the valves for five showers, each at the end of a long pipe.
  A bather tips for every moment that the water is just right.

  Water takes seconds to arrive, so a complaint is about the past.
  A ◆ rides down the pipe with your last turn. Let it land, then listen.

  Every tap that opens slows the others, until it shuts again.
  More hot here cools them, and more cold here warms them.
  Wide valves are quick, but the boiler has to last the whole shift.
  """

const margin = 5
const pipe_cells = paint.columns - 2 * margin

pub fn draw(edit frame: Frame, number: ShiftNumber) {
  for row, line in banner { paint.put_centered(edit frame, 1 + row, line, paint.hot) }
  paint.put_centered(edit frame, 4, "O N   I T S   W A Y", paint.cold)

  // A pipe with hot water at one end, and cold still at the other.
  for cell in 0..pipe_cells {
    color = paint.water_color(56_00 - cell * 50)
    frame.put(margin + cell, 6, if cell == 28 { "◆" } else { "━" }, Style { color })
  }

  for row, line in story.lines() { frame.put(margin, 8 + row, line, paint.plain) }
  paint.put_keys(edit frame, margin, 18, [("←→", "or 1-5 to choose a shower")])
  paint.put_keys(edit frame, margin, 19, [
    ("W/S", "for more or less hot"),
    ("E/D", "for more or less cold"),
  ])
  paint.put_centered(edit frame, 21, " Press Space to start shift {number} ", paint.chosen)
  paint.put_keys(edit frame, 1, paint.rows - 1, [("Q", "quit")])
}
