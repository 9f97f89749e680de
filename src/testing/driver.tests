// Plays the whole game by its keys and its clock, with no terminal, and looks at what it shows.
import extra/term_ui as ui
import extra/tui { Frame }
import /src/app { App }
import /src/bather { Bather, Reaction }
import /src/paint
import /src/roster { ShiftNumber, ShowerIndex }
import /src/view
import ./fixtures { Move, Turn }
import ./read_back

pub const up = "\x1b[A"
pub const down = "\x1b[B"
pub const left = "\x1b[D"
pub const right = "\x1b[C"
pub const enter = "\r"
pub const escape = "\x1b"

pub data Game { app: App, session: ui.Session }

// At the title, in a terminal of 80 by 24.
pub fn Game.at_title(number: ShiftNumber) -> Game {
  Game { app: App.new(number), session: ui.Session.new((80, 24)) }
}

// The shift has just started.
pub fn Game.new(number: ShiftNumber = 1) -> Game {
  var game = Game.at_title(number)
  game.type_keys(" ")
  game
}

// The report on an untouched shift, with this bather's chart just opened.
pub fn Game.reporting(number: ShiftNumber, name: Str) -> Game {
  var game = Game.new(number)
  game.finish()
  game.choose(name)
  game
}

// Zelda's chart, when her cold valve was shut after this tick, and opened again after the next.
pub fn Game.after_slip(tick: Size) -> Game {
  var game = Game.new(95)
  game.run_to(tick)
  game.type_keys("2dddddd")
  game.report_after(tick + 1, "eeeeee", "Zelda")
  game
}

// Playing.

pub fn Game.type_keys(edit self, keys: Str) {
  @session.send_keys(keys)
  _ = @screen()
}

// The real loop also draws as soon as the size changes.
pub fn Game.resize(edit self, size: (Int, Int)) {
  @session.resize(size)
  _ = @screen()
}

// Lets the clock run, and draws each tick.
pub fn Game.wait(edit self, ticks: Size) {
  for _ in 0..ticks {
    @session.advance(100ms)
    _ = @screen()
  }
}

// Runs to the end of this tick of the shift, without drawing it.
pub fn Game.run_to(edit self, tick: Size) {
  while @app.shift.now < tick { @app.tick() }
}

// Runs to the end of the shift without drawing it.
pub fn Game.finish(edit self) {
  while @app.screen is :working { @app.tick() }
}

// Runs to the end of the shift, and leaves its last tick to the clock.
pub fn Game.finish_on_clock(edit self) {
  var ended = copy @app
  while ended.screen is :working { ended.tick() }
  @run_to(ended.shift.now - 1)
  @wait(1)
}

// Makes the move by the keys, with a press for each notch. Its ticks aren't drawn.
pub fn Game.make(edit self, move: Move) {
  Turn { shower, valve, notches } = move.turn
  (opening, closing) = if valve is :hot { ("w", "s") } else { ("e", "d") }
  key = if notches > 0 { opening } else { closing }
  @type_keys("{shower + 1}" + key.repeat(Int(notches).abs()))
  for _ in 0..move.ticks {
    if @app.screen is :working { @app.tick() }
  }
}

// Opens this bather's chart in the report.
pub fn Game.choose(edit self, name: Str) {
  for _ in 0..12 {
    @type_keys(down)
    if @screen().contains("{name} wanted") { return }
  }

  panic("{name} didn't come")
}

// Types these keys after that tick, and then plays to the end and chooses a bather.
pub fn Game.report_after(edit self, tick: Size, keys: Str, name: Str) {
  @run_to(tick)
  @type_keys(keys)
  @finish()
  @choose(name)
}

// Looking at any screen, and at the stalls.

pub fn Game.frame(edit self) -> Frame {
  @session.render((edit provider) => with ui.View = edit provider {
    view.show(edit @app, :ansi256)
  })
}

pub fn Game.screen(edit self) -> Text { @frame().text() }

// Plays up to this tick, and returns how far a stall's ◆ is from the shower head, if it shows.
pub fn Game.diamond_after(edit self, tick: Size, at: ShowerIndex) -> Int? {
  @run_to(tick)
  stall = read_back.stalls(@frame())[at]
  if not stall.text().contains("◆") { return none }
  stall.pipe().find_where(cell => cell.text == "◆") else stall.pipe().size
}

pub fn Game.bather(self, at: ShowerIndex) -> Bather {
  @app.shift.showers[at].visit?.bather else panic("nobody is here")
}

// Looking at the report.

pub fn Game.heading(edit self) -> Text {
  (_, some(heading)) = @screen().lines()[1].cut_text("┃") else panic("the report isn't up")
  "{heading.trim()}"
}

// Where the cursor is after each of these keys.
pub fn Game.cursors(edit self, keys: [Str]) -> List<Int> {
  keys.map(key => {
    @type_keys(key)
    :report(report) = @app.screen else panic("the report isn't up")
    Int(report.cursor)
  })
}

// The readout, once these keys have been typed.
pub fn Game.read_after(edit self, keys: Str) -> List<Text> {
  @type_keys(keys)
  read_back.readout(@frame())
}

pub fn Game.is_zoomed(edit self) -> Bool { @screen().contains("zoomed ├") }

// The labels of the chart's top row and its bottom one.
pub fn Game.scale(edit self) -> (Int, Int) {
  rows = read_back.chart_rows(@frame())
  (rows[10].degrees, rows[0].degrees)
}

// The labels of the rows that have this look, from the bottom up.
pub fn Game.rows_in(edit self, look: read_back.Look) -> List<Int> {
  read_back.chart_rows(@frame()).filter(row => row.look == look).map(row => row.degrees)
}

pub fn Game.felt_rows(edit self) -> List<Int> {
  read_back.chart_rows(@frame()).filter(row => row.has_felt_line).map(row => row.degrees)
}

// The labels of the rows in which the sent line shows in this column.
pub fn Game.sent_rows(edit self, column: Size) -> List<Int> {
  rows = read_back.chart_rows(@frame()).filter(row => row.lines[column] == tui.Color.numbered(243))
  rows.map(row => row.degrees)
}

// The labels of the rows in which the felt line has this reaction's color in this column.
pub fn Game.reaction_rows(edit self, column: Size, reaction: Reaction) -> List<Int> {
  color = paint.reaction_style(reaction).color
  read_back.chart_rows(@frame()).filter(row => row.lines[column] == color).map(row => row.degrees)
}
