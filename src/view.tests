// A Session runs the view with no terminal.
import ./roster
import ./shower { Valves }

type Game { app: App, session: ui.Session }

fn Game.new(number: roster.ShiftNumber = 1) -> Game {
  var game = Game { app: App.new(number), session: ui.Session.new((80, 24)) }
  _ = game.screen()
  game
}

fn Game.screen(edit self) -> Text {
  @session.render((edit provider) => with ui.View = edit provider { show(edit @app) }).text()
}

fn Game.type_keys(edit self, keys: Str) {
  @session.send_keys(keys)
  _ = @screen()
}

fn Game.wait(edit self, ticks: Size) {
  for _ in 0..ticks {
    @session.advance(100ms)
    _ = @screen()
  }
}

// Runs to the end of the shift without drawing it.
fn Game.finish(edit self) {
  while @app.screen is :working { @app.tick() }
}

const up = "\x1b[A"
const down = "\x1b[B"
const left = "\x1b[D"
const right = "\x1b[C"

test "the keys turn the chosen shower's valves, even with Caps Lock on" {
  var game = Game.new()
  game.type_keys("3wwwse{right}SDD")
  expect game.app.shift.showers[2].valves == Valves { hot: 6, cold: 7 }
  expect game.app.shift.showers[3].valves == Valves { hot: 3, cold: 4 }
  expect game.screen().contains("H6══◆══C7")
}

test "the arrows go round the row, and there's no sixth shower" {
  var game = Game.new()
  game.type_keys("{left}60")
  expect game.app.selected == 4

  game.type_keys(right)
  expect game.app.selected == 0
}

test "the boiler drains as time passes" {
  var game = Game.new()
  expect game.screen().contains("100%") and game.screen().contains("12 guests to come")

  game.wait(60)
  expect game.app.shift.now == 60
  expect game.screen().contains("99%") and game.screen().contains("11 guests to come")
}

test "a guest is announced, complains of old water, and storms out if nobody helps" {
  var game = Game.new()
  name = copy game.app.shift.bookings[0].guest.name
  expect game.screen().contains("> 1 {name} <") and game.screen().contains("due in")

  game.type_keys("dddddd")
  game.wait(60)
  expect game.screen().contains("standing water") and not game.screen().contains("HOT")

  game.wait(70)
  expect remarks_shown(game.screen(), ["SCALDING", "BOILING", "HOT HOT"]) == 1
  expect game.screen().contains("sent 7s ago")

  while game.app.shift.records.is_empty() { game.wait(1) }
  expect game.screen().contains("stormed out!")

  game.wait(40)
  expect not game.screen().contains("stormed out!")
}

fn remarks_shown(screen: Str, remarks: [Str]) -> Int {
  remarks.count(remark => screen.contains(remark))
}

test "the shift ends with a chart for every bather" {
  var game = Game.new()
  guests = game.app.shift.bookings.map(booking => booking.guest)
  game.finish()
  expect game.screen().contains("Shift 1 is over. Your rank: Public Menace")

  var screens = List<Text>()
  for _ in guests {
    screens.push(game.screen())
    game.type_keys(down)
  }

  for guest in guests {
    expect screens.count(screen => screen.contains("{guest.name} wanted {guest.ideal / 100}°")) == 1
  }

  expect game.screen() == screens[0]
  game.type_keys(up)
  expect game.screen() == screens[11]
}

test "the report stays through late keys and passing time" {
  var game = Game.new()
  game.finish()
  report = game.screen()
  game.type_keys("wsed12345 ")
  game.wait(5)
  expect game.screen() == report
}

test "R repeats the shift, and N goes on to the next" {
  (number, key, next) = each((7, "r", 7), (7, "n", 8), (9999, "n", 1))
  var game = Game.new(number)
  game.finish()
  game.type_keys(key)
  expect game.app.screen is :working and game.app.number == next
  expect game.app.shift.now == 0 and game.app.shift.bookings == roster.bookings(next)
}
