// What the keys do on each screen. The report's other keys are in cursor, zoom and hold.
import /src/roster
import /src/shower { Valves }
import /src/testing/driver { Game, down, enter, escape, left, right }

test "the title says how to play, and the shift waits for Space" {
  var game = Game.at_title(42)
  game.wait(10)
  expect game.screen().contains("Press Space to start shift 42") and game.app.shift.now == 0
}

test "Enter starts the shift too, and so does Esc" {
  var game = Game.at_title(95)
  game.type_keys(each(enter, escape))
  game.wait(1)
  expect game.app.screen is :working and game.app.shift.now == 1
}

test "the keys turn the chosen shower's valves, even with Caps Lock on" {
  var game = Game.new()
  game.type_keys("3wwwse{right}SDD")
  expect game.app.shift.showers[2].valves == Valves { hot: 6, cold: 7 }
  expect game.app.shift.showers[3].valves == Valves { hot: 3, cold: 4 }
  expect game.screen().contains("H6══◆══C7")
}

test "the arrows go round the row, and there's no sixth shower" {
  var game = Game.new()
  game.type_keys("{left}60")
  expect game.app.selected == 4

  game.type_keys(right)
  expect game.app.selected == 0
}

test "while it's paused, time stands still and the valves can't be turned" {
  var game = Game.new()
  game.wait(50)
  before = game.app.shift
  game.type_keys(each(" ", "q", " q"))
  game.type_keys("wwe")
  game.wait(10)
  expect game.app.shift == before

  game.type_keys(" ")
  game.wait(1)
  expect game.app.shift.now == 51
}

test "Esc pauses the shift, and then Esc or Enter carries on" {
  var game = Game.new(95)
  game.type_keys(escape)
  game.wait(1)
  expect game.screen().contains("Paused.") and game.app.shift.now == 0

  game.type_keys(each(escape, enter))
  game.wait(1)
  expect game.app.screen is :working and game.app.shift.now == 1
}

test "a pause leaves the next guest in sight" {
  var game = Game.new(19)
  game.run_to(468)
  game.type_keys(each(" ", "q"))
  expect game.screen().contains("Next: Rufus") and game.screen().contains("cool, in 10s")
}

test "leaving a shift takes Q and then Y" {
  var game = Game.new()
  game.type_keys("yqq")
  expect game.screen().contains("Leave the shift?") and not game.session.has_quit()

  game.type_keys("y")
  expect game.session.has_quit()
}

test "asked whether to leave the shift, each of N, Esc and Enter carries on" {
  var game = Game.new(95)
  game.type_keys("q")
  expect game.screen().contains("Leave the shift?")

  game.type_keys(each("n", "N", escape, enter))
  game.wait(1)
  expect game.app.screen is :working and game.app.shift.now == 1 and not game.session.has_quit()
}

test "the report stays through late keys and passing time" {
  var game = Game.new()
  game.finish()
  report = game.screen()
  game.type_keys("wsed12345 ")
  game.wait(5)
  expect game.screen() == report
}

test "R repeats the shift, and N goes on to the next" {
  (number, key, next) = each((7, "r", 7), (7, "n", 8), (9999, "n", 1))
  var game = Game.new(number)
  game.finish_on_clock()
  game.wait(10)
  game.type_keys(key)
  expect game.app.screen is :working and game.app.number == next
  expect game.app.shift.now == 0 and game.app.shift.bookings == roster.bookings(next)
}

type Step = Int where 0 <= it < 15

test "whatever is pressed, every screen can be drawn" (
  number: roster.ShiftNumber,
  steps: List<(Step, u8)>,
) {
  keys = ["wwww", "ssss", "eeee", "dddd", "w", "d", left, right, down, " ", "q", "n", ".", ",", "z"]
  var game = Game.new(number)
  for (step, ticks) in steps {
    game.type_keys(keys[step])
    if game.session.has_quit() { return }
    for _ in 0..ticks {
      if game.app.screen is :working { game.app.tick() }
    }

    expect game.screen().lines().size == 24
  }
}

test "a shift can be drawn to its end with every valve at a stop" {
  var game = Game.new()
  (hot, cold) = (each("s", "w"), each("d", "e"))
  game.type_keys((hot.repeat(12) + cold.repeat(12) + right).repeat(5))
  while game.app.screen is :working {
    game.app.tick()
    if game.app.shift.now % 50 == 0 { _ = game.screen() }
  }

  for _ in 0..12 {
    expect game.screen().contains("wanted")
    game.type_keys(down)
  }

  // Nobody pays for no water, or for water straight from one main.
  if hot == "s" or cold == "d" { expect game.app.shift.tips() == 0 }
}
