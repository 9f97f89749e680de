// Choosing a chart in the report, and moving its cursor.
import /src/testing/driver { Game, down, left, right, up }
import /src/testing/read_back

test "the shift ends with a chart for every bather" {
  var game = Game.new()
  guests = game.app.shift.bookings.map(booking => booking.guest)
  game.finish()
  expect game.screen().contains("Shift 1 is over. Your rank: Public Menace")

  var screens = List<Text>()
  for _ in guests {
    screens.push(game.screen())
    game.type_keys(down)
  }

  for guest in guests {
    expect screens.count(screen => screen.contains("{guest.name} wanted {guest.ideal / 100}°")) == 1
  }

  expect game.screen() == screens[0]
  game.type_keys(up)
  expect game.screen() == screens[11]
}

test "the cursor goes by seconds and by complaints, and stops at the ends" {
  var game = Game.reporting(95, "Dmitri")
  expect game.cursors(["", ",", left, ".", ".", ".", "."]) == [0, 0, 0, 323, 330, 382, 382]
  expect game.cursors([right, right, right, right, ",", ",", left])
    == [392, 402, 407, 407, 382, 330, 320]
  expect game.screen().contains("Dmitri wanted")
  expect game.screen().lines()[23].trim_end()
    == " ↑↓ bather  ←→ second  , . complaint  Z zoom  N next shift  R repeat  Q quit"
}

test "a chart always opens on its first complaint" {
  var game = Game.new(95)
  game.finish()
  expect game.screen().contains("Rufus wanted") and game.cursors([""]) == [1]

  game.choose("Noor")
  expect game.cursors(["", left, ".", ".", down + up, right, up + down]) == [2, 0, 2, 80, 2, 12, 2]
}

test "the cursor's column is marked, and so is its portion's, if that left during the visit" {
  var game = Game.reporting(95, "Dmitri")
  expect read_back.chart_marks(game.frame()) == read_back.Marks { cursor: 0, sending: none }

  // Of 40.8 seconds, these are 32.3 and 23.6.
  game.type_keys(".")
  expect read_back.chart_marks(game.frame()) == read_back.Marks { cursor: 38, sending: 27 }
}
