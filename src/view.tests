// The clock, and the terminal's size. The other tests of the whole game are in play/.
import ./testing/driver { Game }

test "the clock gives ten ticks a second, right up to the report" {
  var game = Game.new(), waited = 0
  while game.app.screen is :working {
    game.wait(1)
    waited += 1
    expect game.app.shift.now == waited
  }
}

test "in a larger terminal, the game is in the middle" {
  var game = Game.new(95)
  game.resize(each((120, 40), (121, 41)))
  expect game.screen().lines()[8].starts_with(" ".repeat(21) + "Boiler")
}

test "a terminal that's too small pauses the shift" {
  var game = Game.new()
  game.resize(each((79, 24), (80, 23)))
  game.wait(10)
  expect game.screen().contains("at least 80 by 24") and game.app.shift.now == 0

  game.resize((120, 40))
  expect game.screen().contains("Paused.")
}

test "Q asks first in a terminal that's too small, too" {
  var game = Game.new()
  game.wait(50)
  game.resize((80, 23))
  game.type_keys(each("q", "Q"))
  expect not game.session.has_quit() and game.screen().contains("Leave the shift?")

  game.type_keys(each("y", "Y"))
  expect game.session.has_quit()
}

// The app on each of its screens, with the report both in its first second and after it.
fn every_screen() -> List<App> {
  var game = Game.new(), apps: List<App> = [App.new(1)]
  for keys in ["", " ", "q"] {
    game.type_keys(keys)
    apps.push(game.app)
  }

  game.type_keys(" ")
  game.finish_on_clock()
  apps.push(game.app)
  game.wait(10)
  apps.push(game.app)
  apps
}

test "at any size, only Y to the question leaves a shift, and nothing happens out of sight" {
  size = each((80, 24), (79, 24), (80, 23))
  for before in every_screen() {
    for byte in "\r\t !0123456789abcdefghijklmnopqrstuvwxyzDENQRSWYZ".bytes {
      var game = Game { app: before, session: ui.Session.new((80, 24)) }
      game.resize(size)
      game.type_keys("{Char(byte)}")

      key = byte.lower_ascii()
      expect game.session.has_quit() == match before.screen {
        :title => key == 'q'
        :report(report) => key == 'q' and not report.is_held
        :working | :paused => false
        :asking_to_quit => key == 'y'
      }

      if key == 'q' and before.screen is :working | :paused | :asking_to_quit {
        expect game.screen().contains("Leave the shift?")
      }

      if size != (80, 24) {
        game.wait(1)
        expect game.app.shift == before.shift and game.app.screen is not :working
      }
    }
  }
}

test "a screen of any size can be drawn" (columns: u8, rows: u8) {
  var game = Game.new()
  game.resize((Int(columns), Int(rows)))
  game.wait(1)
  expect game.screen().contains("Boiler") == (columns >= 80 and rows >= 24)
}
