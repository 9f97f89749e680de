// A report's first second, in which N, R and Q are ignored.
import /src/testing/driver { Game, down, left, right, up }

test "a slip just as the shift ends doesn't throw the report away" {
  var game = Game.new(95)
  game.finish_on_clock()
  expect game.app.shift.now == 1862

  game.wait(5)
  game.type_keys("RNq{down}")
  expect not game.session.has_quit() and game.screen().contains("Hilda wanted")

  game.wait(20)
  expect not game.session.has_quit() and game.screen().contains("Hilda wanted")

  (key, next) = each(("R", some(95)), ("N", some(96)), ("Q", none))
  game.type_keys(key)
  expect game.session.has_quit() == (next is none)
  number = next else return
  expect game.app.screen is :working and game.app.number == number and game.app.shift.now == 0

  game.finish_on_clock()
  game.wait(9)
  game.type_keys("rnQ")
  expect not game.session.has_quit() and game.screen().contains("Shift {number} is over")
}

// Some milliseconds go by, and then the player does something.
data Fumble { ms: u8, act: Act }

type Act = press(u8) | arrow(Arrow) | resize(columns: u8, rows: u8)
type Arrow = Int where 0 <= it < 4

fn perform(edit game: Game, act: Act) {
  keys = "rRnNqQwsedyzZ,.1 \r"
  match act {
    :press(at) => game.type_keys("{Char(keys[at % keys.size])}")
    :arrow(at) => game.type_keys([up, down, left, right][at])
    :resize(columns, rows) => game.resize((Int(columns), Int(rows)))
  }
}

test "whatever is done, a report stays for its first second, and can be left just after" (
  fumbles: List<Fumble>,
) {
  var game = Game.new(95), ms = 0
  game.finish_on_clock()
  ended = game.app.shift
  for fumble in fumbles {
    if ms + fumble.ms >= 999 { break }
    ms += fumble.ms
    game.session.advance(Duration.from_ms(fumble.ms))
    perform(edit game, fumble.act)
    expect game.app.screen is :report(_) and game.app.shift == ended
    expect not game.session.has_quit()
  }

  game.session.advance(Duration.from_ms(999 - ms))
  game.type_keys("rnqRNQ")
  expect game.app.shift == ended and not game.session.has_quit()

  // Nothing is drawn between the second's end and the key. Without room, only Q works.
  key = each("r", "R", "n", "N", "q", "Q")
  has_room = game.screen().contains("is over")
  game.session.advance(1ms)
  game.type_keys(key)
  expect game.session.has_quit() == (key is "q" | "Q")
  expect (game.app.screen is :working) == (has_room and key is not "q" | "Q")
}

test "in a report's first second, the screen and the other keys are as they are later" {
  var early = Game.new(95), late = Game.new(95)
  early.finish_on_clock()
  late.finish_on_clock()
  late.wait(10)
  for key in ["", down, ".", right, "z", ",", left, up, "Z"] {
    early.type_keys(key + "rnq")
    late.type_keys(key)
    expect early.frame().runs() == late.frame().runs()
  }
}
