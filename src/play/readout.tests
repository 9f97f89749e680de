// The readout and its causes, in shifts that were played by the keys.
import /src/testing/driver { Game, down, left, right }
import /src/testing/read_back

test "the readout follows Dmitri's complaints, and gives the cause of each" {
  var game = Game.reporting(95, "Dmitri")
  expect game.read_after("")
    == ["║ 0.0s chilly 33.05° chilly: left over from Hilda", "sent 53.5s before at H4 C6"]

  // Zelda leaves while this portion is in the pipe.
  expect game.read_after(".") == [
    "║ 32.3s freezing 31.7° freezing: 23.6s Cosmo came to shower 1",
    "╎ sent 8.7s before at H4 C6",
  ]
  expect game.read_after(".")
    == ["║ 33.0s chilly 31.82° chilly: 24.1s Zelda left shower 2", "╎ sent 8.7s before at H4 C6"]
  expect game.read_after(".") == [
    "║ 38.2s freezing 31.74° freezing: nothing changed but the boiler",
    "╎ sent 9.2s before at H4 C6",
  ]

  lines = game.read_after(right)
  expect lines[0].starts_with("║ 39.2s freezing 31.") and lines[0].ends_with("°")
}

test "standing water has no time or valves, and a dry bather has no portion" {
  var game = Game.reporting(95, "Noor")
  expect game.read_after("")
    == ["║ 0.2s freezing 28° freezing: it was standing in the pipe", "standing water"]
  expect game.read_after(left) == ["║ 0.0s dry", ""]
  expect game.read_after("..")
    == ["║ 8.0s chilly 32.62° chilly: the first of Noor's own water", "╎ sent 7.8s before at H4 C6"]
}

test "a turn at another stall is a cause, unless that stall is empty" {
  var game = Game.new(95)
  game.report_after(500, "4wwwwwwww5wwwwwwww", "Agnes")
  expect game.read_after(".") == [
    "║ 28.6s chilly 30.51° chilly: 23.4s shower 5, H4 C6 → H12 C6",
    "╎ sent 5.0s before at H4 C6",
  ]
  expect game.read_after(".") == [
    "║ 46.1s freezing 28.4° freezing: 39.4s Noor came to shower 4",
    "╎ sent 6.5s before at H4 C6",
  ]
  expect read_back.chart_signs(game.frame()).count(((_, sign)) => sign is '↕' | '*') == 1
}

test "a turn at an empty stall isn't on the strip" {
  var game = Game.new(95)
  game.report_after(500, "4wwwwwwww", "Agnes")
  expect read_back.chart_signs(game.frame()).all(((_, sign)) => sign is '+' | '-')
}

test "a turn at their own stall is the first of the causes" {
  var game = Game.new(95)
  game.report_after(565, "2s", "Agnes")
  expect game.read_after(".") == [
    "║ 35.6s chilly 30.42° chilly: 29.9s shower 2, H4 C6 → H3 C6",
    "╎ sent 5.5s before at H3 C6 29.9s Otto came to shower 3",
  ]
}

test "a turn that's undone before the next tick leaves no trace in the report" {
  var game = Game.new(95), untouched = Game.reporting(95, "Agnes")
  game.report_after(565, "2sw", "Agnes")
  expect game.app.shift.records == untouched.app.shift.records
  for keys in ["", ".", ".", down, "."] {
    game.type_keys(keys)
    untouched.type_keys(keys)
    expect game.frame().runs() == untouched.frame().runs()
  }
}

test "a complaint that a trickle hides has its cause, and a bather with no water has none" {
  var game = Game.new(1)
  game.type_keys("1ssdddd" + "{right}ssssdddddd".repeat(4))
  game.report_after(200, "1d", "Noor")
  expect game.read_after(".") == [
    "║ 24.4s a trickle 42.15° too warm: 15.3s shower 1, H2 C2 → H2 C1",
    "╎ sent 9.0s before at H2 C1",
  ]
  expect game.read_after(".") == [
    "║ 24.8s scalded 47.51° scalded: 15.3s shower 1, H2 C2 → H2 C1",
    "╎ sent 9.0s before at H2 C1",
  ]
  expect read_back.chart_signs(game.frame()).is_empty()

  game.choose("Priya")
  expect game.read_after("") == ["║ 0.0s dry", ""] and game.read_after(".") == ["║ 0.0s dry", ""]
}

test "a bather who's dry between portions yelps at each, but has only one complaint" {
  var game = Game.new(95)
  game.report_after(0, "5sssdddddd", "Hilda")
  expect game.heading().ends_with(", 10 yelps")
  for keys in ["", "."] {
    expect game.read_after(keys)
      == ["║ 1.5s freezing 28° freezing: it was standing in the pipe", "standing water"]
  }
}

test "a turn just after a bather's first tick isn't named as a cause" {
  var game = Game.new(95)
  game.report_after(919, "2dddddd", "Zelda")
  expect game.read_after("") == [
    "║ 13.4s scalded 51.76° scalded: the first of Zelda's own water",
    "╎ sent 13.0s before at H4 C0",
  ]
}

test "a bather who storms out for want of water has no complaint to jump to" {
  var game = Game.new(95)
  game.report_after(1000, "2ssssdddddd", "Zelda")
  expect game.screen().contains("> Zelda  stormed") and game.heading().ends_with(", 0 yelps")

  opening = game.read_after("")
  expect opening[0] == "║ 0.0s content 32.57°" and game.read_after(".") == opening
}
