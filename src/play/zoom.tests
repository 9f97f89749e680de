// What Z does to a chart, and how long that lasts.
import /src/testing/driver { Game, down, up }
import /src/testing/read_back

test "Z changes only the sign on a chart whose rows were a degree already" {
  var game = Game.reporting(35, "Kwame")
  game.type_keys(".")
  before = game.frame()
  expect game.scale() == (39, 29) and not game.is_zoomed()

  game.type_keys(each("z", "Z"))
  expect game.is_zoomed() and game.screen().replace("zoomed", "      ") == before.text()
  expect read_back.chart_rows(game.frame()) == read_back.chart_rows(before)
  for frame in [before, game.frame()] {
    lines = read_back.readout(frame)
    expect lines[0].starts_with("║ 7.0s chilly 31.91°")
      and lines[1].starts_with("╎ sent 7.0s before")
    expect read_back.chart_marks(frame) == read_back.Marks { cursor: 7, sending: 0 }
  }
}

test "zoomed in, a line that runs up to the top edge stops there" {
  var game = Game.new(95)
  game.report_after(1190, "1wwwwwwww", "Fern")
  before = game.read_after("")
  expect game.scale() == (45, 25) and before[0].starts_with("║ 4.1s")

  expect game.read_after("z") == before and game.scale() == (40, 30)
  expect game.rows_in(:green) == [34, 35, 36] and game.rows_in(:dim) == [33, 37]
  expect game.felt_rows() == [32, 33, 34]
  expect game.sent_rows(45).last_items(6) == [35, 36, 37, 38, 39, 40]
  expect game.sent_rows(46).is_empty() and game.sent_rows(47).is_empty()
}

test "the zoom stays on for another complaint or bather, until Z brings the screen back" {
  var game = Game.new(95)
  game.report_after(1190, "1wwwwwwww", "Fern")
  before = game.frame()
  expect game.read_after("z.")[0].starts_with("║ 13.8s") and game.scale() == (40, 30)

  game.type_keys(down)
  expect game.screen().contains("Zelda wanted") and game.is_zoomed()
  expect game.read_after(up)[0].starts_with("║ 4.1s") and game.scale() == (40, 30)
  expect game.screen().contains("Fern wanted") and game.is_zoomed()

  game.type_keys("z")
  expect game.frame().runs() == before.runs()
}

test "the zoom finds a green row where there was none, and a line stops at the bottom edge" {
  var game = Game.new(95)
  game.report_after(1535, "5ssss", "Dmitri")
  expect game.scale() == (61, 11) and game.rows_in(:green).is_empty()

  game.type_keys("z")
  expect game.scale() == (41, 31)
  expect game.rows_in(:green) == [36] and game.rows_in(:dim) == [35, 37]
  expect game.felt_rows() == [32, 33] and game.sent_rows(45).first() == 31
  expect game.sent_rows(46).is_empty() and game.sent_rows(47).is_empty()
}

test "zoomed in, a slip that lasts one tick runs up to the edge and back" {
  var game = Game.after_slip(1000)
  before = game.read_after("")
  expect game.scale() == (59, 9)
  expect before == [
    "║ 13.4s too warm 38.13° too warm: 8.2s shower 2, H4 C6 → H4 C0",
    "╎ sent 5.1s before at H4 C6 8.3s shower 2, H4 C0 → H4 C6",
  ]

  expect game.read_after("z") == before and game.scale() == (39, 29)
  rows = read_back.chart_rows(game.frame())
  expect game.sent_rows(8).last_items(5) == [35, 36, 37, 38, 39]
  expect rows[10].lines.count(line => line is not none) == 1
  expect game.felt_rows().last() == 38 and read_back.chart_marks(game.frame()).cursor == 13
  expect rows[9].lines.find_where(line => line is some(color) and color != :numbered(243)) == 13
}

test "Z does nothing before the report, which comes up zoomed out" {
  var game = Game.at_title(35)
  game.type_keys(each("", " ", "  ", " q"))
  (frame, before) = (game.frame(), game.app)
  game.type_keys(each("z", "Z"))
  expect game.app == before and game.frame().runs() == frame.runs()

  if game.app.screen is not :working { game.type_keys(" ") }
  game.finish()
  expect game.screen().contains("is over") and not game.is_zoomed()
}

test "the next report comes up zoomed out" {
  var game = Game.reporting(35, "Kwame")
  game.type_keys("z")
  expect game.is_zoomed()

  game.wait(10)
  game.type_keys(each("r", "n"))
  game.finish()
  expect game.screen().contains("is over") and not game.is_zoomed()
}
