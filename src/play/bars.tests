// Where a turn shows in a chart's bars, and in the lines above them.
import /src/testing/driver { Game }
import /src/testing/read_back

test "a complaint that lasts two ticks has its color all the way up" {
  (keys, rows) = each(("", [34, 39][..]), ("z", [32, 33, 34, 35, 36, 37, 38][..]))
  var game = Game.after_slip(1000)
  game.type_keys(keys)
  expect game.reaction_rows(13, :too_warm) == rows and game.reaction_rows(13, :content).is_empty()
  for column in [12, 14] {
    expect game.reaction_rows(column, :too_warm).is_empty()
    expect not game.reaction_rows(column, :content).is_empty()
  }

  expect read_back.chart_bars(game.frame(), "cold")
    == List.filled_by(48, column => if column == 8 { 0 } else { 6 })
}

test "a valve's bar rises in the same column as the sent line" {
  var game = Game.new(95)
  game.report_after(1190, "1wwwwwwww", "Fern")
  expect game.sent_rows(45) == [35, 37, 39, 41] and game.sent_rows(44).all(row => row <= 35)
  expect read_back.chart_bars(game.frame(), "hot") == List.filled(45, 4) + [12, 12, 12]
}

test "a slip in a column's last tick shows in that column's bar alone" {
  (tick, shut) = each((996, 7), (1006, 8))
  var game = Game.after_slip(tick)
  expect read_back.chart_bars(game.frame(), "cold")
    == List.filled_by(48, column => if column == shut { 0 } else { 6 })
}

test "if a valve goes both ways in a column, its bar shows only the larger move" {
  var game = Game.new(95)
  game.run_to(997)
  game.type_keys("2ddd")
  game.run_to(1000)
  game.type_keys("eeeeeee")
  game.report_after(1003, "dddd", "Zelda")
  expect read_back.chart_bars(game.frame(), "cold")
    == List.filled_by(48, column => if column == 8 { 10 } else { 6 })

  // The readout still tells of the smaller one.
  expect game.read_after("") == [
    "║ 13.1s scalded 39.05° scalded: 7.9s shower 2, H4 C6 → H4 C3",
    "╎ sent 5.0s before at H4 C3",
  ]
}
