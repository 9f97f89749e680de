// What the player sees as the boiler drains, and once it's empty.
import /src/testing/driver { Game, right }

test "the boiler drains as time passes" {
  var game = Game.new()
  expect game.screen().contains("100%") and game.screen().contains("12 guests to come")

  game.wait(60)
  expect game.app.shift.now == 60
  expect game.screen().contains("99%") and game.screen().contains("11 guests to come")
}

test "once the boiler is empty, the cold water that's sent needn't ever land" {
  var game = Game.new(95)
  game.report_after(0, "wwwwwwww{right}".repeat(5), "Yuki")
  expect game.app.shift.now == 1901
  for part in [" 0% left in boiler", "Tips $13.28 of $50.60", "> Yuki     $0.00"] {
    expect game.screen().contains(part)
  }

  expect game.scale().1 == 12 and game.sent_rows(47) == [12]
  expect not game.felt_rows().has(12) and game.heading().ends_with(", 0 yelps")
}
