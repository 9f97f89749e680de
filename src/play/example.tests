// The example in README.md. If this has to change, so does that.
import /src/testing/driver { Game }
import /src/testing/read_back

test "the example runs as shown, however soon before Rufus its keys are pressed" {
  var game = Game.new(95)
  for part in ["> 1 Rufus <", "likes it hot", "due in 5s"] { expect game.screen().contains(part) }

  game.run_to(each(0, 20, 46))
  game.type_keys("wwdd")
  expect game.screen().contains("H6══◆══C4")

  game.run_to(50)
  expect game.screen().contains("EEK! FREEZING!") and game.screen().contains("standing water")
  expect game.diamond_after(78, 0) == 0 and game.diamond_after(79, 0) is none
  expect game.bather(0).reaction() is :content

  game.run_to(606)
  expect read_back.stalls(game.frame())[0].text().contains("tipped $4.22")

  game.finish()
  expect game.app.shift.now == 1862 and game.screen().contains("Tips $12.75 of $50.60")

  game.choose("Rufus")
  game.type_keys(".")
  expect game.screen().lines()[21..23].map(line => "{line.trim()}") == [
    "║ 50.2s  chilly  41.49°          chilly:     nothing changed but the boiler",
    "╎ sent 4.0s before at H6 C4",
  ]
}
