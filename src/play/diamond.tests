// When a turn's ◆ lands, and what the bather feels around then.
import /src/testing/driver { Game }

test "the ◆ of a turn before the first guest is gone as the turn's water lands" {
  var game = Game.new(95)
  game.type_keys("1dddddd")
  expect game.diamond_after(119, 0) == 1
  for tick in 120..=123 {
    expect game.diamond_after(tick, 0) == 0 and game.bather(0).reaction() is not :scalded
  }

  expect game.diamond_after(124, 0) is none and game.bather(0).reaction() is :scalded
}

test "a blend of old water and new lands just ahead of the ◆" {
  var game = Game.new(95)
  expect game.diamond_after(1000, 1) is none
  game.type_keys("2dddddd")
  expect game.diamond_after(1127, 1) == 1
  for tick in 1128..=1131 {
    expect game.diamond_after(tick, 1) == 0 and game.bather(1).reaction() is :scalded
    expect game.bather(1).felt?.temperature == 42_65
  }

  expect game.diamond_after(1132, 1) is none
}
