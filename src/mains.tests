test "the flow is shared by how far each valve is open" {
  expect share(1000, 10, [6, 0, 3, 1]) == [300, 0, 150, 50]
  expect share(1000, 10, [0, 0]) == [0, 0]
  expect share(1000, 10, []).is_empty()
}

test "a second tap takes flow from the first, and more of its hot than of its cold" {
  var alone = Boiler.full(), crowded = Boiler.full()
  hot_percent = crowded.draw([6, 6])[0].drops * 100 / alone.draw([6, 0])[0].drops
  cold_percent = draw_cold([6, 6])[0].drops * 100 / draw_cold([6, 0])[0].drops
  expect hot_percent < cold_percent < 100
}

test "the boiler cools as it drains, and in the end gives nothing" {
  var boiler = Boiler.full()
  expect boiler.percent_full() == 100 and boiler.temperature() == 64_00

  for _ in 0..2000 { _ = boiler.draw([12, 12, 12, 12, 12]) }
  expect boiler.percent_full() == 0 and boiler.temperature() == 52_00
  expect boiler.draw([12, 12, 12, 12, 12]).all(flow => flow.drops == 0)
}

test "shut valves leave the boiler full" {
  var boiler = Boiler.full()
  _ = boiler.draw([0, 0, 0])
  expect boiler == Boiler.full()
}
