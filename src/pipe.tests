fn hot(drops: water.Drops) -> Water { Water { drops, temperature: 60_00 } }

fn temperatures(portions: [Portion]) -> List<Temperature> {
  portions.map(portion => portion.temperature)
}

test "hot water arrives only after all the standing water has left" {
  var pipe = Pipe.new(3, 20_00)
  for now in 1..=3 { expect temperatures(pipe.pour(hot(1000), now)) == [20_00] }
  expect pipe.pour(hot(1000), 4) == [Portion { temperature: 60_00, begun_at: 1, sent_at: 1 }]
}

test "less than a portion waits in the cup, and mixes with what follows" {
  var pipe = Pipe.new(1, 20_00)
  expect pipe.pour(hot(500), 1).is_empty()
  expect pipe.pour(Water { drops: 500, temperature: 10_00 }, 2).size == 1
  expect pipe.portions == [Portion { temperature: 35_00, begun_at: 1, sent_at: 2 }]
}

test "a gush that's longer than the pipe still leaves in order" {
  var pipe = Pipe.new(2, 20_00)
  expect temperatures(pipe.pour(hot(3999), 1)) == [20_00, 20_00, 60_00]
  expect pipe.cup.drops == 999
}

test "whatever is poured, it leaves oldest first and no drop is lost" (pours: List<u16>) {
  var pipe = Pipe.new(5, 20_00), left = List<Portion>()
  for now, drops in pours { left.append(pipe.pour(hot(drops), now + 1)) }
  expect (left + pipe.portions).map(portion => portion.sent_at).is_sorted()
  expect left.size * drops_per_portion + pipe.cup.drops == pours.sum(drops => Int(drops))
}

test "what was in the cup all goes into the next portion, and none into later ones" {
  var pipe = Pipe.new(2, 20_00)
  _ = pipe.pour(Water { drops: 500, temperature: 10_00 }, 1)
  _ = pipe.pour(hot(900), 2)
  _ = pipe.pour(hot(900), 3)
  expect temperatures(pipe.portions) == [35_00, 60_00]
}

type Pour = Int where 0 <= it <= 9

// Quarters of a portion often leave the cup empty.
test "a portion knows the ticks of its first drop and its last" (pours: List<Pour>) {
  var pipe = Pipe.new(2, 20_00), left = List<Portion>(), quarters = List<Int>()
  for before, pour in pours {
    left.append(pipe.pour(hot(pour * 250), before + 1))
    quarters.grow_by(pour, before + 1)
  }

  for at, portion in (left + pipe.portions)[2..] {
    expect portion.begun_at == quarters[4 * at] and portion.sent_at == quarters[4 * at + 3]
  }
}
