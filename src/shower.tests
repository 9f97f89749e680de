import ./testing/fixtures { mabel, send, stall_with, visit_in }

fn Shower.samples(self) -> List<Sample> { visit_in(self).samples }

test "a valve turns by itself, and stops at each end" {
  var shower = Shower.new(5)
  shower.turn(:hot, 1)
  expect shower.valves == Valves { hot: 5, cold: 6 }

  for _ in 0..20 {
    shower.turn(:hot, 1)
    shower.turn(:cold, -1)
  }

  expect shower.valves == Valves { hot: 12, cold: 0 }
}

test "an empty stall draws nothing" {
  expect Shower.new(5).open_valves() == Valves { hot: 0, cold: 0 }
  expect stall_with(mabel, pipe_length: 5).open_valves() == first_valves
}

test "a bather yelps at scalding water only once it has come down the pipe" {
  var shower = stall_with(mabel, pipe_length: 20)
  send(edit shower, 500, 60_00, ticks: 42)

  // At half a portion a tick, the standing water takes 40 ticks, and the next portion two more.
  expect shower.delay() == 40
  expect shower.samples().all(sample => sample.sent == 60_00)
  expect shower.samples().find_where(sample => sample.reaction is :scalded) == 41
}

test "with no flow, nothing arrives" {
  var shower = stall_with(mabel, pipe_length: 20)
  send(edit shower, 0, 14_00)
  expect shower.delay() is none
  expect shower.samples()
    == [Sample { valves: first_valves, sent: none, felt: none, reaction: :dry }]
}

test "a visit ends on time, with a sample of the valves for each tick" {
  var shower = stall_with(Guest { ..mabel, stay: 3 }, pipe_length: 20)
  for _ in 1..=3 {
    expect shower.see_out() is none
    shower.turn(:hot, 1)
    send(edit shower, 0, 14_00)
  }

  visit = shower.see_out() else panic("the visit isn't over")
  expect visit.samples.map(sample => sample.valves.hot) == [5, 6, 7]
  expect shower.visit is none
}

test "the last turn is tracked until the bather feels all of it" {
  var shower = stall_with(mabel, pipe_length: 20)
  send(edit shower, 300, 14_00)
  shower.turn(:hot, 1)
  for _ in 2..60 {
    send(edit shower, 500, 60_00)
    expect (shower.portions_until_all_new == 0)
      == (shower.samples().last()?.felt?.temperature == 60_00)
  }

  expect shower.portions_until_all_new == 0
}

test "pushing a valve against its stop isn't a turn" {
  var shower = stall_with(mabel, pipe_length: 1)
  shower.turn(:hot, 12)
  send(edit shower, 3000, 60_00)
  shower.turn(:hot, 1)
  expect shower.portions_until_all_new == 0
}

// 300 drops a tick is three portions a second.
test "after two seconds of any steady flow, a bather changes their mind once at most, and rightly" {
  flow = each(0..=400)
  (first_flow, first_ticks) = each((0, 0), (0, 33), (210, 57), (299, 100), (301, 7), (4500, 41))
  var shower = stall_with(Guest { ..mabel, ideal: standing_temperature }, pipe_length: 20)
  send(edit shower, first_flow, standing_temperature, first_ticks)
  send(edit shower, flow, standing_temperature, ticks: 500)

  // A dry bather doesn't say what they think of the flow.
  var opinions = shower.samples()[first_ticks + 19..]
    .map(sample => sample.reaction)
    .filter(reaction => reaction is not :dry)
  opinions.dedup()
  match opinions {
    [] => expect flow < 2
    [:content] => expect flow >= 300
    [:trickle] => expect flow <= 300
    [:content, :trickle] => expect 250 < flow < 300
    [:trickle, :content] => expect 300 < flow < 350
    else => panic("they changed their mind {opinions.size - 1} times")
  }
}
