import ./shift { Shift }
import ./testing/fixtures { booking, run_to }

// Mabel has shower 4 from tick 10 to 29, and Otto has shower 2 from 20 to 29.
fn shift_at(now: Size) -> Shift {
  var shift = Shift.new([booking(3, 10, 20, "Mabel"), booking(1, 20, 10, "Otto")])
  run_to(edit shift, now)
  shift
}

fn Shift.all_changes(edit self) -> List<Change> {
  run_to(edit self, 40)
  during(@records, 1, 40)
}

const comings_and_goings: List<Change> = [
  Change { tick: 10, shower: 3, event: :arrival("Mabel") },
  Change { tick: 20, shower: 1, event: :arrival("Otto") },
  Change { tick: 30, shower: 1, event: :departure("Otto") },
  Change { tick: 30, shower: 3, event: :departure("Mabel") },
]

test "an arrival belongs to the bather's first tick, and a departure to the one after their last" {
  var shift = shift_at(0)
  expect shift.all_changes() == comings_and_goings
  expect during(shift.records, 10, 20) == comings_and_goings[..2]
  expect during(shift.records, 11, 19).is_empty()
}

test "the turns at a stall between two ticks are one change" {
  now = each(10, 28)
  var shift = shift_at(now)
  shift.turn(3, :hot, 1)
  shift.turn(3, :hot, 1)
  shift.turn(3, :cold, -1)

  event = Event.turn(Valves { hot: 4, cold: 6 }, Valves { hot: 6, cold: 5 })
  expect shift.all_changes().filter(change => change.event is :turn(_, _))
    == [Change { tick: now + 1, shower: 3, event }]
}

test "turns that cancel are no change" {
  var shift = shift_at(15)
  shift.turn(3, :hot, 1)
  shift.turn(3, :hot, -1)
  expect shift.all_changes() == comings_and_goings
}

test "nor is a turn at an empty stall, even just before an arrival or after a departure" {
  var shift = shift_at(each(0, 9, 29))
  shift.turn(3, :hot, 1)
  expect shift.all_changes() == comings_and_goings
}

test "coming or going is a change only if a valve was open just then" {
  (shut_after, changed_at) = each((9, List<Int>()), (10, [10, 11]), (28, [10, 29]), (29, [10, 30]))
  var shift = shift_at(shut_after)
  shift.turn(3, :hot, -12)
  shift.turn(3, :cold, -12)
  expect shift.all_changes().filter(change => change.shower == 3).map(change => change.tick)
    == changed_at
}

test "one open valve is enough" {
  var shift = shift_at(0)
  shift.turn(3, each(shower.Valve.all), -12)
  expect shift.all_changes() == comings_and_goings
}
