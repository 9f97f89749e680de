import ./bather { Guest }
import ./testing/fixtures { mabel, send, stall_with, visit_in }
import ./water { Temperature }

// Mabel wants 26.5° to 29.5°, so the standing water suits her. Her pipe holds one portion. Each
// step sends some drops at a temperature in each of some ticks.
fn visit_of(steps: [(Size, Temperature, Size)]) -> Visit {
  var stall = stall_with(Guest { ..mabel, ideal: 28_00 }, pipe_length: 1)
  for (drops, temperature, ticks) in steps { send(edit stall, drops, temperature, ticks) }
  visit_in(stall)
}

fn grades(visit: Visit) -> List<(Int, Reaction)> {
  var found = List<(Int, Reaction)>()
  for offset in 0..visit.samples.size {
    if beginning_at(visit, offset) is some(complaint) { found.push((offset, complaint.grade)) }
  }

  found
}

test "a complaint begins at each new grade but contentment, even while they test the water" {
  temperatures = [26_50, 26_49, 23_50, 23_49, 26_00, 29_50, 29_51, 32_50, 32_51, 28_00, 40_00, 0]
  visit = visit_of(temperatures.map(temperature => (1000, Temperature(temperature), Size(1))))
  expect grades(visit)
    == [(2, :chilly), (4, :freezing), (5, :chilly), (7, :too_warm), (9, :scalded), (11, :scalded)]
}

test "a dry spell doesn't begin the same complaint again" {
  visit = visit_of([(1000, 25_00, 5), (0, 25_00, 30), (1000, 25_00, 5)])
  expect visit.samples[34].reaction is :dry and grades(visit) == [(1, :chilly)]
}

test "a complaint begins while a trickle hides it" {
  visit = visit_of([(200, 28_00, 50), (200, 31_00, 50)])
  expect visit.samples[59].reaction is :trickle and grades(visit) == [(59, :too_warm)]
}

test "of two portions that land in one tick, only the last is felt" {
  expect grades(visit_of([(1000, 50_00, 1), (2000, 28_00, 3)])).is_empty()
}

test "the search goes to the nearest complaint, either way" {
  visit = visit_of([(1000, 25_00, 5), (1000, 31_00, 5)])
  expect [0, 1, 2, 6, 7].map(offset => first_from(visit, offset)) == [1, 1, 6, 6, none]
  expect [1, 2, 6, 7, 10].map(offset => last_before(visit, offset)) == [none, 1, 1, 6, 6]
}
