// Checks that the game rewards what it should.
import /test/attendants { Attendant }
import ./shift { Shift }

fn yelps(shift: Shift) -> Int { shift.records.sum(record => record.visit.bather.yelps) }

test "patience pays better than haste, waste, thrift or idleness" {
  number = each(1..=20)
  patient = Attendant.patient.work(number)
  for other in [Attendant.hasty, :lavish, :stingy, :idle] {
    expect patient.tips() > other.work(number).tips()
  }
}

test "a patient attendant earns over half of the possible tips, and has hot water left" {
  shift = Attendant.patient.work(each(1..=20))
  expect shift.tips() * 2 > shift.records.sum(record => record.visit.bather.guest.best_tip())
  expect 5 <= shift.boiler.percent_full() <= 30
}

test "running the valves wide open empties the boiler" {
  expect Attendant.lavish.work(each(1..=20)).boiler.percent_full() == 0
}

test "overcorrecting starts a cycle of yelps" {
  number = each(1..=20)
  hasty = Attendant.hasty.work(number)
  expect yelps(hasty) > 3 * yelps(Attendant.patient.work(number))

  // Some bather is frozen, scalded and frozen again, or the other way round.
  expect hasty.records.any(record => {
    var shocks = record.visit.samples.map(sample => sample.reaction).filter(each => each.is_yelp)
    shocks.dedup()
    shocks.size >= 3
  })
}
