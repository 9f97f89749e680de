import ./roster { ShiftNumber }
import ./testing/fixtures { Move, booking, play, run_to }
import ./water { drops_per_portion }

fn Shift.delay(self, shower: ShowerIndex) -> Size {
  @showers[shower].delay() else panic("no water is flowing")
}

fn Shift.mixture(self, shower: ShowerIndex) -> Int { @showers[shower].pipe.cup.temperature }

test "nothing flows until a guest is due, and the shift ends when the last one leaves" {
  var shift = Shift.new([booking(2, 10, 100)])
  run_to(edit shift, 9)
  expect shift.boiler == Boiler.full() and shift.next_booking(2) is not none

  run_to(edit shift, 108)
  expect shift.showers[2].visit is not none and not shift.is_over()

  shift.tick()
  expect shift.is_over() and shift.tips() == 20
  expect shift.records.map(record => record.shower) == [2]
}

test "an arrival slows and cools another shower, and a departure undoes that" {
  var shift = Shift.new([booking(0, 1, 400), booking(4, 50, 50)])
  run_to(edit shift, 49)
  (delay_alone, mixture_alone) = (shift.delay(0), shift.mixture(0))

  run_to(edit shift, 99)
  mixture_shared = shift.mixture(0)
  expect shift.delay(0) > delay_alone and mixture_shared < mixture_alone - 25

  run_to(edit shift, 109)
  expect shift.delay(0) == delay_alone and shift.mixture(0) > mixture_shared
}

test "opening one shower's cold valve warms another" {
  var shift = Shift.new([booking(0, 1, 400), booking(1, 1, 400)])
  run_to(edit shift, 20)
  before = shift.mixture(0)
  shift.turn(1, :cold, 6)
  run_to(edit shift, 40)
  expect shift.mixture(0) > before + 50
}

test "a guest whose shower is taken waits for it" {
  var shift = Shift.new([booking(0, 1, 30), booking(0, 2, 40)])
  run_to(edit shift, 70)
  expect shift.records.map(record => record.visit.samples.size) == [30, 40]
}

test "a turn isn't felt until the water ahead of it has run out" (valve: Valve, notches: i8) {
  var shift = Shift.new([booking(3, 1, 600)])
  run_to(edit shift, 100)
  var ahead = copy shift.showers[3].pipe.portions
  if shift.showers[3].visit?.bather.felt is some(portion) { ahead.push(portion) }
  shift.turn(3, valve, notches)

  // Count the portions by what the mains give, and not by asking the pipe.
  var drops = shift.showers[3].pipe.cup.drops
  for _ in 0..200 {
    valves = shift.showers[3].valves
    var boiler = copy shift.boiler
    drops += boiler.draw([valves.hot])[0].drops + mains.draw_cold([valves.cold])[0].drops
    shift.tick()

    felt = shift.showers[3].visit?.bather.felt else continue
    expect ahead.has(felt) == (drops / drops_per_portion <= pipe_lengths[3])
  }
}

test "however the valves are turned, the shift ends with a record of every guest" (
  number: ShiftNumber,
  moves: List<Move>,
) {
  bookings = roster.bookings(number)
  var shift = Shift.new(bookings)
  play(edit shift, moves)

  last_tick = bookings.map(each => each.due + each.guest.stay).max() else panic("nobody came")
  run_to(edit shift, last_tick)
  expect shift.is_over()
  expect shift.records.map(record => (record.visit.bather.guest.name, record.shower)).sorted()
    == bookings.map(each => (each.guest.name, each.shower)).sorted()
}

test "with all five in use, each pipe gets its own share, and the boiler loses the hot part" {
  var shift = Shift.new(List.filled_by(5, at => booking(at, 1, 600)))
  for at, (hot, cold) in [(0, 12), (3, 0), (6, 4), (9, 4), (12, 0)] {
    shift.turn(at, :hot, i8(hot - 4))
    shift.turn(at, :cold, i8(cold - 6))
  }

  // A hot notch gets 1500 / (30 + 18) drops at 64°, and a cold one 3000 / (20 + 40) at 14°.
  shift.tick()
  expect shift.showers.map(shower => shower.pipe.cup.drops) == [600, 93, 187 + 200, 281 + 200, 375]
  expect shift.showers.map(shower => shower.pipe.cup.temperature)
    == [14_00, 64_00, 38_16, 43_20, 64_00]
  expect Boiler.full().drops - shift.boiler.drops == 93 + 187 + 281 + 375
  expect shift.showers.all(shower => shower.pipe.portions.all(each => each.temperature == 28_00))
}

// A shift with the first showers' valves at these notches, hot and then cold, and the rest shut.
fn with_valves(number: ShiftNumber, notches: [(i8, i8)]) -> Shift {
  var shift = Shift.new(roster.bookings(number))
  for at in 0..shower_count {
    for valve in Valve.all { shift.turn(at, valve, -mains.max_notch) }
  }

  for at, (hot, cold) in notches {
    shift.turn(at, :hot, hot)
    shift.turn(at, :cold, cold)
  }

  shift
}

// Plays on until this guest has left.
fn Shift.visit_by(edit self, name: Str) -> Visit {
  while not @is_over() {
    @tick()
    if @records.first_where(each => each.visit.bather.guest.name == name) is some(record) {
      return record.visit
    }
  }

  panic("{name} didn't come")
}

test "just under three portions a second is a trickle, without a break" {
  var shift = with_valves(1, [(2, 2)])
  noor = shift.visit_by("Noor")
  reactions = noor.samples.map(sample => sample.reaction)
  expect reactions[..3].all(each => each is :dry) and reactions[3..71].all(each => each.is_yelp)
  expect reactions[71..].all(each => each is :trickle)
  expect reactions.size == 440 and noor.bather.has_stormed_out() and noor.bather.tip() == 0
}

test "a notch more of each is never a trickle" {
  var shift = with_valves(1, [(3, 3)])
  noor = shift.visit_by("Noor")
  expect noor.samples.all(sample => sample.reaction is not :trickle) and noor.bather.tip() == 470
}

test "once a trickle is cured, the complaint soon stops, and doesn't come back" {
  var shift = with_valves(12, [(1, 2), (4, 6)])
  run_to(edit shift, 300)
  before = shift.showers[0].visit?.bather else panic("nobody is here")
  expect before.guest.name == "Fern" and before.reaction() is :trickle

  cured_by = before.ticks_here + 30
  shift.turn(0, :hot, 1)
  shift.turn(0, :cold, 1)
  fern = shift.visit_by("Fern")
  expect fern.samples[cured_by - 1..].all(sample => sample.reaction is not :trickle)
}
