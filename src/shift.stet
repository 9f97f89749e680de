// A whole shift: the row of showers, the boiler that they share, and the guests who come and go.
import ./mains { Boiler }
import ./roster { Booking, ShowerIndex, shower_count }
import ./shower { Shower, Valve, Visit }

// In portions.
const pipe_lengths: [Size; shower_count] = [20, 26, 32, 38, 44]

// A visit that's over.
pub data Record { shower: ShowerIndex, visit: Visit, ended_at: Size }

pub type Shift {
  pub readonly showers: List<Shower>,
  pub readonly boiler: Boiler,
  // How many ticks have passed.
  pub readonly now: Size = 0,
  // The guests who haven't arrived yet.
  pub readonly bookings: List<Booking>,
  // In the order that they ended.
  pub readonly records: List<Record> = [],
}
  claim @showers.size == shower_count
  claim every at in 0..shower_count { @showers[at].pipe.portions.size == pipe_lengths[at] }

// The most portions that both mains together can push out of a pipe in a tick.
const max_portions_per_tick = 5

// Whatever the bather feels now, they either felt before, or it was waiting at the far end of their
// pipe.
spec fn feels_only_what_arrived(before: Shower, after: Shower) -> Bool {
  portion = after.felt() else return true
  before.felt() == portion or before.pipe.portions[..max_portions_per_tick].has(portion)
}

spec fn has_no_new_water(before: Shower, after: Shower) -> Bool {
  after.pipe == before.pipe and (after.felt() is none or after.felt() == before.felt())
}

pub fn Shift.new(take bookings: List<Booking>) -> Shift {
  Shift { showers: pipe_lengths.map(length => Shower.new(length)), boiler: Boiler.full(), bookings }
}

pub fn Shift.is_over(self) -> Bool {
  @bookings.is_empty() and @showers.all(shower => shower.visit is none)
}

// In cents, from the bathers who have left.
pub fn Shift.tips(self) -> Int { @records.sum(record => record.visit.bather.tip()) }

pub fn Shift.next_booking(self, shower: ShowerIndex) -> Booking? {
  @bookings.first_where(booking => booking.shower == shower)
}

pub fn Shift.turn(edit self, shower: ShowerIndex, valve: Valve, notches: i8) {
  claim @boiler == old @boiler
  claim every at in 0..shower_count {
    @showers[at].pipe == (old @showers)[at].pipe and @showers[at].visit == (old @showers)[at].visit
  }

  @showers[shower].turn(valve, notches)
}

pub fn Shift.tick(edit self) {
  claim @boiler.drops <= old @boiler.drops
  claim every at in 0..shower_count { feels_only_what_arrived((old @showers)[at], @showers[at]) }

  @now += 1
  @admit_guests()
  @run_water()
  @see_out_guests()
}

fn Shift.admit_guests(edit self) {
  claim @boiler == old @boiler
  claim every at in 0..shower_count { has_no_new_water((old @showers)[at], @showers[at]) }

  for at, edit shower in @showers {
    next = @bookings.find_where(booking => booking.shower == at) else continue
    if shower.visit is none and @bookings[next].due <= @now {
      shower.admit(@bookings.remove(next).guest)
    }
  }
}

fn Shift.run_water(edit self) {
  claim @boiler.drops <= old @boiler.drops
  claim every at in 0..shower_count { feels_only_what_arrived((old @showers)[at], @showers[at]) }

  hot = @boiler.draw(@showers.map(shower => shower.open_valves().hot))
  cold = mains.draw_cold(@showers.map(shower => shower.open_valves().cold))
  for at, edit shower in @showers { shower.run(hot[at], cold[at], @now) }
}

fn Shift.see_out_guests(edit self) {
  claim @boiler == old @boiler
  claim every at in 0..shower_count { has_no_new_water((old @showers)[at], @showers[at]) }

  for at, edit shower in @showers {
    if shower.see_out() is some(visit) {
      @records.push(Record { shower: at, visit, ended_at: @now })
    }
  }
}
