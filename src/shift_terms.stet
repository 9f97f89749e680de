// The terms that a shift's claims are written in. None of this is built into the game.
part of shift

// The most portions that both mains together can push out of a pipe in a tick.
const max_portions_per_tick = 5

// Whatever the bather feels now, they either felt before, or it was waiting at the far end of their
// pipe.
spec fn feels_only_what_arrived(before: Shower, after: Shower) -> Bool {
  portion = after.felt() else return true
  before.felt() == portion or before.pipe.portions[..max_portions_per_tick].has(portion)
}

spec fn has_no_new_water(before: Shower, after: Shower) -> Bool {
  after.pipe == before.pipe and (after.felt() is none or after.felt() == before.felt())
}

// The last turn's ◆ has moved up by just the portions that landed, and is gone if its own did.
spec fn diamond_keeps_pace(before: Shower, after: Shower) -> Bool {
  landed = after.pipe.delivered - before.pipe.delivered
  after.portions_until_all_new == max(before.portions_until_all_new - landed, 0)
}

// The guest who takes this stall at tick `now`, if it's empty and its next guest is due.
spec fn Shift.arrival(self, at: ShowerIndex, now: Int) -> Guest? {
  booking = try @bookings.first_where(each => each.shower == at)
  if @showers[at].visit is none and booking.due <= now { booking.guest } else { none }
}

// The visit that's going on in a stall at tick `now`, once any guest who's due has stepped in.
spec fn Shift.visit_at(self, at: ShowerIndex, now: Int) -> Visit? {
  if @arrival(at, now) is some(guest) { Visit.beginning(guest) } else { @showers[at].visit }
}

spec fn Shift.is_used_next(self, at: ShowerIndex) -> Bool { @visit_at(at, @now + 1) is not none }

// The stall holds this visit if it's still going on. If it's over, it has been recorded since
// `before`.
spec fn Shift.has_kept(self, before: Shift, at: ShowerIndex, visit: Visit) -> Bool {
  if visit.bather.is_done() {
    @showers[at].visit is none and any index in before.records.size..@records.size {
      @records[index] == Record { shower: at, visit, ended_at: @now }
    }
  } else {
    @showers[at].visit == visit
  }
}

// What each shower is due in the next tick. An empty stall's valves count as shut.
spec fn Shift.hot_shares(self) -> [Water] {
  notches = range_list(0, shower_count)
    .map(at => if @is_used_next(at) { @showers[at].valves.hot } else { Notch(0) })
  @boiler.hot_shares(notches)
}

spec fn Shift.cold_shares(self) -> [Water] {
  notches = range_list(0, shower_count)
    .map(at => if @is_used_next(at) { @showers[at].valves.cold } else { Notch(0) })
  mains.cold_shares(notches)
}

spec fn Shift.mixture_due(self, at: ShowerIndex) -> Water {
  blend(@hot_shares()[at], @cold_shares()[at])
}

spec fn Shift.drops_piped(self) -> Int { @showers.sum(shower => shower.pipe.drops_taken()) }

// Each pipe has taken its own share of each main, and the boiler has lost just the hot shares.
spec fn Shift.has_shared_water(self, before: Shift, hot: [Water], cold: [Water]) -> Bool {
  hot.size == shower_count
    and cold.size == shower_count
    and @boiler.drops == before.boiler.drops - hot.sum(flow => flow.drops)
    and every at in 0..shower_count {
      @showers[at].pipe.has_taken(before.showers[at].pipe, blend(hot[at], cold[at]), @now)
    }
}

// How many times this guest is to come to this stall, is in it, or has a record from it.
pub spec fn Shift.places_of(self, guest: Guest, at: ShowerIndex) -> Int {
  @bookings.count(booking => booking.guest == guest and booking.shower == at)
    + (if @showers[at].visit?.bather.guest == guest { 1 } else { 0 })
    + @records.count(record => record.visit.bather.guest == guest and record.shower == at)
}

pub spec fn Shift.has_same_guests(self, before: Shift) -> Bool {
  every guest: Guest {
    every at in 0..shower_count { @places_of(guest, at) == before.places_of(guest, at) }
  }
}

// The shift is over in at most this many ticks, whatever is done at the valves.
pub spec fn Shift.ticks_left(self) -> Int {
  claim result >= 0

  ticks_booked(@bookings, @now) + @showers.sum(shower => shower.ticks_left())
}

spec fn ticks_booked(bookings: [Booking], now: Int) -> Int {
  claim result >= bookings.size

  bookings.sum(booking => max(booking.due - now, 0) + booking.guest.stay + 1)
}

// The same shift, a tick later.
pub spec fn Shift.ticked(self) -> Shift {
  var later = self
  later.tick()
  later
}

// No time has passed since `before`, and nothing but the valves can have moved.
pub spec fn Shift.is_same_moment(self, before: Shift) -> Bool {
  @now == before.now
    and @boiler == before.boiler
    and @bookings == before.bookings
    and @records == before.records
    and every at in 0..shower_count {
      @showers[at].pipe == before.showers[at].pipe
        and @showers[at].visit == before.showers[at].visit
    }
}
