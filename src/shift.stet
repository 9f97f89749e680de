// A whole shift: the row of showers, the boiler that they share, and the guests who come and go.
part shift_terms, proofs/shift

import ./bather { Guest }
import ./mains { Boiler, Notch }
import ./roster { Booking, ShowerIndex, shower_count }
import ./shower { Shower, Valve, Valves, Visit }
import ./water { Portion, Water, blend }

// In portions.
const pipe_lengths: [Size; shower_count] = [20, 26, 32, 38, 44]

// A visit that's over.
pub data Record { shower: ShowerIndex, visit: Visit, ended_at: Size }

// The visit's first tick.
pub fn Record.began_at(self) -> Int { @ended_at + 1 - @visit.samples.size }

// It's below 0 for a tick before the visit.
pub fn Record.offset_of(self, tick: Int) -> Int { tick - @began_at() }

pub fn Record.tick_at(self, offset: Size) -> Int { @began_at() + offset }

// Where the stall's valves stood in a tick, if that was during the visit.
pub fn Record.valves_at(self, tick: Int) -> Valves? { @visit.samples.get(@offset_of(tick))?.valves }

// When the last drop of a portion that they felt left the valves, unless that was before the visit.
pub fn Record.sending_offset(self, portion: Portion) -> Size? {
  offset = @offset_of(portion.sent_at)
  if offset >= 0 { offset } else { none }
}

pub type Shift {
  pub readonly showers: List<Shower>,
  pub readonly boiler: Boiler,
  // How many ticks have passed.
  pub readonly now: Size = 0,
  // The guests who haven't arrived yet.
  pub readonly bookings: List<Booking>,
  // In the order that they ended.
  pub readonly records: List<Record> = [],
}
  claim @showers.size == shower_count
  claim every at in 0..shower_count { @showers[at].pipe.portions.size == pipe_lengths[at] }

pub fn Shift.new(take bookings: List<Booking>) -> Shift {
  claim result.bookings == bookings and result.records.is_empty() and result.now == 0
  claim every shower in result.showers { shower.visit is none }

  Shift { showers: pipe_lengths.map(length => Shower.new(length)), boiler: Boiler.full(), bookings }
}

pub fn Shift.is_over(self) -> Bool {
  // It's over just when nothing is left to wait for, and by then every guest has their record.
  claim result == (@ticks_left() == 0)
  claim every guest: Guest {
    every at in 0..shower_count {
      if result {
        @places_of(guest, at)
          == @records.count(record => record.visit.bather.guest == guest and record.shower == at)
      }
    }
  }

  @bookings.is_empty() and @showers.all(shower => shower.visit is none)
}

// In cents, from the bathers who have left.
pub fn Shift.tips(self) -> Int { @records.sum(record => record.visit.bather.tip()) }

pub fn Shift.next_booking(self, shower: ShowerIndex) -> Booking? {
  @bookings.first_where(booking => booking.shower == shower)
}

// The finished visit that had this stall as a portion's last drop left its valves. Standing water
// has none, so the caller has to rule that out.
pub fn Shift.sender_of(self, shower: ShowerIndex, portion: Portion) -> read Record {
  @records.first_where(
    each => each.shower == shower and each.valves_at(portion.sent_at) is not none
  ) else panic("an empty stall drew water")
}

pub fn Shift.turn(edit self, shower: ShowerIndex, valve: Valve, notches: i8) {
  claim @boiler == old @boiler
  claim every at in 0..shower_count {
    @showers[at].pipe == (old @showers)[at].pipe and @showers[at].visit == (old @showers)[at].visit
  }

  claim @ticks_left() == (old self).ticks_left() and @has_same_guests(old self)
  claim @records == old @records and @bookings == old @bookings and @now == old @now
  claim @showers[shower].valves.has_turned((old @showers)[shower].valves, valve, notches)
  claim every at in 0..shower_count { at == shower or @showers[at] == (old @showers)[at] }
  claim @showers[shower].has_placed_diamond((old @showers)[shower])

  @showers[shower].turn(valve, notches)
}

pub fn Shift.tick(edit self) {
  // **Only what has reached them.** The claim on visits below is exact, but it goes by the bather's
  // own code and the mains' shares. This one leans on neither.
  claim every at in 0..shower_count { feels_only_what_arrived((old @showers)[at], @showers[at]) }

  claim @now == old @now + 1
  claim every at in 0..shower_count { @showers[at].valves == (old @showers)[at].valves }
  claim every at in 0..shower_count { diamond_keeps_pace((old @showers)[at], @showers[at]) }

  // **Shared.**
  claim @has_shared_water(old self, (old self).hot_shares(), (old self).cold_shares())

  // Whatever the shares are, no water vanishes between the boiler and the pipes, and an empty stall
  // wastes none.
  spec from_cold_main = (old self).cold_shares().sum(flow => flow.drops)
  claim @boiler.drops + @drops_piped()
    == old @boiler.drops + (old self).drops_piped() + from_cold_main
  claim every at in 0..shower_count {
    if not (old self).is_used_next(at) {
      @showers[at].pipe.drops_taken() == (old @showers)[at].pipe.drops_taken()
    }
  }

  // **A true record.** Each visit goes on by a tick, and is recorded just when it's over.
  claim (old @records).is_prefix_of(@records)
  claim every at in 0..shower_count {
    if (old self).visit_at(at, @now) is some(earlier) {
      shower = (old @showers)[at]
      any later: Visit {
        later.follows(earlier, shower.pipe, shower.valves, (old self).mixture_due(at))
          and @has_kept(old self, at, later)
      }
    } else {
      @showers[at].visit is none
    }
  }

  // **It ends, with everyone.**
  claim @ticks_left() < (old self).ticks_left() or @ticks_left() == 0
  claim @has_same_guests(old self)

  @now += 1
  @admit_guests()
  spec admitted = self
  proof waiting_shortens(old self)
  prove @boiler.hot_shares(@showers.map(shower => shower.open_valves().hot))
    == (old self).hot_shares()
  prove mains.cold_shares(@showers.map(shower => shower.open_valves().cold))
    == (old self).cold_shares()
  @run_water()
  spec bathed = @showers
  @see_out_guests()
  prove @has_shared_water(old self, (old self).hot_shares(), (old self).cold_shares())
  proof bathing_shortens(admitted, self)
  proof shares_add_up(old self, self)
  prove every at in 0..shower_count {
    if (old self).visit_at(at, @now) is some(earlier) {
      shower = (old @showers)[at]
      bathed[at].visit is some(later)
        and later.follows(earlier, shower.pipe, shower.valves, (old self).mixture_due(at))
        and @has_kept(old self, at, later)
    }
  }
}

fn Shift.admit_guests(edit self) {
  claim @boiler == old @boiler
  claim every at in 0..shower_count { has_no_new_water((old @showers)[at], @showers[at]) }
  claim @now == old @now
  claim every at in 0..shower_count {
    @showers[at].visit == (old self).visit_at(at, @now)
      and @showers[at].valves == (old @showers)[at].valves
  }

  claim @has_same_guests(old self)
  claim @ticks_left() <= (old self).ticks_left()

  for at, edit shower in @showers {
    invariant every later in at..shower_count {
      @bookings.first_where(each => each.shower == later)
        == (old @bookings).first_where(each => each.shower == later)
    }

    next = @bookings.find_where(booking => booking.shower == at) else continue
    if shower.visit is none and @bookings[next].due <= @now {
      shower.admit(@bookings.remove(next).guest)
    }
  }
}

fn Shift.run_water(edit self) {
  spec hot_due = (old @boiler).hot_shares((old @showers).map(shower => shower.open_valves().hot))
  spec cold_due = mains.cold_shares((old @showers).map(shower => shower.open_valves().cold))

  claim @has_shared_water(old self, hot_due, cold_due)
  claim every at in 0..shower_count {
    shower = (old @showers)[at]
    if shower.visit is some(earlier) {
      @showers[at].visit is some(later)
        and later.follows(earlier, shower.pipe, shower.valves, blend(hot_due[at], cold_due[at]))
    } else {
      @showers[at].visit is none
    }
  }

  claim @now == old @now

  hot = @boiler.draw(@showers.map(shower => shower.open_valves().hot))
  cold = mains.draw_cold(@showers.map(shower => shower.open_valves().cold))
  for at, edit shower in @showers { shower.run(hot[at], cold[at], @now) }
}

fn Shift.see_out_guests(edit self) {
  claim @boiler == old @boiler
  claim every at in 0..shower_count { has_no_new_water((old @showers)[at], @showers[at]) }
  claim (old @records).is_prefix_of(@records)
  claim every at in 0..shower_count {
    if (old @showers)[at].visit is some(visit) {
      @has_kept(old self, at, visit)
    } else {
      @showers[at].visit is none
    }
  }

  claim @has_same_guests(old self)

  for at, edit shower in @showers {
    if shower.see_out() is some(visit) {
      @records.push(Record { shower: at, visit, ended_at: @now })
    }
  }
}
