// The lemmas behind the claims on a tick.
part of shift

proof fn shares_add_up(before: Shift, after: Shift) {
  spec hot = before.hot_shares()
  spec cold = before.cold_shares()

  require every at in 0..shower_count {
    after.showers[at].pipe.drops_taken()
      == before.showers[at].pipe.drops_taken() + hot[at].drops + cold[at].drops
  }

  claim after.drops_piped()
    == before.drops_piped() + hot.sum(flow => flow.drops) + cold.sum(flow => flow.drops)
  claim every at in 0..shower_count {
    if not before.is_used_next(at) {
      after.showers[at].pipe.drops_taken() == before.showers[at].pipe.drops_taken()
    }
  }
}

// Either the first booking is nearer a tick later, or it's due, and so its stall will be in use.
proof fn waiting_shortens(shift: Shift) {
  spec before = ticks_booked(shift.bookings, shift.now)
  spec after = ticks_booked(shift.bookings, shift.now + 1)

  claim after <= before
  claim if shift.bookings.first() is some(first) {
    after < before or shift.is_used_next(first.shower)
  }
}

proof fn bathing_shortens(before: Shift, after: Shift) {
  require after.bookings == before.bookings and after.now == before.now
  require every at in 0..shower_count {
    after.showers[at].ticks_left() <= max(before.showers[at].ticks_left() - 1, 0)
  }

  claim after.ticks_left() <= before.ticks_left()
  claim every at in 0..shower_count {
    if before.showers[at].visit is not none { after.ticks_left() < before.ticks_left() }
  }
}
