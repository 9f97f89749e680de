test "a shift's number decides its roster" {
  expect bookings(7) == bookings(7)
  expect bookings(7) != bookings(8)
}

test "twelve different guests come in order, starting at the shortest pipe" (number: ShiftNumber) {
  booked = bookings(number)
  expect Set.of(booked.map(booking => booking.guest.name)).size == 12
  expect booked.map(booking => booking.due).is_sorted()
  expect booked[0].shower == 0
}

test "no shower is booked twice at once" (number: ShiftNumber) {
  booked = bookings(number)
  for at, later in booked {
    for earlier in booked[..at].filter(booking => booking.shower == later.shower) {
      expect earlier.due + earlier.guest.stay + changeover <= later.due
    }
  }
}

// A guest is announced by when they're due, so their stall has to be free by then.
test "every roster that there is keeps to the rules" {
  for number in 1..=9999 {
    booked = bookings(number)
    expect Set.of(booked.map(booking => booking.guest.name)).size == 12 and booked.size == 12
    expect booked[0].shower == 0
    for at, Booking { guest, shower, due } in booked {
      expect 33_00 <= guest.ideal <= 43_00 and 1_25 <= guest.tolerance <= 2_00
      expect 420 <= guest.stay <= 560

      // A chart's labels are in whole degrees, and start from the ideal.
      expect guest.ideal % 1_00 == 0

      expect booked[..at].all(
        earlier => earlier.shower != shower or earlier.due + earlier.guest.stay < due
      )
    }
  }
}
