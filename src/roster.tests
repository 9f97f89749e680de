test "a shift's number decides its roster" {
  expect bookings(7) == bookings(7)
  expect bookings(7) != bookings(8)
}

test "twelve different guests come in order, starting at the shortest pipe" (number: ShiftNumber) {
  booked = bookings(number)
  expect Set.of(booked.map(booking => booking.guest.name)).size == 12
  expect booked.map(booking => booking.due).is_sorted()
  expect booked[0].shower == 0
}

test "no shower is booked twice at once" (number: ShiftNumber) {
  booked = bookings(number)
  for at, later in booked {
    for earlier in booked[..at].filter(booking => booking.shower == later.shower) {
      expect earlier.due + earlier.guest.stay + changeover <= later.due
    }
  }
}
