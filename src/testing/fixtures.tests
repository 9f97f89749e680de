// Builds the guests and shifts that tests start from.
import /src/bather { Guest }
import /src/roster { Booking, ShowerIndex }
import /src/shift { Shift }
import /src/water { Temperature }

// The guest is content within 10° of their ideal, so by default they hardly ever complain.
pub fn booking(
  shower: ShowerIndex,
  due: Size,
  stay: Size,
  name: Str = "Mabel",
  ideal: Temperature = 35_00,
) -> Booking {
  Booking { guest: Guest { name, ideal, tolerance: 10_00, stay }, shower, due }
}

// Runs to the end of this tick.
pub fn run_to(edit shift: Shift, tick: Size) {
  while shift.now < tick { shift.tick() }
}

pub fn finish(edit shift: Shift) {
  while not shift.is_over() { shift.tick() }
}
