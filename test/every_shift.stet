// Plays every shift that there is, and checks that patience pays in each. That's too slow for an
// ordinary test.
import /src/roster { max_shift_number }
import ./attendants { Attendant }

fn main() {
  for number in 1..=max_shift_number {
    tips = Attendant.patient.work(number).tips()
    for other in [Attendant.hasty, :idle] {
      if other.work(number).tips() >= tips {
        panic("in shift {number}, being {other.name} pays as well as being patient")
      }
    }

    if attendants.untouched(number).tips() >= tips {
      panic("in shift {number}, doing nothing pays as well as being patient")
    }
  }
}
