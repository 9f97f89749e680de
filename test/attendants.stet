// Attendants of different tempers play whole shifts, for the tests of the game's balance.
// They go only by what the screen shows: the complaints, and whether their last turn has arrived.
import /src/bather { Reaction }
import /src/mains { max_notch }
import /src/roster { ShiftNumber, ShowerIndex, shower_count }
import /src/shift { Shift }
import /src/shower { Valve, Valves }

// `notches` is how far they like a shower's two valves to be open, together.
pub table Attendant | notches: i8 | answers: Bool | waits: Bool {
  patient           | 11          | true          | true
  hasty             | 11          | true          | false
  lavish            | 22          | true          | true
  stingy            | 4           | true          | true
  idle              | 10          | false         | true
}

const ticks_per_look = 5

table warmth_wanted(reaction: Reaction) -> Int {
  :freezing                    => 3
  :chilly                      => 1
  :too_warm                    => -1
  :scalded                     => -3
  :content or :trickle or :dry => 0
}

// Moves the mixture by a notch, keeping the flow near to what the attendant likes.
fn Attendant.nudge(self, edit shift: Shift, at: ShowerIndex, is_warmer: Bool) {
  Valves { hot, cold } = shift.showers[at].valves
  (more, less) = if is_warmer { (Valve.hot, Valve.cold) } else { (Valve.cold, Valve.hot) }
  (rising, falling) = if is_warmer { (hot, cold) } else { (cold, hot) }
  opens = rising < max_notch and (hot + cold < @notches or falling == 0)
  if opens { shift.turn(at, more, 1) } else { shift.turn(at, less, -1) }
}

fn Attendant.tend(self, edit shift: Shift, at: ShowerIndex) {
  visit = shift.showers[at].visit else return
  if @waits and shift.showers[at].portions_until_all_new > 0 { return }

  warmth = warmth_wanted(visit.bather.reaction())
  for _ in 0..(if @waits { warmth } else { warmth.sign() }).abs() {
    @nudge(edit shift, at, warmth > 0)
  }
}

// Even the idle attendant sets the valves at the start. This is a shift with no turn at all.
pub fn untouched(number: ShiftNumber) -> Shift {
  var shift = Shift.new(roster.bookings(number))
  while not shift.is_over() { shift.tick() }
  shift
}

pub fn Attendant.work(self, number: ShiftNumber) -> Shift {
  var shift = Shift.new(roster.bookings(number))
  for at in 0..shower_count {
    for valve in Valve.all {
      shift.turn(at, valve, -max_notch)
      shift.turn(at, valve, @notches / 2)
    }
  }

  while not shift.is_over() {
    shift.tick()
    if @answers and shift.now % ticks_per_look == 0 {
      for at in 0..shower_count { @tend(edit shift, at) }
    }
  }

  shift
}
