// Who comes to bathe during a shift, when, and in which shower.
import random
import ./bather { Guest }
import ./water { ticks_per_second }

pub const shower_count = 5

// The showers are numbered from 0, which is the nearest to the boiler.
pub type ShowerIndex = Int where 0 <= it < shower_count

// The same number always gives the same roster.
pub type ShiftNumber = Int where 1 <= it <= max_shift_number

pub const max_shift_number = 9999

// `due` is the tick at which the guest arrives.
pub data Booking { guest: Guest, shower: ShowerIndex, due: Size }

const names: List<Text> = [
  "Mabel", "Otto", "Ingrid", "Basil", "Yuki", "Dmitri", "Fern", "Kwame", "Hilda", "Rufus",
  "Priya", "Cosmo", "Agnes", "Tomas", "Noor", "Wilbur", "Zelda", "Emeka", "Opal", "Aino",
]

// The seconds from one arrival to the next. A shift opens gently, builds to a rush, and has a lull
// before its last one.
const gaps = [3, 22, 16, 12, 9, 8, 16, 22, 12, 9, 8, 12]

// A shower stands empty for this long between guests, so that its valves can be reset.
const changeover = 5 * ticks_per_second

// Returns the bookings in the order that they're due.
pub fn bookings(number: ShiftNumber) -> List<Booking> {
  var rng = random.new(number), booked = List<Booking>()
  var free_at = [0; shower_count], due = 0
  for order, name in rng.sample(names, gaps.size) {
    due += gaps[order] * ticks_per_second + rng.below(2 * ticks_per_second)

    // If every shower is taken, the guest comes when the first is free.
    due = max(due, free_at.min() else panic("there are no showers"))

    // The first guest takes the shortest pipe, which is the easiest to learn on.
    shower = if order == 0 { 0 } else { pick_free_shower(edit rng, free_at, due) }
    guest = make_guest(edit rng, name)
    free_at[shower] = due + guest.stay + changeover
    booked.push(Booking { guest, shower, due })
  }

  booked
}

fn pick_free_shower(edit rng: random.Rng, free_at: [Int], due: Int) -> ShowerIndex {
  var free = List<ShowerIndex>()
  for shower in 0..shower_count {
    if free_at[shower] <= due { free.push(shower) }
  }

  rng.choice(free) else panic("a guest is due only once a shower is free")
}

fn make_guest(edit rng: random.Rng, name: Str) -> Guest {
  Guest {
    name,
    ideal: rng.between(33, 43) * 1_00,
    tolerance: rng.between(5, 8) * 25,
    stay: rng.between(42, 56) * ticks_per_second,
  }
}
