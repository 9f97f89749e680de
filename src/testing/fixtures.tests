// Builds the guests, stalls and shifts that tests start from.
import random
import /src/bather { Guest }
import /src/roster { Booking, ShowerIndex }
import /src/shift { Record, Shift }
import /src/shower { Shower, Valve, Visit }
import /src/water { Drops, Temperature, Water }

// A stall by itself.

pub const mabel = Guest { name: "Mabel", ideal: 38_00, tolerance: 1_50, stay: 600 }

// The guest has just stepped in, and the pipe is full of standing water.
pub fn stall_with(guest: Guest, pipe_length: Size) -> Shower {
  var stall = Shower.new(pipe_length)
  stall.admit(guest)
  stall
}

// Sends this water in each of some ticks, wherever the valves stand. The visit began at tick 1.
pub fn send(edit stall: Shower, drops: Drops, temperature: Temperature, ticks: Size = 1) {
  for _ in 0..ticks {
    now = visit_in(stall).samples.size + 1
    stall.run(Water { drops, temperature }, Water { drops: 0, temperature }, now)
  }
}

pub fn visit_in(stall: Shower) -> read Visit { stall.visit else panic("nobody is here") }

// The visit so far, as if it had just ended.
pub fn record_of(stall: Shower, shower: ShowerIndex = 0) -> Record {
  visit = visit_in(stall)
  Record { shower, visit, ended_at: visit.samples.size }
}

// A whole shift.

// The guest is content within 10° of their ideal, so by default they hardly ever complain.
pub fn booking(
  shower: ShowerIndex,
  due: Size,
  stay: Size,
  name: Str = "Mabel",
  ideal: Temperature = 35_00,
) -> Booking {
  Booking { guest: Guest { name, ideal, tolerance: 10_00, stay }, shower, due }
}

// Opens a valve by some notches, or closes it if that's negative. It may be pushed past its stop.
pub data Turn { shower: ShowerIndex, valve: Valve, notches: i8 }

// A turn, and then this many ticks go by.
pub data Move { turn: Turn, ticks: u8 }

// Up to `reach` notches either way, at any valve.
pub fn random_turn(edit rng: random.Rng, reach: Int) -> Turn {
  Turn {
    shower: rng.below(5),
    valve: Valve.all[rng.below(2)],
    notches: i8(rng.between(-reach, reach)),
  }
}

pub fn apply(edit shift: Shift, turn: Turn) { shift.turn(turn.shower, turn.valve, turn.notches) }

pub fn play(edit shift: Shift, moves: [Move]) {
  for move in moves {
    apply(edit shift, move.turn)
    run_to(edit shift, shift.now + move.ticks)
  }
}

// Runs to the end of this tick.
pub fn run_to(edit shift: Shift, tick: Size) {
  while shift.now < tick { shift.tick() }
}

pub fn finish(edit shift: Shift) {
  while not shift.is_over() { shift.tick() }
}
