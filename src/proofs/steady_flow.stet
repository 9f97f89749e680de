// Proves that a bather doesn't dither over a steady flow. None of this is built into the game.
import /src/bather { Bather }
import /src/shower { Shower }
import /src/water { Water, drops_per_portion, ticks_per_second }

const two_seconds = 2 * ticks_per_second

// What the mains give a shower in one tick.
pub data Inflow { hot: Water, cold: Water, now: Size }

// Sends `flow` drops in each tick of two seconds, at any temperatures, and judges the last tick.
// Anything may have gone before, so that stands for every later tick of the same flow. All their
// changes of mind go the same way, so there's one at most.
pub fn is_judged_steadily(take shower: Shower, inflows: [Inflow; two_seconds], flow: Size) -> Bool {
  require shower.visit is not none
  require inflows.all(each => each.hot.drops + each.cold.drops == flow)

  // Both mains together can't fill the shortest pipe in a tick.
  require flow <= shower.pipe.portions.size * drops_per_portion

  claim result

  var stall = shower, found_trickle = false
  spec first_cup = stall.pipe.cup.drops
  for elapsed, inflow in inflows {
    // Every drop so far has been counted in a portion, or is still in the cup.
    invariant stall.visit is some(visit)
      and visit.bather.ticks_here >= elapsed
      and visit.bather.recent[two_seconds - elapsed..].sum() * drops_per_portion
          + stall.pipe.cup.drops
        == first_cup + elapsed * flow

    found_trickle = bather_in(stall).finds_trickle
    stall.run(inflow.hot, inflow.cold, inflow.now)
  }

  // They start to complain only below three portions a second, and stop only above. At two and a
  // half or less they've started by now, and at three and a half or more they've stopped.
  drops_a_second = flow * ticks_per_second
  if bather_in(stall).finds_trickle {
    drops_a_second < if found_trickle { 3500 } else { 3000 }
  } else {
    drops_a_second > if found_trickle { 3000 } else { 2500 }
  }
}

fn bather_in(shower: Shower) -> Bather { shower.visit?.bather else panic("nobody is here") }
