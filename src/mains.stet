// The hot and cold mains that feed every shower, and the boiler behind the hot one.
import ./water { Drops, Temperature, Water }

pub const max_notch = 12

// How far a valve is open. It's shut at 0.
pub type Notch = Int where 0 <= it <= max_notch

// The most drops that a main can deliver in a tick.
type Supply = Int where 0 <= it <= 10_000

// A main gives half of its supply when this many notches are open along it. The lower it is, the
// more the valves steal from each other.
type Resistance = Int where 1 <= it <= 100

const hot_supply = 1500
const cold_supply = 3000

// The hot main is the weaker one. So an arrival usually cools the other showers, and a departure
// warms them.
const hot_resistance = 18
const cold_resistance = 40

const cold_temperature = 14_00

const boiler_capacity = 1_700_000
const full_boiler_temperature = 64_00
const empty_boiler_temperature = 52_00

// Returns the drops that pass through each valve in a tick.
fn share(supply: Supply, resistance: Resistance, valves: [Notch]) -> List<Drops> {
  claim result.size == valves.size

  // **Shared.** Every open notch gets the same flow, which all the open valves decide together.
  claim every at, flow in result { flow == supply * valves[at] / (valves.sum() + resistance) }

  // The showers never get more than there is.
  claim result.sum() <= supply

  parts = valves.sum(notch => Int(notch)) + resistance
  var flows = List<Drops>()
  for notch in valves { flows.push(supply * notch / parts) }

  flows
}

// A shut valve gets nothing, and a wider valve never gets less than a narrower one.
pub proof fn wider_gets_more(
  supply: Supply,
  resistance: Resistance,
  valves: [Notch],
  a: Size,
  b: Size,
) {
  require a < valves.size and b < valves.size

  spec flows = share(supply, resistance, valves)
  claim if valves[a] == 0 { flows[a] == 0 }
  claim if valves[a] <= valves[b] { flows[a] <= flows[b] }
}

// Opening the other valves further never gives this one more.
pub proof fn others_only_steal(
  supply: Supply,
  resistance: Resistance,
  before: [Notch],
  after: [Notch],
  at: Size,
) {
  require at < before.size and at < after.size
  require before[at] == after[at] and before.sum() <= after.sum()

  claim share(supply, resistance, after)[at] <= share(supply, resistance, before)[at]
}

// What each valve is due from the cold main in a tick.
pub spec fn cold_shares(valves: [Notch]) -> [Water] {
  parts = valves.sum() + cold_resistance
  valves.map(notch => Water { drops: cold_supply * notch / parts, temperature: 14_00 })
}

// Returns the cold water that passes through each valve in a tick. It never runs out.
pub fn draw_cold(valves: [Notch]) -> List<Water> {
  // The whole result is claimed below, but only this short claim spares a caller's indexes a guard.
  claim result.size == valves.size

  claim every flow in result { flow.drops <= cold_supply }
  claim result == cold_shares(valves)
  claim result.sum(flow => flow.drops) <= cold_supply

  share(cold_supply, cold_resistance, valves)
    .map(drops => Water { drops, temperature: cold_temperature })
}

// Nothing refills the boiler during a shift.
pub type Boiler { pub readonly drops: Drops }
  claim @drops <= boiler_capacity

pub fn Boiler.full() -> Boiler { Boiler { drops: boiler_capacity } }

pub fn Boiler.percent_full(self) -> Int {
  claim result * boiler_capacity <= @drops * 100 < (result + 1) * boiler_capacity

  @drops * 100 / boiler_capacity
}

// The boiler cools as it drains, so valves that were right a minute ago no longer are.
pub fn Boiler.temperature(self) -> Temperature {
  claim result == 52_00 + 12_00 * @drops / boiler_capacity

  span = full_boiler_temperature - empty_boiler_temperature
  empty_boiler_temperature + span * @drops / boiler_capacity
}

// What each valve is due from the boiler in a tick.
pub spec fn Boiler.hot_shares(self, valves: [Notch]) -> [Water] {
  (supply, parts) = (min(hot_supply, @drops), valves.sum() + hot_resistance)
  valves.map(notch => Water { drops: supply * notch / parts, temperature: @temperature() })
}

// Returns the hot water that passes through each valve in a tick.
pub fn Boiler.draw(edit self, valves: [Notch]) -> List<Water> {
  // The whole result is claimed below, but only this short claim spares a caller's indexes a guard.
  claim result.size == valves.size

  claim every flow in result { flow.drops <= hot_supply }
  claim result == (old self).hot_shares(valves)
  claim result.sum(flow => flow.drops) <= hot_supply

  // **Only drains.** The boiler loses just what the showers get.
  claim @drops + result.sum(flow => flow.drops) == old @drops

  temperature = @temperature()
  flows = share(min(hot_supply, @drops), hot_resistance, valves)
  @drops -= flows.sum()
  flows.map(drops => Water { drops, temperature })
}

// At both real mains, a shut valve gets nothing, and opening other valves never gives this one
// more.
pub proof fn shares_are_fair(boiler: Boiler, before: [Notch], after: [Notch], at: Size) {
  require at < before.size and at < after.size
  require before[at] == after[at] and before.sum() <= after.sum()

  claim boiler.hot_shares(after)[at].drops <= boiler.hot_shares(before)[at].drops
  claim cold_shares(after)[at].drops <= cold_shares(before)[at].drops
  claim if before[at] == 0 {
    boiler.hot_shares(before)[at].drops == 0 and cold_shares(before)[at].drops == 0
  }
}
