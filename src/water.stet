// The units that water and time are measured in.

// The bathhouse moves in ticks. A `tick` is always counted from the start of the shift, whose first
// is 1. A place in a visit is an `offset`, which is counted from 0, and is its sample's index.
pub const ticks_per_second = 10

// Water is drawn in drops, but it only travels down a pipe in whole portions.
pub const drops_per_portion = 1000

// In hundredths of a degree Celsius, so 38_50 is 38.5°.
pub type Temperature = Int where 0 <= it <= 100_00

// No vessel in the bathhouse holds more than this.
pub type Drops = Int where 0 <= it <= 100_000_000

// An amount of water that's all at one temperature.
pub data Water { drops: Drops, temperature: Temperature }

pub data Portion {
  temperature: Temperature,
  // The tick at which its first drop left the valves.
  begun_at: Size,
  // The tick at which its last drop did, and it entered the pipe.
  sent_at: Size,
}

// It has been in the pipe since before the shift, whose first tick is 1.
pub fn Portion.is_standing(self) -> Bool { @sent_at == 0 }

pub spec fn Water.heat(self) -> Int { @drops * @temperature }

// The temperature of two amounts together, by their weights and rounded down.
pub spec fn mean_temperature(first: Water, second: Water) -> Int {
  drops = first.drops + second.drops
  if drops == 0 { first.temperature } else { (first.heat() + second.heat()) / drops }
}

// Pours two amounts together.
pub fn blend(first: Water, second: Water) -> Water {
  require Drops.of(first.drops + second.drops) is not none

  claim result.drops == first.drops + second.drops
  claim min(first.temperature, second.temperature) <= result.temperature
  claim result.temperature <= max(first.temperature, second.temperature)
  claim result.temperature == mean_temperature(first, second)

  // Mixing makes no heat, and rounding loses less than a hundredth of a degree.
  spec lost = first.heat() + second.heat() - result.heat()
  claim 0 <= lost < max(result.drops, 1)

  drops = first.drops + second.drops
  if drops == 0 { return first }
  heat = first.drops * first.temperature + second.drops * second.temperature
  Water { drops, temperature: heat / drops }
}

test "a blend is nearer to the temperature of its larger part" {
  expect blend(Water { drops: 300, temperature: 60_00 }, Water { drops: 100, temperature: 20_00 })
    == Water { drops: 400, temperature: 50_00 }
}

test "pouring in nothing changes nothing" {
  warm = Water { drops: 7, temperature: 38_50 }
  expect blend(warm, Water { drops: 0, temperature: 0 }) == warm
}
