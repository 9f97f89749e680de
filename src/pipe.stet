// A long pipe with a measuring cup at its inlet. The pipe is always full, so each portion that the
// cup tips in pushes the oldest one out of the far end.
import ./water { Portion, Temperature, Water, blend, drops_per_portion, mean_temperature }

pub type Pipe {
  // The first is at the shower head, and the last has just left the valves.
  pub readonly portions: List<Portion>,
  // Water that doesn't make a whole portion yet.
  pub readonly cup: Water,
  // The tick at which the cup's first drop came, if it has any.
  pub readonly cup_begun_at: Size = 0,
  // How many portions have left.
  pub readonly delivered: Size = 0,
}
  claim @portions.size > 0
  claim @cup.drops < drops_per_portion

// A pipe that has been standing since before the shift.
pub fn Pipe.new(length: Size, temperature: Temperature) -> Pipe {
  require length > 0

  claim result.portions.size == length and result.cup.drops == 0 and result.delivered == 0
  claim every portion in result.portions {
    portion == Portion { temperature, begun_at: 0, sent_at: 0 }
  }

  Pipe {
    portions: List.filled(length, Portion { temperature, begun_at: 0, sent_at: 0 }),
    cup: Water { drops: 0, temperature },
  }
}

// Every drop that has entered since the shift began.
pub spec fn Pipe.drops_taken(self) -> Int { @delivered * drops_per_portion + @cup.drops }

// This is `before`, once just that inflow has entered it. The old portions have moved up unchanged,
// and the new ones are behind them.
pub spec fn Pipe.has_taken(self, before: Pipe, inflow: Water, now: Size) -> Bool {
  count = @delivered - before.delivered
  length = before.portions.size
  first_drop_at = if before.cup.drops > 0 { before.cup_begun_at } else { now }
  @drops_taken() == before.drops_taken() + inflow.drops
    and count >= 0
    and @portions.size == length
    and @cup.temperature
      == (if count == 0 { mean_temperature(before.cup, inflow) } else { inflow.temperature })
    and @cup_begun_at == (if count == 0 { first_drop_at } else { now })
    and every at, portion in @portions {
      if at + count < length {
        portion == before.portions[at + count]
      } else {
        portion.sent_at == now
          and portion.begun_at == (if at + count == length { first_drop_at } else { now })
          and portion.temperature
            == if at + count == length { topped_up(before.cup, inflow) } else { inflow.temperature }
      }
    }
}

// Pours water into the inlet, and returns the portions that leave the far end, oldest first.
pub fn Pipe.pour(edit self, inflow: Water, now: Size) -> List<Portion> {
  spec length = (old @portions).size

  // **In order.** What left, followed by what's still inside, is what was inside, followed by what
  // entered. The first to enter is the cup, topped up, and any others are all new water.
  claim @portions.size == length
  claim (result + @portions)[..length] == old @portions
  claim every at, portion in (result + @portions)[length..] {
    portion.sent_at == now
      and portion.temperature
        == if at == 0 { topped_up(old @cup, inflow) } else { inflow.temperature }
  }

  // **Whole portions.** Every drop either pushed a portion out or is waiting in the cup.
  claim result.size * drops_per_portion + @cup.drops == old @cup.drops + inflow.drops
  claim @delivered == old @delivered + result.size

  // The cup keeps its old water until it tips, and after that it holds only new water.
  claim @cup.temperature
    == if result.is_empty() { mean_temperature(old @cup, inflow) } else { inflow.temperature }

  // Callers pass this on.
  claim @has_taken(old self, inflow, now)

  drops = @cup.drops + inflow.drops
  count = drops / drops_per_portion
  if @cup.drops == 0 { @cup_begun_at = now }
  if count == 0 {
    @cup = blend(@cup, inflow)
    return []
  }

  @portions.push(Portion {
    temperature: topped_up(@cup, inflow),
    begun_at: @cup_begun_at,
    sent_at: now,
  })

  @portions.grow_by(count - 1, Portion {
    temperature: inflow.temperature,
    begun_at: now,
    sent_at: now,
  })

  @cup = Water { ..inflow, drops: drops % drops_per_portion }
  @cup_begun_at = now

  leaving = copy @portions[..count]
  @portions.remove_range(0, count)
  @delivered += count
  leaving
}

// The temperature of the cup, once the inflow has filled it to a whole portion.
fn topped_up(cup: Water, inflow: Water) -> Temperature {
  require cup.drops < drops_per_portion

  spec room = drops_per_portion - cup.drops
  claim result == (cup.heat() + room * inflow.temperature) / drops_per_portion

  blend(cup, Water { ..inflow, drops: drops_per_portion - cup.drops }).temperature
}
