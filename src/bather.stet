// Someone under a shower. A bather can't see the pipe or the valves, and knows only the portions
// that land on them.
import ./water { Portion, Temperature, ticks_per_second }

// How far from their ideal the water can be before a guest complains, in hundredths of a degree.
pub type Tolerance = Int where 0 <= it <= 10_00

pub data Guest {
  name: Text,
  ideal: Temperature,
  tolerance: Tolerance,
  // How many ticks they mean to stay.
  stay: Size,
}

// The ends of the range that they're content in.
pub fn Guest.coolest(self) -> Int { @ideal - @tolerance }
pub fn Guest.warmest(self) -> Int { @ideal + @tolerance }

// `mood` is what each tick of it does to the bather's patience.
pub table Reaction | mood: Int | is_yelp: Bool {
  dry              | -2        | false
  trickle          | -1        | false
  freezing         | -2        | true
  chilly           | -1        | false
  content          | 2         | false
  too_warm         | -1        | false
  scalded          | -2        | true
}

// A complaint becomes a yelp this far beyond the guest's tolerance.
const yelp_margin = 3_00

// What they make of water at this temperature, whatever its flow.
pub fn Guest.grade(self, temperature: Temperature) -> Reaction {
  claim result is not :dry | :trickle
  claim (result is :freezing | :chilly) == (temperature < @coolest())
  claim (result is :scalded | :too_warm) == (temperature > @warmest())
  claim (result is :freezing | :scalded)
    == (temperature < @coolest() - 3_00 or temperature > @warmest() + 3_00)

  excess = temperature - @ideal
  if excess.abs() > @tolerance + yelp_margin {
    if excess > 0 { :scalded } else { :freezing }
  } else if excess.abs() > @tolerance {
    if excess > 0 { :too_warm } else { :chilly }
  } else {
    :content
  }
}

// A new bather holds a hand under the water at first, since what's in the pipe was mixed for
// someone else. They say what they think of it, but nothing counts yet.
pub const testing_ticks = 8 * ticks_per_second

pub const max_patience = 360

// After this long with no portion, the last one has run off.
const ticks_to_dry = 15

// A bather judges the flow by the portions of the last two seconds. Fewer than six is a trickle,
// and more isn't. A steady flow's count wavers by one, so at just six they keep their opinion.
const flow_ticks = 2 * ticks_per_second
const borderline_portions = 6

pub type Bather {
  pub readonly guest: Guest,
  // The last portion that reached them, unless it has run off.
  pub readonly felt: Portion? = none,
  ticks_since_water: Size = 0,
  // How many portions landed in each of the last ticks, oldest first.
  pub readonly recent: [Size; flow_ticks] = [0; flow_ticks],
  // Being dry or yelping hides this opinion, but doesn't change it.
  pub readonly finds_trickle: Bool = false,
  pub readonly ticks_here: Size = 0,
  pub readonly patience: Size = max_patience,
  pub readonly content_ticks: Size = 0,
  pub readonly yelps: Size = 0,
}
  claim @patience <= max_patience
  claim @content_ticks <= max(@ticks_here - testing_ticks, 0)

pub fn Bather.new(take guest: Guest) -> Bather {
  claim result.felt is none and not result.finds_trickle
  claim result.guest == guest and result.ticks_here == 0

  Bather { guest }
}

pub fn Bather.is_testing(self) -> Bool { @ticks_here <= testing_ticks }

pub fn Bather.has_stormed_out(self) -> Bool { @patience == 0 }

pub fn Bather.is_done(self) -> Bool {
  // Nobody leaves early while they have patience, or stays on without it.
  claim if @ticks_here < @guest.stay { result == (@patience == 0) } else { result }

  @has_stormed_out() or @ticks_here >= @guest.stay
}

// In cents: one for each tick of comfort, and nothing from a bather who storms out.
pub fn Bather.tip(self) -> Size {
  claim result == if @patience > 0 { @content_ticks } else { 0 }

  if @has_stormed_out() { 0 } else { @content_ticks }
}

// The tip for a shower that was just right from start to finish.
pub fn Guest.best_tip(self) -> Size { max(@stay - testing_ticks, 0) }

pub fn Bather.reaction(self) -> Reaction {
  // Without water there's no opinion of its temperature, and no opinion is the wrong way round.
  claim (result is :dry) == (@felt is none)
  claim if @felt is some(portion) {
    if result is :freezing | :chilly { portion.temperature < @guest.ideal }
  }

  claim if @felt is some(portion) {
    if result is :scalded | :too_warm { portion.temperature > @guest.ideal }
  }

  // They complain of the temperature only outside their range, and are content only inside it.
  // They yelp just when it's more than 3° outside.
  claim if @felt is some(portion) {
    outside = max(@guest.coolest() - portion.temperature, portion.temperature - @guest.warmest())
    result.is_yelp == (outside > 3_00)
      and (result is :trickle or (result is :content) == (outside <= 0))
  }

  // They speak of a trickle just when they find one, unless they're dry or yelping.
  claim (result is :trickle) == (@finds_trickle and result is not :dry and not result.is_yelp)

  portion = @felt else return :dry
  grade = @guest.grade(portion.temperature)
  if @finds_trickle and not grade.is_yelp { :trickle } else { grade }
}

// Passes one tick, in which these portions land on the bather.
pub fn Bather.bathe(edit self, landed: [Portion]) {
  // **Only what has reached them.**
  claim if landed.is_empty() { @felt == old @felt or @felt is none } else { @felt == landed.last() }

  claim @ticks_here == old @ticks_here + 1 and @guest == old @guest

  // From two seconds on, five portions or fewer in that time are a trickle, and seven or more
  // aren't.
  claim @recent[..] == (old @recent)[1..] + [landed.size]
  claim @finds_trickle
    == if @ticks_here < 20 or @recent.sum() == 6 { old @finds_trickle } else { @recent.sum() <= 5 }

  // Nothing counts for eight seconds. After that, only comfort earns a tip or wins patience back,
  // and anything else wears it down.
  spec counts = old @ticks_here >= 8 * ticks_per_second
  claim if not counts { @patience == old @patience and @yelps == old @yelps }
  claim @content_ticks
    == old @content_ticks + if counts and @reaction() is :content { 1 } else { 0 }
  claim if counts and @reaction() is :content {
    @patience > old @patience or @patience == max_patience
  }

  claim if counts and @reaction() is not :content { @patience < old @patience or @patience == 0 }

  counted_before = if @is_testing() { none } else { some(@reaction()) }
  @feel(landed)
  @ticks_here += 1
  @judge_flow(landed.size)
  if @is_testing() { return }

  reaction = @reaction()
  @patience = (@patience + reaction.mood).clamp(0, max_patience)
  if reaction is :content { @content_ticks += 1 }
  if reaction.is_yelp and counted_before != reaction { @yelps += 1 }
}

// The same bather, a tick later.
pub spec fn Bather.bathed_in(self, landed: [Portion]) -> Bather {
  var later = self
  later.bathe(landed)
  later
}

fn Bather.feel(edit self, landed: [Portion]) {
  if landed.last() is some(portion) {
    @felt = portion
    @ticks_since_water = 0
  } else {
    @ticks_since_water += 1
    if @ticks_since_water >= ticks_to_dry { @felt = none }
  }
}

fn Bather.judge_flow(edit self, portions: Size) {
  @recent.copy_items(from: 1, to: 0, n: flow_ticks - 1)
  @recent[flow_ticks - 1] = portions
  count = @recent.sum()
  if @ticks_here >= flow_ticks and count != borderline_portions {
    @finds_trickle = count < borderline_portions
  }
}
