// One stall: its two valves, its pipe and whoever is at the end of it.
import ./bather { Bather, Guest, Reaction }
import ./mains { Notch }
import ./pipe { Pipe }
import ./water { Portion, Temperature, Water, blend, drops_per_portion }

pub type Valve = hot | cold

pub data Valves { hot: Notch, cold: Notch }

pub fn Valves.is_open(self) -> Bool { @hot > 0 or @cold > 0 }

// One valve has moved by some notches, or as far as its stop, and the other hasn't moved.
pub spec fn Valves.has_turned(self, before: Valves, valve: Valve, notches: Int) -> Bool {
  match valve {
    :hot => @hot == min(max(before.hot + notches, 0), 12) and @cold == before.cold
    :cold => @cold == min(max(before.cold + notches, 0), 12) and @hot == before.hot
  }
}

// What happened in one tick of a visit.
pub data Sample {
  valves: Valves,
  // The temperature of the mixture at the valves, if any water flowed.
  sent: Temperature?,
  felt: Portion?,
  reaction: Reaction,
}

// A bather's time in a shower, with a sample for each tick of it.
pub type Visit { pub readonly bather: Bather, pub readonly samples: List<Sample> }
  claim @samples.size == @bather.ticks_here

// Nothing has reached the guest yet.
pub spec fn Visit.beginning(guest: Guest) -> Visit {
  Visit { bather: Bather.new(guest), samples: [] }
}

// The visit has gained one sample since `before`. That holds where the valves stood, what they
// sent, what the bather felt and how they took it.
pub spec fn Visit.extends(self, before: Visit, valves: Valves, sent: Water) -> Bool {
  @samples.last() is some(sample)
    and @samples == before.samples + [sample]
    and @bather.guest == before.bather.guest
    and sample.valves == valves
    and (if sent.drops == 0 { sample.sent is none } else { sample.sent == sent.temperature })
    and sample.felt == @bather.felt
    and sample.reaction == @bather.reaction()
}

// The same, and the bather has had just the portions that this water pushes out of `pipe`.
pub spec fn Visit.follows(self, before: Visit, pipe: Pipe, valves: Valves, sent: Water) -> Bool {
  pushed = (pipe.cup.drops + sent.drops) / drops_per_portion
  @extends(before, valves, sent)
    and pushed <= pipe.portions.size
    and @bather == before.bather.bathed_in(pipe.portions[..pushed])
}

const first_valves = Valves { hot: 4, cold: 6 }
const standing_temperature = 28_00

pub type Shower {
  pub readonly valves: Valves,
  pub readonly pipe: Pipe,
  pub readonly visit: Visit? = none,
  // The drops that entered the pipe in the last tick.
  flow: Size = 0,
  // How many more portions have to land, up to the first that was all mixed after the last turn.
  // The ◆ rides with that one.
  pub readonly portions_until_all_new: Size = 0,
}

pub fn Shower.new(pipe_length: Size) -> Shower {
  require pipe_length > 0

  Shower { valves: first_valves, pipe: Pipe.new(pipe_length, standing_temperature) }
}

// If a valve has moved since `before`, the ◆ is with the first portion that's all new. So the
// drops ahead of it are all the old water, including any in the cup, and less than a portion more.
pub spec fn Shower.has_placed_diamond(self, before: Shower) -> Bool {
  old_drops = before.pipe.portions.size * drops_per_portion + before.pipe.cup.drops
  drops_ahead = (@portions_until_all_new - 1) * drops_per_portion
  if @valves == before.valves {
    @portions_until_all_new == before.portions_until_all_new
  } else {
    old_drops <= drops_ahead < old_drops + drops_per_portion
  }
}

// Turns a valve by some notches, or as far as its stop.
pub fn Shower.turn(edit self, valve: Valve, notches: i8) {
  // A turn does nothing to the water that's already on its way, or to the bather.
  claim @pipe == old @pipe and @visit == old @visit
  claim @valves.has_turned(old @valves, valve, notches)
  claim @has_placed_diamond(old self)

  edit notch = match valve {
    :hot => @valves.hot
    :cold => @valves.cold
  }

  turned = (notch + notches).clamp(0, mains.max_notch)
  if turned == notch { return }
  notch = turned

  // Any old mixture in the cup makes the next portion a blend, and only the one after is all new.
  blends = if @pipe.cup.drops > 0 { 1 } else { 0 }
  @portions_until_all_new = @pipe.portions.size + blends + 1
}

// The valves as the mains see them. An empty stall's tap is off, so it draws nothing.
pub fn Shower.open_valves(self) -> Valves {
  if @visit is none { Valves { hot: 0, cold: 0 } } else { @valves }
}

// How many ticks water takes to travel the pipe at the present flow, if there's any.
pub fn Shower.delay(self) -> Size? {
  if @flow == 0 { none } else { @pipe.portions.size * drops_per_portion / @flow }
}

pub spec fn Shower.felt(self) -> Portion? {
  if @visit is some(visit) { visit.bather.felt } else { none }
}

// The stall is empty in at most this many ticks.
pub spec fn Shower.ticks_left(self) -> Int {
  visit = @visit else return 0
  max(visit.bather.guest.stay - visit.bather.ticks_here, 0) + 1
}

pub fn Shower.admit(edit self, take guest: Guest) {
  require @visit is none

  @visit = Visit { bather: Bather.new(guest), samples: [] }
}

// Returns the visit if it's over, and leaves the stall empty.
pub fn Shower.see_out(edit self) -> Visit? {
  if @visit is some(visit) and visit.bather.is_done() { @visit.take() } else { none }
}

// Passes one tick, in which the mains give this shower these amounts.
pub fn Shower.run(edit self, hot: Water, cold: Water, now: Size) {
  spec waiting = old @pipe.portions
  spec pushed = (old @pipe.cup.drops + hot.drops + cold.drops) / drops_per_portion

  claim @valves == old @valves and (@visit is none) == (old @visit is none)
  claim @pipe.portions.size == waiting.size
  claim if pushed <= waiting.size { @pipe.portions[..waiting.size - pushed] == waiting[pushed..] }

  // **All of it.** The pipe takes the two amounts, mixed.
  claim @pipe.has_taken(old @pipe, blend(hot, cold), now)

  // The last turn's ◆ keeps pace with the water, and the delay goes by this tick's flow.
  claim @portions_until_all_new == max(old @portions_until_all_new - pushed, 0)
  claim if hot.drops + cold.drops > 0 {
    @delay() is some(ticks) and ticks == waiting.size * drops_per_portion / (hot.drops + cold.drops)
  }

  // **Only what has reached them.** The bather feels the last portion that was pushed out of the
  // far end, whatever is going in at the valves.
  claim if pushed == 0 { @felt() == old @felt() or @felt() is none }
  claim if 0 < pushed <= waiting.size and @visit is not none { @felt() == waiting[pushed - 1] }

  // Their view of the flow, patience and tip go by those portions too, and by nothing else.
  claim if pushed <= waiting.size and old @visit is some(before) and @visit is some(after) {
    after.follows(before, old @pipe, @valves, blend(hot, cold))
  }

  // **A true record.**
  claim if old @visit is some(before) and @visit is some(after) {
    after.extends(before, @valves, blend(hot, cold))
  }

  mixture = blend(hot, cold)
  @flow = mixture.drops
  landed = @pipe.pour(mixture, now)
  @portions_until_all_new = max(@portions_until_all_new - landed.size, 0)

  edit visit = @visit else return
  var bather = visit.bather
  bather.bathe(landed)
  visit.samples.push(Sample {
    valves: @valves,
    sent: if mixture.drops > 0 { mixture.temperature } else { none },
    felt: bather.felt,
    reaction: bather.reaction(),
  })

  visit.bather = bather
}
