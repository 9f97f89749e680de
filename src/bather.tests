import random
import ./testing/fixtures { mabel }

// Lands one portion in every `gap` ticks.
fn Bather.soak(edit self, temperature: Temperature, ticks: Size, gap: Size = 1) {
  for elapsed in 0..ticks {
    if elapsed % gap == 0 {
      @bathe([Portion { temperature, begun_at: 0, sent_at: 0 }])
    } else {
      @bathe([])
    }
  }
}

fn stepped_in() -> Bather {
  var bather = Bather.new(mabel)
  bather.soak(38_00, testing_ticks)
  bather
}

fn reaction_to(temperature: Temperature, gap: Size = 1) -> Reaction {
  var bather = Bather.new(mabel)
  bather.soak(temperature, 200, gap)
  bather.reaction()
}

test "the further the water is from their ideal, the louder the complaint" {
  expect reaction_to(33_49) == :freezing
  expect reaction_to(each(33_50, 36_49)) == :chilly
  expect reaction_to(each(36_50, 38_00, 39_50)) == :content
  expect reaction_to(each(39_51, 42_50)) == :too_warm
  expect reaction_to(42_51) == :scalded
}

test "under three portions a second is a trickle, which can still scald" {
  expect reaction_to(38_00, gap: 3) == :content
  expect reaction_to(38_00, gap: 4) == :trickle
  expect reaction_to(60_00, gap: 4) == :scalded
}

test "a bather is dry before the first portion, and soon after the last" {
  var bather = Bather.new(mabel)
  expect bather.reaction() == :dry

  bather.soak(60_00, 1)
  for _ in 1..ticks_to_dry { bather.bathe([]) }
  expect bather.reaction() == :scalded

  bather.bathe([])
  expect bather.reaction() == :dry
}

test "nothing counts while they test the water" {
  var bather = Bather.new(mabel)
  bather.soak(each(14_00, 38_00), testing_ticks)
  expect bather.yelps == 0 and bather.tip() == 0 and bather.patience == max_patience
}

test "stepping into cold water is a yelp" {
  var bather = Bather.new(mabel)
  bather.soak(14_00, testing_ticks + 1)
  expect bather.yelps == 1
}

test "a long shock is one yelp, and each new shock is another" {
  var bather = stepped_in()
  for temperature in [50_00, 20_00, 38_00, 20_00] { bather.soak(temperature, 20) }
  expect bather.yelps == 3
}

test "a yelp after a dry spell counts again" {
  (gap, yelps) = each((ticks_to_dry, 1), (ticks_to_dry + 1, 3))
  var bather = stepped_in()
  bather.soak(20_00, 3 * gap, gap)
  expect bather.yelps == yelps
}

test "a perfect shower earns the best tip" {
  var bather = Bather.new(mabel)
  while not bather.is_done() { bather.soak(38_00, 1) }
  expect bather.ticks_here == 600 and bather.tip() == 520 and bather.guest.best_tip() == 520
}

test "a bather who runs out of patience leaves early, with no tip" {
  var bather = stepped_in()
  bather.soak(38_00, 50)
  while not bather.is_done() { bather.soak(14_00, 1) }
  expect bather.has_stormed_out() and bather.tip() == 0
  expect bather.ticks_here == testing_ticks + 50 + max_patience / 2
}

test "comfort wins their patience back" {
  var bather = stepped_in()
  bather.soak(35_00, 100)
  expect bather.patience == max_patience - 100

  bather.soak(38_00, 50)
  expect bather.patience == max_patience
}

test "a bather stands 36 seconds of grumbling, or 18 of yelping" {
  (temperature, gap, ticks) =
    each((35_00, 1, 360), (41_00, 1, 360), (38_00, 4, 360), (14_00, 1, 180), (60_00, 1, 180))
  var bather = Bather.new(mabel)
  bather.soak(temperature, testing_ticks, gap)
  var late = copy bather
  bather.soak(temperature, ticks - 1, gap)
  late.soak(temperature, ticks, gap)
  expect not bather.has_stormed_out() and late.has_stormed_out()
}

test "a bather stands 18 seconds of being dry" {
  var bather = Bather.new(mabel)
  while not bather.is_done() { bather.bathe([]) }
  expect bather.has_stormed_out() and bather.ticks_here == 80 + 180 and bather.yelps == 0
}

test "the last portion runs off after a second and a half" {
  var bather = stepped_in(), ticks = 0
  while bather.felt is not none {
    bather.bathe([])
    ticks += 1
  }

  expect ticks == 15
}

// Passes one tick.
fn Bather.splash(edit self, temperature: Temperature, portions: Size) {
  @bathe(List.filled(portions, Portion { temperature, begun_at: 0, sent_at: 0 }))
}

test "at just six portions in two seconds, a complaint of a trickle neither starts nor stops" {
  (first_gap, opinion) = each((1, Reaction.content), (10, Reaction.trickle))
  var bather = Bather.new(mabel)
  bather.soak(38_00, each(20, 100), first_gap)
  for elapsed in 0..400 {
    bather.splash(38_00, if elapsed % 10 is 0 | 3 | 6 { 1 } else { 0 })
    expect bather.reaction() == opinion
  }
}

// What each of these does to a newcomer, if there's enough of it.
table Warmth | temperature: Temperature | reaction: Reaction {
  icy        | 20_00                    | :freezing
  cool       | 35_00                    | :chilly
  right      | 38_00                    | :content
  warm       | 41_00                    | :too_warm
  boiling    | 50_00                    | :scalded
}

type Gap = Int where 0 <= it <= 20
type Handful = Int where 1 <= it <= 5

// Some ticks with no water, and then one in which portions land.
data Splash { gap: Gap, portions: Handful, warmth: Warmth }

// Keeps the whole history of what has landed, and works out each reaction from that.
fn expect_true_reactions(splashes: [Splash]) {
  var bather = Bather.new(mabel), history = List<Size>(), last: Warmth? = none, is_trickle = false
  for splash in splashes {
    for portions in List.filled(splash.gap, Size(0)) + [splash.portions] {
      bather.splash(splash.warmth.temperature, portions)
      history.push(portions)
      if portions > 0 { last = splash.warmth }

      in_two_seconds = history.last_items(20).sum()
      if history.size >= 20 and in_two_seconds <= 5 { is_trickle = true }
      if history.size >= 20 and in_two_seconds >= 7 { is_trickle = false }

      expected: Reaction = if last is some(warmth) and history.last_items(15).sum() > 0 {
        if is_trickle and warmth is not :icy | :boiling { :trickle } else { warmth.reaction }
      } else {
        :dry
      }

      expect bather.reaction() == expected
    }
  }
}

test "a trickle goes by the last two seconds' portions, however they land" (
  splashes: List<Splash>,
) {
  expect_true_reactions(splashes)
}

test "so it does through a long visit that's always near the limit" {
  var rng = random.new(each(1..=20))
  expect_true_reactions(List.filled_by(200, _ => Splash {
    gap: if rng.below(20) == 0 { rng.between(10, 20) } else { rng.below(5) },
    portions: if rng.below(10) == 0 { 2 } else { 1 },
    warmth: Warmth.all[rng.below(5)],
  }))
}
