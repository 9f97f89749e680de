// A slow model of the report, from the rules' words. It watches a shift as it's played, and counts
// the drops that enter each pipe. It reads neither the records nor the ticks on a portion.
import /src/bather { Guest }
import /src/roster { ShiftNumber, ShowerIndex }
import /src/shift { Shift }
import /src/shower
import ./fixtures { Turn }

// A stall in one tick. `drops` is all that have entered its pipe by the end of the tick, and
// `landed` is the last portion that came out in it, if any.
data Seen { name: Text? = none, valves: Text = "", drops: Int = 0, landed: Landed? = none }

// The shift's own water is numbered from 0, so standing water is below that.
data Landed { number: Int, temperature: Int }

data Noted { tick: Int, shower: Int, sign: Char, words: Text }

pub data Stay { guest: Guest, shower: ShowerIndex, first: Int, last: Int }

// `seen` is by shower and then by tick. `stays` is in the order that they ended.
pub type Witness {
  pub readonly shift: Shift,
  pub readonly stays: List<Stay> = [],
  seen: List<List<Seen>>,
  noted: List<Noted> = [],
}

// Each turn comes with the tick that it's made after.
pub fn Witness.watching(number: ShiftNumber, turns: [(Turn, Size)]) -> Witness {
  bookings = roster.bookings(number)
  var witness = Witness { shift: Shift.new(bookings), seen: List.filled(5, [Seen {}]) }
  while not witness.shift.is_over() {
    now = witness.shift.now
    witness.play(turns.filter_map(((turn, after)) => if after == now { turn } else { none }))
  }

  witness
}

fn valves_of(stall: shower.Shower) -> Text { "H{stall.valves.hot} C{stall.valves.cold}" }

// Makes these turns, and then watches a tick.
fn Witness.play(edit self, turns: [Turn]) {
  stalls = copy @shift.showers
  for turn in turns { fixtures.apply(edit @shift, turn) }
  @shift.tick()

  tick = @shift.now
  for at in 0..5 {
    (before, after) = (stalls[at], @shift.showers[at])
    (valves, number) = (valves_of(after), at + 1)
    guest = before.visit?.bather.guest else after.visit?.bather.guest
    pushed = after.pipe.delivered - before.pipe.delivered
    @seen[at].push(Seen {
      name: guest?.name,
      valves,
      drops: after.pipe.delivered * 1000 + after.pipe.cup.drops,
      landed: before.pipe.portions[..pushed].last().map(portion => Landed {
        number: after.pipe.delivered - 1 - after.pipe.portions.size,
        temperature: portion.temperature,
      }),
    })

    person = guest else continue
    if before.visit is none {
      if valves != "H0 C0" {
        @note(tick, at, '+', "{person.name} came to shower {number}")
      }
    } else if valves != valves_of(before) {
      @note(tick, at, '↕', "shower {number}, {valves_of(before)} → {valves}")
    }

    if @shift.showers[at].visit is none {
      if valves != "H0 C0" {
        @note(tick + 1, at, '-', "{person.name} left shower {number}")
      }

      first = @seen[at].find_where(each => each.name == person.name) else panic("they were here")
      @stays.push(Stay { guest: person, shower: at, first, last: tick })
    }
  }
}

fn Witness.note(edit self, tick: Int, shower: Int, sign: Char, words: Str) {
  @noted.push(Noted { tick, shower, sign, words })
}

// The ticks of a portion's first drop and its last.
fn Witness.drop_ticks(self, stay: Stay, portion: Landed) -> (Int, Int) {
  seen = @seen[stay.shower]
  (
    seen.partition_point(each => each.drops <= portion.number * 1000),
    seen.partition_point(each => each.drops < portion.number * 1000 + 1000),
  )
}

// The last portion that landed in these ticks.
fn Witness.last_landed(self, stay: Stay, from: Int, until: Int) -> Landed? {
  @seen[stay.shower][from..until].last_where(each => each.landed is not none)?.landed
}

// A portion runs off after a second and a half.
fn Witness.felt(self, stay: Stay, tick: Int) -> Landed? {
  @last_landed(stay, max(stay.first, tick - 14), tick + 1)
}

fn grade(guest: Guest, portion: Landed?) -> Str? {
  temperature = (try portion).temperature
  (low, high) = (guest.ideal - guest.tolerance, guest.ideal + guest.tolerance)
  if temperature < low - 300 { return "freezing" }
  if temperature < low { return "chilly" }
  if temperature > high + 300 { return "scalded" }
  if temperature > high { "too warm" } else { none }
}

fn seconds(ticks: Int) -> Text { "{ticks / 10}.{ticks % 10}s" }

fn degrees(hundredths: Int) -> Text {
  places = ".{(hundredths % 100).zero_pad(2)}".trim_suffix("0").trim_suffix(".0") + "°"
  "{hundredths / 100}{places}"
}

// The grade of the complaint that begins in this tick, if one does.
pub fn Witness.complaint(self, stay: Stay, tick: Int) -> Text? {
  now = try grade(stay.guest, @seen[stay.shower][tick].landed)
  if grade(stay.guest, @last_landed(stay, stay.first, tick)) == now { none } else { "{now}" }
}

// A line for each cause of the complaint that begins in this tick.
pub fn Witness.causes(self, stay: Stay, tick: Int) -> List<Text> {
  portion = @felt(stay, tick) else panic("they're dry")
  if portion.number < 0 { return ["it was standing in the pipe"] }

  (_, sent) = @drop_ticks(stay, portion)
  if sent < stay.first {
    return ["left over from {@seen[stay.shower][sent].name else panic("nobody drew it")}"]
  }

  earlier = @last_landed(stay, stay.first, tick) else panic("their own water came first")
  (begun, _) = @drop_ticks(stay, earlier)
  if begun < stay.first { return ["the first of {stay.guest.name}'s own water"] }

  found = @noted
    .filter(each => begun < each.tick <= sent)
    .sorted_by(each => (each.shower != stay.shower, each.tick, each.shower))
    .map(each => "{seconds(each.tick - stay.first)} {each.words}")
  if found.is_empty() { ["nothing changed but the boiler"] } else { found }
}

// The tick in which the portion that they feel left the valves, unless it's standing water.
fn Witness.sent_at(self, stay: Stay, tick: Int) -> Int? {
  portion = try @felt(stay, tick)
  if portion.number < 0 { none } else { @drop_ticks(stay, portion).1 }
}

// The readout's two rows, given the words for the bather's reaction.
pub fn Witness.readout(self, stay: Stay, tick: Int, reaction: Str) -> List<Text> {
  var top = "║ {seconds(tick - stay.first)} {reaction}", bottom = "standing water"
  portion = @felt(stay, tick) else return [top, ""]
  top.add(" {degrees(portion.temperature)}")
  if @sent_at(stay, tick) is some(sent) {
    bottom = if sent >= stay.first { "╎ " } else { "" }
    bottom.add("sent {seconds(tick - sent)} before at {@seen[stay.shower][sent].valves}")
  }

  if @complaint(stay, tick) is some(word) {
    lines = @causes(stay, tick)
    top.add(" {word}: {lines[0]}")
    if lines.size > 2 { bottom.add(" +{lines.size - 2} more") }
    if lines.size > 1 { bottom.add(" {lines[1]}") }
  }

  [top, bottom]
}

// It's none outside the visit.
fn Stay.column(self, tick: Int) -> Int? {
  if @first <= tick <= @last { (tick - @first) * 48 / (@last - @first + 1) } else { none }
}

// The columns of the cursor and of the sending.
pub fn Witness.marks(self, stay: Stay, tick: Int) -> (Int?, Int?) {
  (stay.column(tick), if @sent_at(stay, tick) is some(sent) { stay.column(sent) } else { none })
}

pub fn Witness.signs(self, stay: Stay) -> List<(Int, Char)> {
  var signs = List<(Int, Char)>()
  for column in 0..48 {
    here = @noted.filter(each => each.shower != stay.shower and stay.column(each.tick) == column)
    first = here.first() else continue
    signs.push((column, if here.all(each => each.sign == first.sign) { first.sign } else { '*' }))
  }

  signs
}
