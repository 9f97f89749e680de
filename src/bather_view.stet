// The bottom half of a stall: the spray, the bather and what they have to say.
import extra/tui { Frame, Style }
import ./bather { Bather, Guest, Reaction, max_patience }
import ./paint
import ./plumbing_view { middle }
import ./roster { Booking }
import ./water { Portion, Temperature, ticks_per_second }

const spray_row = plumbing_view.head_row + 1
const face_row = spray_row + 2
const speech_row = face_row + 3
pub const floor_row = speech_row + 2

const hearts = 6
const ticks_per_remark = 3 * ticks_per_second
const ticks_per_wiggle = 3

// A figure flips between its two poses.
table figures(reaction: Reaction) -> [[Str; 3]; 2] {
  :dry      => [[" (o_o)?", " <| |> ", "  / \\  "], [" (o_o)?", " <| |> ", "  / \\  "]]
  :trickle  => [[" (-_-) ", " <| |> ", "  / \\  "], [" (-_-) ", " <| |> ", "  / |  "]]
  :freezing => [["\\(>O<)/", "  | |  ", "  > <  "], ["((>O<))", " (| |) ", "  | |  "]]
  :chilly   => [[" (>_<) ", " (>X<) ", "  / \\  "], [" (>_<) ", " (>X<) ", "  | |  "]]
  :content  => [[" (^_^)♪", " /| |\\ ", "  / \\  "], ["♪(^o^) ", " /| |\\ ", "  / \\  "]]
  :too_warm => [[" (~_~;)", " /| |/ ", "  / \\  "], [" (~_~;)", " /| |\\ ", "  / \\  "]]
  :scalded  => [["\\(@O@)/", "  | |  ", " _/ \\  "], ["\\(*O*)/", "  | |  ", "  / \\_ "]]
}

table remarks(reaction: Reaction) -> [Str; 3] {
  :dry      => ["No water?", "Hello? Water?", "I'm all soapy!"]
  :trickle  => ["Just a trickle", "More water!", "What a dribble"]
  :freezing => ["EEK! FREEZING!", "YAAH! ICE!", "BRRR! SO COLD!"]
  :chilly   => ["Bit chilly...", "Warmer, please", "Rather cool..."]
  :content  => ["Ahhh...", "Just right", "La la laaa"]
  :too_warm => ["Bit too warm", "Cooler, please", "Rather hot..."]
  :scalded  => ["OW! SCALDING!", "YOW! BOILING!", "HOT HOT HOT!"]
}

// This is all that the player is told of a guest's ideal.
table liking(ideal: Temperature) -> Str {
  0..=35_99     => "cool"
  36_00..=40_99 => "warm"
  else          => "hot"
}

pub fn draw_bather(edit frame: Frame, person: Bather, now: Size) {
  if person.felt is some(portion) { draw_spray(edit frame, person, portion, now) }
  draw_figure(edit frame, person, now)

  // A bather who has only just opened the tap has nothing to say yet.
  if person.felt is some(portion) {
    draw_remark(edit frame, person)
    draw_age(edit frame, portion, now)
  } else if person.ticks_here > ticks_per_second {
    draw_remark(edit frame, person)
  }

  draw_liking(edit frame, person.guest)
  full = (person.patience * hearts).ceil_div(max_patience)
  frame.put(2, floor_row + 2, "♥".repeat(full), paint.hot)
  frame.append("·".repeat(hearts - full), paint.faint)
  frame.append(" {countdown(person.guest.stay - person.ticks_here).pad_start(4)}", paint.quiet)
}

fn draw_spray(edit frame: Frame, person: Bather, portion: Portion, now: Size) {
  style = Style { color: paint.water_color(portion.temperature) }
  last_row = if person.is_testing() { face_row + 2 } else { face_row - 1 }
  for row in spray_row..=last_row {
    is_even = (now / 2 + row) % 2 == 0
    drops = if person.reaction() is :trickle {
      if is_even { "  ·  " } else { "" }
    } else {
      if is_even { "╎ ╎ ╎" } else { " ╎ ╎ " }
    }

    frame.put(middle - 2, row, drops, style)
  }
}

fn draw_figure(edit frame: Frame, person: Bather, now: Size) {
  style = paint.reaction_style(person.reaction())
  if person.is_testing() {
    for row, line in ["(o_o)", "/| |--", " / \\"] { frame.put(0, face_row + row, line, style) }
  } else {
    pose = figures(person.reaction())[now / ticks_per_wiggle % 2]
    for row, line in pose { frame.put(middle - 3, face_row + row, line, style) }
  }
}

fn draw_remark(edit frame: Frame, person: Bather) {
  reaction = person.reaction()
  remark = remarks(reaction)[person.ticks_here / ticks_per_remark % 3]
  style = Style { ..paint.reaction_style(reaction), reverse: reaction.is_yelp }
  paint.put_centered(edit frame, speech_row, remark, style)
}

// Says how long ago the water that they're talking about left the valves.
fn draw_age(edit frame: Frame, portion: Portion, now: Size) {
  age = (now - portion.sent_at) / ticks_per_second
  label = if portion.is_standing() { "standing water" } else { "sent {age}s ago" }
  paint.put_centered(edit frame, speech_row + 1, label, paint.quiet)
}

fn draw_liking(edit frame: Frame, guest: Guest) {
  paint.put_centered(edit frame, floor_row + 1, "likes it {liking(guest.ideal)}", paint.plain)
}

// A guest who's about to arrive, so that the valves can be set for them.
pub fn draw_expected(edit frame: Frame, booking: Booking, now: Size) {
  draw_liking(edit frame, booking.guest)
  paint.put_centered(edit frame, floor_row + 2, "due in {countdown(booking.due - now)}", paint.gold)
}

// The same while the stall is in use, on two rows of their own below the bather's.
pub fn draw_next(edit frame: Frame, booking: Booking, now: Size) {
  Booking { guest, due, .. } = booking
  details = "{liking(guest.ideal)}, in {countdown(due - now)}"
  paint.put_centered(edit frame, floor_row + 3, "Next: {guest.name}", paint.gold)
  paint.put_centered(edit frame, floor_row + 4, details, paint.gold)
}

// What a bather who has just gone thought of it.
pub fn draw_farewell(edit frame: Frame, person: Bather) {
  paint.put_centered(edit frame, face_row, person.guest.name, paint.plain)
  if person.has_stormed_out() {
    paint.put_centered(edit frame, face_row + 1, "stormed out!", paint.hot)
  } else {
    paint.put_centered(edit frame, face_row + 1, "tipped {paint.dollars(person.tip())}", paint.gold)
  }
}

fn countdown(ticks: Int) -> Text { "{ticks.ceil_div(ticks_per_second)}s" }

test "every remark and figure fits in a stall" {
  reaction = each(Reaction.all)
  expect remarks(reaction).all(remark => tui.display_width(remark) <= 14)
  expect figures(reaction).all(pose => pose.all(line => tui.display_width(line) == 7))
}
