import ./bather { Bather, Guest }
import ./roster { Booking, ShiftNumber }
import ./testing/fixtures { Turn, apply, mabel, run_to, send, stall_with, visit_in }
import ./testing/read_back

fn Shift.frame(self) -> Frame {
  var frame = Frame.new((paint.columns, paint.rows))
  draw(edit frame, self, 0)
  frame
}

fn Shift.screen(self) -> Text { @frame().text() }

fn Shift.stall(self, at: ShowerIndex) -> List<Text> { read_back.stalls(@frame())[at].lower_lines() }

test "a guest is announced below the bather who's still in their stall" {
  var shift = Shift.new(roster.bookings(19))
  run_to(edit shift, 467)
  expect not shift.screen().contains("Rufus")

  shift.tick()
  expect shift.stall(0) == [
    "╎ ╎ ╎",
    "╎ ╎",
    "(^_^)♪",
    "/| |\\",
    "/ \\",
    "La la laaa",
    "sent 3s ago",
    "──> 1 Wilbur <──",
    "likes it cool",
    "♥♥♥♥♥♥   5s",
    "Next: Rufus",
    "cool, in 10s",
  ]

  run_to(edit shift, 510)
  expect shift.stall(0)
    == ["Wilbur", "tipped $3.90", "──> 1 Rufus <───", "likes it cool", "due in 6s"]
}

test "an announcement outlasts the bather before, and ends as the guest arrives" {
  var shift = Shift.new(roster.bookings(26))
  run_to(edit shift, 1416)
  expect not shift.screen().contains("Basil")

  shift.tick()
  expect shift.stall(3).last_items(5)
    == ["──── 4 Aino ────", "likes it cool", "♥♥♥♥♥♥   5s", "Next: Basil", "warm, in 10s"]

  run_to(edit shift, 1466)
  expect shift.stall(3).last_items(3) == ["─── 4 Basil ────", "likes it warm", "due in 6s"]

  run_to(edit shift, 1517)
  expect shift.stall(3).last_items(3) == ["─── 4 Basil ────", "likes it warm", "♥♥♥♥♥♥  53s"]
}

test "a guest is announced no sooner when the bather before storms out" {
  var shift = Shift.new(roster.bookings(19))
  shift.turn(0, :cold, -12)
  run_to(edit shift, 300)
  expect shift.stall(0) == ["Wilbur", "stormed out!", "─────> 1 <──────"]

  run_to(edit shift, 467)
  expect not shift.screen().contains("Rufus")

  shift.tick()
  expect shift.stall(0) == ["──> 1 Rufus <───", "likes it cool", "due in 10s"]
}

// The stall shows the guest's name, liking and seconds to go, in words that say they're to come.
fn announces(stall: [Text], booking: Booking, now: Size) -> Bool {
  Guest { name, ideal, .. } = booking.guest
  liking = if ideal < 36_00 { "cool" } else if ideal < 41_00 { "warm" } else { "hot" }
  seconds = (booking.due - now + 9) / 10
  [sign, first, second] = stall.last_items(3) else return false
  (first == "Next: {name}" and second == "{liking}, in {seconds}s")
    or (sign.contains(name) and first == "likes it {liking}" and second == "due in {seconds}s")
}

// Nothing is drawn over the bather, or over their name.
fn shows_whole(stall: [Text], person: Bather, now: Size) -> Bool {
  var alone = Frame.new(stall_size)
  bather_view.draw_bather(edit alone, person, now)
  stall.any(line => line.contains("─") and line.contains(person.guest.name))
    and alone.text().lines().all(line => line.is_blank() or stall.has(line.trim()))
}

// Drawing every tick is slow. This picks the ticks on each side of a change of people, and a few
// between.
fn Shift.is_worth_drawing(self, booked: [Booking]) -> Bool {
  @now % 97 == 0
    or booked.any(booking => booking.due - @now is 0 | 1 | 100 | 101)
    or @records.any(record => record.ended_at == @now)
    or @showers.any(shower => {
      shower.visit is some(visit) and visit.bather.ticks_here + 1 == visit.bather.guest.stay
    })
}

// Turning valves makes some bathers leave early.
test "every guest is announced for just the ten seconds before they arrive, and hides nobody" (
  number: ShiftNumber,
  turns: List<Turn>,
) {
  booked = roster.bookings(number)
  var shift = Shift.new(booked)
  for turn in turns { apply(edit shift, turn) }
  while not shift.is_over() {
    if shift.is_worth_drawing(booked) {
      frame = shift.frame()
      (screen, stalls) = (frame.text(), read_back.stalls(frame))
      for booking in booked {
        to_go = booking.due - shift.now
        if to_go > 100 {
          expect not screen.contains(booking.guest.name)
        } else if to_go > 0 {
          expect announces(stalls[booking.shower].lower_lines(), booking, shift.now)
        } else {
          expect not screen.contains("Next: {booking.guest.name}")
        }
      }

      for at, shower in shift.showers {
        visit = shower.visit else continue
        expect shows_whole(stalls[at].lower_lines(), visit.bather, shift.now)
      }
    }

    shift.tick()
  }
}

// A bar or a shade would be as good a thermometer as a number.
test "only the water's color and the bather's reaction tell two temperatures apart" {
  var looks = Map<Text, List<List<tui.Run>>>()
  for temperature in 14_00..=64_00 by 10 {
    var shower = stall_with(mabel, pipe_length: 20)
    send(edit shower, 500, temperature, ticks: 151)

    person = visit_in(shower).bather
    var frame = Frame.new(stall_size)
    plumbing_view.draw(edit frame, shower)
    bather_view.draw_bather(edit frame, person, 151)
    clues = "{paint.water_color(temperature)} {person.reaction()}"
    expect looks.get_or_insert(clues, frame.runs()) == frame.runs()
  }
}
