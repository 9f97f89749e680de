import ./roster { ShiftNumber }

fn Shift.wait_until(edit self, tick: Size) {
  while @now < tick { @tick() }
}

fn Shift.screen(self) -> Text {
  var frame = Frame.new((paint.columns, paint.rows))
  draw(edit frame, self, 0)
  frame.text()
}

// What a stall shows below its shower head, leaving out the blank lines.
fn Shift.stall(self, at: ShowerIndex) -> List<Text> {
  var lines = List<Text>()
  for line in @screen().lines()[stall_row + plumbing_view.head_row + 1..paint.rows - 1] {
    var part = ""
    for char in line.pad_end(80).char_list()[at * 16..at * 16 + 16] { part.push_char(char) }
    if not part.is_blank() { lines.push(part.trim()) }
  }

  lines
}

test "a guest is announced below the bather who's still in their stall" {
  var shift = Shift.new(roster.bookings(19))
  shift.wait_until(467)
  expect not shift.screen().contains("Rufus")

  shift.tick()
  expect shift.stall(0) == [
    "╎ ╎ ╎",
    "╎ ╎",
    "(^_^)♪",
    "/| |\\",
    "/ \\",
    "La la laaa",
    "sent 3s ago",
    "──> 1 Wilbur <──",
    "likes it cool",
    "♥♥♥♥♥♥   5s",
    "Next: Rufus",
    "cool, in 10s",
  ]

  shift.wait_until(510)
  expect shift.stall(0)
    == ["Wilbur", "tipped $3.90", "──> 1 Rufus <───", "likes it cool", "due in 6s"]
}

test "an announcement outlasts the bather before, and ends as the guest arrives" {
  var shift = Shift.new(roster.bookings(26))
  shift.wait_until(1416)
  expect not shift.screen().contains("Basil")

  shift.tick()
  expect shift.stall(3).last_items(5)
    == ["──── 4 Aino ────", "likes it cool", "♥♥♥♥♥♥   5s", "Next: Basil", "warm, in 10s"]

  shift.wait_until(1466)
  expect shift.stall(3).last_items(3) == ["─── 4 Basil ────", "likes it warm", "due in 6s"]

  shift.wait_until(1517)
  expect shift.stall(3).last_items(3) == ["─── 4 Basil ────", "likes it warm", "♥♥♥♥♥♥  53s"]
}

test "a guest is announced no sooner when the bather before storms out" {
  var shift = Shift.new(roster.bookings(19))
  shift.turn(0, :cold, -12)
  shift.wait_until(300)
  expect shift.stall(0) == ["Wilbur", "stormed out!", "─────> 1 <──────"]

  shift.wait_until(467)
  expect not shift.screen().contains("Rufus")

  shift.tick()
  expect shift.stall(0) == ["──> 1 Rufus <───", "likes it cool", "due in 10s"]
}
