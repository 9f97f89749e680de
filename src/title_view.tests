import ./shift { Shift }
import ./shower { Valve }
import ./testing/fixtures { booking }

fn title() -> Text {
  var frame = Frame.new((paint.columns, paint.rows))
  draw(edit frame, 1)
  frame.text()
}

// Showers 1 and 2 are in use.
fn neighbors() -> Shift { Shift.new([booking(0, 1, 600), booking(1, 1, 600)]) }

// The temperature that shower 1's valves send in the next tick.
fn next_sent(take shift: Shift) -> Int {
  shift.tick()
  sample = shift.showers[0].visit?.samples.last() else panic("nobody is here")
  sample.sent else panic("no water is flowing")
}

test "the title says what each valve does to the other showers, wherever the valves stand" {
  (valve, hot, cold) = (each(Valve.all), each(-4..=7), each(-6..=5))
  var before = neighbors()
  before.turn(1, :hot, i8(hot))
  before.turn(1, :cold, i8(cold))
  var after = copy before
  after.turn(1, valve, 1)

  change = next_sent(after) - next_sent(before)
  expect change != 0
  expect title()
    .lower_ascii()
    .contains("more {valve.name} here {if change > 0 { "warms" } else { "cools" }} them")

  // It says nothing else of either, which could contradict that.
  expect title().count("warms") == 1 and title().count("cools") == 1
}

test "a blank line comes between the advice and the keys" {
  lines = title().lines().map(line => "{line.trim()}")
  last = lines.find_where(line => line.starts_with("Wide valves")) else panic("it isn't there")
  expect lines[last + 1] == "" and lines[last + 2].ends_with("to choose a shower")
}

test "whatever the advice says, each part of the title is whole and stands apart" {
  lines = title().lines().map(line => "{line.trim()}")
  parts = lines.split_where(line => line.is_empty()).filter(part => not part.is_empty())

  // The first two are the banner and the pipe.
  expect parts[2..].map(part => part.join("\n")).join("\n\n") == """
    {story}

    ←→ or 1-5 to choose a shower
    W/S for more or less hot   E/D for more or less cold

    Press Space to start shift 1

    Q quit
    """
}
