import random
import ./report { Report }
import ./report_view
import ./roster { ShiftNumber }
import ./shower { Valve }
import ./testing/fixtures { Turn, random_turn }
import ./testing/read_back
import ./testing/witness { Witness }

const reaction_words = ["dry", "a trickle", "freezing", "chilly", "content", "too warm", "scalded"]

// Reads back every tick's readout, and each chart's strip and marks, and compares them with what a
// witness saw. Returns the readouts of the complaints.
fn expect_true_report(number: ShiftNumber, turns: [(Turn, Size)]) -> List<Text> {
  seen = Witness.watching(number, turns)
  var read_out = List<Text>()
  expect seen.stays.size == 12
  for chosen, stay in seen.stays {
    record = seen.shift.records[chosen]
    expect record.visit.samples.size == stay.last - stay.first + 1
    for cursor, sample in record.visit.samples {
      var frame = Frame.new(size)
      draw(edit frame, seen.shift, record, cursor)
      (tick, reaction) = (stay.first + cursor, reaction_words[Int(sample.reaction)])
      lines = frame.text().split('\n').map(line => line.words().list().join(" "))
      expect lines == seen.readout(stay, tick, reaction)
      expect frame.runs()[0].first_where(run => run.text == reaction)?.style
        == paint.reaction_style(sample.reaction)
      if seen.complaint(stay, tick) is not none { read_out.push(lines.join(" ")) }
    }

    for cursor in [0, 100 + 13 * chosen, stay.last - stay.first] {
      var screen = Frame.new((80, 24))
      report_view.draw(edit screen, number, seen.shift, Report { chosen, cursor }, :ansi256)
      marks = read_back.chart_marks(screen)
      expect (some(marks.cursor), marks.sending) == seen.marks(stay, stay.first + cursor)
      expect read_back.chart_signs(screen) == seen.signs(stay)
    }
  }

  read_out
}

// Each turn is up to `reach` notches either way, after one of the first 2,000 ticks.
fn random_turns(seed: Int, count: Size, reach: Int) -> List<(Turn, Size)> {
  var rng = random.new(seed)
  List.filled_by(count, _ => (random_turn(edit rng, reach), rng.below(2000)))
}

type Reach = Int where 1 <= it <= 12

test "the report tells what really happened, in any shift" (
  number: ShiftNumber,
  seed: Int,
  count: u8,
  reach: Reach,
) {
  _ = expect_true_report(number, random_turns(seed, count, reach))
}

test "so it does with every kind of cause, and with valves that never rest or are often shut" {
  var read_out = List<Text>()
  for (count, reach) in [(0, 1), (60, 3), (300, 12), (4000, 2)] {
    read_out.append(expect_true_report(95, random_turns(1, count, reach)))
  }

  for part in [
    "standing", "left over", "own water", "came to", "left shower", "→", "more", "boiler",
  ] {
    expect read_out.any(lines => lines.contains(part))
  }
}

test "the longest causes fit, with a turn at every stall in every tick" {
  var turns = List<(Turn, Size)>()
  for shower in 0..5 {
    for valve in Valve.all { turns.push((Turn { shower, valve, notches: 12 }, 0)) }

    for after_tick in 0..2000 {
      notches: i8 = if after_tick % 2 == 0 { 1 } else { -1 }
      turns.push((Turn { shower, valve: :hot, notches }, after_tick))
    }
  }

  expect expect_true_report(95, turns).any(lines => lines.contains("H12 C12 → H11 C12"))
}
