// Every number that's shown during a shift is accounted for, so none of them is a temperature.
import /src/paint
import /src/roster
import /src/shift { Shift }
import /src/testing/driver { Game }
import /src/testing/fixtures { Move, Turn }
import /src/testing/read_back

// Each run of digits, in reading order. So "4.2s" has two.
fn figures(text: Str) -> List<Int> {
  text.bytes.split_where(byte => not byte.is_digit()).filter_map(digits => digits.to_int())
}

fn seconds_up(ticks: Int) -> Int { (ticks + 9) / 10 }

// All the figures that a stall has reason to show, from the top down. None is a temperature.
fn stall_figures(shift: Shift, at: roster.ShowerIndex) -> List<Int> {
  shower = shift.showers[at]
  var shown: List<Int> = [shower.valves.hot, shower.valves.cold]
  if shower.delay() is some(ticks) and ticks < 1000 { shown += [ticks / 10, ticks % 10] }

  if shower.visit is some(visit) {
    person = visit.bather
    if person.felt is some(portion) and portion.sent_at > 0 {
      shown.push((shift.now - portion.sent_at) / 10)
    }

    shown += [at + 1, seconds_up(person.guest.stay - person.ticks_here)]
  } else {
    if shift.records.last_where(each => each.shower == at) is some(record) {
      person = record.visit.bather
      if shift.now < record.ended_at + 40 and not person.has_stormed_out() {
        shown += [person.tip() / 100, person.tip() % 100]
      }
    }

    shown.push(at + 1)
  }

  for booking in shift.bookings {
    to_go = booking.due - shift.now
    if booking.shower == at and to_go <= 100 { shown.push(seconds_up(to_go)) }
  }

  shown
}

fn expect_true_figures(edit game: Game) {
  frame = game.frame()
  shift = game.app.shift
  lines = frame.text().lines().map(line => "{line}")
  expect not frame.text().contains("°")
  expect figures(lines[0])
    == [shift.boiler.percent_full(), shift.bookings.size, shift.tips() / 100, shift.tips() % 100]
  expect lines[0].contains("% ") and lines[0].trim_end().ends_with(paint.dollars(shift.tips()))
  expect lines[0].count("█") == (shift.boiler.percent_full() + 3) / 4
  expect figures(lines[23]) == if game.app.screen is :working { [1, 5] } else { List<Int>() }
  expect lines[23].contains(" 1-5 ") == (game.app.screen is :working)

  for at, stall in read_back.stalls(frame) {
    expect figures(stall.text()) == stall_figures(shift, at)
    gauges = stall.rows[2..4].map(cells => cells.count(cell => cell.text == "■"))
    expect gauges == [shift.showers[at].valves.hot, shift.showers[at].valves.cold]
  }
}

const idle = Move { turn: Turn { shower: 0, valve: :hot, notches: 0 }, ticks: 37 }

test "every figure during a shift or a pause is accounted for" (
  number: roster.ShiftNumber,
  moves: List<Move>,
) {
  set_time_limit(120s)
  var game = Game.new(number), made = 0
  while game.app.screen is :working {
    expect_true_figures(edit game)
    game.type_keys(if made % 2 == 0 { " " } else { "q" })
    expect_true_figures(edit game)
    game.type_keys(" ")

    // Once the moves have run out, the shift plays on to its end.
    game.make(moves.get(made) else idle)
    made += 1
  }
}
