import random
import ./bather { Bather, Reaction }
import ./roster
import ./shift { Shift }
import ./testing/driver { Game, Move, Push, down, left, right, up }
import ./testing/read_back

test "the boiler drains as time passes" {
  var game = Game.new()
  expect game.screen().contains("100%") and game.screen().contains("12 guests to come")

  game.wait(60)
  expect game.app.shift.now == 60
  expect game.screen().contains("99%") and game.screen().contains("11 guests to come")
}

test "a guest is announced, complains of old water, and storms out if nobody helps" {
  var game = Game.new()
  name = copy game.app.shift.bookings[0].guest.name
  expect game.screen().contains("> 1 {name} <") and game.screen().contains("due in")

  game.type_keys("dddddd")
  game.wait(60)
  expect game.screen().contains("standing water") and not game.screen().contains("HOT")

  game.wait(70)
  expect remarks_shown(game.screen(), ["SCALDING", "BOILING", "HOT HOT"]) == 1
  expect game.screen().contains("sent 7s ago")

  while game.app.shift.records.is_empty() { game.wait(1) }
  expect game.screen().contains("stormed out!")

  game.wait(40)
  expect not game.screen().contains("stormed out!")
}

fn remarks_shown(screen: Str, remarks: [Str]) -> Int {
  remarks.count(remark => screen.contains(remark))
}

test "the clock gives ten ticks a second, right up to the report" {
  var game = Game.new(), waited = 0
  while game.app.screen is :working {
    game.wait(1)
    waited += 1
    expect game.app.shift.now == waited
  }
}

test "a terminal that's too small pauses the shift" {
  var game = Game.new()
  game.resize(each((79, 24), (80, 23)))
  game.wait(10)
  expect game.screen().contains("at least 80 by 24") and game.app.shift.now == 0

  game.resize((120, 40))
  expect game.screen().contains("Paused.")
}

test "Q asks first in a terminal that's too small, too" {
  var game = Game.new()
  game.wait(50)
  game.resize((80, 23))
  game.type_keys(each("q", "Q"))
  expect not game.session.has_quit() and game.screen().contains("Leave the shift?")

  game.type_keys(each("y", "Y"))
  expect game.session.has_quit()
}

// The app on each of its screens, with the report both in its first second and after it.
fn every_screen() -> List<App> {
  var game = Game.new(), apps: List<App> = [App.new(1)]
  for keys in ["", " ", "q"] {
    game.type_keys(keys)
    apps.push(game.app)
  }

  game.type_keys(" ")
  game.finish_on_clock()
  apps.push(game.app)
  game.wait(10)
  apps.push(game.app)
  apps
}

test "at any size, only Y to the question leaves a shift, and nothing happens out of sight" {
  size = each((80, 24), (79, 24), (80, 23))
  for before in every_screen() {
    for byte in "\r\t !0123456789abcdefghijklmnopqrstuvwxyzDENQRSWYZ".bytes {
      var game = Game { app: before, session: ui.Session.new((80, 24)) }
      game.resize(size)
      game.type_keys("{Char(byte)}")

      key = byte.lower_ascii()
      expect game.session.has_quit() == match before.screen {
        :title => key == 'q'
        :report(_, _, _) => key == 'q' and not before.is_report_held
        :working | :paused => false
        :asking_to_quit => key == 'y'
      }

      if key == 'q' and before.screen is :working | :paused | :asking_to_quit {
        expect game.screen().contains("Leave the shift?")
      }

      if size != (80, 24) {
        game.wait(1)
        expect game.app.shift == before.shift and game.app.screen is not :working
      }
    }
  }
}

test "a screen of any size can be drawn" (columns: u8, rows: u8) {
  var game = Game.new()
  game.resize((Int(columns), Int(rows)))
  game.wait(1)
  expect game.screen().contains("Boiler") == (columns >= 80 and rows >= 24)
}

// Each remark has one of these in it, once its spaces are left out.
table telling_words(reaction: Reaction) -> Str {
  :dry      => "water? Water? soapy"
  :trickle  => "trickle More dribble"
  :freezing => "FREEZING ICE COLD"
  :chilly   => "chilly Warmer cool."
  :content  => "Ahhh right laaa"
  :too_warm => "toowarm Cooler hot."
  :scalded  => "SCALDING BOILING HOT"
}

// A bather who has stepped in wears one of these.
table faces(reaction: Reaction) -> Str {
  :dry      => "(o_o)?"
  :trickle  => "(-_-)"
  :freezing => "(>O<)"
  :chilly   => "(>_<)"
  :content  => "(^_^) (^o^)"
  :too_warm => "(~_~;)"
  :scalded  => "(@O@) (*O*)"
}

// The player sees the water as it really is, in every stall, and hears what each bather thinks.
fn expect_true_stalls(edit game: Game) {
  for at, stall in read_back.stalls(game.frame()) {
    shower = game.app.shift.showers[at]
    pipe = stall.pipe()
    expect pipe.size == shower.pipe.portions.size
    for along, portion in shower.pipe.portions {
      is_marked = along + 1 == shower.portions_until_turn
      expect (pipe[along].text == "◆") == is_marked
      if not is_marked {
        expect pipe[along].style.color == paint.water_color(portion.temperature)
      }
    }

    felt = shower.visit?.bather.felt
    expect stall.spray().is_empty() == (felt is none)
    if felt is some(portion) {
      expect stall.spray().all(drop => drop.style.color == paint.water_color(portion.temperature))
    }

    visit = shower.visit else continue
    expect_true_bather(stall, visit.bather)
  }
}

fn expect_true_bather(stall: read_back.Stall, person: Bather) {
  (text, reaction, ideal) = (stall.text(), person.reaction(), person.guest.ideal)
  liking = if ideal < 36_00 { "cool" } else if ideal < 41_00 { "warm" } else { "hot" }
  expect text.contains("likes it {liking}")
  expect text.count("♥") == (person.patience + 59) / 60
  expect faces(reaction).words().any(face => text.contains(face)) == (person.ticks_here > 80)

  // Someone who has only just opened the tap says nothing.
  if person.felt is none and person.ticks_here <= 10 { return }
  speech = stall.speech().map(cell => cell.text).join("")
  expect telling_words(reaction).words().any(word => speech.contains(word))
  expect stall.speech().all(cell => cell.style.color == paint.reaction_style(reaction).color)
}

test "hot water shows at the valves' end of the pipe, while the spray is still cold" {
  var game = Game.new()
  game.make(Move { shower: 0, push: :less_hot, notches: 12, ticks: 150 })
  game.make(Move { shower: 0, push: :less_cold, notches: 12, ticks: 0 })
  game.make(Move { shower: 0, push: :more_hot, notches: 12, ticks: 20 })

  (blue, red) = (tui.Color.numbered(27), tui.Color.numbered(196))
  stall = read_back.stalls(game.frame())[0]
  expect stall.pipe().first_items(5).all(cell => cell.style.color == blue)
  expect stall.pipe().last_items(5).all(cell => cell.style.color == red)
  expect not stall.spray().is_empty() and stall.spray().all(drop => drop.style.color == blue)

  game.wait(20)
  spray = read_back.stalls(game.frame())[0].spray()
  expect not spray.is_empty() and spray.all(drop => drop.style.color == red)
}

test "the ◆ of a turn before the first guest is gone as the turn's water lands" {
  var game = Game.new(95)
  game.type_keys("1dddddd")
  expect game.diamond_after(119, 0) == 1
  for tick in 120..=123 {
    expect game.diamond_after(tick, 0) == 0 and game.bather(0).reaction() is not :scalded
  }

  expect game.diamond_after(124, 0) is none and game.bather(0).reaction() is :scalded
}

test "a blend of old water and new lands just ahead of the ◆" {
  var game = Game.new(95)
  expect game.diamond_after(1000, 1) is none
  game.type_keys("2dddddd")
  expect game.diamond_after(1127, 1) == 1
  for tick in 1128..=1131 {
    expect game.diamond_after(tick, 1) == 0 and game.bather(1).reaction() is :scalded
    expect game.bather(1).felt?.temperature == 42_65
  }

  expect game.diamond_after(1132, 1) is none
}

test "the stalls are true to the water, whatever is done at the valves" (
  number: roster.ShiftNumber,
  moves: List<Move>,
) {
  var game = Game.new(number)
  for move in moves {
    game.make(move)
    if game.app.screen is not :working { return }
    expect_true_stalls(edit game)
  }

  game.type_keys(" ")
  expect_true_stalls(edit game)
}

test "the stalls are true to the water through a shift with every remark and color in it" {
  var game = Game.new(7), rng = random.new(1)

  // Random moves seldom leave a bather short of water, so shower 4 is a trickle and 5 is shut.
  game.type_keys("4sssddddd5ssssdddddd")
  var remarks = Set<Text>(), colors = Set<Text>()
  while game.app.screen is :working {
    expect_true_stalls(edit game)
    for stall in read_back.stalls(game.frame()) {
      if not stall.speech().is_empty() {
        remarks.add(stall.speech().map(cell => cell.text).join(""))
      }

      for drop in stall.spray() { colors.add("{drop.style.color}") }
    }

    game.make(Move {
      shower: rng.below(3),
      push: Push.all[rng.below(4)],
      notches: rng.below(7),
      ticks: 5,
    })
  }

  expect remarks.size == 21 and colors.size == 8
}

// Each run of digits, in reading order. So "4.2s" has two.
fn figures(text: Str) -> List<Int> {
  text.bytes.split_where(byte => not byte.is_digit()).filter_map(digits => digits.to_int())
}

fn seconds_up(ticks: Int) -> Int { (ticks + 9) / 10 }

// All the figures that a stall has reason to show, from the top down. None is a temperature.
fn stall_figures(shift: Shift, at: roster.ShowerIndex) -> List<Int> {
  shower = shift.showers[at]
  var shown: List<Int> = [shower.valves.hot, shower.valves.cold]
  if shower.delay() is some(ticks) and ticks < 1000 { shown += [ticks / 10, ticks % 10] }

  if shower.visit is some(visit) {
    person = visit.bather
    if person.felt is some(portion) and portion.sent_at > 0 {
      shown.push((shift.now - portion.sent_at) / 10)
    }

    shown += [at + 1, seconds_up(person.guest.stay - person.ticks_here)]
  } else {
    if shift.records.last_where(each => each.shower == at) is some(record) {
      person = record.visit.bather
      if shift.now < record.ended_at + 40 and not person.has_stormed_out() {
        shown += [person.tip() / 100, person.tip() % 100]
      }
    }

    shown.push(at + 1)
  }

  for booking in shift.bookings {
    to_go = booking.due - shift.now
    if booking.shower == at and to_go <= 100 { shown.push(seconds_up(to_go)) }
  }

  shown
}

fn expect_true_figures(edit game: Game) {
  frame = game.frame()
  shift = game.app.shift
  lines = frame.text().lines().map(line => "{line}")
  expect not frame.text().contains("°")
  expect figures(lines[0])
    == [shift.boiler.percent_full(), shift.bookings.size, shift.tips() / 100, shift.tips() % 100]
  expect lines[0].count("█") == (shift.boiler.percent_full() + 3) / 4
  expect figures(lines[23]) == if game.app.screen is :working { [1, 5] } else { List<Int>() }

  for at, stall in read_back.stalls(frame) {
    expect figures(stall.text()) == stall_figures(shift, at)
    gauges = stall.rows[2..4].map(cells => cells.count(cell => cell.text == "■"))
    expect gauges == [shift.showers[at].valves.hot, shift.showers[at].valves.cold]
  }
}

test "every figure during a shift or a pause is accounted for" (
  number: roster.ShiftNumber,
  moves: List<Move>,
) {
  var game = Game.new(number), made = 0
  while game.app.screen is :working {
    expect_true_figures(edit game)
    game.type_keys(if made % 2 == 0 { " " } else { "q" })
    expect_true_figures(edit game)
    game.type_keys(" ")

    // Once the moves have run out, the shift plays on to its end.
    game.make(moves.get(made) else Move { shower: 0, push: :more_hot, notches: 0, ticks: 37 })
    made += 1
  }
}
