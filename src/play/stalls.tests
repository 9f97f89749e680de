// The stalls show the water and the bathers as they really are.
import random
import extra/tui
import /src/bather { Bather, Reaction }
import /src/paint
import /src/roster
import /src/testing/driver { Game }
import /src/testing/fixtures { Move, Turn, random_turn }
import /src/testing/read_back

test "a guest is announced, complains of old water, and storms out if nobody helps" {
  var game = Game.new()
  name = copy game.app.shift.bookings[0].guest.name
  expect game.screen().contains("> 1 {name} <") and game.screen().contains("due in")

  game.type_keys("dddddd")
  game.wait(60)
  expect game.screen().contains("standing water") and not game.screen().contains("HOT")

  game.wait(70)
  expect remarks_shown(game.screen(), ["SCALDING", "BOILING", "HOT HOT"]) == 1
  expect game.screen().contains("sent 7s ago")

  while game.app.shift.records.is_empty() { game.wait(1) }
  expect game.screen().contains("stormed out!")

  game.wait(40)
  expect not game.screen().contains("stormed out!")
}

fn remarks_shown(screen: Str, remarks: [Str]) -> Int {
  remarks.count(remark => screen.contains(remark))
}

test "a stall shows its delay once it's in use, or just ages if that's very long" {
  (others, delay) = each(("", "67.6s"), ("1wwwwwwww2wwwwwwww3wwwwwwww4wwwwwwww", "ages"))
  var game = Game.new(95)
  game.type_keys("5sssdddddd" + others)
  game.run_to(442)
  expect read_back.stalls(game.frame())[4].delay() == ""

  game.run_to(443)
  expect read_back.stalls(game.frame())[4].delay() == delay
  expect game.bather(4).guest.name == "Hilda"
}

test "hot water shows at the valves' end of the pipe, while the spray is still cold" {
  var game = Game.new()
  game.type_keys("s".repeat(12))
  game.run_to(150)
  game.type_keys("d".repeat(12) + "w".repeat(12))
  game.run_to(170)

  (blue, red) = (tui.Color.numbered(27), tui.Color.numbered(196))
  stall = read_back.stalls(game.frame())[0]
  expect stall.pipe().first_items(5).all(cell => cell.style.color == blue)
  expect stall.pipe().last_items(5).all(cell => cell.style.color == red)
  expect not stall.spray().is_empty() and stall.spray().all(drop => drop.style.color == blue)

  game.wait(20)
  spray = read_back.stalls(game.frame())[0].spray()
  expect not spray.is_empty() and spray.all(drop => drop.style.color == red)
}

// Each remark has one of these in it, once its spaces are left out.
table telling_words(reaction: Reaction) -> Str {
  :dry      => "water? Water? soapy"
  :trickle  => "trickle More dribble"
  :freezing => "FREEZING ICE COLD"
  :chilly   => "chilly Warmer cool."
  :content  => "Ahhh right laaa"
  :too_warm => "toowarm Cooler hot."
  :scalded  => "SCALDING BOILING HOT"
}

// A bather who has stepped in wears one of these.
table faces(reaction: Reaction) -> Str {
  :dry      => "(o_o)?"
  :trickle  => "(-_-)"
  :freezing => "(>O<)"
  :chilly   => "(>_<)"
  :content  => "(^_^) (^o^)"
  :too_warm => "(~_~;)"
  :scalded  => "(@O@) (*O*)"
}

// The player sees the water as it really is, in every stall, and hears what each bather thinks.
fn expect_true_stalls(edit game: Game) {
  for at, stall in read_back.stalls(game.frame()) {
    shower = game.app.shift.showers[at]
    pipe = stall.pipe()
    expect pipe.size == shower.pipe.portions.size
    for along, portion in shower.pipe.portions {
      has_diamond = along + 1 == shower.portions_until_all_new
      expect (pipe[along].text == "◆") == has_diamond
      if not has_diamond {
        expect pipe[along].style.color == paint.water_color(portion.temperature)
      }
    }

    felt = shower.visit?.bather.felt
    expect stall.spray().is_empty() == (felt is none)
    if felt is some(portion) {
      expect stall.spray().all(drop => drop.style.color == paint.water_color(portion.temperature))
    }

    visit = shower.visit else continue
    expect_true_bather(stall, visit.bather)
  }
}

fn expect_true_bather(stall: read_back.Stall, person: Bather) {
  (text, reaction, ideal) = (stall.text(), person.reaction(), person.guest.ideal)
  liking = if ideal < 36_00 { "cool" } else if ideal < 41_00 { "warm" } else { "hot" }
  expect text.contains("likes it {liking}")
  expect text.count("♥") == (person.patience + 59) / 60
  expect faces(reaction).words().any(face => text.contains(face)) == (person.ticks_here > 80)

  // Someone who has only just opened the tap says nothing.
  if person.felt is none and person.ticks_here <= 10 { return }
  speech = stall.speech().map(cell => cell.text).join("")
  expect telling_words(reaction).words().any(word => speech.contains(word))
  expect stall.speech().all(cell => cell.style.color == paint.reaction_style(reaction).color)
}

test "the stalls are true to the water, whatever is done at the valves" (
  number: roster.ShiftNumber,
  moves: List<Move>,
) {
  set_time_limit(120s)
  var game = Game.new(number)
  for move in moves {
    game.make(move)
    if game.app.screen is not :working { return }
    expect_true_stalls(edit game)
  }

  game.type_keys(" ")
  expect_true_stalls(edit game)
}

test "the stalls are true to the water through a shift with every remark and color in it" {
  var game = Game.new(7), rng = random.new(1)

  // Random moves seldom leave a bather short of water, so shower 4 is a trickle and 5 is shut.
  game.type_keys("4sssddddd5ssssdddddd")
  var remarks = Set<Text>(), colors = Set<Text>()
  while game.app.screen is :working {
    expect_true_stalls(edit game)
    for stall in read_back.stalls(game.frame()) {
      if not stall.speech().is_empty() {
        remarks.add(stall.speech().map(cell => cell.text).join(""))
      }

      for drop in stall.spray() { colors.add("{drop.style.color}") }
    }

    turn = Turn { ..random_turn(edit rng, reach: 6), shower: rng.below(3) }
    game.make(Move { turn, ticks: 5 })
  }

  expect remarks.size == 21 and colors.size == 8
}
