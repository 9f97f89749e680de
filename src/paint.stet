// The colors, and ways of drawing that the screens share.
import extra/tui { Color, Frame, Style }
import ./bather { Reaction }
import ./water { Temperature, ticks_per_second }

// Every screen is drawn at this size, in the middle of the terminal.
pub const columns = 80
pub const rows = 24

// The game brings its own background, since pale water wouldn't show on a light theme.
pub const night: Color = :numbered(233)
pub const spotlight: Color = :numbered(236)

pub const plain = Style { color: :numbered(252) }
pub const strong = Style { color: :numbered(231), bold: true }
pub const quiet = Style { color: :numbered(246) }
pub const faint = Style { color: :numbered(240) }
pub const hot = Style { color: :numbered(203) }
pub const cold = Style { color: :numbered(39) }
pub const gold = Style { color: :numbered(220), bold: true }
pub const chosen = Style { ..gold, reverse: true }

// The bands are wider than a bather's tolerance, so a pipe's color is a hint and not an answer.
// The colors have to stay in order when a terminal has only 16, where some oranges turn red and
// others yellow.
pub table water_color(temperature: Temperature) -> Color {
  0..=24_99     => :numbered(27)
  25_00..=29_99 => :numbered(33)
  30_00..=33_99 => :numbered(81)
  34_00..=37_99 => :numbered(159)
  38_00..=41_99 => :numbered(222)
  42_00..=45_99 => :numbered(214)
  46_00..=50_99 => :numbered(202)
  else          => :numbered(196)
}

// A terminal's colors from 16 to 231 are a cube, with six levels each of red, green and blue. Any
// other color counts as gray.
spec fn primaries(color: Color) -> (Int, Int, Int) {
  :numbered(number) = color else return (0, 0, 0)
  place = Int(number) - 16
  if 0 <= place < 216 { (place / 36, place / 6 % 6, place % 6) } else { (0, 0, 0) }
}

// How far a color is along the way from blue, through white, to red. It's below 0 on the blue side.
spec fn warmth(color: Color) -> Int {
  (red, green, blue) = primaries(color)
  6 * (red - blue) + green * (blue - red).sign()
}

spec fn is_green(color: Color) -> Bool {
  (red, green, blue) = primaries(color)
  green > max(red, blue)
}

// Color is the player's only sight of the temperature, so it mustn't mislead them.
pub proof fn water_color_is_true(cooler: Temperature, hotter: Temperature) {
  require cooler <= hotter

  spec first = water_color(cooler)
  spec second = water_color(hotter)

  // Hotter water is never drawn bluer. It's on the blue side below 38°, and the red side from
  // there.
  claim first == second or warmth(first) < warmth(second)
  claim if cooler < 38_00 { warmth(first) < 0 } else { warmth(first) > 0 }

  // A difference of 5° shows, for any water that a bather could want.
  claim if hotter - cooler >= 5_00 and 25_00 <= hotter and cooler <= 50_00 { first != second }
}

// But it's no thermometer, since every color covers 4° or more.
pub proof fn water_color_is_coarse(below: Temperature, within: Temperature, above: Temperature) {
  require below < within < above

  claim if water_color(below) != water_color(within) and water_color(within) != water_color(above) {
    above - below > 4_00
  }
}

// Comfort is green, a complaint of cold is blue and one of heat is red. No two reactions look
// alike, apart from the two for too little water.
pub proof fn reaction_style_is_true(reaction: Reaction, other: Reaction) {
  spec color = reaction_style(reaction).color

  claim is_green(color) == (reaction is :content)
  claim if reaction is :freezing | :chilly { warmth(color) < 0 }
  claim if reaction is :scalded | :too_warm { warmth(color) > 0 }
  claim if reaction != other and color == reaction_style(other).color {
    reaction is :dry | :trickle and other is :dry | :trickle
  }
}

pub table reaction_style(reaction: Reaction) -> Style {
  :dry or :trickle => Style { color: :numbered(183) }
  :freezing        => Style { color: :numbered(39), bold: true }
  :chilly          => Style { color: :numbered(117) }
  :content         => Style { color: :numbered(114) }
  :too_warm        => Style { color: :numbered(215) }
  :scalded         => Style { color: :numbered(203), bold: true }
}

pub fn put_centered(edit frame: Frame, row: Int, text: Str, style: Style) {
  frame.put((frame.columns - tui.display_width(text)) / 2, row, text, style)
}

pub fn put_right(edit frame: Frame, row: Int, text: Str, style: Style) {
  frame.put(frame.columns - 1 - tui.display_width(text), row, text, style)
}

// Draws a row of keys, each followed by what it does.
pub fn put_keys(edit frame: Frame, column: Int, row: Int, keys: [(Str, Str)], gap: Size = 3) {
  frame.put(column, row, "", plain)
  for (key, action) in keys {
    frame.append(key, strong)
    frame.append(" {action}" + " ".repeat(gap), quiet)
  }
}

// Gives a background to every cell that has none.
pub fn fill_background(edit frame: Frame, background: Color) {
  for row, runs in frame.runs() { fill_row(edit frame, row, runs, background) }
}

// The same for one row, which holds these runs.
pub fn fill_row(edit frame: Frame, row: Int, runs: [tui.Run], background: Color) {
  frame.put(0, row, " ".repeat(frame.columns), Style { background })
  frame.put(0, row, "", plain)
  for run in runs {
    is_bare = run.style.background is :usual
    frame.append(run.text, if is_bare { Style { ..run.style, background } } else { run.style })
  }
}

pub fn seconds(ticks: Size) -> Text { "{(F64(ticks) / F64(ticks_per_second)).to_fixed(1)}s" }

// In full, with no trailing zeros.
pub fn degrees(hundredths: Int) -> Text { "{F64(hundredths) / 100.0}°" }

pub fn dollars(cents: Size) -> Text { "${cents / 100}.{(cents % 100).zero_pad(2)}" }

expect seconds(42) == "4.2s" and seconds(100) == "10.0s"
expect dollars(5) == "$0.05" and dollars(1230) == "$12.30"
