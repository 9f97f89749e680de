// What a terminal with only 16 colors is sent for a color, as under TERM=xterm or TERM=screen.
fn sent_in_16(color: Color) -> Text {
  tui.format_runs([tui.Run { text: "x", style: Style { color } }], :ansi16)
}

const bright_red: Color = :numbered(9)
const bright_yellow: Color = :numbered(11)

test "in 16 colors, warm water is yellow and scalding water is red" {
  expect sent_in_16(water_color(48_00)) == sent_in_16(bright_red)
  expect sent_in_16(water_color(39_00)) == sent_in_16(bright_yellow)
}

table Hue | dark: u8 | bright: u8 {
  blue    | 4        | 12
  cyan    | 6        | 14
  green   | 2        | 10
  yellow  | 3        | 11
  red     | 1        | 9
}

// It's none for gray and magenta.
fn hue_in_16(color: Color) -> Hue? {
  Hue.all.first_where(
    hue => [hue.dark, hue.bright].any(number => sent_in_16(:numbered(number)) == sent_in_16(color))
  )
}

test "in 16 colors too, water runs from blue to red as it gets hotter, and never turns back" {
  var hues = List.filled_by(100_01, temperature => hue_in_16(water_color(temperature)))
  hues.dedup()
  expect hues == [some(Hue.blue), some(Hue.cyan), some(Hue.yellow), some(Hue.red)]
}

test "in 16 colors too, only contentment is green, and a complaint is on its own side" {
  reaction = each(Reaction.all)
  hue = hue_in_16(reaction_style(reaction).color)
  expect (hue is some(:green)) == (reaction is :content)
  if reaction is :freezing | :chilly { expect hue is some(:blue | :cyan) }
  if reaction is :scalded | :too_warm { expect hue is some(:yellow | :red) }
}
