// What a terminal with only 16 colors is sent for a color, as under TERM=xterm or TERM=screen.
fn sent_in_16(color: Color) -> Text {
  tui.format_runs([tui.Run { text: "x", style: Style { color } }], :ansi16)
}

const bright_red: Color = :numbered(9)
const bright_yellow: Color = :numbered(11)

test "in 16 colors, warm water is yellow and scalding water is red" {
  expect sent_in_16(water_color(48_00)) == sent_in_16(bright_red)
  expect sent_in_16(water_color(39_00)) == sent_in_16(bright_yellow)
}
