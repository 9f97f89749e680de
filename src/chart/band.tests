test "in 16 colors, a dim row is still stippled in green on black" {
  expect tui.format_runs([tui.Run { text: "░", style: Shade.dim.style() }], :ansi16)
    == "\x1b[0;32;40m░\x1b[0m"
}
