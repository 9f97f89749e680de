fn plotted(columns: Size, rows: Size, heights: [Size?]) -> Plot {
  Plot.new(columns, rows, heights.map(each => each.map(height => Point {
    height,
    style: Style {},
  })))
}

fn Plot.text(self) -> List<Text> {
  var frame = Frame.new((10, @lines.size))
  @draw(edit frame, 0, 0)
  frame.text().lines().map(line => "{line.trim_end()}")
}

test "a few points are stretched across the width, and joined" {
  expect plotted(4, 2, [0, 7]).text() == ["  ⡏⠉", "⣀⣀⡇"]
}

test "a missing point leaves a gap" { expect plotted(3, 1, [0, none, 3]).text() == ["⣀ ⠉"] }

test "a spike shows among many points" {
  var heights = List<Size?>()
  for at in 0..400 {
    heights.push(if at == 120 { 3 } else { 0 })
  }

  expect plotted(2, 1, heights).text() == ["⣸⣀"]
}
