fn plotted(columns: Size, rows: Size, heights: [Int?]) -> Plot {
  Plot.new(columns, rows, heights.map(each => each.map(height => Point {
    height,
    style: Style {},
  })))
}

fn Plot.text(self) -> List<Text> {
  var frame = Frame.new((10, @lines.size))
  @draw(edit frame, 0, 0)
  frame.text().split('\n').map(line => "{line.trim_end()}")
}

test "a few points are stretched across the width, and joined" {
  expect plotted(4, 2, [0, 7]).text() == ["  ⡏⠉", "⣀⣀⡇"]
}

test "a missing point leaves a gap" { expect plotted(3, 1, [0, none, 3]).text() == ["⣀ ⠉"] }

test "a spike shows among many points" {
  var heights = List<Int?>()
  for at in 0..400 {
    heights.push(if at == 120 { 3 } else { 0 })
  }

  expect plotted(2, 1, heights).text() == ["⣸⣀"]
}

test "a line runs to the edge and stops, and comes back in from that edge" {
  (above, below) = each((8, -1), (90, -90))
  expect plotted(4, 2, [4, above, above, 4]).text() == ["⣀⡇ ⣇", ""]
  expect plotted(4, 2, [3, below, below, 3]).text() == ["", "⠉⡇ ⡏"]
}

test "a line from beyond one edge to beyond the other crosses the plot" {
  expect plotted(3, 2, [8, -1, 8]).text() == [" ⡇⡇", " ⡇⡇"]
}

test "no line leads over a gap to the edge, or back from it" {
  expect plotted(5, 1, [1, none, each(4, -1), none, 1]).text() == ["⠤   ⠤"]
}

const alarm = Style { bold: true }

fn alert(height: Int) -> Point? { Point { height, style: alarm, urgency: :alert } }
fn calm(height: Int) -> Point? { Point { height, style: Style {} } }

test "an alert beyond the edge has an arrow, wherever its line doesn't show" {
  expect Plot.new(5, 2, [calm(4), alert(8), alert(90), alert(8), calm(4)]).text() == ["⣀⡇▲▲⣇", ""]
  expect Plot.new(5, 2, [alert(-1), alert(-90), calm(3), alert(-1), alert(-1)]).text()
    == ["", "▼▼⡏⡇▼"]
}

test "an alert beyond the edge keeps its style in the cell where the line comes back" {
  plot = Plot.new(1, 2, [alert(8), calm(0)])
  expect plot.text() == ["⢸", "⢸"]
  expect plot.lines.map(line => line[0].style) == [alarm, Style {}]
}

test "a plot knows of an alert beyond its edge, even if the line hides the arrow" {
  (height, is_beyond) = each((-1, true), (0, false), (7, false), (8, true))
  expect Plot.new(1, 2, [alert(height), calm(4)]).has_alert_beyond_edge() == is_beyond
  expect not Plot.new(1, 2, [calm(height), alert(4)]).has_alert_beyond_edge()
}
