// A Session runs the view with no terminal.

test "the screen shows the title" {
  var session = ui.Session.new((80, 24))
  frame = session.render((edit provider) => with ui.View = edit provider { show() })
  expect frame.text().contains("HOT WATER ON ITS WAY")
}
