// A Session runs the view with no terminal.

test "the screen shows the weight table" {
  var session = ui.Session.new((80, 24))
  frame = session.render((edit provider) => with ui.View = edit provider { show() })
  expect frame.text().contains("weight    1024   820   655")
}
