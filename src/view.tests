// A Session runs the view with no terminal.

// Returns the text on the screen after these keys are typed.
fn screen_after(keys: Str) -> Text {
  var app = App.new(1), session = ui.Session.new((80, 24))
  session.send_keys(keys)
  frame = session.render((edit provider) => with ui.View = edit provider { show(edit app) })
  frame.text()
}

test "the egg is long from the side, and round from the end" {
  expect screen_after("").contains("Slice: side")
  expect screen_after("3").contains("Slice: end")
  expect screen_after("3").count("▓") > screen_after("").count("▓")
}
