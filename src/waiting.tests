import ./app { Turn }
import ./harness { FakeSaves, app_in, press, render }
import ./keys { ctrl_c, ctrl_z }

with Saves = FakeSaves {}

test "the skeleton isn't shown if the game is stopped before the opening is saved" {
  var app = app_in([".B"])
  Saves.is_stopping = true
  expect not press(edit app, " \ry").text().contains("The real one")
}

test "a key that's in line when the opening's wait ends does nothing" {
  var app = app_in([".B"]), session = ui.Session.new((80, 24))
  session.send_keys("\ry")
  expect render(edit session, edit app).text().contains("Opening the egg")
  session.advance(1s)
  session.send_keys(each("n", "q", "d"))
  expect render(edit session, edit app).text().contains("The real one") and not session.has_quit()
  session.advance(1s)
  _ = render(edit session, edit app)
  expect app.screen is :comparing(_, turn) and turn == Turn {} and not session.has_quit()
}

test "quitting doesn't ask while saves work" {
  var app = app_in([".B"]), session = ui.Session.new((80, 24))
  session.send_keys(each("q", " q", " ?q"))
  _ = render(edit session, edit app)
  expect session.has_quit()
}

test "while saves fail, quitting asks first if there are tags to lose" {
  Saves.is_broken = true
  (earlier, keys, has_quit) = each(
    ("", "q", true),
    ("", " q", false),
    ("", " qn", false),
    ("", " qy", true),
    (" \ry", "q", true),
  )
  var app = app_in([".B"]), session = ui.Session.new((80, 24))
  _ = press(edit app, earlier)
  session.send_keys(keys)
  _ = render(edit session, edit app)
  expect session.has_quit() == has_quit
}

test "on every screen, Ctrl-C and Ctrl-Z save before they stop the game" {
  Saves.is_broken = true  // The question about quitting needs this.
  var app = app_in([".B"]), session = ui.Session.new((80, 24))
  _ = press(edit app, each(" ", " ?", " q", " \r", " \ry"))
  (screen, flush_count, is_ctrl_c) = (app.screen, Saves.flush.calls.size, each(true, false))
  session.send_keys(if is_ctrl_c { ctrl_c } else { ctrl_z })
  _ = render(edit session, edit app)
  expect Saves.flush.calls.size == flush_count + 1 and app.screen == screen
  expect session.has_quit() == is_ctrl_c and (app.phase is :interrupted) == is_ctrl_c
  expect session.take_hand_over() != is_ctrl_c
}

test "Ctrl-Z doesn't stop the game in the middle of a wait" {
  Saves.is_stopping = true  // The wait never ends.
  var app = app_in([".B"]), session = ui.Session.new((80, 24))
  session.send_keys("{each("q", "\ry")}{ctrl_z}")
  _ = render(edit session, edit app)
  expect session.active_events().has(:key(:char('z'), :ctrl))

  // Nor is it kept for afterwards.
  Saves.is_stopping = false
  session.advance(1s)
  _ = render(edit session, edit app)
  expect not session.take_hand_over()
}
