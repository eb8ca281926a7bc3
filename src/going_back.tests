// Pressing g, as the screen shows it.
import ./app { App }
import ./drawings { cell }
import ./game { Heading }
import ./harness { FakeSaves, app_in, app_in_egg, press }
import ./model { Model }
import ./player { go_to, long_dig, tag }
import ./saves { Saves }
import ./swing

with Saves = FakeSaves {}

// Presses the keys, and expects the probe to be there in the side view. Returns the screen.
fn arrive(edit app: App, keys: Str, x: Int, y: Int, heading: Heading) -> Text {
  screen = press(edit app, keys).text()
  expect screen.contains("x {x}  y {y}  z 0") and screen.contains("across x, down y")
  expect app.game.heading == heading
  screen
}

fn expect_g_to_do_nothing(edit app: App) {
  (screen, dig, change_count) = (press(edit app, "").text(), app.game.dig(), Saves.changes.size)
  expect press(edit app, "g").text() == screen
  expect app.game.dig() == dig and Saves.changes.size == change_count
}

test "g leads back to my tag, and stops there" {
  var app = app_in_egg(2)
  _ = arrive(edit app, "{long_dig}aaag", 9, -9, :right)
  expect arrive(edit app, "gg", 11, -9, :right).contains("Space removes this tag")
  expect_g_to_do_nothing(edit app)
}

test "the last step faces the way that it went, and one more g faces the tag" {
  var app = app_in_egg(2)
  expect arrive(edit app, "{long_dig}sg", 11, -9, :up).contains("Space tags this bone")
  expect arrive(edit app, "g", 11, -9, :right).contains("Space removes this tag")
}

test "with a letter that has no tags, g leads to the start" {
  var app = app_in_egg(2)
  _ = arrive(edit app, "{long_dig}ng", 10, -9, :left)
  _ = arrive(edit app, "g".repeat(19), 0, 0, :down)
  expect_g_to_do_nothing(edit app)
  expect arrive(edit app, "[{"g".repeat(20)}", 11, -9, :right).contains("Letter  A  1 tag")
}

test "g steps between two dots that I never stepped between" {
  var app = app_in_egg(2)
  _ = arrive(edit app, "ddsaa", 0, 1, :left)
  _ = arrive(edit app, "g", 0, 0, :up)
}

test "g goes around a hollow that has no dot" {
  var app = app_in_egg(2)
  _ = arrive(edit app, "ddwwaa", 0, -2, :left)
  _ = arrive(edit app, "g", 1, -2, :right)
  _ = arrive(edit app, "ggggg", 0, 0, :left)
  expect app.game.material_at(cell(0, -1)) is :hollow and not app.game.trail.has(cell(0, -1))
}

test "g leads to whichever of the letter's tags is nearer" {
  var app = app_in_egg(2)
  _ = arrive(edit app, "{long_dig}awwd s", 10, -10, :down)
  expect app.game.tags.get(cell(11, -11)) == 0
  _ = arrive(edit app, "g", 10, -11, :up)
  _ = arrive(edit app, "ssg", 11, -9, :right)
}

test "g passes over a nearer tag with another letter" {
  var app = app_in_egg(2)
  _ = arrive(edit app, "{long_dig}awwdn s[g", 10, -9, :down)
}

test "g does nothing in the help, in a question or in the comparison" {
  Saves.is_broken = true  // The question about quitting needs this.
  var app = app_in_egg(2)
  _ = press(edit app, "{long_dig}aaa{each("?", "\r", "q", "\ry")}")
  expect app.screen is not :exploring
  expect_g_to_do_nothing(edit app)
}

test "a swing that g makes is shown like any other, and its next step cuts that short" {
  var app = app_in([".", "."])
  _ = press(edit app, "3d1")
  app.go_back(1s)
  expect [0ms, 119ms, 121ms].map(after => app.pose(1s + after).direction) == [:side, :side, :top]
  app.go_back(1s + 30ms)
  expect app.game.probe == cell(0, 0) and app.pose(1s + 30ms) == swing.at_rest(:top)
}

test "holding g crosses a real egg from slice to slice, as the plain model does" {
  var app = app_in_egg(2)
  egg = app.game.egg
  (first, last) = egg.bones[each(0, 9, 18)].ends
  tag(edit app.game, 0, [first, last])
  go_to(edit app.game, egg.fossil.start)
  _ = press(edit app, "1w")
  var model = Model {
    ..Model.new(egg.fossil.block, egg.fossil.start),
    probe: app.game.probe,
    trail: app.game.trail,
    facing: (0, -1),
    tags: Map.of_pairs([(first, 'A'), (last, 'A')]),
  }

  for _ in 0..60 {
    app.go_back(0s)
    model.press(:g)
    expect app.game.probe == model.probe and Int(app.game.direction) + 1 == model.view
  }

  expect press(edit app, "").text().contains("Space removes this tag")
}
