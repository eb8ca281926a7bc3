// Moving, swinging and tagging, as the screen shows them. g has going_back.tests.
import random
import extra/tui { Style }
import ./drawings { characters_of }
import ./harness { FakeSaves, app_in, app_in_egg, press, render }
import ./keys { down, right, shift_tab }
import ./model { Model, Press }
import ./swing

with Saves = FakeSaves {}

// The glyphs and the style of the cell that's this far from the probe, on a screen of 80 by 24.
fn drawn_at(
  screen: [List<(Char, Style)>],
  cells_right: Int,
  cells_down: Int,
) -> List<(Char, Style)> {
  column = 2 * (13 + cells_right)
  copy screen[11 + cells_down][column..column + 2]
}

test "the arrows and the letters move the probe, which leaves a trail" {
  var app = app_in(["....B/###."])
  screen = press(edit app, each("ddds", "{right}{right}{right}{down}")).text()
  expect screen.contains("x 3  y 1  z 0") and screen.contains("▒· · · · ██▒")
}

test "each arrow moves the probe the way that it points" {
  (key, place) = each(
    (Press.left, "x 0  y 1"),
    (Press.right, "x 2  y 1"),
    (Press.up, "x 1  y 0"),
    (Press.down, "x 1  y 2"),
  )
  var app = app_in([".../.../..."])
  expect press(edit app, "ds{key.bytes}").text().contains(place)
}

test "one key swings the slice to either of the other directions" {
  (keys, direction) = each(
    ("\t", Direction.top),
    (shift_tab, Direction.end),
    ("\t\t\t", Direction.side),
    ("2", Direction.top),
    ("3", Direction.end),
    ("31", Direction.side),
  )
  var app = app_in(["."])
  screen = press(edit app, keys)
  expect app.game.direction == direction
  expect ui.highlighted_text(screen).contains(direction.name)
}

test "a swing narrows the slice for a moment, unless the probe moves" {
  var app = app_in(["."]), session = ui.Session.new((80, 24))
  full = render(edit session, edit app).text().count("▒")
  session.send_keys("3")
  _ = render(edit session, edit app)
  session.advance(80ms)
  expect render(edit session, edit app).text().count("▒") < full * 6 / 10
  if each(true, false) { session.send_keys("d") } else { session.advance(200ms) }
  expect render(edit session, edit app).text().count("▒") == full and app.swing is none
}

test "a swing goes from the slice that was left to the one that the probe now moves in" {
  var app = app_in(["."])
  app.swing_to(:top, 1s)
  expect [0ms, 119ms, 121ms].map(after => app.pose(1s + after).direction) == [:side, :side, :top]
  expect app.pose(1s + 240ms) == swing.at_rest(:top)
}

test "on the screen, each two slices agree along the line that they share" (keys: List<Heading>) {
  var app = app_in_egg(1)
  for index, heading in keys {
    app.game.step(heading)
    if index % 2 == 0 { app.game.toggle_tag() }
    if index % 3 == 0 { app.game.swing_to(app.game.direction.next()) }
  }

  side = characters_of(press(edit app, "1"))
  top = characters_of(press(edit app, "2"))
  end = characters_of(press(edit app, "3"))
  for along in -11..=11 {
    expect drawn_at(side, along, 0) == drawn_at(top, along, 0)
    expect drawn_at(side, 0, along) == drawn_at(end, 0, along)
    expect drawn_at(top, 0, along) == drawn_at(end, along, 0)
  }
}

test "each key does what a plain model says, in the game and on the screen" (seed: u32) {
  // The hollow in the middle has bone on four sides.
  var app = app_in(["..../...B/B..#", ".B../B.B./#B.#", "#..B/B.../##B#"])
  var model = Model.new(app.game.egg.fossil.block, app.game.probe), rng = random.new(seed)
  for _ in 0..60 {
    key = Press.all[rng.below(Press.all.size)]
    screen = press(edit app, key.bytes)
    model.press(key)
    expect app.game.probe == model.probe
    expect Map.of_pairs(app.game.tags.map((at, letter) => (at, u8('A' + letter)))) == model.tags

    characters = characters_of(screen)
    for row in -3..=3 {
      for column in -3..=3 {
        drawn = drawn_at(characters, column, row)
        expect "{drawn[0].0}{drawn[1].0}" == model.glyphs_at((column, row))
      }
    }

    text = screen.text()
    tag_count = model.tags.count((_, letter) => letter == model.letter)
    expect text.contains("x {model.probe.x}  y {model.probe.y}  z {model.probe.z}")
    expect text.contains("across {["x, down y", "x, down z", "z, down y"][model.view - 1]}")
    expect text.contains("Letter  {Char(model.letter)}  {tag_count} tag")
  }
}

test "a key is saved if it changes the dig, and only then" {
  (keys, count) = each(
    ("d", 0),
    ("1", 0),
    ("n", 0),
    ("??", 0),
    ("\rn", 0),
    ("w", 1),
    ("2", 1),
    (" ", 1),
    ("]", 1),
    ("][", 2),
    ("g", 0),
    (" g", 1),
    (" wgg", 3),
  )
  var app = app_in([".B"])
  _ = press(edit app, keys)
  expect Saves.changes.size == count
  if Saves.changes.last() is some(last) { expect last == :dug(app.game.dig()) }
}
