import random
import extra/tui { Color, Frame, Style }
import ./drawings { cell, characters_of, dots_of }
import ./harness { FakeSaves, app_in, app_in_egg, opened, press, render, three_bones_traced }
import ./keys { ctrl_c, ctrl_z, down, escape, right, shift_tab }
import ./model { Model, Press }
import ./player { exposed_cells, go_to, long_dig, perfect_keys, tag }
import ./shelf { Row }
import ./swing
import ./section

with Saves = FakeSaves {}

test "the arrows and the letters move the probe, which leaves a trail" {
  var app = app_in(["....B/###."])
  screen = press(edit app, each("ddds", "{right}{right}{right}{down}")).text()
  expect screen.contains("x 3  y 1  z 0") and screen.contains("▒· · · · ██▒")
}

test "each arrow moves the probe the way that it points" {
  (key, place) = each(
    (Press.left, "x 0  y 1"),
    (Press.right, "x 2  y 1"),
    (Press.up, "x 1  y 0"),
    (Press.down, "x 1  y 2"),
  )
  var app = app_in([".../.../..."])
  expect press(edit app, "ds{key.bytes}").text().contains(place)
}

test "one key swings the slice to either of the other directions" {
  (keys, direction) = each(
    ("\t", section.Direction.top),
    (shift_tab, section.Direction.end),
    ("\t\t\t", section.Direction.side),
    ("2", section.Direction.top),
    ("3", section.Direction.end),
    ("31", section.Direction.side),
  )
  var app = app_in(["."])
  screen = press(edit app, keys)
  expect app.game.direction == direction
  expect ui.highlighted_text(screen).contains(direction.name)
}

test "a swing narrows the slice for a moment, unless the probe moves" {
  var app = app_in(["."]), session = ui.Session.new((80, 24))
  full = render(edit session, edit app).text().count("▒")
  session.send_keys("3")
  _ = render(edit session, edit app)
  session.advance(80ms)
  expect render(edit session, edit app).text().count("▒") < full * 6 / 10
  if each(true, false) { session.send_keys("d") } else { session.advance(200ms) }
  expect render(edit session, edit app).text().count("▒") == full and app.swing is none
}

test "a swing goes from the slice that was left to the one that the probe now moves in" {
  var app = app_in(["."])
  app.swing_to(:top, 1s)
  expect [0ms, 119ms, 121ms].map(after => app.pose(1s + after).direction) == [:side, :side, :top]
  expect app.pose(1s + 240ms) == swing.at_rest(:top)
}

test "a swing that g makes is shown like any other, and its next step cuts that short" {
  var app = app_in([".", "."])
  _ = press(edit app, "3d1")
  app.go_back(1s)
  expect [0ms, 119ms, 121ms].map(after => app.pose(1s + after).direction) == [:side, :side, :top]
  app.go_back(1s + 30ms)
  expect app.game.probe == cell(0, 0) and app.pose(1s + 30ms) == swing.at_rest(:top)
}

test "the panel counts down the steps to bone" {
  var app = app_in(["...B"])
  expect press(edit app, "").text().contains("Echo: bone in 2 steps")
  expect press(edit app, "d").text().contains("Echo: bone in 1 step")
  expect press(edit app, "d").text().contains("Echo: bone is touching")
  expect press(edit app, " ").text().contains("Echo: silent")
}

// What the panel says once the probe is back where it started.
fn echo_at_start(edit app: App) -> Text {
  go_to(edit app.game, cell(0, 0, 0))
  line = press(edit app, "").text().lines().first_where(each => each.contains("Echo: ")) else ""
  line.cut_text("Echo: ").1 else panic("the panel has no echo")
}

test "the echo leads to the last bone with no tag, though other bones' tags are all around it" {
  var app = app_in_egg(3)
  neck = app.game.egg.bones.find_where(bone => bone.name == "neck") else panic("there's no neck")
  for letter, cells in exposed_cells(app.game.egg.value) {
    if letter != neck { tag(edit app.game, letter, cells) }
  }

  expect echo_at_start(edit app) == "bone in 30 steps" and opened(app).contains("Score: 95 of")
  tag(edit app.game, neck, [cell(-20, -4, -3)])
  expect echo_at_start(edit app) == "silent" and opened(app).contains("Score: 96 of")
  tag(edit app.game, neck, [cell(-20, -4, -3)])
  expect echo_at_start(edit app) == "bone in 30 steps"
}

test "until then, the echo leads to bone that has no tag nearby" {
  var app = three_bones_traced()
  expect echo_at_start(edit app) == "bone in 10 steps"
}

test "a tag shows on its cell, and the panel says what Space would do" {
  var app = app_in([".B"])
  expect press(edit app, "").text().contains("Space tags this bone")
  tagged = press(edit app, " ").text()
  expect tagged.contains("@>A ▒") and tagged.contains("1 tag") and tagged.contains("Space removes")
  expect press(edit app, "n").text().contains("Space turns A into B")
  expect press(edit app, "]][ 2").text().contains("@>C ▒")
}

fn characters_in(screen: Frame, color: Color) -> Int {
  screen.runs()
    .sum(row => row.sum(run => if run.style.color == color { run.text.char_count() } else { 0 }))
}

test "two tags with the same letter make a line in the sketch" {
  layers = ["{".".repeat(21)}/{"B".repeat(21)}"]
  walk = "d".repeat(20)
  var same = app_in(layers), different = app_in(layers)
  expect characters_in(press(edit same, " {walk} 2"), palette.letter_color(0)) >= 7

  // A tag alone is a small cross, and this one lies on a corner between characters.
  expect characters_in(press(edit different, " {walk}n 2"), palette.letter_color(0)) == 3
}

// The glyphs and the style of the cell that's this far from the probe, on a screen of 80 by 24.
fn drawn_at(
  screen: [List<(Char, Style)>],
  cells_right: Int,
  cells_down: Int,
) -> List<(Char, Style)> {
  column = 2 * (13 + cells_right)
  copy screen[11 + cells_down][column..column + 2]
}

test "on the screen, each two slices agree along the line that they share" (keys: List<Heading>) {
  var app = app_in_egg(1)
  for index, heading in keys {
    app.game.step(heading)
    if index % 2 == 0 { app.game.toggle_tag() }
    if index % 3 == 0 { app.game.swing_to(app.game.direction.next()) }
  }

  side = characters_of(press(edit app, "1"))
  top = characters_of(press(edit app, "2"))
  end = characters_of(press(edit app, "3"))
  for along in -11..=11 {
    expect drawn_at(side, along, 0) == drawn_at(top, along, 0)
    expect drawn_at(side, 0, along) == drawn_at(end, 0, along)
    expect drawn_at(top, 0, along) == drawn_at(end, along, 0)
  }
}

test "each key does what a plain model says, in the game and on the screen" (seed: u32) {
  // The hollow in the middle has bone on four sides.
  var app = app_in(["..../...B/B..#", ".B../B.B./#B.#", "#..B/B.../##B#"])
  var model = Model.new(app.game.egg.fossil.block, app.game.probe), rng = random.new(seed)
  for _ in 0..60 {
    key = Press.all[rng.below(Press.all.size)]
    screen = press(edit app, key.bytes)
    model.press(key)
    expect app.game.probe == model.probe
    expect Map.of_pairs(app.game.tags.map((at, letter) => (at, u8('A' + letter)))) == model.tags

    characters = characters_of(screen)
    for row in -3..=3 {
      for column in -3..=3 {
        drawn = drawn_at(characters, column, row)
        expect "{drawn[0].0}{drawn[1].0}" == model.glyphs_at((column, row))
      }
    }

    text = screen.text()
    tag_count = model.tags.count((_, letter) => letter == model.letter)
    expect text.contains("x {model.probe.x}  y {model.probe.y}  z {model.probe.z}")
    expect text.contains("across {["x, down y", "x, down z", "z, down y"][model.view - 1]}")
    expect text.contains("Letter  {Char(model.letter)}  {tag_count} tag")
  }
}

// Presses the keys, and expects the probe to be there in the side view. Returns the screen.
fn arrive(edit app: App, keys: Str, x: Int, y: Int, heading: Heading) -> Text {
  screen = press(edit app, keys).text()
  expect screen.contains("x {x}  y {y}  z 0") and screen.contains("across x, down y")
  expect app.game.heading == heading
  screen
}

fn expect_g_to_do_nothing(edit app: App) {
  (screen, dig, change_count) = (press(edit app, "").text(), app.game.dig(), Saves.changes.size)
  expect press(edit app, "g").text() == screen
  expect app.game.dig() == dig and Saves.changes.size == change_count
}

test "g leads back to my tag, and stops there" {
  var app = app_in_egg(2)
  _ = arrive(edit app, "{long_dig}aaag", 9, -9, :right)
  expect arrive(edit app, "gg", 11, -9, :right).contains("Space removes this tag")
  expect_g_to_do_nothing(edit app)
}

test "the last step faces the way that it went, and one more g faces the tag" {
  var app = app_in_egg(2)
  expect arrive(edit app, "{long_dig}sg", 11, -9, :up).contains("Space tags this bone")
  expect arrive(edit app, "g", 11, -9, :right).contains("Space removes this tag")
}

test "with a letter that has no tags, g leads to the start" {
  var app = app_in_egg(2)
  _ = arrive(edit app, "{long_dig}ng", 10, -9, :left)
  _ = arrive(edit app, "g".repeat(19), 0, 0, :down)
  expect_g_to_do_nothing(edit app)
  expect arrive(edit app, "[{"g".repeat(20)}", 11, -9, :right).contains("Letter  A  1 tag")
}

test "g steps between two dots that I never stepped between" {
  var app = app_in_egg(2)
  _ = arrive(edit app, "ddsaa", 0, 1, :left)
  _ = arrive(edit app, "g", 0, 0, :up)
}

test "g goes around a hollow that has no dot" {
  var app = app_in_egg(2)
  _ = arrive(edit app, "ddwwaa", 0, -2, :left)
  _ = arrive(edit app, "g", 1, -2, :right)
  _ = arrive(edit app, "ggggg", 0, 0, :left)
  expect app.game.material_at(cell(0, -1)) is :hollow and not app.game.trail.has(cell(0, -1))
}

test "g leads to whichever of the letter's tags is nearer" {
  var app = app_in_egg(2)
  _ = arrive(edit app, "{long_dig}awwd s", 10, -10, :down)
  expect app.game.tags.get(cell(11, -11)) == 0
  _ = arrive(edit app, "g", 10, -11, :up)
  _ = arrive(edit app, "ssg", 11, -9, :right)
}

test "g passes over a nearer tag with another letter" {
  var app = app_in_egg(2)
  _ = arrive(edit app, "{long_dig}awwdn s[g", 10, -9, :down)
}

test "g does nothing in the help, in a question or in the comparison" {
  Saves.is_broken = true  // The question about quitting needs this.
  var app = app_in_egg(2)
  _ = press(edit app, "{long_dig}aaa{each("?", "\r", "q", "\ry")}")
  expect app.screen is not :exploring
  expect_g_to_do_nothing(edit app)
}

test "holding g crosses a real egg from slice to slice, as the plain model does" {
  var app = app_in_egg(2)
  egg = app.game.egg
  (first, last) = egg.bones[each(0, 9, 18)].ends
  tag(edit app.game, 0, [first, last])
  go_to(edit app.game, egg.fossil.start)
  _ = press(edit app, "1w")
  var model = Model {
    ..Model.new(egg.fossil.block, egg.fossil.start),
    probe: app.game.probe,
    trail: app.game.trail,
    facing: (0, -1),
    tags: Map.of_pairs([(first, 'A'), (last, 'A')]),
  }

  for _ in 0..60 {
    app.go_back(0s)
    model.press(:g)
    expect app.game.probe == model.probe and Int(app.game.direction) + 1 == model.view
  }

  expect press(edit app, "").text().contains("Space removes this tag")
}

test "opening shows the score, each bone and each wrong match" {
  var app = app_in([".....#/BBB#BB"])
  screen = press(edit app, " dd dd \ry").text()
  expect screen.contains("Egg 0 held a Tyrannosaurus. Score: 30 of 100")
  expect screen.contains("Bones found: 2 of 2   Correct matches: 1   Wrong (×): 1")
  expect screen.contains("A 50% bone 1        A 12% bone 2") and screen.count("×") == 2
}

test "a wrong match costs a point, and leaves each bone's percentage as it was" {
  var app = three_bones_traced()
  right_only = opened(app)
  expect right_only.contains("Score: 14 of") and right_only.lines()[1].ends_with("Wrong (×): 0")

  tag(edit app.game, 3, [cell(0, 4, 10), cell(0, 9, -3)])
  screen = opened(app)
  expect ["A100% left rib 2", "B100% right rib 2", "C100% right thigh b"].all(
    finding => screen.contains(finding)
  )
  expect screen.contains("Score: 13 of")
  expect screen.lines()[1].ends_with("Wrong (×): 1, 1 point off each")
}

test "wrong matches don't take the score below 0" {
  var app = app_in_egg(2)
  tag(edit app.game, 0, [cell(-2, -2, 6), cell(-2, 4, -5), cell(2, -1, -8)])
  screen = opened(app)
  expect screen.count(" 8% ") == 3 and screen.contains("Score: 0 of")
  expect screen.lines()[1].ends_with("Wrong (×): 2, 1 point off each")
}

test "a spare letter on every bone isn't free" {
  var app = app_in_egg(2)
  egg = app.game.egg
  for letter, cells in exposed_cells(egg.value) {
    (first, last) = egg.bones[letter].ends
    spare = cells.first_where(at => at != first and at != last) else panic("only its ends show")
    tag(edit app.game, letter, [first, last])
    tag(edit app.game, 'V' - 'A', [spare])
  }

  screen = opened(app)
  expect screen.count("100% ") == 21 and screen.contains("Score: 80 of")
  expect screen.lines()[1].ends_with("Wrong (×): 20, 1 point off each")
}

test "with no tags, the player's half of the comparison is empty" {
  var app = app_in([".B"])
  screen = press(edit app, "\ry")
  expect screen.text().contains("Bones found: 0 of 1   Correct matches: 0   Wrong (×): 0")
  expect screen.text().lines()[2].words().list().join(" ") == "Your skeleton The real one"
  expect not dots_of(screen).is_empty() and dots_of(screen).keys().all(((x, _)) => x > 0)
}

test "each bone is listed with the letter that traced it" {
  var app = app_in(["...../B#B#B"])
  screen = press(edit app, "] dddd] \ry").text()
  expect screen.contains("B100% bone 1           0% bone 2        C100% bone 3")
}

test "A and N, which share a color, are written once in each picture" {
  var app = app_in_egg(2)
  tag(edit app.game, 0, [cell(-2, -2, 6), cell(0, 8, 8)])
  tag(edit app.game, 13, [cell(2, -1, -8), cell(7, 1, -8)])
  screen = press(edit app, "\ry")
  expect screen.text().contains("Score: 9 of")

  // The pictures are side by side, between their titles and the list.
  characters = characters_of(screen)
  for left in [0, 40] {
    letters = characters[3..17].flat_map(
      row => row[left..left + 40].filter(((char, _)) => char is 'A'..='Z')
    )
    expect letters == [('A', palette.tag_style(0)), ('N', palette.tag_style(13))]
  }
}

test "the summary tells correct matches from wrong ones" {
  var app = app_in([".....#/BBB#BB"])
  expect press(edit app, " d d dd \ry").text().contains("Correct matches: 2   Wrong (×): 1")
}

test "each arrow turns the near side of the skeletons the way that it points" {
  (key, expected) = each(
    (Press.left, Turn { around: 10 }),
    (Press.right, Turn { around: 350 }),
    (Press.up, Turn { over: 350 }),
    (Press.down, Turn { over: 10 }),
  )
  var app = app_in([".B"])
  for keys in ["\ry", key.bytes] { _ = press(edit app, keys) }
  expect app.screen is :comparing(_, turn) and turn == expected
}

test "the search goes on unless opening is confirmed" {
  var app = app_in([".B"])
  expect press(edit app, " \r").text().contains("Open the egg?")
  _ = press(edit app, "\r {each("n", escape)}")
  expect app.screen is :exploring and app.game.tags.size == 1 and app.game.letter == 0
}

test "a key is saved if it changes the dig, and only then" {
  (keys, count) = each(
    ("d", 0),
    ("1", 0),
    ("n", 0),
    ("??", 0),
    ("\rn", 0),
    ("w", 1),
    ("2", 1),
    (" ", 1),
    ("]", 1),
    ("][", 2),
    ("g", 0),
    (" g", 1),
    (" wgg", 3),
  )
  var app = app_in([".B"])
  _ = press(edit app, keys)
  expect Saves.changes.size == count
  if Saves.changes.last() is some(last) { expect last == :dug(app.game.dig()) }
}

test "the skeleton isn't shown if the game is stopped before the opening is saved" {
  var app = app_in([".B"])
  Saves.is_stopping = true
  expect not press(edit app, " \ry").text().contains("The real one")
}

test "a key that's in line when the opening's wait ends does nothing" {
  var app = app_in([".B"]), session = ui.Session.new((80, 24))
  session.send_keys("\ry")
  expect render(edit session, edit app).text().contains("Opening the egg")
  session.advance(1s)
  session.send_keys(each("n", "q", "d"))
  expect render(edit session, edit app).text().contains("The real one") and not session.has_quit()
  expect app.screen is :comparing(_, turn) and turn == Turn {}
}

test "a random egg is neither on the shelf nor in use" {
  set_time_limit(120s)
  Saves.shelf.answer_next(:rows(List.filled_by(99_000, egg => Row {
    egg: u32(egg),
    tag_count: 0,
    best: none,
    fingerprint: 0,
  })))

  Saves.enter.answer_next(:in_use)
  egg = App.enter_random().game.egg.number
  expect 99_000 <= egg < 100_000 and egg != Saves.enter.calls[0].args.egg
}

test "quitting doesn't ask while saves work" {
  var app = app_in([".B"]), session = ui.Session.new((80, 24))
  session.send_keys(each("q", " q", " ?q"))
  _ = render(edit session, edit app)
  expect session.has_quit()
}

test "while saves fail, quitting asks first if there are tags to lose" {
  Saves.is_broken = true
  (earlier, keys, has_quit) = each(
    ("", "q", true),
    ("", " q", false),
    ("", " qn", false),
    ("", " qy", true),
    (" \ry", "q", true),
  )
  var app = app_in([".B"]), session = ui.Session.new((80, 24))
  _ = press(edit app, earlier)
  session.send_keys(keys)
  _ = render(edit session, edit app)
  expect session.has_quit() == has_quit
}

test "on every screen, Ctrl-C and Ctrl-Z save before they stop the game" {
  Saves.is_broken = true  // The question about quitting needs this.
  var app = app_in([".B"]), session = ui.Session.new((80, 24))
  _ = press(edit app, each(" ", " ?", " q", " \r", " \ry"))
  (screen, flush_count, is_ctrl_c) = (app.screen, Saves.flush.calls.size, each(true, false))
  session.send_keys(if is_ctrl_c { ctrl_c } else { ctrl_z })
  _ = render(edit session, edit app)
  expect Saves.flush.calls.size == flush_count + 1 and app.screen == screen
  expect session.has_quit() == is_ctrl_c and app.was_interrupted == is_ctrl_c
  expect session.take_hand_over() != is_ctrl_c
}

test "once the egg is open, the skeletons turn, the tags are final and n starts the next egg" {
  var app = app_in_egg(4_294_967_295)
  upright = press(edit app, "\ry").text()
  expect app.game.egg.bones.all(bone => upright.contains(bone.name))
  expect press(edit app, "ddd ").text() != upright and press(edit app, "aaa").text() == upright
  expect app.game.probe == app.game.egg.fossil.start
  expect press(edit app, "n").text().contains("Egg 0") and app.screen is :exploring
}

test "the next egg has the next number, and starts afresh" {
  var app = app_in(["..B"])
  for keys in ["d] 2\ry", "n"] { _ = press(edit app, keys) }
  expect app.game.egg.number == 1 and app.game.egg.bones == app_in_egg(1).game.egg.bones
  expect app.game.tags.is_empty() and app.game.letter == 0 and app.game.trail.size == 1
  expect press(edit app, "\ry").text().contains("Egg 1 held a Diplodocus. Score: 0 of 100")
}

test "a perfect score can be earned with the keys alone" {
  set_time_limit(120s)
  var app = app_in_egg(u32(each(0..6)))
  keys = perfect_keys(app.game.egg.value)
  screen = press(edit app, "{keys}\ry").text()
  expect screen.contains("Score: 100 of 100") and screen.contains("Wrong (×): 0")
}

test "the help says which two tags earn all of a hooked bone, since those at its tips don't" {
  hook = [".BBBBBBBB./.#######B./.BBBBBBBB./.........."]
  var tips = app_in(hook), farthest = app_in(hook)
  expect press(edit tips, "?").text().contains("farthest apart")
  expect press(edit tips, "? ss \ry").text().contains("Score: 52 of 100")
  expect press(edit farthest, " sssdddddddd \ry").text().contains("Score: 100 of 100")
}

test "the help fits the screen, and the key that closes it doesn't tag" {
  var app = app_in([".B"])
  screen = press(edit app, "?").text()
  expect screen.contains("Your probe") and screen.contains("Press Space to explore")
  expect screen.contains("silent only when every bone has a tag") and not screen.contains("…")
  expect screen.contains("less a point for each wrong match") and screen.contains("Digs are saved")
  expect screen.contains(
    "g                step back to this letter's nearest tag, or else the start"
  )
  expect screen.contains("╭") and screen.contains("╯")
  _ = press(edit app, each(" ", "\r", escape, "?"))
  expect app.screen is :exploring and app.game.tags.is_empty()
}

// The terminal's theme chooses the others.
fn is_fixed(color: Color) -> Bool { color is :rgb(_, _, _) | :numbered(16..=255) }

test "on every screen, the theme chooses both a character's color and its background, or neither" {
  Saves.is_broken = each(true, false)  // The question about quitting needs this.

  // This makes a correct match and a wrong one, and leaves a bone untagged.
  var app = app_in(["................/BBBBBBB#BBB####B"])
  screen = press(edit app, " dddddd dddd {each("", "?", "q", "\r", "\ry")}")
  mismatched = characters_of(screen).flat_map(row => {
    row.filter(
      ((char, style)) => char != ' ' and is_fixed(style.color) != is_fixed(style.background)
    )
  })

  expect mismatched.map(((char, _)) => "{char}").join("") == ""
}

test "every screen can be drawn at any size" {
  Saves.is_broken = true  // The question about quitting needs this.
  size = each((0, 0), (1, 1), (27, 3), (40, 12), (300, 90))
  var app = app_in([".B/.B"])
  for keys in [" s \t", "?", " q", "n\r", "y", "dddddddddsssssssss"] {
    _ = press(edit app, keys, size)
  }

  expect app.screen is :comparing(_, _)
}

test "no run of keys panics" (choices: List<u8>, columns: u8, rows: u8) {
  Saves.is_broken = columns % 2 == 0
  keys = "wasd123\t n[]g?\ryq"
  var app = app_in(["..B./.#B./....", ".BB./.###/.B.."])
  var session = ui.Session.new((columns, rows % 64))
  for choice in choices.first_items(60) {
    session.send_keys("{Char(keys[choice % keys.size])}")
    session.advance(40ms)
    _ = render(edit session, edit app)
  }
}
