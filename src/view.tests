import extra/tui { Color }
import ./drawings { cell, characters_of, dots_of }
import ./harness { FakeSaves, app_in, app_in_egg, opened, press, render, three_bones_traced }
import ./keys { ctrl_c, ctrl_z, escape }
import ./model { Press }
import ./player { exposed_cells, perfect_keys, tag }
import ./shelf { Row }

with Saves = FakeSaves {}

test "opening shows the score, each bone and each wrong match" {
  var app = app_in([".....#/BBB#BB"])
  screen = press(edit app, " dd dd \ry").text()
  expect screen.contains("Egg 0 held a Tyrannosaurus. Score: 30 of 100")
  expect screen.contains("Bones found: 2 of 2   Correct matches: 1   Wrong (×): 1")
  expect screen.contains("A 50% bone 1        A 12% bone 2") and screen.count("×") == 2
}

test "a wrong match costs a point, and leaves each bone's percentage as it was" {
  var app = three_bones_traced()
  right_only = opened(app)
  expect right_only.contains("Score: 14 of") and right_only.lines()[1].ends_with("Wrong (×): 0")

  tag(edit app.game, 3, [cell(0, 4, 10), cell(0, 9, -3)])
  screen = opened(app)
  expect ["A100% left rib 2", "B100% right rib 2", "C100% right thigh b"].all(
    finding => screen.contains(finding)
  )
  expect screen.contains("Score: 13 of")
  expect screen.lines()[1].ends_with("Wrong (×): 1, 1 point off each")
}

test "wrong matches don't take the score below 0" {
  var app = app_in_egg(2)
  tag(edit app.game, 0, [cell(-2, -2, 6), cell(-2, 4, -5), cell(2, -1, -8)])
  screen = opened(app)
  expect screen.count(" 8% ") == 3 and screen.contains("Score: 0 of")
  expect screen.lines()[1].ends_with("Wrong (×): 2, 1 point off each")
}

test "a spare letter on every bone isn't free" {
  var app = app_in_egg(2)
  egg = app.game.egg
  for letter, cells in exposed_cells(egg.value) {
    (first, last) = egg.bones[letter].ends
    spare = cells.first_where(at => at != first and at != last) else panic("only its ends show")
    tag(edit app.game, letter, [first, last])
    tag(edit app.game, 'V' - 'A', [spare])
  }

  screen = opened(app)
  expect screen.count("100% ") == 21 and screen.contains("Score: 80 of")
  expect screen.lines()[1].ends_with("Wrong (×): 20, 1 point off each")
}

test "with no tags, the player's half of the comparison is empty" {
  var app = app_in([".B"])
  screen = press(edit app, "\ry")
  expect screen.text().contains("Bones found: 0 of 1   Correct matches: 0   Wrong (×): 0")
  expect screen.text().lines()[2].words().list().join(" ") == "Your skeleton The real one"
  expect not dots_of(screen).is_empty() and dots_of(screen).keys().all(((x, _)) => x > 0)
}

test "each bone is listed with the letter that traced it" {
  var app = app_in(["...../B#B#B"])
  screen = press(edit app, "] dddd] \ry").text()
  expect screen.contains("B100% bone 1           0% bone 2        C100% bone 3")
}

test "A and N, which share a color, are written once in each picture" {
  var app = app_in_egg(2)
  tag(edit app.game, 0, [cell(-2, -2, 6), cell(0, 8, 8)])
  tag(edit app.game, 13, [cell(2, -1, -8), cell(7, 1, -8)])
  screen = press(edit app, "\ry")
  expect screen.text().contains("Score: 9 of")

  // The pictures are side by side, between their titles and the list.
  characters = characters_of(screen)
  for left in [0, 40] {
    letters = characters[3..17].flat_map(
      row => row[left..left + 40].filter(((char, _)) => char is 'A'..='Z')
    )
    expect letters == [('A', palette.tag_style(0)), ('N', palette.tag_style(13))]
  }
}

test "the summary tells correct matches from wrong ones" {
  var app = app_in([".....#/BBB#BB"])
  expect press(edit app, " d d dd \ry").text().contains("Correct matches: 2   Wrong (×): 1")
}

test "each arrow turns the near side of the skeletons the way that it points" {
  (key, expected) = each(
    (Press.left, Turn { around: 10 }),
    (Press.right, Turn { around: 350 }),
    (Press.up, Turn { over: 350 }),
    (Press.down, Turn { over: 10 }),
  )
  var app = app_in([".B"])
  for keys in ["\ry", key.bytes] { _ = press(edit app, keys) }
  expect app.screen is :comparing(_, turn) and turn == expected
}

test "the search goes on unless opening is confirmed" {
  var app = app_in([".B"])
  expect press(edit app, " \r").text().contains("Open the egg?")
  _ = press(edit app, "\r {each("n", escape)}")
  expect app.screen is :exploring and app.game.tags.size == 1 and app.game.letter == 0
}

test "the skeleton isn't shown if the game is stopped before the opening is saved" {
  var app = app_in([".B"])
  Saves.is_stopping = true
  expect not press(edit app, " \ry").text().contains("The real one")
}

test "a key that's in line when the opening's wait ends does nothing" {
  var app = app_in([".B"]), session = ui.Session.new((80, 24))
  session.send_keys("\ry")
  expect render(edit session, edit app).text().contains("Opening the egg")
  session.advance(1s)
  session.send_keys(each("n", "q", "d"))
  expect render(edit session, edit app).text().contains("The real one") and not session.has_quit()
  expect app.screen is :comparing(_, turn) and turn == Turn {}
}

test "a random egg is neither on the shelf nor in use" {
  set_time_limit(120s)
  Saves.shelf.answer_next(:rows(List.filled_by(99_000, egg => Row {
    egg: u32(egg),
    tag_count: 0,
    best: none,
    fingerprint: 0,
  })))

  Saves.enter.answer_next(:in_use)
  egg = App.enter_random().game.egg.number
  expect 99_000 <= egg < 100_000 and egg != Saves.enter.calls[0].args.egg
}

test "quitting doesn't ask while saves work" {
  var app = app_in([".B"]), session = ui.Session.new((80, 24))
  session.send_keys(each("q", " q", " ?q"))
  _ = render(edit session, edit app)
  expect session.has_quit()
}

test "while saves fail, quitting asks first if there are tags to lose" {
  Saves.is_broken = true
  (earlier, keys, has_quit) = each(
    ("", "q", true),
    ("", " q", false),
    ("", " qn", false),
    ("", " qy", true),
    (" \ry", "q", true),
  )
  var app = app_in([".B"]), session = ui.Session.new((80, 24))
  _ = press(edit app, earlier)
  session.send_keys(keys)
  _ = render(edit session, edit app)
  expect session.has_quit() == has_quit
}

test "on every screen, Ctrl-C and Ctrl-Z save before they stop the game" {
  Saves.is_broken = true  // The question about quitting needs this.
  var app = app_in([".B"]), session = ui.Session.new((80, 24))
  _ = press(edit app, each(" ", " ?", " q", " \r", " \ry"))
  (screen, flush_count, is_ctrl_c) = (app.screen, Saves.flush.calls.size, each(true, false))
  session.send_keys(if is_ctrl_c { ctrl_c } else { ctrl_z })
  _ = render(edit session, edit app)
  expect Saves.flush.calls.size == flush_count + 1 and app.screen == screen
  expect session.has_quit() == is_ctrl_c and app.was_interrupted == is_ctrl_c
  expect session.take_hand_over() != is_ctrl_c
}

test "once the egg is open, the skeletons turn, the tags are final and n starts the next egg" {
  var app = app_in_egg(4_294_967_295)
  upright = press(edit app, "\ry").text()
  expect app.game.egg.bones.all(bone => upright.contains(bone.name))
  expect press(edit app, "ddd ").text() != upright and press(edit app, "aaa").text() == upright
  expect app.game.probe == app.game.egg.fossil.start
  expect press(edit app, "n").text().contains("Egg 0") and app.screen is :exploring
}

test "the next egg has the next number, and starts afresh" {
  var app = app_in(["..B"])
  for keys in ["d] 2\ry", "n"] { _ = press(edit app, keys) }
  expect app.game.egg.number == 1 and app.game.egg.bones == app_in_egg(1).game.egg.bones
  expect app.game.tags.is_empty() and app.game.letter == 0 and app.game.trail.size == 1
  expect press(edit app, "\ry").text().contains("Egg 1 held a Diplodocus. Score: 0 of 100")
}

test "a perfect score can be earned with the keys alone" {
  set_time_limit(120s)
  var app = app_in_egg(u32(each(0..6)))
  keys = perfect_keys(app.game.egg.value)
  screen = press(edit app, "{keys}\ry").text()
  expect screen.contains("Score: 100 of 100") and screen.contains("Wrong (×): 0")
}

test "the help says which two tags earn all of a hooked bone, since those at its tips don't" {
  hook = [".BBBBBBBB./.#######B./.BBBBBBBB./.........."]
  var tips = app_in(hook), farthest = app_in(hook)
  expect press(edit tips, "?").text().contains("farthest apart")
  expect press(edit tips, "? ss \ry").text().contains("Score: 52 of 100")
  expect press(edit farthest, " sssdddddddd \ry").text().contains("Score: 100 of 100")
}

test "the help fits the screen, and the key that closes it doesn't tag" {
  var app = app_in([".B"])
  screen = press(edit app, "?").text()
  expect screen.contains("Your probe") and screen.contains("Press Space to explore")
  expect screen.contains("silent only when every bone has a tag") and not screen.contains("…")
  expect screen.contains("less a point for each wrong match") and screen.contains("Digs are saved")
  expect screen.contains(
    "g                step back to this letter's nearest tag, or else the start"
  )
  expect screen.contains("╭") and screen.contains("╯")
  _ = press(edit app, each(" ", "\r", escape, "?"))
  expect app.screen is :exploring and app.game.tags.is_empty()
}

// The terminal's theme chooses the others.
fn is_fixed(color: Color) -> Bool { color is :rgb(_, _, _) | :numbered(16..=255) }

test "on every screen, the theme chooses both a character's color and its background, or neither" {
  Saves.is_broken = each(true, false)  // The question about quitting needs this.

  // This makes a correct match and a wrong one, and leaves a bone untagged.
  var app = app_in(["................/BBBBBBB#BBB####B"])
  screen = press(edit app, " dddddd dddd {each("", "?", "q", "\r", "\ry")}")
  mismatched = characters_of(screen).flat_map(row => {
    row.filter(
      ((char, style)) => char != ' ' and is_fixed(style.color) != is_fixed(style.background)
    )
  })

  expect mismatched.map(((char, _)) => "{char}").join("") == ""
}

test "every screen can be drawn at any size" {
  Saves.is_broken = true  // The question about quitting needs this.
  size = each((0, 0), (1, 1), (27, 3), (40, 12), (300, 90))
  var app = app_in([".B/.B"])
  for keys in [" s \t", "?", " q", "n\r", "y", "dddddddddsssssssss"] {
    _ = press(edit app, keys, size)
  }

  expect app.screen is :comparing(_, _)
}

test "no run of keys panics" (choices: List<u8>, columns: u8, rows: u8) {
  Saves.is_broken = columns % 2 == 0
  keys = "wasd123\t n[]g?\ryq"
  var app = app_in(["..B./.#B./....", ".BB./.###/.B.."])
  var session = ui.Session.new((columns, rows % 64))
  for choice in choices.first_items(60) {
    session.send_keys("{Char(keys[choice % keys.size])}")
    session.advance(40ms)
    _ = render(edit session, edit app)
  }
}
