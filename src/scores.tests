// The score that the comparison gives for some tags.
import ./drawings { cell }
import ./harness { FakeSaves, app_in, app_in_egg, opened, press, three_bones_traced }
import ./player { exposed_cells, perfect_keys, tag }
import ./saves { Saves }

with Saves = FakeSaves {}

test "opening shows the score, each bone and each wrong match" {
  var app = app_in([".....#/BBB#BB"])
  screen = press(edit app, " dd dd \ry").text()
  expect screen.contains("Egg 0 held a Tyrannosaurus. Score: 30 of 100")
  expect screen.contains("Bones found: 2 of 2   Correct matches: 1   Wrong (×): 1")
  expect screen.contains("A 50% bone 1        A 12% bone 2") and screen.count("×") == 2
}

test "a wrong match costs a point, and leaves each bone's percentage as it was" {
  var app = three_bones_traced()
  right_only = opened(app)
  expect right_only.contains("Score: 14 of") and right_only.lines()[1].ends_with("Wrong (×): 0")

  tag(edit app.game, 3, [cell(0, 4, 10), cell(0, 9, -3)])
  screen = opened(app)
  expect ["A100% left rib 2", "B100% right rib 2", "C100% right thigh b"].all(
    finding => screen.contains(finding)
  )
  expect screen.contains("Score: 13 of")
  expect screen.lines()[1].ends_with("Wrong (×): 1, 1 point off each")
}

test "wrong matches don't take the score below 0" {
  var app = app_in_egg(2)
  tag(edit app.game, 0, [cell(-2, -2, 6), cell(-2, 4, -5), cell(2, -1, -8)])
  screen = opened(app)
  expect screen.count(" 8% ") == 3 and screen.contains("Score: 0 of")
  expect screen.lines()[1].ends_with("Wrong (×): 2, 1 point off each")
}

test "a spare letter on every bone isn't free" {
  var app = app_in_egg(2)
  egg = app.game.egg
  for letter, cells in exposed_cells(egg.value) {
    (first, last) = egg.bones[letter].ends
    spare = cells.first_where(at => at != first and at != last) else panic("only its ends show")
    tag(edit app.game, letter, [first, last])
    tag(edit app.game, 'V' - 'A', [spare])
  }

  screen = opened(app)
  expect screen.count("100% ") == 21 and screen.contains("Score: 80 of")
  expect screen.lines()[1].ends_with("Wrong (×): 20, 1 point off each")
}

test "the summary tells correct matches from wrong ones" {
  var app = app_in([".....#/BBB#BB"])
  expect press(edit app, " d d dd \ry").text().contains("Correct matches: 2   Wrong (×): 1")
}

test "a perfect score can be earned with the keys alone" {
  set_time_limit(120s)
  var app = app_in_egg(u32(each(0..6)))
  keys = perfect_keys(app.game.egg.value)
  screen = press(edit app, "{keys}\ry").text()
  expect screen.contains("Score: 100 of 100") and screen.contains("Wrong (×): 0")
}

test "the help says which two tags earn all of a hooked bone, since those at its tips don't" {
  hook = [".BBBBBBBB./.#######B./.BBBBBBBB./.........."]
  var tips = app_in(hook), farthest = app_in(hook)
  expect press(edit tips, "?").text().contains("farthest apart")
  expect press(edit tips, "? ss \ry").text().contains("Score: 52 of 100")
  expect press(edit farthest, " sssdddddddd \ry").text().contains("Score: 100 of 100")
}
