// Opening an egg, and the comparison's pictures, list and keys.
import ./app { Turn }
import ./drawings { cell, characters_of, dots_of }
import ./harness { FakeSaves, app_in, app_in_egg, press }
import ./keys { escape }
import ./model { Press }
import ./palette
import ./player { tag }
import ./saves { Saves }

with Saves = FakeSaves {}

test "the search goes on unless opening is confirmed" {
  var app = app_in([".B"])
  expect press(edit app, " \r").text().contains("Open the egg?")
  _ = press(edit app, "\r {each("n", escape)}")
  expect app.screen is :exploring and app.game.tags.size == 1 and app.game.letter == 0
}

test "with no tags, the player's half of the comparison is empty" {
  var app = app_in([".B"])
  screen = press(edit app, "\ry")
  expect screen.text().contains("Bones found: 0 of 1   Correct matches: 0   Wrong (×): 0")
  expect screen.text().lines()[2].words().list().join(" ") == "Your skeleton The real one"
  expect not dots_of(screen).is_empty() and dots_of(screen).keys().all(((x, _)) => x > 0)
}

test "each bone is listed with the letter that traced it" {
  var app = app_in(["...../B#B#B"])
  screen = press(edit app, "] dddd] \ry").text()
  expect screen.contains("B100% bone 1           0% bone 2        C100% bone 3")
}

test "A and N, which share a color, are written once in each picture" {
  var app = app_in_egg(2)
  tag(edit app.game, 0, [cell(-2, -2, 6), cell(0, 8, 8)])
  tag(edit app.game, 13, [cell(2, -1, -8), cell(7, 1, -8)])
  screen = press(edit app, "\ry")
  expect screen.text().contains("Score: 9 of")

  // The pictures are side by side, between their titles and the list.
  characters = characters_of(screen)
  for left in [0, 40] {
    letters = characters[3..17].flat_map(
      row => row[left..left + 40].filter(((char, _)) => char is 'A'..='Z')
    )
    expect letters == [('A', palette.tag_style(0)), ('N', palette.tag_style(13))]
  }
}

test "each arrow turns the near side of the skeletons the way that it points" {
  (key, expected) = each(
    (Press.left, Turn { around: 10 }),
    (Press.right, Turn { around: 350 }),
    (Press.up, Turn { over: 350 }),
    (Press.down, Turn { over: 10 }),
  )
  var app = app_in([".B"])
  for keys in ["\ry", key.bytes] { _ = press(edit app, keys) }
  expect app.screen is :comparing(_, turn) and turn == expected
}

test "once the egg is open, the skeletons turn, the tags are final and n starts the next egg" {
  var app = app_in_egg(4_294_967_295)
  upright = press(edit app, "\ry").text()
  expect app.game.egg.bones.all(bone => upright.contains(bone.name))
  expect press(edit app, "ddd ").text() != upright and press(edit app, "aaa").text() == upright
  expect app.game.probe == app.game.egg.fossil.start
  expect press(edit app, "n").text().contains("Egg 0") and app.screen is :exploring
}
