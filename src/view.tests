// The help, and what holds on every screen.
import extra/tui { Color }
import ./drawings { characters_of }
import ./harness { FakeSaves, app_in, press, render }
import ./keys { escape }

with Saves = FakeSaves {}

// The terminal's theme chooses the others.
fn is_fixed(color: Color) -> Bool { color is :rgb(_, _, _) | :numbered(16..=255) }

test "the help fits the screen, and the key that closes it doesn't tag" {
  var app = app_in([".B"])
  screen = press(edit app, "?").text()
  expect screen.contains("Your probe") and screen.contains("Press Space to explore")
  expect screen.contains("silent only when every bone has a tag") and not screen.contains("…")
  expect screen.contains("less a point for each wrong match") and screen.contains("Digs are saved")
  expect screen.contains(
    "g                step back to this letter's nearest tag, or else the start"
  )
  expect screen.contains("╭") and screen.contains("╯")
  _ = press(edit app, each(" ", "\r", escape, "?"))
  expect app.screen is :exploring and app.game.tags.is_empty()
}

test "on every screen, the theme chooses both a character's color and its background, or neither" {
  Saves.is_broken = each(true, false)  // The question about quitting needs this.

  // This makes a correct match and a wrong one, and leaves a bone untagged.
  var app = app_in(["................/BBBBBBB#BBB####B"])
  screen = press(edit app, " dddddd dddd {each("", "?", "q", "\r", "\ry")}")
  mismatched = characters_of(screen).flat_map(row => {
    row.filter(
      ((char, style)) => char != ' ' and is_fixed(style.color) != is_fixed(style.background)
    )
  })

  expect mismatched.map(((char, _)) => "{char}").join("") == ""
}

test "every screen can be drawn at any size" {
  Saves.is_broken = true  // The question about quitting needs this.
  size = each((0, 0), (1, 1), (27, 3), (40, 12), (300, 90))
  var app = app_in([".B/.B"])
  for keys in [" s \t", "?", " q", "n\r", "y", "dddddddddsssssssss"] {
    _ = press(edit app, keys, size)
  }

  expect app.screen is :comparing(_, _)
}

test "no run of keys panics" (choices: List<u8>, columns: u8, rows: u8) {
  Saves.is_broken = columns % 2 == 0
  keys = "wasd123\t n[]g?\ryq"
  var app = app_in(["..B./.#B./....", ".BB./.###/.B.."])
  var session = ui.Session.new((columns, rows % 64))
  for choice in choices.first_items(60) {
    session.send_keys("{Char(keys[choice % keys.size])}")
    session.advance(40ms)
    _ = render(edit session, edit app)
  }
}
