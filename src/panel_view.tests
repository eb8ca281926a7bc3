import extra/tui { Color, Frame }
import ./app { App }
import ./drawings { cell }
import ./harness { FakeSaves, app_in, app_in_egg, opened, press, three_bones_traced }
import ./player { exposed_cells, go_to, tag }
import ./saves { Saves }

with Saves = FakeSaves {}

// What the panel says once the probe is back where it started.
fn echo_at_start(edit app: App) -> Text {
  go_to(edit app.game, cell(0, 0, 0))
  line = press(edit app, "").text().lines().first_where(each => each.contains("Echo: ")) else ""
  line.cut_text("Echo: ").1 else panic("the panel has no echo")
}

fn characters_in(screen: Frame, color: Color) -> Int {
  screen.runs()
    .sum(row => row.sum(run => if run.style.color == color { run.text.char_count() } else { 0 }))
}

test "the panel counts down the steps to bone" {
  var app = app_in(["...B"])
  expect press(edit app, "").text().contains("Echo: bone in 2 steps")
  expect press(edit app, "d").text().contains("Echo: bone in 1 step")
  expect press(edit app, "d").text().contains("Echo: bone is touching")
  expect press(edit app, " ").text().contains("Echo: silent")
}

test "the echo leads to the last bone with no tag, though other bones' tags are all around it" {
  var app = app_in_egg(3)
  neck = app.game.egg.bones.find_where(bone => bone.name == "neck") else panic("there's no neck")
  for letter, cells in exposed_cells(app.game.egg.value) {
    if letter != neck { tag(edit app.game, letter, cells) }
  }

  expect echo_at_start(edit app) == "bone in 30 steps" and opened(app).contains("Score: 95 of")
  tag(edit app.game, neck, [cell(-20, -4, -3)])
  expect echo_at_start(edit app) == "silent" and opened(app).contains("Score: 96 of")
  tag(edit app.game, neck, [cell(-20, -4, -3)])
  expect echo_at_start(edit app) == "bone in 30 steps"
}

test "until then, the echo leads to bone that has no tag nearby" {
  var app = three_bones_traced()
  expect echo_at_start(edit app) == "bone in 10 steps"
}

test "a tag shows on its cell, and the panel says what Space would do" {
  var app = app_in([".B"])
  expect press(edit app, "").text().contains("Space tags this bone")
  tagged = press(edit app, " ").text()
  expect tagged.contains("@>A ▒") and tagged.contains("1 tag") and tagged.contains("Space removes")
  expect press(edit app, "n").text().contains("Space turns A into B")
  expect press(edit app, "]][ 2").text().contains("@>C ▒")
}

test "two tags with the same letter make a line in the sketch" {
  layers = ["{".".repeat(21)}/{"B".repeat(21)}"]
  walk = "d".repeat(20)
  var same = app_in(layers), different = app_in(layers)
  expect characters_in(press(edit same, " {walk} 2"), palette.letter_color(0)) >= 7

  // A tag alone is a small cross, and this one lies on a corner between characters.
  expect characters_in(press(edit different, " {walk}n 2"), palette.letter_color(0)) == 3
}
