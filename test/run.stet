// Types into the built program, PROGRAM, on terminals of its own, and checks what it draws.
import io
import tasks
import /src/egg { Egg }
import /src/game { Dig, Game }
import /src/regions { flood, neighbors }
import /src/save { Save }
import /src/tags { letter_count }
import ./on_terminal { start }

// Each game moves one cell on from where the last one was stopped.
fn stop_and_come_back() {
  var run = start(none, "Press Space to explore")
  run.quit()
  run = start(2, "Press Space to explore")
  run.press(" ", "x 0  y 0  z 0")
  run.press("2s", "x 0  y 0  z 1")
  if start(2, "Egg 2 is in use").wait_for_end() is not :exited(1) { panic("it didn't refuse") }
  run.stop(:term)

  run = start(2, "x 0  y 0  z 1")
  run.press("d", "x 1  y 0  z 1")
  run.stop(:hup)

  run = start(2, "x 1  y 0  z 1")
  run.press("w", "x 1  y 0  z 0")
  _ = tasks.sleep(2s)
  run.stop(:kill)

  run = start(2, "x 1  y 0  z 0")
  run.press("\ry", "Egg 2 held a Tyrannosaurus")
  run.stop(:kill)
  start(none, "Egg 2  best 0").quit()
}

// A dot in every hollow, and a tag on all the bone that they touch.
fn largest_dig() -> Dig {
  game = Game.new(Egg.new(3))
  trail = flood(game.egg.fossil.block, :hollow, game.probe).keys()
  var dig = Dig { ..game.dig(), trail }
  for hollow in trail {
    for cell in neighbors(hollow) {
      if game.material_at(cell) is :bone { dig.tags[cell] = dig.tags.size % letter_count }
    }
  }

  dig
}

// The shelf reads a dig without making its egg, so one dig will do for every row.
fn play_a_full_shelf() {
  dig = largest_dig()
  var save = Save { egg: 0, dig, best: 50 }
  for egg in 3..1003 {
    save.egg = u32(egg)
    io.save("saves/digs/egg-{egg}.save", save.encode(), durable: false)
  }

  var run = start(none, "Egg 3  {dig.tags.size.with_noun("tag", "tags")}  best 50")
  run.press("\x1b[B\r", "x 0  y 0  z 0")
  run.press("d", "x 1  y 0  z 0")
  run.quit()
  run = start(3, "x 1  y 0  z 0")
  run.press("\ry", "Egg 3 held")
  run.quit()
  run = start(none, "Egg 3  best 50")
  run.quit()
}

// No tag has the current letter, so g searches from the start out to the farthest hollow.
fn hold_g_in_the_largest_dig() {
  var dig = largest_dig()
  dig.probe = dig.trail.last() else panic("the dig has no dots")
  dig.letter = 1
  for _, edit letter in dig.tags { letter = 0 }
  io.save("saves/digs/egg-3.save", Save { egg: 3, dig }.encode(), durable: false)

  var run = start(3, "x {dig.probe.x}  y {dig.probe.y}  z {dig.probe.z}")
  run.press("g".repeat(200), "x 0  y 0  z 0")
  run.press("[{"g".repeat(50)}", "Space removes this tag")
  run.quit()
}

fn main() {
  stop_and_come_back()
  play_a_full_shelf()
  hold_g_in_the_largest_dig()
}
