// Choosing an egg from the shelf.
import server/scenarios { write_file }
import ../keys
import ../save { Save }
import ./stage {
  expect_first_dig, first_dig, press, quit, rows, screen, start, start_afresh, step_right_in,
  with_folder,
}

with scenarios

test "the shelf has the eggs that I changed, the latest first, and Enter carries on" {
  with_folder(() => {
    quit(first_dig())
    step_right_in("3")
    for egg in ["4", "2"] { quit(start(egg)) }
    game = start("", "Your shelf")
    expect rows(game) == ["Egg 3  0 tags", "Egg 2  1 tag"]
    press(game, "{keys.down}\r", "Echo")
    expect_first_dig(game)
  })
}

test "Enter plays the latest save, even if it's newer than the shelf's row" {
  with_folder(() => {
    first = start_afresh()
    press(first, "d", "x 1  y 0  z 0")
    quit(first)
    shelf = start("", "Your shelf")
    second = start("2")
    press(second, "d", "x 2  y 0  z 0")
    quit(second)
    press(shelf, "\r", "x 2  y 0  z 0")
  })
}

test "with an empty shelf, a random egg starts with the help" {
  with_folder(() => {
    for _ in 0..2 { quit(start("", "Press Space to explore")) }
  })
}

test "n on the shelf starts another egg, with no help" {
  with_folder(() => {
    quit(first_dig())
    game = start("", "Your shelf")
    press(game, "n", "x 0  y 0  z 0")
    expect not screen(game).contains("Press Space")
  })
}

test "the shelf scrolls" {
  with_folder(() => {
    for egg in 0..40 {
      write_file("digs/egg-{egg}.save", Save { egg: u32(egg), best: 7 }.encode())
    }

    game = start("", "Egg 0  best 7")
    expect not screen(game).contains("Egg 39")
    press(game, keys.down.repeat(39), "Egg 39  best 7")
    expect not screen(game).contains("Egg 0 ") and screen(game).contains("q quit")
    press(game, "{keys.up}\r", "Echo")
    expect screen(game).contains("Egg 38")
  })
}
