// What a game leaves for the next one, when nothing is wrong with the disk.
import server/scenarios { wait }
import ../drawings { cell }
import ../keys
import ../player { long_dig }
import ./stage {
  Ending, end, expect_first_dig, first_dig, play_long_dig, press, quit, score_4, screen, shelf_rows,
  start, start_afresh, stored_2, with_folder,
}

with scenarios

test "a dig comes back as it was, however the game ended" {
  with_folder(() => {
    game = first_dig()
    before = screen(game)
    if each(true, false) {
      end(game, each(Ending.all))
    } else {
      wait(1s)
      game.signal(:kill)
      expect game.wait_for_exit(1s) is not none
    }

    again = start("2")
    expect_first_dig(again)
    expect screen(again) == before
  })
}

test "killed in the middle of typing, a game loses at most the last second" {
  with_folder(() => {
    game = start("2")
    press(game, " ", "Echo")
    count = each(11, 14, 17, 25)
    for _ in 0..count {
      game.type_text("]")
      wait(100ms)
    }

    game.signal(:kill)
    expect stored_2().dig is some(dig) and count - 10 < dig.letter <= count
  })
}

test "Ctrl-Z saves before it stops the game" {
  with_folder(() => {
    game = start("2")
    game.type_text(" d{keys.ctrl_z}")
    wait(100ms)
    game.signal(:kill)
    expect stored_2().dig?.probe == cell(1, 0, 0)
  })
}

test "what g changes is saved, and g does nothing on the shelf" {
  with_folder(() => {
    game = start_afresh()
    press(game, "{long_dig}aaag", "x 9  y -9  z 0")
    quit(game)

    shelf = start("", "Your shelf")
    (shown, saved) = (screen(shelf), stored_2())
    shelf.type_text("g")
    wait(1s)
    expect screen(shelf) == shown and stored_2() == saved
    quit(shelf)

    again = start("2", "x 9  y -9  z 0")
    expect screen(again).contains("@>")
    press(again, "gg", "x 11  y -9  z 0")
  })
}

test "a g that changes nothing begins no dig" {
  with_folder(() => {
    game = start_afresh()
    game.type_text("g")
    quit(game)
    quit(start("", "Press Space to explore"))
  })
}

test "a first game with one tag leaves a best score of 1" {
  with_folder(() => {
    game = start_afresh()
    play_long_dig(game)
    press(game, "\ry", "Egg 2 held a Tyrannosaurus. Score: 1 of 100")
    expect screen(game).contains("Bones found: 1 of 21   Correct matches: 0   Wrong (×): 0")
    quit(game)
    expect shelf_rows() == ["Egg 2  best 1"]
  })
}

test "opening ends the dig for good, and the best score stays" {
  with_folder(() => {
    quit(first_dig())
    score_4()
    expect shelf_rows() == ["Egg 2  best 4"]
    game = start("2", "x 0  y 0  z 0")
    press(game, "", "Letter  A  0 tags")
    press(game, "\ry", "Score: 0 of 100")
    quit(game)
    expect shelf_rows() == ["Egg 2  best 4"]
  })
}

test "n after a comparison carries on with the next egg's dig" {
  with_folder(() => {
    first = start("3")
    press(first, " d", "x 1  y 0  z 0")
    quit(first)
    game = start("2")
    press(game, "\ry", "Egg 2 held")
    press(game, "n", "Egg 3")
    expect screen(game).contains("x 1  y 0  z 0")
    expect shelf_rows() == ["Egg 2  best 0", "Egg 3  0 tags"]
  })
}
