// These tests run whole games, side by side and one after another, on a simulated machine.
import server/scenarios { read_file_bytes, run_command, start_command, wait, write_file }
import ../drawings { cell }
import ../keys
import ../player { long_dig }
import ../save { Save }
import ./stage {
  Ending, end, expect_first_dig, first_dig, first_keys, press, quit, rows, save_2, score_4, screen,
  shelf_rows, start, start_afresh, step_right_in, stored_2, with_folder,
}

with scenarios

test "a dig comes back as it was, however the game ended" {
  with_folder(() => {
    game = first_dig()
    before = screen(game)
    if each(true, false) {
      end(game, each(Ending.all))
    } else {
      wait(1s)
      game.signal(:kill)
      expect game.wait_for_exit(1s) is not none
    }

    again = start("2")
    expect_first_dig(again)
    expect screen(again) == before
  })
}

test "an egg that's in use can't be started, until its game is killed" {
  with_folder(() => {
    game = first_dig()
    second = run_command("2")
    expect second.exit_code == 1 and second.stderr == "Egg 2 is in use\n" and second.stdout == ""
    game.signal(:kill)
    quit(start("2"))
  })
}

test "n stays in the comparison while the next egg is in use" {
  with_folder(() => {
    first = first_dig()
    wait(1s)
    second = start("1")
    press(second, "\ry", "Egg 1 held")
    press(second, "n", "Egg 2 is in use")
    expect screen(second).contains("Egg 1 held") and run_command("1").exit_code == 1
    first.signal(:kill)
    press(second, "n", "Your skeleton")
    expect_first_dig(second)
    expect not screen(second).contains("in use")
    quit(start("1"))
  })
}

test "a save that's cut short is set aside, and the panel says so until I change something" {
  with_folder(() => {
    quit(first_dig())
    whole = read_file_bytes(save_2) else panic("there's no save")
    cut = copy whole[..whole.size / 2]
    write_file(save_2, cut)

    // With no terminal there's no panel, so the save is left for a game that has one.
    expect run_command("2").exit_code == 1 and read_file_bytes(save_2) == cut

    game = start("2")
    press(game, "", "Save was damaged")
    expect screen(game).contains("x 0  y 0  z 0") and screen(game).contains("Letter  A  0 tags")
    expect read_file_bytes("digs/egg-2.damaged-1") == cut
    wait(2s)
    press(game, "1", "Save was damaged")
    press(game, "d", "x 1  y 0  z 0")
    expect not screen(game).contains("Save was damaged")
  })
}

test "the shelf has the eggs that I changed, the latest first, and Enter carries on" {
  with_folder(() => {
    quit(first_dig())
    step_right_in("3")
    for egg in ["4", "2"] { quit(start(egg)) }
    game = start("", "Your shelf")
    expect rows(game) == ["Egg 3  0 tags", "Egg 2  1 tag"]
    press(game, "{keys.down}\r", "Echo")
    expect_first_dig(game)
  })
}

test "with an empty shelf, a random egg starts with the help" {
  with_folder(() => {
    for _ in 0..2 { quit(start("", "Press Space to explore")) }
  })
}

test "what g changes is saved, and g does nothing on the shelf" {
  with_folder(() => {
    game = start_afresh()
    press(game, "{long_dig}aaag", "x 9  y -9  z 0")
    quit(game)

    shelf = start("", "Your shelf")
    (shown, saved) = (screen(shelf), stored_2())
    shelf.type_text("g")
    wait(1s)
    expect screen(shelf) == shown and stored_2() == saved
    quit(shelf)

    again = start("2", "x 9  y -9  z 0")
    expect screen(again).contains("@>")
    press(again, "gg", "x 11  y -9  z 0")
  })
}

test "a g that changes nothing begins no dig" {
  with_folder(() => {
    game = start_afresh()
    game.type_text("g")
    quit(game)
    quit(start("", "Press Space to explore"))
  })
}

test "n on the shelf starts another egg, with no help" {
  with_folder(() => {
    quit(first_dig())
    game = start("", "Your shelf")
    press(game, "n", "x 0  y 0  z 0")
    expect not screen(game).contains("Press Space")
  })
}

test "opening ends the dig for good, and the best score stays" {
  with_folder(() => {
    quit(first_dig())
    score_4()
    expect shelf_rows() == ["Egg 2  best 4"]
    game = start("2", "x 0  y 0  z 0")
    press(game, "", "Letter  A  0 tags")
    press(game, "\ry", "Score: 0 of 100")
    quit(game)
    expect shelf_rows() == ["Egg 2  best 4"]
  })
}

test "n after a comparison carries on with the next egg's dig" {
  with_folder(() => {
    first = start("3")
    press(first, " d", "x 1  y 0  z 0")
    quit(first)
    game = start("2")
    press(game, "\ry", "Egg 2 held")
    press(game, "n", "Egg 3")
    expect screen(game).contains("x 1  y 0  z 0")
    expect shelf_rows() == ["Egg 2  best 0", "Egg 3  0 tags"]
  })
}

test "a damaged save leaves the rest of the shelf working" {
  with_folder(() => {
    quit(first_dig())
    step_right_in("3")
    whole = read_file_bytes(save_2) else panic("there's no save")
    write_file(save_2, whole[..whole.size / 2])
    expect shelf_rows() == ["Egg 3  0 tags"]
    quit(start("2", "Save was damaged"))
  })
}

test "the shelf scrolls" {
  with_folder(() => {
    for egg in 0..40 {
      write_file("digs/egg-{egg}.save", Save { egg: u32(egg), best: 7 }.encode())
    }

    game = start("", "Egg 0  best 7")
    expect not screen(game).contains("Egg 39")
    press(game, keys.down.repeat(39), "Egg 39  best 7")
    expect not screen(game).contains("Egg 0 ") and screen(game).contains("q quit")
    press(game, "{keys.up}\r", "Echo")
    expect screen(game).contains("Egg 38")
  })
}

test "of games that start one egg at the same time, just one gets it" {
  set_time_limit(120s)
  with_folder(() => simulate(only: [], () => {
    games = List.filled_by(3, _ => start_command("2", has_terminal: true))
    wait(1m)  // The simulation may hold a game up for seconds.
    expect games.count(game => screen(game).contains("Press Space")) == 1
    expect games.count(game => game.exit_code() == 1 and game.stderr() == "Egg 2 is in use\n") == 2
  }))
}

test "killed in the middle of typing, a game loses at most the last second" {
  with_folder(() => {
    game = start("2")
    press(game, " ", "Echo")
    count = each(11, 14, 17, 25)
    for _ in 0..count {
      game.type_text("]")
      wait(100ms)
    }

    game.signal(:kill)
    expect stored_2().dig is some(dig) and count - 10 < dig.letter <= count
  })
}

test "Ctrl-Z saves before it stops the game" {
  with_folder(() => {
    game = start("2")
    game.type_text(" d{keys.ctrl_z}")
    wait(100ms)
    game.signal(:kill)
    expect stored_2().dig?.probe == cell(1, 0, 0)
  })
}

test "two games save their own eggs at once, and the shelf goes by the last change" {
  with_folder(() => {
    (two, three) = (start("2"), start("3"))
    press(three, " d", "x 1  y 0  z 0")
    press(two, " {first_keys}", "Space turns A into B")
    wait(50ms)
    press(three, "]", "Letter  B")
    quit(three)
    quit(two)
    expect shelf_rows() == ["Egg 3  0 tags", "Egg 2  1 tag"]
  })
}
