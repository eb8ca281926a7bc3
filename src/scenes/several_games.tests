// Games that run side by side.
import server/scenarios { run_command, start_command, wait }
import ./stage {
  expect_first_dig, first_dig, first_keys, press, quit, screen, shelf_rows, start, with_folder,
}

with scenarios

test "an egg that's in use can't be started, until its game is killed" {
  with_folder(() => {
    game = first_dig()
    second = run_command("2")
    expect second.exit_code == 1 and second.stderr == "Egg 2 is in use\n" and second.stdout == ""
    game.signal(:kill)
    quit(start("2"))
  })
}

test "n stays in the comparison while the next egg is in use" {
  with_folder(() => {
    first = first_dig()
    wait(1s)
    second = start("1")
    press(second, "\ry", "Egg 1 held")
    press(second, "n", "Egg 2 is in use")
    expect screen(second).contains("Egg 1 held") and run_command("1").exit_code == 1
    first.signal(:kill)
    press(second, "n", "Your skeleton")
    expect_first_dig(second)
    expect not screen(second).contains("in use")
    quit(start("1"))
  })
}

test "of games that start one egg at the same time, just one gets it" {
  set_time_limit(120s)
  with_folder(() => simulate(only: [], () => {
    games = List.filled_by(3, _ => start_command("2", has_terminal: true))
    wait(1m)  // The simulation may hold a game up for seconds.
    expect games.count(game => screen(game).contains("Press Space")) == 1
    expect games.count(game => game.exit_code() == 1 and game.stderr() == "Egg 2 is in use\n") == 2
  }))
}

test "two games save their own eggs at once, and the shelf goes by the last change" {
  with_folder(() => {
    (two, three) = (start("2"), start("3"))
    press(three, " d", "x 1  y 0  z 0")
    press(two, " {first_keys}", "Space turns A into B")
    wait(50ms)
    press(three, "]", "Letter  B")
    quit(three)
    quit(two)
    expect shelf_rows() == ["Egg 3  0 tags", "Egg 2  1 tag"]
  })
}
