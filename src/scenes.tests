// These tests run whole games, side by side and one after another, on a simulated machine.
import sim
import server/scenarios {
  HostProcess, becomes_true, run_command, start_command, wait, read_file, read_file_bytes,
  write_file, set_disk_fault,
}
import ./drawings { cell }
import ./egg { Egg }
import ./game { Game }
import ./keys { ctrl_c, ctrl_z, down, escape, up }
import ./player { keys_from, long_dig }
import ./save { Save }
import ./stage {
  Ending, discard, end, is_warned, press, quit, rows, save_2, screen, shelf_rows, start,
  start_afresh, step_right_in, stored_2, with_folder,
}

with scenarios

const first_keys = "aaw3ddddddw n"

fn first_dig() -> HostProcess {
  game = start_afresh()
  press(game, first_keys, "Space turns A into B")
  game
}

fn expect_first_dig(game: HostProcess) {
  press(game, "", "x -2  y -1  z 6")
  shown = screen(game)
  for text in ["across z, down y", "· · · · · · @^", "Echo: bone in 5 steps", "Letter  B  0 tags"] {
    expect shown.contains(text)
  }

  expect shown.contains("Space turns A into B") and shown.lines()[10].char_list()[26] == 'A'
}

test "a dig comes back as it was, however the game ended" {
  with_folder(() => {
    game = first_dig()
    before = screen(game)
    if each(true, false) {
      end(game, each(Ending.all))
    } else {
      wait(1s)
      game.signal(:kill)
      expect game.wait_for_exit(1s) is not none
    }

    again = start("2")
    expect_first_dig(again)
    expect screen(again) == before
  })
}

test "an egg that's in use can't be started, until its game is killed" {
  with_folder(() => {
    game = first_dig()
    second = run_command("2")
    expect second.exit_code == 1 and second.stderr == "Egg 2 is in use\n" and second.stdout == ""
    game.signal(:kill)
    quit(start("2"))
  })
}

test "n stays in the comparison while the next egg is in use" {
  with_folder(() => {
    first = first_dig()
    wait(1s)
    second = start("1")
    press(second, "\ry", "Egg 1 held")
    press(second, "n", "Egg 2 is in use")
    expect screen(second).contains("Egg 1 held") and run_command("1").exit_code == 1
    first.signal(:kill)
    press(second, "n", "Your skeleton")
    expect_first_dig(second)
    expect not screen(second).contains("in use")
    quit(start("1"))
  })
}

test "if the folder is a file, the game says so, plays on and asks before quitting" {
  with_folder(() => {
    write_file("digs", "my letter")
    game = first_dig()
    press(game, "", "Not saved")
    press(game, "q", "Your tags will be lost")
    press(game, "n\ry", "Egg 2 held")
    expect is_warned(game)
    quit(game)
    expect read_file("digs") == "my letter"
  })
}

test "a full or slow disk is reported within a second, until a save works with no more keys" {
  with_folder(() => {
    game = start("2")
    press(game, " a", "x -1  y 0  z 0")
    wait(1s)
    good = read_file_bytes(save_2)
    set_disk_fault(each(:full, :error, :slow(2s)))
    press(game, "aw3ddddddw n", "Not saved")
    expect screen(game).contains("x -2  y -1  z 6") and read_file_bytes(save_2) == good

    set_disk_fault(:ok)
    expect becomes_true(5s, () => not is_warned(game))
    game.signal(:kill)
    again = start("2")
    expect_first_dig(again)
  })
}

test "I'm told if the very last save fails" {
  with_folder(() => {
    game = start("2")
    set_disk_fault(:full)
    if each(true, false) {
      press(game, " {first_keys}q", "Your tags will be lost")
      game.type_text("y")
    } else {
      game.type_text(" {first_keys}{ctrl_c}")
    }

    expect game.wait_for_exit(1s) is not none and game.stderr() == "Not saved\n"
  })
}

test "a save that's cut short is set aside, and the panel says so until I change something" {
  with_folder(() => {
    quit(first_dig())
    whole = read_file_bytes(save_2) else panic("there's no save")
    cut = copy whole[..whole.size / 2]
    write_file(save_2, cut)

    // With no terminal there's no panel, so the save is left for a game that has one.
    expect run_command("2").exit_code == 1 and read_file_bytes(save_2) == cut

    game = start("2")
    press(game, "", "Save was damaged")
    expect screen(game).contains("x 0  y 0  z 0") and screen(game).contains("Letter  A  0 tags")
    expect read_file_bytes("digs/egg-2.damaged-1") == cut
    wait(2s)
    press(game, "1", "Save was damaged")
    press(game, "d", "x 1  y 0  z 0")
    expect not screen(game).contains("Save was damaged")
  })
}

test "the shelf has the eggs that I changed, the latest first, and Enter carries on" {
  with_folder(() => {
    quit(first_dig())
    step_right_in("3")
    for egg in ["4", "2"] { quit(start(egg)) }
    game = start("", "Your shelf")
    expect rows(game) == ["Egg 3  0 tags", "Egg 2  1 tag"]
    press(game, "{down}\r", "Echo")
    expect_first_dig(game)
  })
}

test "with an empty shelf, a random egg starts with the help" {
  with_folder(() => {
    for _ in 0..2 { quit(start("", "Press Space to explore")) }
  })
}

test "what g changes is saved, and g does nothing on the shelf" {
  with_folder(() => {
    game = start_afresh()
    press(game, "{long_dig}aaag", "x 9  y -9  z 0")
    quit(game)

    shelf = start("", "Your shelf")
    (shown, saved) = (screen(shelf), stored_2())
    shelf.type_text("g")
    wait(1s)
    expect screen(shelf) == shown and stored_2() == saved
    quit(shelf)

    again = start("2", "x 9  y -9  z 0")
    expect screen(again).contains("@>")
    press(again, "gg", "x 11  y -9  z 0")
  })
}

test "a g that changes nothing begins no dig" {
  with_folder(() => {
    game = start_afresh()
    game.type_text("g")
    quit(game)
    quit(start("", "Press Space to explore"))
  })
}

test "n on the shelf starts another egg, with no help" {
  with_folder(() => {
    quit(first_dig())
    game = start("", "Your shelf")
    press(game, "n", "x 0  y 0  z 0")
    expect not screen(game).contains("Press Space")
  })
}

// This goes on from the first dig to the other end of its rib, at (0, 8, 8).
fn score_4() {
  keys = keys_from(Egg.new(2), cell(-2, -1, 6), cell(0, 8, 8))
  game = start("2")
  press(game, "[{keys} \ry", "Score: 4 of 100")
  game.signal(:kill)
}

test "opening ends the dig for good, and the best score stays" {
  with_folder(() => {
    quit(first_dig())
    score_4()
    expect shelf_rows() == ["Egg 2  best 4"]
    game = start("2", "x 0  y 0  z 0")
    press(game, "", "Letter  A  0 tags")
    press(game, "\ry", "Score: 0 of 100")
    quit(game)
    expect shelf_rows() == ["Egg 2  best 4"]
  })
}

test "n after a comparison carries on with the next egg's dig" {
  with_folder(() => {
    first = start("3")
    press(first, " d", "x 1  y 0  z 0")
    quit(first)
    game = start("2")
    press(game, "\ry", "Egg 2 held")
    press(game, "n", "Egg 3")
    expect screen(game).contains("x 1  y 0  z 0")
    expect shelf_rows() == ["Egg 2  best 0", "Egg 3  0 tags"]
  })
}

test "a damaged save leaves the rest of the shelf working" {
  with_folder(() => {
    quit(first_dig())
    step_right_in("3")
    whole = read_file_bytes(save_2) else panic("there's no save")
    write_file(save_2, whole[..whole.size / 2])
    expect shelf_rows() == ["Egg 3  0 tags"]
    quit(start("2", "Save was damaged"))
  })
}

test "the shelf scrolls" {
  with_folder(() => {
    for egg in 0..40 {
      write_file("digs/egg-{egg}.save", Save { egg: u32(egg), best: 7 }.encode())
    }

    game = start("", "Egg 0  best 7")
    expect not screen(game).contains("Egg 39")
    press(game, down.repeat(39), "Egg 39  best 7")
    expect not screen(game).contains("Egg 0 ") and screen(game).contains("q quit")
    press(game, "{up}\r", "Echo")
    expect screen(game).contains("Egg 38")
  })
}

test "x discards a dig if I say yes, and keeps the best score" {
  with_folder(() => {
    quit(first_dig())
    score_4()
    again = start("2")
    press(again, first_keys, "Space turns A into B")
    quit(again)
    step_right_in("3")

    game = start("", "x discard")
    discard(game, each("n", escape))
    expect rows(game) == ["Egg 3  0 tags", "Egg 2  1 tag  best 4"] and shelf_rows() == rows(game)
    discard(game)
    discard(game)
    expect rows(game) == ["Egg 2  best 4"] and shelf_rows() == rows(game)

    // There's nothing left to ask about, so q is taken.
    game.type_text("x")
    quit(game)
  })
}

test "discarding the last row starts a random egg" {
  with_folder(() => {
    quit(first_dig())
    game = start("", "Your shelf")
    press(game, "xy", "Press Space to explore")
    expect read_file(save_2) is none
  })
}

test "the shelf can't play or discard an egg that's in use, and says that before any change" {
  with_folder(() => {
    first = first_dig()
    wait(1s)
    game = start("", "Your shelf")
    press(first, "]", "Letter  C")
    wait(1s)
    press(game, each("\r", "xy"), "Egg 2 is in use")
    expect rows(game) == ["Egg 2  1 tag"] and shelf_rows() == rows(game)

    press(first, "\ry", "Score: 1 of 100")
    quit(first)
    discard(game)
    expect rows(game) == ["Egg 2  best 1"] and not screen(game).contains("in use")
    expect screen(game).contains("Egg 2 has changed")
  })
}

test "a dig that can't be discarded stays on the shelf" {
  with_folder(() => {
    write_file(save_2, Save { egg: 2, best: 4 }.encode())
    step_right_in("2")
    game = start("", "Your shelf")
    set_disk_fault(:full)
    press(game, "xy", "Not saved")
    expect rows(game) == ["Egg 2  0 tags  best 4"] and shelf_rows() == rows(game)
  })
}

test "whatever fails, the save is as the dig once was, and a skeleton that was seen ends it" {
  set_time_limit(120s)

  // No game can save or warn within a second while it isn't being run, so the machine is never held
  // up here. A slow disk has tests of its own.
  sim.set_max_delay(10ms)
  with_folder(() => {
    var played = Game.new(Egg.new(2))
    played.step(:left)
    first = played.dig()
    write_file(save_2, Save { egg: 2, dig: first, best: 14 }.encode())
    played.step(:up)

    simulate(except: [:slow], () => {
      game = start_command("2", has_terminal: true)
      game.type_text("w")
      wait(1s)
      is_running = game.exit_code() is none and screen(game).contains("x -1  y -1  z 0")
      dug = stored_2().dig
      game.type_text("\ry")
      wait(1s)
      game.signal(:kill)
      _ = game.wait_for_exit(1s)

      shown = game.terminal_output()
      was_warned = shown.contains("Not saved")
      expect dug == first or dug == played.dig()
      if is_running and not was_warned { expect dug == played.dig() }
      if shown.contains("Egg 2 held") and not was_warned { expect stored_2().dig is none }
    })

    expect stored_2().best == 14
  })
}

test "on a slow disk, keys don't wait for a save, but the real skeleton does" {
  with_folder(() => {
    game = start("2")
    set_disk_fault(:slow(2s))
    press(game, " d", "x 1  y 0  z 0")
    wait(500ms)
    game.type_text("a")
    expect becomes_true(100ms, () => screen(game).contains("x 0  y 0  z 0"))
    game.type_text("\ry")
    expect becomes_true(20s, () => screen(game).contains("Egg 2 held"))
    expect stored_2().dig is none and stored_2().best == 0 and not is_warned(game)
  })
}

test "of games that start one egg at the same time, just one gets it" {
  set_time_limit(120s)
  with_folder(() => simulate(only: [], () => {
    games = List.filled_by(3, _ => start_command("2", has_terminal: true))
    wait(1m)  // The simulation may hold a game up for seconds.
    expect games.count(game => screen(game).contains("Press Space")) == 1
    expect games.count(game => game.exit_code() == 1 and game.stderr() == "Egg 2 is in use\n") == 2
  }))
}

test "killed in the middle of typing, a game loses at most the last second" {
  with_folder(() => {
    game = start("2")
    press(game, " ", "Echo")
    count = each(11, 14, 17, 25)
    for _ in 0..count {
      game.type_text("]")
      wait(100ms)
    }

    game.signal(:kill)
    expect stored_2().dig is some(dig) and count - 10 < dig.letter <= count
  })
}

test "Ctrl-Z saves before it stops the game" {
  with_folder(() => {
    game = start("2")
    game.type_text(" d{ctrl_z}")
    wait(100ms)
    game.signal(:kill)
    expect stored_2().dig?.probe == cell(1, 0, 0)
  })
}

test "two games save their own eggs at once, and the shelf goes by the last change" {
  with_folder(() => {
    (two, three) = (start("2"), start("3"))
    press(three, " d", "x 1  y 0  z 0")
    press(two, " {first_keys}", "Space turns A into B")
    wait(50ms)
    press(three, "]", "Letter  B")
    quit(three)
    quit(two)
    expect shelf_rows() == ["Egg 3  0 tags", "Egg 2  1 tag"]
  })
}
