// Whole games whose saves fail.
import sim
import server/scenarios {
  becomes_true, read_file, read_file_bytes, remove_file, set_disk_fault, start_command, wait,
  write_file,
}
import ../egg { Egg }
import ../game { Game }
import ../keys
import ../save { Save }
import ./stage {
  expect_first_dig, first_dig, first_keys, is_warned, play_long_dig, press, quit, save_2, screen,
  shelf_rows, start, start_afresh, stored_2, with_folder,
}

with scenarios

// Puts an ordinary file where the folder should be.
fn block_folder() { write_file("digs", "my letter") }

fn unblock_folder() { remove_file("digs") }

test "if the folder is a file, the game says so, plays on and asks before quitting" {
  with_folder(() => {
    block_folder()
    game = first_dig()
    press(game, "", "Not saved")
    press(game, "q", "Your tags will be lost")
    press(game, "n\ry", "Egg 2 held")
    expect is_warned(game)
    quit(game)
    expect read_file("digs") == "my letter"
  })
}

test "the help covers a warning that's only there from the start, but not one about my change" {
  with_folder(() => {
    block_folder()
    game = start("2", "Digs are saved as you play.")
    expect not is_warned(game)
    press(game, " ", "Not saved")
    game.type_text("d")
    wait(1s)
    press(game, "?", "Not saved.")
    expect not screen(game).contains("Digs are saved")
  })
}

test "saying yes to quitting tries the save once more" {
  with_folder(() => {
    block_folder()
    game = start_afresh()
    play_long_dig(game)
    press(game, "q", "Quit?")
    unblock_folder()
    game.type_text("y")
    expect game.wait_for_exit(1s) == 0 and shelf_rows() == ["Egg 2  1 tag"]
  })
}

test "n drops a save that's still failing, and the warning stays until a change is saved" {
  with_folder(() => {
    block_folder()
    game = start_afresh()
    press(game, "\ry", "Egg 2 held")
    press(game, "n", "Egg 3")
    unblock_folder()
    wait(2s)
    expect is_warned(game)
    game.type_text("d")
    expect becomes_true(1s, () => not is_warned(game))
    quit(game)
    expect shelf_rows() == ["Egg 3  0 tags"]
  })
}

test "a full or slow disk is reported within a second, until a save works with no more keys" {
  with_folder(() => {
    game = start("2")
    press(game, " a", "x -1  y 0  z 0")
    wait(1s)
    good = read_file_bytes(save_2)
    set_disk_fault(each(:full, :error, :slow(2s)))
    press(game, "aw3ddddddw n", "Not saved")
    expect screen(game).contains("x -2  y -1  z 6") and read_file_bytes(save_2) == good

    set_disk_fault(:ok)
    expect becomes_true(5s, () => not is_warned(game))
    game.signal(:kill)
    again = start("2")
    expect_first_dig(again)
  })
}

test "I'm told if the very last save fails" {
  with_folder(() => {
    game = start("2")
    set_disk_fault(:full)
    if each(true, false) {
      press(game, " {first_keys}q", "Your tags will be lost")
      game.type_text("y")
    } else {
      game.type_text(" {first_keys}{keys.ctrl_c}")
    }

    expect game.wait_for_exit(1s) is not none and game.stderr() == "Not saved\n"
  })
}

test "whatever fails, the save is as the dig once was, and a skeleton that was seen ends it" {
  set_time_limit(120s)

  // No game can save or warn within a second while it isn't being run, so the machine is never held
  // up here. A slow disk has tests of its own.
  sim.set_max_delay(10ms)
  with_folder(() => {
    var played = Game.new(Egg.new(2))
    played.step(:left)
    first = played.dig()
    write_file(save_2, Save { egg: 2, dig: first, best: 14 }.encode())
    played.step(:up)

    simulate(except: [:slow], () => {
      game = start_command("2", has_terminal: true)
      game.type_text("w")
      wait(1s)
      is_running = game.exit_code() is none and screen(game).contains("x -1  y -1  z 0")
      dug = stored_2().dig
      game.type_text("\ry")
      wait(1s)
      game.signal(:kill)
      _ = game.wait_for_exit(1s)

      shown = game.terminal_output()
      was_warned = shown.contains("Not saved")
      expect dug == first or dug == played.dig()
      if is_running and not was_warned { expect dug == played.dig() }
      if shown.contains("Egg 2 held") and not was_warned { expect stored_2().dig is none }
    })

    expect stored_2().best == 14
  })
}
