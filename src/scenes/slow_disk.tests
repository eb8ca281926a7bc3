// Whole games on a disk that keeps them waiting.
import server/scenarios {
  DiskFault, HostProcess, becomes_true, consistently, read_file_bytes, remove_file, set_disk_fault,
  wait,
}
import ../drawings { cell }
import ../keys
import ./stage {
  is_warned, press, quit, save_2, save_long_dig, save_untagged_dig, screen, shelf_rows, start,
  start_afresh, stored_2, with_folder,
}

with scenarios

test "on a slow disk, keys don't wait for a save, but the real skeleton does" {
  with_folder(() => {
    game = start("2")
    set_disk_fault(:slow(2s))
    press(game, " d", "x 1  y 0  z 0")
    wait(500ms)
    game.type_text("a")
    expect becomes_true(100ms, () => screen(game).contains("x 0  y 0  z 0"))
    game.type_text("\ry")
    expect becomes_true(20s, () => screen(game).contains("Egg 2 held"))
    expect stored_2().dig is none and stored_2().best == 0 and not is_warned(game)
  })
}

test "q and Ctrl-C wait for a slow save, and meanwhile the game says that it's not saved" {
  with_folder(() => {
    save_untagged_dig()
    game = start("2")
    set_disk_fault(:slow(3s))
    (key, status) = each(("q", 0), (keys.ctrl_c, 130))
    game.type_text(" ")
    wait(400ms)
    game.type_text(key)
    expect becomes_true(600ms, () => is_warned(game))
    expect game.wait_for_exit(10s) == status and game.stderr() == ""
    expect shelf_rows() == ["Egg 2  1 tag"]
  })
}

test "while q waits for the save, keys do nothing, except that Ctrl-C changes the exit status" {
  with_folder(() => {
    save_untagged_dig()
    game = start("2")
    set_disk_fault(:slow(3s))
    press(game, " q", "Waiting for the save")
    game.type_text("a?")
    wait(500ms)
    expect screen(game).contains("x 11  y -9  z 0") and not screen(game).contains("Press Space")
    game.type_text(keys.ctrl_c)
    expect game.wait_for_exit(10s) == 130 and shelf_rows() == ["Egg 2  1 tag"]
    quit(start("2", "x 11  y -9  z 0"))
  })
}

test "a step shows at once while the disk is stuck" {
  with_folder(() => {
    game = start_afresh()
    set_disk_fault(:stalled("digs"))
    game.type_text("d")
    wait(400ms)
    press(game, "d", "x 2  y 0  z 0", 10ms)
    expect becomes_true(590ms, () => is_warned(game))
    set_disk_fault(:ok)
    expect becomes_true(1s, () => not is_warned(game)) and shelf_rows() == ["Egg 2  0 tags"]
  })
}

test "keys do nothing while the egg is being opened, and then the comparison stays" {
  with_folder(() => {
    save_long_dig()
    game = start("2")
    set_disk_fault(:slow(3s))
    press(game, "\r", "Open the egg?")
    press(game, "y", "Opening the egg", 10ms)
    expect not screen(game).contains("Open the egg?")
    press(game, "", "Not saved", 990ms)
    wait(1100ms)
    game.type_text("nq")
    expect screen(game).contains("Opening the egg")
    press(game, "", "Score: 1 of", 10s)
    expect stored_2().best == 1 and not is_warned(game)
    expect consistently(2s, () => screen(game).contains("Score: 1 of"))
    press(game, "n", "Egg 3")
  })
}

fn hold_up_the_disk() { set_disk_fault(each(:slow(3s), :stalled("digs"))) }

test "no key of play waits, whenever it's pressed and however the disk is slow" {
  set_time_limit(120s)
  with_folder(() => {
    save_untagged_dig()
    game = start("2")
    hold_up_the_disk()
    pause = each(70ms, 700ms)
    for (key, expected) in [
      (" ", "Letter  A  1 tag"),
      ("a", "x 10  y -9"),
      ("g", "x 11  y -9"),
      ("n", "Letter  B"),
      ("]", "Letter  C"),
      ("[", "Letter  B"),
      ("\t", "across x, down z"),
      ("1", "across x, down y"),
      ("?", "Press Space to explore"),
      (" ", "Your skeleton"),
      ("\r", "Open the egg?"),
    ] {
      press(game, key, expected, 10ms)
      wait(pause)
    }

    set_disk_fault(:ok)
  })
}

table AnyKey | bytes: Str {
  step       | "a"
  space      | " "
  help       | "?"
  enter      | "\r"
  open       | "\ry"
  no         | "n"
  escape     | keys.escape
  quit       | "q"
  interrupt  | keys.ctrl_c
  suspend    | keys.ctrl_z
}

type Hundredths = Int where 0 <= it <= 100
type Presses = List<(Hundredths, AnyKey)> where it.size <= 5

fn press_over_a_second(game: HostProcess, presses: [(Hundredths, AnyKey)]) {
  var now = 0
  for (time, key) in presses.sorted_by(((at, _)) => at) {
    wait(10ms * (time - now))
    now = time
    game.type_text(key.bytes)
  }

  wait(10ms * (100 - now))
}

// Makes a change that can't be saved yet, and then presses the keys.
fn expect_warning_despite(presses: [(Hundredths, AnyKey)]) {
  with_folder(() => {
    game = start_afresh()
    hold_up_the_disk()
    game.type_text("d")
    press_over_a_second(game, presses)
    expect consistently(2s, () => is_warned(game))
    set_disk_fault(:ok)
    expect becomes_true(10s, () => not is_warned(game))
    expect game.stderr() == ""
    expect stored_2().dig?.trail.has(cell(1, 0, 0)) == true or stored_2().best == 0
  })
}

test "no one key keeps the warning from showing within a second" {
  set_time_limit(120s)
  expect_warning_despite([(each(0, 40, 84), each(AnyKey.all))])
}

test "no run of keys keeps the warning from showing within a second" (presses: Presses) {
  set_time_limit(120s)
  expect_warning_despite(presses)
}

test "the warning shows while a removed save is slowly written again, however I leave" {
  with_folder(() => {
    game = start_afresh()
    press(game, "\ry", "Egg 2 held")
    remove_file(save_2)
    set_disk_fault(:slow(3s))
    key = each("n", "q", keys.ctrl_c)
    press(game, key, "Not saved")
    if key == "n" {
      press(game, "", "Egg 3", 10s)
    } else {
      expect game.wait_for_exit(10s) is not none
    }

    expect not is_warned(game) and game.stderr() == "" and stored_2().best == 0
  })
}

test "the warning stays up while one slow save follows another" {
  with_folder(() => {
    game = start_afresh()
    set_disk_fault(:slow(1010ms))
    press(game, "]", "Not saved")
    game.type_text("]")
    wait(10s)
    expect not is_warned(game) and stored_2().dig?.letter == 2
    expect game.terminal_output().count("Not saved") == 1
  })
}

test "if a signal ends the game before a slow save does, I'm told" {
  with_folder(() => {
    game = start_afresh()
    set_disk_fault(:slow(10s))
    press(game, "]", "Letter  B")
    game.signal(:term)
    expect game.wait_for_exit(1m) is not none and game.stderr().contains("Not saved")
  })
}

// Says yes to opening, and presses the keys before the comparison can show. On a quick disk, they
// all come with the y itself.
fn expect_comparison_despite(presses: [(Hundredths, AnyKey)]) {
  with_folder(() => {
    game = start_afresh()
    press(game, "\r", "Open the egg?")
    fault = each(DiskFault.ok, :full, :slow(3s), :stalled("digs"))
    is_slow = fault is :slow(_) | :stalled(_)
    set_disk_fault(fault)
    with_y = presses.filter(((at, _)) => at == 0 or not is_slow)
    game.type_text("y{with_y.map(((_, key)) => key.bytes).join("")}")
    press_over_a_second(game, presses.filter(((at, _)) => at > 0 and is_slow))
    is_stopped = presses.any(((_, key)) => key is :interrupt)
    if is_slow {
      press(game, "", if is_stopped { "Waiting for the save" } else { "Opening the egg" }, 10ms)
      expect not screen(game).contains("The real one")
      set_disk_fault(:ok)
    }

    wait(10s)
    expect (read_file_bytes(save_2) is none) == (fault is :full)
    if is_stopped {
      expect game.exit_code() == 130
    } else {
      expect screen(game).contains("Egg 2 held") and is_warned(game) == (fault is :full)
    }
  })
}

test "once I've said yes, no one key but Ctrl-C keeps me from the comparison" {
  set_time_limit(120s)
  expect_comparison_despite([(each(0, 50), each(AnyKey.all))])
}

test "once I've said yes, no run of keys without Ctrl-C keeps me from the comparison" (
  presses: Presses,
) {
  set_time_limit(120s)
  expect_comparison_despite(presses)
}
