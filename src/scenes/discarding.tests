// Discarding a dig from the shelf.
import server/scenarios {
  HostProcess, becomes_true, read_file, read_file_bytes, remove_file, set_disk_fault, wait,
  write_file,
}
import ../egg { Egg }
import ../game { Game }
import ../keys
import ../save { Save }
import ./stage {
  first_dig, first_keys, press, quit, rows, save_2, save_long_dig, save_untagged_dig, score_4,
  screen, shelf_rows, start, step_right_in, stored_2, with_folder,
}

with scenarios

// Presses x and answers, and waits for the question to go.
fn discard(game: HostProcess, answer: Str = "y") {
  press(game, "x", "Discard the dig")
  game.type_text(answer)
  expect becomes_true(1s, () => not screen(game).contains("Discard the dig"))
}

test "x discards a dig if I say yes, and keeps the best score" {
  with_folder(() => {
    quit(first_dig())
    score_4()
    again = start("2")
    press(again, first_keys, "Space turns A into B")
    quit(again)
    step_right_in("3")

    game = start("", "x discard")
    discard(game, each("n", keys.escape))
    expect rows(game) == ["Egg 3  0 tags", "Egg 2  1 tag  best 4"] and shelf_rows() == rows(game)
    discard(game)
    discard(game)
    expect rows(game) == ["Egg 2  best 4"] and shelf_rows() == rows(game)

    // There's nothing left to ask about, so q is taken.
    game.type_text("x")
    quit(game)
  })
}

test "discarding the last row starts a random egg" {
  with_folder(() => {
    quit(first_dig())
    game = start("", "Your shelf")
    press(game, "xy", "Press Space to explore")
    expect read_file(save_2) is none
  })
}

test "if the last row has gone by itself, the empty shelf stays until I press n" {
  with_folder(() => {
    save_long_dig()
    game = start("", "Your shelf")
    remove_file(save_2)
    press(game, "xy", "Egg 2 has changed")
    shown = screen(game)
    game.type_text("\rx")
    wait(1s)
    expect rows(game) == [] and screen(game) == shown
    press(game, "n", "x 0  y 0  z 0")
    expect not screen(game).contains("Press Space")
  })
}

test "Ctrl-C while x asks ends the game, and keeps the dig" {
  with_folder(() => {
    save_long_dig()
    game = start("", "Your shelf")
    press(game, "x", "Discard the dig")
    game.type_text(keys.ctrl_c)
    expect game.wait_for_exit(1s) == 130 and shelf_rows() == ["Egg 2  1 tag"]
  })
}

test "the shelf can't play or discard an egg that's in use, and says that before any change" {
  with_folder(() => {
    first = first_dig()
    wait(1s)
    game = start("", "Your shelf")
    press(first, "]", "Letter  C")
    wait(1s)
    press(game, each("\r", "xy"), "Egg 2 is in use")
    expect rows(game) == ["Egg 2  1 tag"] and shelf_rows() == rows(game)

    press(first, "\ry", "Score: 1 of 100")
    quit(first)
    discard(game)
    expect rows(game) == ["Egg 2  best 1"] and not screen(game).contains("in use")
    expect screen(game).contains("Egg 2 has changed")
  })
}

test "a dig that can't be discarded stays on the shelf" {
  with_folder(() => {
    write_file(save_2, Save { egg: 2, best: 4 }.encode())
    step_right_in("2")
    game = start("", "Your shelf")
    set_disk_fault(:full)
    press(game, "xy", "Not saved")
    expect rows(game) == ["Egg 2  0 tags  best 4"] and shelf_rows() == rows(game)
  })
}

test "x doesn't discard a dig that another game has changed, until I've seen its row" {
  with_folder(() => {
    save_untagged_dig()
    step_right_in("3")
    shelf = start("", "Your shelf")
    shelf.type_text(keys.down)
    (key, row) = each((" ", "Egg 2  1 tag"), ("a", "Egg 2  0 tags"))
    other = start("2")
    other.type_text(key)
    quit(other)

    newer = read_file_bytes(save_2)
    press(shelf, "xy", "Egg 2 has changed")
    expect rows(shelf) == [row, "Egg 3  0 tags"] and read_file_bytes(save_2) == newer
    discard(shelf)
    expect rows(shelf) == ["Egg 3  0 tags"] and not screen(shelf).contains("has changed")
  })
}

// What can happen between the listing of egg 2's row and my y.
table Meanwhile     | changes_dig: Bool {
  visited           | false
  other_egg_played  | false
  best_raised       | false
  tagged            | true
  stepped           | true
  swung             | true
  lettered          | true
  changed_and_back  | true
  opened            | true
  swapped_same_date | true
  garbled           | true
  removed           | true
}

fn play_in_2(keys: Str) {
  game = start("2")
  game.type_text(keys)
  wait(1s)
  quit(game)
}

fn Meanwhile.happen(self) {
  save = stored_2()
  match self {
    :visited => play_in_2("")
    :other_egg_played => step_right_in("4")
    :best_raised => write_file(save_2, Save { ..save, best: 9 }.encode())
    :tagged => play_in_2(" ")
    :stepped => play_in_2("a")
    :swung => play_in_2("2")
    :lettered => play_in_2("]")
    :changed_and_back => play_in_2("][")
    :opened => play_in_2("\ry")
    :swapped_same_date =>
      write_file(save_2, Save { ..save, dig: Game.new(Egg.new(2)).dig() }.encode())
    :garbled => write_file(save_2, "garbage")
    :removed => remove_file(save_2)
  }
}

fn save_in(contents: [u8]?) -> Save? { Save.decode(2, try contents) }

test "y discards the dig exactly when it's still the one that was listed" {
  set_time_limit(120s)
  with_folder(() => {
    save_untagged_dig()
    has_other_row = each(true, false)
    if has_other_row { step_right_in("3") }
    shelf = start("", "Your shelf")
    (meanwhile, is_asked_first) = (each(Meanwhile.all), each(true, false))
    if is_asked_first { press(shelf, "{keys.down}x", "Discard the dig in egg 2") }
    meanwhile.happen()
    before = read_file_bytes(save_2)
    shelf.type_text(if is_asked_first { "y" } else { "{keys.down}xy" })
    wait(1s)

    expect screen(shelf).contains("Egg 2 has changed") == meanwhile.changes_dig
    if meanwhile.changes_dig {
      expect read_file_bytes(save_2) == before
      has_rows = has_other_row or save_in(before) is not none
      expect rows(shelf) == if has_rows { shelf_rows() } else { [] }
    } else {
      expect save_in(read_file_bytes(save_2))?.dig is none
      expect save_in(read_file_bytes(save_2))?.best == save_in(before)?.best
    }
  })
}
