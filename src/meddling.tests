// Whole games, whose saves are changed behind their backs.
import io
import server/scenarios { main_host, read_file_bytes, remove_file, wait, write_file }
import ./save { Save }
import ./stage {
  is_warned, play_long_dig, press, quit, shelf_rows, start, start_afresh, with_folder,
}

with scenarios

const save_2 = "digs/egg-2.save"

// Makes a save whose row is "Egg 2  1 tag  best 1", and takes it out of the folder.
fn make_backup() -> List<u8> {
  first = start_afresh()
  play_long_dig(first)
  press(first, "\ry", "Score: 1 of")
  quit(first)
  second = start("2")
  play_long_dig(second)
  quit(second)
  backup = read_file_bytes(save_2) else panic("there's no save")
  remove_file(save_2)
  backup
}

fn move_in(contents: [u8]) {
  write_file("backup", contents)
  main_host().run_function(() => io.rename("backup", "digs/egg-2.save") catch e { panic("{e}") })
}

test "a save that's restored during a game wins, and I'm told at my next change" {
  with_folder(() => {
    backup = make_backup()
    game = start_afresh()
    if each(true, false) { write_file(save_2, backup) } else { move_in(backup) }
    if each(true, false) { press(game, "d", "Not saved") } else { press(game, "\ry", "Egg 2 held") }
    expect is_warned(game)
    quit(game)
    expect read_file_bytes(save_2) == backup and shelf_rows() == ["Egg 2  1 tag  best 1"]
    quit(start("2", "x 11  y -9  z 0"))
  })
}

test "a save that's restored after my last change wins, and q asks" {
  with_folder(() => {
    backup = make_backup()
    game = start_afresh()
    play_long_dig(game)
    press(game, "a", "x 10  y -9  z 0")
    wait(2s)
    write_file(save_2, backup)
    press(game, "q", "Your tags will be lost")
    expect is_warned(game)
    game.type_text("y")
    expect game.wait_for_exit(1s) == 0 and shelf_rows() == ["Egg 2  1 tag  best 1"]
  })
}

test "a restored best score is kept, and saving goes on" {
  with_folder(() => {
    game = start_afresh()
    write_file(save_2, Save { egg: 2, best: 1 }.encode())
    press(game, "d", "x 1  y 0  z 0")
    quit(game)
    expect not game.terminal_output().contains("Not saved") and game.stderr() == ""
    expect shelf_rows() == ["Egg 2  0 tags  best 1"]
  })
}
