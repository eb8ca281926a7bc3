// Saves that are damaged before a game starts.
import server/scenarios { read_file_bytes, run_command, wait, write_file }
import ./stage {
  first_dig, press, quit, save_2, screen, shelf_rows, start, step_right_in, with_folder,
}

with scenarios

test "a save that's cut short is set aside, and the panel says so until I change something" {
  with_folder(() => {
    quit(first_dig())
    whole = read_file_bytes(save_2) else panic("there's no save")
    cut = copy whole[..whole.size / 2]
    write_file(save_2, cut)

    // With no terminal there's no panel, so the save is left for a game that has one.
    expect run_command("2").exit_code == 1 and read_file_bytes(save_2) == cut

    game = start("2")
    press(game, "", "Save was damaged")
    expect screen(game).contains("x 0  y 0  z 0") and screen(game).contains("Letter  A  0 tags")
    expect read_file_bytes("digs/egg-2.damaged-1") == cut
    wait(2s)
    press(game, "1", "Save was damaged")
    press(game, "d", "x 1  y 0  z 0")
    expect not screen(game).contains("Save was damaged")
  })
}

test "a damaged save leaves the rest of the shelf working" {
  with_folder(() => {
    quit(first_dig())
    step_right_in("3")
    whole = read_file_bytes(save_2) else panic("there's no save")
    write_file(save_2, whole[..whole.size / 2])
    expect shelf_rows() == ["Egg 3  0 tags"]
    quit(start("2", "Save was damaged"))
  })
}
