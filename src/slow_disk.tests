// Whole games on a disk that keeps them waiting.
import server/scenarios { becomes_true, set_disk_fault, wait }
import ./stage { is_warned, press, save_untagged_dig, shelf_rows, start, start_afresh, with_folder }

with scenarios

test "q and Ctrl-C wait for a slow save, and meanwhile the game says that it's not saved" {
  with_folder(() => {
    save_untagged_dig()
    game = start("2")
    set_disk_fault(:slow(3s))
    (key, status) = each(("q", 0), ("\x03", 130))
    game.type_text(" ")
    wait(400ms)
    game.type_text(key)
    expect becomes_true(600ms, () => is_warned(game))
    expect game.wait_for_exit(10s) == status and game.stderr() == ""
    expect shelf_rows() == ["Egg 2  1 tag"]
  })
}

test "a step shows at once while the disk is stuck" {
  with_folder(() => {
    game = start_afresh()
    set_disk_fault(:stalled("digs"))
    game.type_text("d")
    wait(400ms)
    press(game, "d", "x 2  y 0  z 0", 10ms)
    expect becomes_true(590ms, () => is_warned(game))
    set_disk_fault(:ok)
    expect becomes_true(1s, () => not is_warned(game)) and shelf_rows() == ["Egg 2  0 tags"]
  })
}
