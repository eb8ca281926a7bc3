// Helpers for the tests that run whole games on a simulated machine.
import extra/tui
import server/scenarios { HostProcess, becomes_true, start_command, read_file_bytes }
import ../drawings { cell }
import ../egg { Egg }
import ../keys
import ../main
import ../player { keys_from, long_dig }
import ../save { Save }

pub const save_2 = "digs/egg-2.save"

pub fn with_folder(scene: fn()) {
  scenarios.run(main.main, autostart: false, settings: ["ONE_SLICE_DIR=digs"], scene)
}

pub fn screen(game: HostProcess) -> Text {
  var pane = tui.Pane.new(80, 24, 0)
  _ = pane.push(game.terminal_output().bytes)
  pane.frame(0).text()
}

// Types the keys, and waits for the screen to show the text.
pub fn press(game: HostProcess, keys: Str, expected: Str, patience: Duration = 1s) {
  game.type_text(keys)
  expect becomes_true(patience, () => screen(game).contains(expected))
}

pub fn start(egg: Str, expected: Str = "q quit") -> HostProcess {
  game = start_command(egg, has_terminal: true)
  press(game, "", expected)
  game
}

pub fn quit(game: HostProcess) {
  game.type_text("q")
  expect game.wait_for_exit(1s) == 0
}

// The ways of ending that give a game time to save, as a kill doesn't.
pub type Ending = by_q | by_ctrl_c | by_term | by_hup | by_closing

pub fn end(game: HostProcess, ending: Ending) {
  match ending {
    :by_q => quit(game)
    :by_ctrl_c => game.type_text(keys.ctrl_c)
    :by_term => game.signal(:term)
    :by_hup => game.signal(:hup)
    :by_closing => game.close_input()
  }

  expect game.wait_for_exit(1s) is not none
}

// The rows of the shelf that's on the screen.
pub fn rows(game: HostProcess) -> List<Text> {
  screen(game)
    .lines()
    .filter(
      line => line.contains("Egg ")
        and not ["in use", "has changed"].any(notice => line.contains(notice))
    )
    .map(line => "{line.trim_chars(ascii_set_where(c => c is ' ' | '>')).trim()}")
}

pub fn shelf_rows() -> List<Text> {
  game = start("", "Your shelf")
  listed = rows(game)
  quit(game)
  listed
}

pub fn step_right_in(egg: Str) {
  game = start(egg)
  press(game, "d", "x 1  y 0  z 0")
  quit(game)
}

pub fn stored_2() -> Save {
  Save.decode(2, read_file_bytes(save_2) else panic("the save is gone"))
    else panic("the save isn't whole")
}

// Starts egg 2 while the shelf is empty, and closes the help.
pub fn start_afresh() -> HostProcess {
  game = start("2", "Press Space to explore")
  press(game, " ", "Echo")
  game
}

pub fn play_long_dig(game: HostProcess) { press(game, long_dig, "Space removes this tag") }

pub fn save_long_dig() {
  game = start_afresh()
  play_long_dig(game)
  quit(game)
}

// Leaves a dig in egg 2 in which Space would make the first tag.
pub fn save_untagged_dig() {
  game = start_afresh()
  press(game, long_dig.trim(), "x 11  y -9  z 0")
  quit(game)
}

pub fn is_warned(game: HostProcess) -> Bool { screen(game).contains("Not saved") }

// In egg 2, these tag one end of a rib with A, and then take B.
pub const first_keys = "aaw3ddddddw n"

pub fn first_dig() -> HostProcess {
  game = start_afresh()
  press(game, first_keys, "Space turns A into B")
  game
}

pub fn expect_first_dig(game: HostProcess) {
  press(game, "", "x -2  y -1  z 6")
  shown = screen(game)
  for text in ["across z, down y", "· · · · · · @^", "Echo: bone in 5 steps", "Letter  B  0 tags"] {
    expect shown.contains(text)
  }

  expect shown.contains("Space turns A into B") and shown.lines()[10].char_list()[26] == 'A'
}

// This goes on from the first dig to the other end of its rib, at (0, 8, 8).
pub fn score_4() {
  way = keys_from(Egg.new(2), cell(-2, -1, 6), cell(0, 8, 8))
  game = start("2")
  press(game, "[{way} \ry", "Score: 4 of 100")
  game.signal(:kill)
}
