// Helpers for the tests that run whole games on a simulated machine.
import extra/tui
import server/scenarios { HostProcess, becomes_true, start_command, read_file_bytes }
import ./keys
import ./main
import ./player { long_dig }
import ./save { Save }

pub const save_2 = "digs/egg-2.save"

pub fn with_folder(scene: fn()) {
  scenarios.run(main.main, autostart: false, settings: ["ONE_SLICE_DIR=digs"], scene)
}

pub fn screen(game: HostProcess) -> Text {
  var pane = tui.Pane.new(80, 24, 0)
  _ = pane.push(game.terminal_output().bytes)
  pane.frame(0).text()
}

// Types the keys, and waits for the screen to show the text.
pub fn press(game: HostProcess, keys: Str, expected: Str, patience: Duration = 1s) {
  game.type_text(keys)
  expect becomes_true(patience, () => screen(game).contains(expected))
}

pub fn start(egg: Str, expected: Str = "q quit") -> HostProcess {
  game = start_command(egg, has_terminal: true)
  press(game, "", expected)
  game
}

pub fn quit(game: HostProcess) {
  game.type_text("q")
  expect game.wait_for_exit(1s) == 0
}

// The ways of ending that give a game time to save, as a kill doesn't.
pub type Ending = by_q | by_ctrl_c | by_term | by_hup | by_closing

pub fn end(game: HostProcess, ending: Ending) {
  match ending {
    :by_q => quit(game)
    :by_ctrl_c => game.type_text(keys.ctrl_c)
    :by_term => game.signal(:term)
    :by_hup => game.signal(:hup)
    :by_closing => game.close_input()
  }

  expect game.wait_for_exit(1s) is not none
}

// The rows of the shelf that's on the screen.
pub fn rows(game: HostProcess) -> List<Text> {
  screen(game)
    .lines()
    .filter(
      line => line.contains("Egg ")
        and not ["in use", "has changed"].any(notice => line.contains(notice))
    )
    .map(line => "{line.trim_chars(ascii_set_where(c => c is ' ' | '>')).trim()}")
}

pub fn shelf_rows() -> List<Text> {
  game = start("", "Your shelf")
  listed = rows(game)
  quit(game)
  listed
}

pub fn step_right_in(egg: Str) {
  game = start(egg)
  press(game, "d", "x 1  y 0  z 0")
  quit(game)
}

// Presses x and answers, and waits for the question to go.
pub fn discard(game: HostProcess, answer: Str = "y") {
  press(game, "x", "Discard the dig")
  game.type_text(answer)
  expect becomes_true(1s, () => not screen(game).contains("Discard the dig"))
}

pub fn stored_2() -> Save {
  Save.decode(2, read_file_bytes(save_2) else panic("the save is gone"))
    else panic("the save isn't whole")
}

// Starts egg 2 while the shelf is empty, and closes the help.
pub fn start_afresh() -> HostProcess {
  game = start("2", "Press Space to explore")
  press(game, " ", "Echo")
  game
}

pub fn play_long_dig(game: HostProcess) { press(game, long_dig, "Space removes this tag") }

// Leaves a dig in egg 2 in which Space would make the first tag.
pub fn save_untagged_dig() {
  game = start_afresh()
  press(game, long_dig.trim(), "x 11  y -9  z 0")
  quit(game)
}

pub fn is_warned(game: HostProcess) -> Bool { screen(game).contains("Not saved") }
