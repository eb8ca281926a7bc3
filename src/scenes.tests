// These tests run whole games, side by side and one after another, on a simulated machine.
import extra/tui
import server/scenarios { HostProcess, becomes_true, run_command, start_command, wait }
import ./main

with scenarios

fn with_folder(scene: fn()) {
  scenarios.run(main.main, autostart: false, settings: ["ONE_SLICE_DIR=digs"], scene)
}

fn screen(game: HostProcess) -> Text {
  var pane = tui.Pane.new(80, 24, 0)
  _ = pane.push(game.terminal_output().bytes)
  pane.frame(0).text()
}

// Types the keys, and waits for the screen to show the text.
fn press(game: HostProcess, keys: Str, expected: Str) {
  game.type_text(keys)
  expect becomes_true(1s, () => screen(game).contains(expected))
}

fn start(egg: Str, expected: Str = "q quit") -> HostProcess {
  game = start_command(egg, has_terminal: true)
  press(game, "", expected)
  game
}

fn quit(game: HostProcess) {
  game.type_text("\x03")
  expect game.wait_for_exit(1s) == 130
}

const first_keys = "aaw3ddddddw n"

fn first_dig() -> HostProcess {
  game = start("2", "Press Space to explore")
  press(game, " {first_keys}", "Space turns A into B")
  game
}

fn expect_first_dig(game: HostProcess) {
  press(game, "", "x -2  y -1  z 6")
  shown = screen(game)
  for text in ["across z, down y", "· · · · · · @^", "Echo: bone in 5 steps", "Letter  B  0 tags"] {
    expect shown.contains(text)
  }

  expect shown.contains("Space turns A into B") and shown.lines()[10].char_list()[26] == 'A'
}

test "a dig comes back as it was, however the game ended" {
  with_folder(() => {
    game = first_dig()
    before = screen(game)
    match each("Ctrl-C", "term", "hup", "closed", "kill") {
      "Ctrl-C" => game.type_text("\x03")
      "term" => game.signal(:term)
      "hup" => game.signal(:hup)
      "closed" => game.close_input()
      else => {
        wait(1s)
        game.signal(:kill)
      }
    }

    expect game.wait_for_exit(1s) is not none
    again = start("2")
    press(again, " ", "Space turns A into B")
    expect_first_dig(again)
    expect screen(again) == before
  })
}

test "an egg that's in use can't be started, until its game is killed" {
  with_folder(() => {
    game = first_dig()
    second = run_command("2")
    expect second.exit_code == 1 and second.stderr == "Egg 2 is in use\n" and second.stdout == ""
    game.signal(:kill)
    quit(start("2"))
  })
}
