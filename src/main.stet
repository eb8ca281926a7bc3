// one-slice
//
// A game in which you explore a fossil egg, one cross section at a time.
import cli
import io
import screen_io { ScreenIo }
import terminal
import extra/term_ui as ui
import ./app { App }
import ./egg { EggNumber }
import ./view

// Explores a fossil egg, one slice at a time.
data Options {
  egg: EggNumber?,  // the number of the egg to play, in place of a random one
}

Options is cli.Cli { egg as "EGG" }

// How long the program has to finish after a signal such as SIGTERM.
const time_to_stop = 5s

// Takes over the terminal, runs the view until it ends, and then puts the terminal back.
fn run_on_screen(edit app: App) -> ui.Ending {
  (ending, received) = terminal.full_screen(time_to_stop, screen => with ScreenIo = screen.io() {
    ui.run(
      edit app,
      ui.Options { uses_mouse: false, uses_alt: false },
      (edit draft, edit provider) => with ui.View = edit provider { view.show(edit draft) },
    )
  })

  // If a signal stopped the program, it exits by that signal once main has returned.
  if received is some(signal) { Signals.exit_with_signal(signal) }
  ending
}

// A short number is easy to pass on to a friend.
fn random_egg_number() -> EggNumber { u32(Random.below(100_000)) }

fn main() -> u8 {
  options = cli.read<Options>("one-slice") catch e { return cli.report(e) }
  var app = App { ..App.new(options.egg else random_egg_number()), screen: :help }
  ending = run_on_screen(edit app) catch e {
    return io.report(1, "one-slice: can't use the terminal: {e}")
  }

  match ending {
    :quit => 0
    :interrupted => 130  // as a shell reports Ctrl-C
  }
}
