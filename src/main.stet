// one-slice
//
// A game in which you explore a fossil egg, one cross section at a time.
import cli
import io
import screen_io { ScreenIo }
import tasks
import terminal
import extra/term_ui as ui
import server/mailbox
import ./backlog
import ./egg { EggNumber }
import ./folder { InUse }
import ./keeper { Keeper }
import ./place { Place }
import ./saves { Saves }
import ./visit
import ./writer

// These have claims about what they may write over.
claim never uses folder.Lock.write_or_remove except [
  visit.Visit.save,
  visit.Visit.repair,
  visit.discard,
]

// Explores a fossil egg, one slice at a time.
data Options {
  egg: EggNumber?,  // the number of the egg to play, in place of choosing from the shelf
}

Options is cli.Cli { egg as "EGG" }

// How long the program has to finish after a signal such as SIGTERM. If the save takes most of
// that, the player is told while there's still time.
const time_to_stop = 5s
const time_to_warn = 4500ms

// Takes over the terminal, plays until the game ends, and then puts the terminal back.
fn run_on_screen(egg: EggNumber?) -> ui.Ending {
  (ending, received) = terminal.full_screen(time_to_stop, screen => writer.run_beside(() => {
    with ScreenIo = screen.io() {
      play(egg) catch NoAnswer(_) { :interrupted }
    }
  }))

  // If a signal stopped the program, it exits by that signal once main has returned.
  if received is some(signal) { Signals.exit_with_signal(signal) }
  ending
}

fn play(egg: EggNumber?) -> ui.Ending {
  var place = Place.first(egg)
  ending = ui.run_with_hand_over(
    edit place,
    ui.Options { uses_mouse: false, uses_alt: false, redraw_on: backlog.status_changed },
    (edit draft, edit provider) => with ui.View = edit provider { draft.show() },
    on_hand_over: (edit _) => { _ = ScreenIo.suspend() },
  )

  // The view saves before it quits, but it isn't asked about a signal or the end of the input.
  if ending is :interrupted { Saves.flush() }
  patience = if tasks.is_canceled() { time_to_warn } else { forever }
  if as_cleanup(() => Saves.wait_for_flush(patience)) is not :tried or Saves.trouble() is not none {
    Log.line("Not saved")
  }

  if place is :egg(app) and app.phase is :interrupted { :interrupted } else { ending }
}

// This is asked before the terminal is taken over. The egg is only entered after that, since a
// damaged save mustn't be set aside unless the panel can say so.
fn check_free(egg: EggNumber) fails InUse {
  _ = folder.lock(egg) catch e {
    if e is InUse(in_use) { fail in_use }
    return
  }
}

fn main() -> u8 {
  options = cli.read<Options>("one-slice") catch e { return cli.report(e) }
  ending = {
    if options.egg is some(egg) { check_free(egg) }
    with writer.Requests = mailbox.new(), Saves = Keeper {} { run_on_screen(options.egg) }
  } catch e {
    if e is InUse(in_use) { return io.report(1, "{in_use}") }
    return io.report(1, "one-slice: can't use the terminal: {e}")
  }

  match ending {
    :quit => 0
    :interrupted => 130  // as a shell reports Ctrl-C
  }
}
