// Runs the built program, PROGRAM, on a terminal of its own.
import exec
import net
import settings
import tasks
import unix
import extra/tui

// `screen` is a terminal emulator.
pub type Run { child: exec.Child, screen: tui.Pane }

fn Run.terminal(self) -> net.ConnId { Exec.stream(@child, :input) else panic("it has no terminal") }

pub fn start(egg: u32?, expected: Str) -> Run {
  program = settings.program("PROGRAM") else panic("PROGRAM isn't set")
  launch(if egg is some(number) { "{program} {number}" } else { "{program}" }, expected)
}

pub fn launch(command: exec.Command, expected: Str) -> Run {
  options = exec.Start {
    input: :terminal,
    output: :terminal,
    error: :terminal,
    rows: 24,
    columns: 80,
    input_permit: exec.any_input(),
    settings: [exec.EnvVar { name: "ONE_SLICE_DIR", value: "saves/digs" }],
  }

  :started(child) = exec.start(command, options) else panic("it didn't start")
  var run = Run { child, screen: tui.Pane.new(80, 24, 0) }
  run.press("", expected)
  run
}

// Types the keys, and plays the program's output on the screen until that shows `text`.
pub fn Run.press(edit self, keys: Str, text: Str) {
  if not keys.is_empty() { @terminal().add(keys.bytes) }
  while not @screen.frame(0).text().contains(text) {
    output = tasks.limit_waits(10s, () => @terminal().next()) catch _ { none }
    _ = @screen.push(output else panic("it didn't show {text}, but {@screen.frame(0).text()}"))
  }
}

pub fn Run.wait_for_end(self) -> exec.StopResult {
  // Read to the end, since it can't end while the terminal's buffer is full.
  while tasks.limit_waits(10s, () => @terminal().next()) is not none {}
  exec.wait_for_end(@child)
}

pub fn Run.quit(self) {
  @terminal().add("q".bytes)
  if not @wait_for_end() is :exited(0) { panic("it didn't end cleanly") }
}

pub fn Run.stop(self, signal: unix.SignalKind) {
  if Exec.signal(@child, signal, false) is not :done { panic("it had already ended") }
  _ = @wait_for_end()
}
