// Plays the built program while strace holds up one kind of call to the disk. A simulated disk
// can't show which of the real calls block the screen.
import exec
import io
import settings
import tasks
import ./on_terminal { Run, launch }

// Each slow call takes 5 s. The simulated tests hold the game to a second, and this leaves room for
// a busy machine.
const soon = 2.5s

fn see_soon(edit run: Run, keys: Str, text: Str) {
  began = Clock.monotonic()
  run.press(keys, text)
  taken = Clock.monotonic() - began
  if taken > soon { panic("{text} took {taken} to show") }
}

fn play_while_slow(egg: Int, call: Str) {
  program = Env.get("PROGRAM") else panic("PROGRAM isn't set")
  (traced, delayed) = ("trace={call}", "inject={call}:delay_enter=5s")
  var run = launch(
    "strace -DDD -f -o /dev/null -e {exec.any_argument(traced)} -e {exec.any_argument(delayed)} {exec.any_argument(program)} {egg}",
    "Press Space to explore",
  )

  see_soon(edit run, " ]", "Letter  B")
  _ = tasks.sleep(400ms)
  see_soon(edit run, "]", "Letter  C")
  see_soon(edit run, "q", "Not saved")
  run.stop(:kill)
}

fn can_trace() -> Bool {
  (exec.run("strace -o /dev/null true", timeout: 60s) catch _ { return false }).status is :exited(0)
}

fn main() {
  if not can_trace() {
    skip_file = settings.path("SKIP_FILE") else panic("strace doesn't work here")
    return io.save(skip_file, "strace doesn't work here")
  }

  // Making the folder takes syncs too.
  io.make_folders("saves/digs")
  for egg, call in ["pwrite64", "/^rename", "fsync"] { play_while_slow(egg, call) }
}
