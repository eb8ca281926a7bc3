// These tests run the real main on a fake terminal. Time is simulated, so waiting takes no time.
import sockets { FakeSignals }
import system { FakeDisk, FakeEnv, FakeLog, FakeStdin, FakeStdout }
import unix { FakeTerminal }
import ./keys { ctrl_c, escape, right }

with Env = FakeEnv { vars: Map.of_pairs([("HOME", "/home/ann")]) },
  Fs, Disk, FileInfo, FileControl = FakeDisk.new(),
  Log = FakeLog.new(),
  Signals = FakeSignals.new(),
  Stdin = FakeStdin { input: [], stays_open: true },
  Stdout, Console = FakeStdout.new(),
  Terminal = FakeTerminal.new()

test "q quits, and the terminal is put back" {
  // If the q were lost, the program would rightly keep running.
  run_as_written()
  Stdin.after(1s, " ")
  Stdin.after(2s, "q")
  expect main() == 0 and Terminal.mode is :normal
  expect Stdout.out.contains("ONE SLICE OF STONE")
}

test "Esc and a key that arrives with it are two keys" {
  run_as_written()

  // Esc closes the help, and then the question whether to open the egg.
  Stdin.after(1s, "{escape}\r{escape}{each("", "d", "\t", right)}q")
  Stdin.after(2s, ctrl_c)
  expect main() == 0
}

test "Ctrl-C isn't a success" {
  run_as_written()
  Stdin.after(1s, ctrl_c)
  expect main() == 130
}

test "the terminal is put back after SIGTERM" {
  run_as_written()  // If the signal were lost, the program would rightly keep running.
  Signals.after(1s, :term)
  _ = main()
  expect Terminal.mode is :normal and Signals.exit_signal == :term
}

test "it says so if there's no terminal" {
  Terminal.attached = false
  expect main() == 1 and Log.lines.any(line => line.contains("can't use the terminal"))
}

test "a number chooses the egg, and the help comes first" {
  run_as_written()
  Env.arguments = ["4294967295"]
  Stdin.after(1s, " ")
  Stdin.after(2s, "q")
  expect main() == 0
  expect Stdout.out.contains("Press Space to explore") and Stdout.out.contains("Egg 4294967295")
}

test "an egg's number has to be in range" {
  Env.arguments = [each("-1", "4294967296", "big")]
  expect main() == 2
}
