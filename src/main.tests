// These tests run the real main on a fake terminal. Time is simulated, so waiting takes no time.
import sockets { FakeSignals }
import system { FakeEnv, FakeLog, FakeStdin, FakeStdout }
import unix { FakeTerminal }

with Env = FakeEnv.new(),
  Log = FakeLog.new(),
  Signals = FakeSignals.new(),
  Stdin = FakeStdin { input: [], stays_open: true },
  Stdout, Console = FakeStdout.new(),
  Terminal = FakeTerminal.new()

test "q quits, and the terminal is put back" {
  // If the q were lost, the program would rightly keep running.
  run_as_written()
  Stdin.after(2s, "q")
  expect main() == 0 and Terminal.mode is :normal
  expect Stdout.out.contains("Pepper Needs a Tree")
}

test "q quits with a seedling held, once the game's only move is undone" {
  run_as_written()
  Env.arguments = ["--garden", "4"]
  Stdin.after(1s, "1\ru1q")
  expect main() == 0
}

test "Ctrl-C isn't a success" {
  run_as_written()
  Stdin.after(1s, "\x03")
  expect main() == 130
}

test "the terminal is put back after SIGTERM" {
  run_as_written()  // If the signal were lost, the program would rightly keep running.
  Signals.after(1s, :term)
  _ = main()
  expect Terminal.mode is :normal and Signals.exit_signal == :term
}

test "it says so if there's no terminal" {
  Terminal.attached = false
  expect main() == 1 and Log.lines.any(line => line.contains("can't use the terminal"))
}

test "a garden's number has to be a whole number from 0 up" {
  Env.arguments = ["--garden", each("-1", "x", "1.5", "99999999999999999999")]
  expect main() == 2
}

test "--garden chooses the garden" {
  run_as_written()
  Env.arguments = ["--garden", "72057594037927936"]
  Stdin.after(1s, "q")
  expect main() == 0 and Stdout.out.contains("#72057594037927936")
}

// Returns all that the program draws before q quits it.
fn output_with(arguments: List<Text>) -> List<u8> {
  Env.arguments = arguments
  Stdin.after(1s, "q")
  expect main() == 0
  replace(edit Stdout.out, [])
}

test "-g is short for --garden" {
  run_as_written()
  short = output_with(["-g", "4"])
  expect short.contains("#4") and short == output_with(["--garden", "4"])
}
