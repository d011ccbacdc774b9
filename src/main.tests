// These tests run the real main on a fake terminal. Time is simulated, so waiting takes no time.
import sockets { FakeSignals }
import system { FakeEnv, FakeLog, FakeStdin, FakeStdout }
import unix { FakeTerminal }
import ./helpers/keystrokes { ctrl_c, enter, to_the_bell }

with Env = FakeEnv.new(),
  Log = FakeLog.new(),
  Signals = FakeSignals.new(),
  Stdin = FakeStdin { input: [], stays_open: true },
  Stdout, Console = FakeStdout.new(),
  Terminal = FakeTerminal.new()

test "q quits, and the terminal is put back" {
  // If the q were lost, the program would rightly keep running.
  run_as_written()
  Stdin.after(1s, enter)
  Stdin.after(2s, "q")
  expect main() == 0 and Terminal.mode is :normal
  expect Stdout.out.contains("How to play") and Stdout.out.contains("Zeppelin")
}

test "Ctrl-C isn't a success" {
  run_as_written()
  Stdin.after(1s, each(ctrl_c, "{enter}1q{ctrl_c}"))
  expect main() == 130
}

test "the terminal is put back after SIGTERM" {
  run_as_written()  // If the signal were lost, the program would rightly keep running.
  Signals.after(1s, :term)
  _ = main()
  expect Terminal.mode is :normal and Signals.exit_signal == :term
}

test "it says so if there's no terminal" {
  Terminal.attached = false
  expect main() == 1 and Log.lines.any(line => line.contains("can't use the terminal"))
}

test "--seed deals a numbered game, which can be played to the chart" {
  run_as_written()
  Env.arguments = ["--seed", "42"]
  Stdin.after(1s, enter + to_the_bell)
  Stdin.after(20s, "q")
  expect main() == 0 and Stdout.out.contains("Game 42")
}

test "a seed has to be a number" {
  Env.arguments = ["--seed", "soon"]
  expect main() == 2
}
