// These tests run the real main on a fake terminal. Time is simulated, so waiting takes no time.
import sockets { FakeSignals }
import system { FakeEnv, FakeLog, FakeStdin, FakeStdout }
import unix { FakeTerminal }
import ./player

with Env = FakeEnv { vars: Map(), arguments: ["--seed", "7"] },
  Log = FakeLog.new(),
  Signals = FakeSignals.new(),
  Stdin = FakeStdin { input: [], stays_open: true },
  Stdout, Console = FakeStdout.new(),
  Terminal = FakeTerminal.new()

test "q quits, and the terminal is put back" {
  // If the q were lost, the program would rightly keep running.
  run_as_written()
  Stdin.after(1s, "\r")
  Stdin.after(2s, "qy")
  expect main() == 0 and Terminal.mode is :normal
  expect Stdout.out.contains("The stroll") and not Stdout.out.contains("THE LEGEND")
}

test "a whole game ends by printing the legend beside the facts" {
  run_as_written()  // Every key has to arrive.
  (keys, ended) = player.keys_for_game(7)
  Stdin.after(1s, "{keys}q")
  expect main() == 0
  expect Stdout.out.ends_with("{legend.broadsheet(ended.tale, ended.renown)}\n")
}

test "the largest seed starts a stroll" {
  run_as_written()  // Every key has to arrive.
  Env.arguments = ["--seed", "4294967295"]
  Stdin.after(1s, "\r")
  Stdin.after(2s, "qy")
  expect main() == 0 and Stdout.out.contains("The stroll")
}

// test/options.stet tries --help, which would end a test here, and an unknown option.
test "a seed that's out of range is refused" {
  Env.arguments = ["--seed", each("-1", "4294967296", "goose")]
  expect main() == 2
}

test "Ctrl-C isn't a success" {
  run_as_written()
  Stdin.after(1s, "\x03")
  expect main() == 130
}

test "the terminal is put back after SIGTERM" {
  run_as_written()  // If the signal were lost, the program would rightly keep running.
  Signals.after(1s, :term)
  _ = main()
  expect Terminal.mode is :normal and Signals.exit_signal == :term
}

test "it says so if there's no terminal" {
  Terminal.attached = false
  expect main() == 1 and Log.lines.any(line => line.contains("can't use the terminal"))
}
