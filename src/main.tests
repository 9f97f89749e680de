// These tests run the real main on a fake terminal. Time is simulated, so waiting takes no time.
import sockets { FakeSignals }
import system { FakeEnv, FakeLog, FakeStdin, FakeStdout }
import unix { FakeTerminal }

with Env = FakeEnv.new(),
  Log = FakeLog.new(),
  Signals = FakeSignals.new(),
  Stdin = FakeStdin { input: [], stays_open: true },
  Stdout, Console = FakeStdout.new(),
  Terminal = FakeTerminal.new()

test "q quits, and the terminal is put back" {
  // If the q were lost, the program would rightly keep running.
  run_as_written()
  Stdin.after(2s, "q")
  expect main() == 0 and Terminal.mode is :normal
  expect Stdout.out.contains("Space")
}

test "Ctrl-C isn't a success" {
  run_as_written()
  Stdin.after(1s, "\x03")
  expect main() == 130
}

test "the terminal is put back after SIGTERM" {
  run_as_written()  // If the signal were lost, the program would rightly keep running.
  Signals.after(1s, :term)
  _ = main()
  expect Terminal.mode is :normal and Signals.exit_signal == :term
}

test "it says so if there's no terminal" {
  Terminal.attached = false
  expect main() == 1 and Log.lines.any(line => line.contains("can't use the terminal"))
}

test "--shift chooses the shift" {
  run_as_written()
  Env.arguments = ["--shift", "4321"]
  Stdin.after(1s, "q")
  expect main() == 0 and Stdout.out.contains("4321")
}

test "a shift that doesn't exist is refused" {
  run_as_written()
  Env.arguments = ["--shift", each("0", "10000", "soon")]
  expect main() == 2 and Log.lines.any(line => line.contains("--shift"))
}

test "a whole shift runs on the clock, and ends in the report" {
  run_as_written()
  Env.arguments = ["--shift", "1"]
  Stdin.after(1s, " ")
  Stdin.after(4m, "q")
  expect main() == 0 and Stdout.out.contains("Menace")
}

// Shift 95 ends 186.2 seconds after it starts.
test "Q is ignored in a report's first second, but Ctrl-C isn't" {
  (keys, later, code) = each(("q", "\x03", 130), ("\x03", "q", 130), ("rnq", "q", 0))
  run_as_written()
  Env.arguments = ["--shift", "95"]
  Stdin.after(1s, " ")
  Stdin.after(187.7s, keys)
  Stdin.after(188.3s, later)
  expect main() == code and Stdout.out.contains("is over")
}

test "the charts are drawn for the colors that the terminal has" {
  (term, is_stippled) = each(("xterm-256color", false), ("xterm", true))
  run_as_written()
  Env.vars["TERM"] = term
  Env.arguments = ["--shift", "7"]
  Stdin.after(1s, " ")
  Stdin.after(4m, "q")
  expect main() == 0

  (_, some(report)) = Stdout.out.cut_bytes("is over") else panic("it has no report")
  expect report.contains("░") == is_stippled
}
