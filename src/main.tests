// These tests run the real main on a fake terminal. Time is simulated, so waiting takes no time.
import sockets { FakeSignals }
import system { FakeEnv, FakeLog, FakeStdin, FakeStdout }
import unix { FakeTerminal }
import ./plan

with Env = FakeEnv.new(),
  Log = FakeLog.new(),
  Signals = FakeSignals.new(),
  Stdin = FakeStdin { input: [], stays_open: true },
  Stdout, Console = FakeStdout.new(),
  Terminal = FakeTerminal.new()

test "q quits, and the terminal is put back" {
  // If the q were lost, the program would rightly keep running.
  run_as_written()
  Stdin.after(1s, " ")
  Stdin.after(2s, "q")
  expect main() == 0 and Terminal.mode is :normal
  expect Stdout.out.contains("Noodle")
}

test "Ctrl-C isn't a success" {
  run_as_written()
  Stdin.after(1s, "\x03")
  expect main() == 130
}

test "esc and a key straight after it both count" {
  run_as_written()
  Stdin.after(1s, "1\x1b")
  Stdin.after(each(1s, 1020ms, 1500ms), "2\r")
  Stdin.after(2s, "q")
  expect main() == 0 and Stdout.out.contains("You tuck in the blue blanket.")
}

test "the terminal is put back after SIGTERM" {
  run_as_written()  // If the signal were lost, the program would rightly keep running.
  Signals.after(1s, :term)
  _ = main()
  expect Terminal.mode is :normal and Signals.exit_signal == :term
}

test "it says so if there's no terminal" {
  Terminal.attached = false
  expect main() == 1 and Log.lines.any(line => line.contains("can't use the terminal"))
}

test "the bed is painted where there are colors enough, and lettered elsewhere" {
  run_as_written()
  (term, no_color, is_lettered) =
    each(("xterm-256color", "", false), ("xterm-256color", "1", true), ("linux", "", true))
  Env.vars["TERM"] = term
  Env.vars["NO_COLOR"] = no_color
  Stdin.after(1s, "q")
  expect main() == 0 and Stdout.out.contains("NNNN") == is_lettered
}

test "the seed chooses the nights" {
  run_as_written()
  seed: u32 = each(1, 2, 3, 4294967295)
  Env.arguments = ["--seed", "{seed}"]
  Stdin.after(1s, " ".repeat(48) + "n")
  Stdin.after(2s, "q")
  expect main() == 0 and Stdout.out.contains(plan.Plan.draw(seed, 1).weather.title)
}

test "a seed that's out of range is refused" {
  Env.arguments = ["--seed", each("-1", "4294967296", "dog")]
  expect main() == 2
}
