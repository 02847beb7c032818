// These tests run the real main on a fake terminal. Time is simulated, so waiting takes no time.
import sockets { FakeSignals }
import system { FakeEnv, FakeLog, FakeStdin, FakeStdout }
import unix { FakeTerminal }
import extra/tui
import ./grid { Area, Cell }
import ./plan
import ./testing/hues { BedColors }

with Env = FakeEnv.new(),
  Log = FakeLog.new(),
  Signals = FakeSignals.new(),
  Stdin = FakeStdin { input: [], stays_open: true },
  Stdout, Console = FakeStdout.new(),
  Terminal = FakeTerminal.new()

test "q and y quit, and the terminal is put back" {
  // If a key were lost, the program would rightly keep running.
  run_as_written()
  Stdin.after(1s, " ")
  Stdin.after(2s, "qy")
  expect main() == 0 and Terminal.mode is :normal
  expect Stdout.out.contains("Noodle")
}

test "Ctrl-C isn't a success, and asks no question" {
  run_as_written()
  Stdin.after(1s, each("\x03", "q\x03"))
  expect main() == 130
}

test "esc and a key straight after it both count" {
  run_as_written()
  Stdin.after(1s, "1\x1b")
  Stdin.after(each(1s, 1020ms, 1500ms), "2\r")
  Stdin.after(2s, "qy")
  expect main() == 0 and Stdout.out.contains("You tuck in the blue blanket.")
}

test "Alt with an arrow does nothing" {
  run_as_written()
  Stdin.after(1s, "3j\x1b[1;3B\r")  // One cell further down, the dog would be in the way.
  Stdin.after(2s, "qy")
  expect main() == 0 and Stdout.out.contains("You put down the hot water bottle.")
}

test "the terminal is put back after SIGTERM" {
  run_as_written()  // If the signal were lost, the program would rightly keep running.
  Signals.after(1s, :term)
  _ = main()
  expect Terminal.mode is :normal and Signals.exit_signal == :term
}

test "it says so if there's no terminal" {
  Terminal.attached = false
  expect main() == 1 and Log.lines.any(line => line.contains("can't use the terminal"))
}

test "the bed is painted where there are colors enough, and lettered elsewhere" {
  run_as_written()
  (term, no_color, is_lettered) =
    each(("xterm-256color", "", false), ("xterm-256color", "1", true), ("linux", "", true))
  Env.vars["TERM"] = term
  Env.vars["NO_COLOR"] = no_color
  Stdin.after(1s, "qy")
  expect main() == 0 and Stdout.out.contains("NNNN") == is_lettered
}

test "the seed chooses the nights" {
  run_as_written()
  seed: u32 = each(1, 2, 3, 4294967295)
  Env.arguments = ["--seed", "{seed}"]
  Stdin.after(1s, " ".repeat(48) + "n")
  Stdin.after(2s, "qy")
  expect main() == 0 and Stdout.out.contains(plan.Plan.draw(seed, 1).weather.title)
}

test "a seed that's out of range is refused" {
  Env.arguments = ["--seed", each("-1", "4294967296", "dog")]
  expect main() == 2
}

// What a terminal with 256 colors shows of the bed after these keys, with seed 7.
fn bed_in_256_colors(keys: Str) -> BedColors {
  run_as_written()
  Env.vars["TERM"] = "xterm-256color"
  Env.arguments = ["--seed", "7"]
  Stdin.after(1s, keys)
  Stdin.after(2s, "\x03")
  expect main() == 130

  var terminal_screen = tui.Pane.new(80, 24, 0)
  (before_leaving, _) = Stdout.out.cut_bytes("\x1b[?1049l")
  _ = terminal_screen.push(before_leaving)
  BedColors.new(terminal_screen.frame(0))
}

fn block(x: Int, y: Int, width: Int, height: Int) -> List<Cell> {
  Area { corner: Cell { x, y }, width, height }.cells()
}

test "with 256 colors, the place that Ben has just left looks warm" {
  bed = bed_in_256_colors(" ".repeat(30))
  expect block(7, 1, 4, 2).all(cell => bed.is_all(cell, :orange))
  expect bed.is_all(Cell { x: 5, y: 4 }, :grey)
}

test "with 256 colors, neither blanket is grey, and the dog isn't green under the blue one" {
  bed = bed_in_256_colors(" ".repeat(30))
  var tonight = Diary.new(7).next_night()
  for _ in 0..30 { tonight.pass_turn() }
  for cell in grid.bed_cells {
    if tonight.bed.bodies.covers(:dog, cell) {
      expect bed.at(cell).all(color => hues.hue(color) is not :green)
    } else if tonight.bed.bedding.count_at(:blanket, cell) > 0 {
      expect bed.at(cell).all(color => hues.hue(color) is not :grey)
    }
  }
}

test "with 256 colors, the red blanket is red, and unlike the mattress around the bottle" {
  (keys, mattress) = each(("", hues.Hue.grey), ("3kk\r", hues.Hue.orange))
  bed = bed_in_256_colors(keys)
  sleepers = Diary.new(7).next_night().bed.bodies
  blanket = block(0, 1, 5, 6).filter(cell => sleepers.occupant(cell) is none)
  expect blanket.size == 20 and blanket.all(cell => bed.is_all(cell, :red))
  expect [1, 3].all(y => bed.is_all(Cell { x: 5, y }, mattress))
}
