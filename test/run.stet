// Plays a week in the built program, PROGRAM, on a terminal of its own, and checks what it draws.
import exec
import net
import settings
import tasks
import extra/tui

// Plays the program's output on `screen`, which is a terminal emulator, until that shows `text`.
fn wait_for(terminal: net.Conn, edit screen: tui.Pane, text: Str) {
  while not screen.frame(0).text().contains(text) {
    output = tasks.limit_waits(10s, () => terminal.next()) catch _ { none }
    _ = screen.push(output else panic("it didn't show {text}, but {screen.frame(0).text()}"))
  }
}

fn main() {
  program = settings.program("PROGRAM") else panic("PROGRAM isn't set")
  options = exec.Start {
    input: :terminal,
    output: :terminal,
    rows: 24,
    columns: 80,
    input_permit: exec.any_input(),
  }

  :started(child) = exec.start(program, options) else panic("it didn't start")
  terminal = Exec.stream(child, :input) else panic("it has no terminal")
  var screen = tui.Pane.new(80, 24, 0)
  for night in 1..=7 {
    wait_for(terminal, edit screen, "Night {night}")
    terminal.add("b".bytes)
    wait_for(terminal, edit screen, "Ben isn't on the sofa.")
    terminal.add("1\r".bytes)
    wait_for(terminal, edit screen, "You tuck in the red blanket.")
    terminal.add("7hhjjjj\r".bytes)
    wait_for(terminal, edit screen, "You put down a biscuit.")
    terminal.add(" ".bytes)
    wait_for(terminal, edit screen, "23:10")
    terminal.add(" ".bytes)
    wait_for(terminal, edit screen, "sleeping it off until 00:20")
    terminal.add(" ".repeat(46).bytes)
    wait_for(terminal, edit screen, "Morning {night}")
    wait_for(terminal, edit screen, "Biscuits: 1 eaten, {min(night + 2, 4)} for tonight")
    terminal.add("n".bytes)
  }

  terminal.add("q".bytes)
  wait_for(terminal, edit screen, "Quit? Noodle will forget everything.")
  terminal.add("y".bytes)

  // Read to the end, since it can't end while the terminal's buffer is full.
  while tasks.limit_waits(10s, () => terminal.next()) is not none {}
  if not exec.wait_for_end(child) is :exited(0) { panic("it didn't end cleanly") }
}
