import ./testing/player { Player, any_keys, down, screen_after }
import ./testing/screens { cells_showing, shows_time }

// ## The clock

test "each space is ten minutes" {
  expect screen_after(1, :painted, "       ").contains("00:10")
}

test "the clock runs by itself only while playing" {
  var player = Player.with_seed(1, :painted)
  expect player.watch(5s).contains("23:00")
  _ = player.press("p")
  expect player.watch(beat).contains("23:10")
  _ = player.press("p")
  expect player.watch(5s).contains("23:10")
}

test "the clock waits while I aim" {
  var player = Player.with_seed(1, :painted)
  _ = player.press("p1")
  expect player.watch(5s).contains("23:00")
}

test "the heading says whether the clock is playing or paused, and a new night stops it" {
  var player = Player.with_seed(7, :lettered)
  paused = player.press("1p")
  expect paused.lines()[0].ends_with("paused") and shows_time(paused, "23:00")
  expect player.watch(5s) == paused
  expect player.press("\x1b").lines()[0].ends_with("playing")

  _ = player.wait_until("07:00")
  heading = player.press("n").lines()[0]
  expect heading.starts_with("Night 2, chilly")
  expect not heading.contains("paused") and not heading.contains("playing")
  expect shows_time(player.watch(5s), "23:00")
}

// ## Which screen is shown

test "a large terminal has the screen in its middle, and shrinking it for a while loses nothing" {
  usual = screen_after(7, :lettered, "  6r")
  var player = Player.with_seed(7, :lettered)
  player.resize((100, 30))
  margin = List.filled(3, " ".repeat(100))
  middle = usual.lines().map(line => " ".repeat(10) + line.pad_end(90))
  expect player.press("  6r").split('\n').map(line => line.pad_end(100)) == margin + middle + margin

  player.resize((79, 24))
  _ = player.press(" \r")
  player.resize((80, 24))
  expect player.press("") == usual and shows_time(usual, "23:20")
  expect cells_showing(usual, "++") + cells_showing(usual, "!!") == [(5, 3), (5, 4), (5, 5)]
}

test "a small terminal is asked to grow, and no time passes unseen" {
  var player = Player.with_seed(1, :painted)
  player.resize(each((79, 24), (80, 23)))
  expect player.press("  ").contains("needs a terminal of 80 by 24") and player.night().turn == 0
  _ = player.press("q")
  expect player.has_quit()
}

test "the help fits on the screen, and the night waits behind it" {
  var player = Player.with_seed(1, :painted)
  expect player.press("p?").lines()[21].contains("runs the clock.")
  _ = player.press(" f1")
  _ = player.watch(5s)
  expect player.press(each("?", "\x1b")) == screen_after(1, :painted, "p")
}

test "the report stays until n starts the next night" {
  var player = Player.with_seed(1, :painted)
  expect player.press(" ".repeat(60) + "1\rf").contains("Morning 1")
  screen = player.press("n")
  expect screen.contains("Night 2") and screen.contains("23:00") and screen.contains("the log")
}

test "no keys upset the game, even as the alarm goes off" (presses: [u8; 24], is_late: Bool) {
  var player = Player.with_seed(1, :painted, turns: if is_late { 46 } else { 0 })
  for press in presses {
    expect not player.press(any_keys[press % any_keys.size]).is_blank()
    expect (player.state.app.report is not none) == player.night().is_over()
  }
}

// ## Quitting

const quit_question = "Quit? Noodle will forget everything.  y quit  esc stay"

test "q asks first, and only y quits" {
  var player = Player.with_seed(7, :painted)
  before = player.press(" ".repeat(48) + "n  1")
  asking = player.press("q")
  expect asking.lines()[23].trim() == quit_question
  for key in ["q", " ", "\r"] { expect player.press(key) == asking }
  expect player.press("\x1b") == before and before.contains("23:20")
  expect player.state.app.hand?.thing == :red_blanket
  expect player.press("y") == before and not player.has_quit()
  _ = player.press("qy")
  expect player.has_quit()
}

test "the clock waits for my answer, and then runs on" {
  var player = Player.with_seed(1, :painted)
  _ = player.press("p")
  _ = player.watch(beat / 2)
  asking = player.press("q")
  expect player.watch(1m) == asking
  expect player.press(each("\x1b", "n")).contains("23:00")
  expect player.watch(beat).contains("23:10")
}

test "q quits at once if the terminal shrinks while the question is up" {
  var player = Player.with_seed(1, :painted)
  _ = player.press("q")
  player.resize((79, 24))
  expect player.press("").contains("press q to quit") and not player.has_quit()
  _ = player.press("q")
  expect player.has_quit()
}

// Asks to quit, tries every other key and stays. Then it asks again, and quits.
fn expect_staying_changes_nothing(edit player: Player, answer: Str) {
  screen = player.press("")
  before = copy player.state
  asking = player.press("q")
  expect asking.lines()[..23] == screen.lines()[..23]
  expect asking.lines()[23].trim() == quit_question
  others = any_keys.filter(key => key != "\x1b" and key != "n")
  expect player.press(others.join("") + "q{down}") == asking and player.watch(5s) == asking
  expect player.press(answer) == screen and player.state == before
  expect not player.has_quit()
  _ = player.press("qy")
  expect player.has_quit()
}

test "q asks in the night, the help and the morning, and staying leaves each as it was" {
  (turns, keys) = each((2, ""), (2, "p"), (2, "6rh"), (2, "a"), (2, "?"), (48, ""), (48, "?"))
  var player = Player.with_seed(1, :painted, turns: turns)
  _ = player.press(keys)
  expect_staying_changes_nothing(edit player, each("\x1b", "n"))
}

test "whatever I was doing, asking to quit and then staying changes nothing" (
  presses: [u8; 8],
  is_late: Bool,
  uses_esc: Bool,
) {
  var player = Player.with_seed(1, :lettered, turns: if is_late { 47 } else { 0 })
  for press in presses { _ = player.press(any_keys[press % any_keys.size]) }
  expect_staying_changes_nothing(edit player, if uses_esc { "\x1b" } else { "n" })
}
