import ./diary { Diary }
import ./poses { Posture, Sleeper }
import ./testing/player { Player }

const down = "\x1b[B"
const right = "\x1b[C"

fn screen_after(keys: Str) -> Text {
  var player = Player.with_seed(1, :painted)
  player.press(keys)
}

test "the night begins with everyone neatly arranged" {
  screen = screen_after("")
  expect screen.contains(each("23:00", "the log", "the soldier", "the doughnut", "deep asleep"))
}

test "each space is ten minutes" { expect screen_after("       ").contains("00:10") }

test "the clock runs by itself only while playing" {
  var player = Player.with_seed(1, :painted)
  expect player.watch(5s).contains("23:00")
  _ = player.press("p")
  expect player.watch(beat).contains("23:10")
  _ = player.press("p")
  expect player.watch(5s).contains("23:10")
}

test "a small terminal is asked to grow, and no time passes unseen" {
  var player = Player.with_seed(1, :painted)
  player.resize(each((79, 24), (80, 23)))
  expect player.press("  ").contains("needs a terminal of 80 by 24") and player.night().turn == 0
  _ = player.press("q")
  expect player.has_quit()
}

test "jobs are free before lights out, and take ten minutes after" {
  var player = Player.with_seed(1, :painted)
  screen = player.press("1{right}\r")
  expect screen.contains("23:00") and screen.contains("You tuck in the red blanket.")
  expect player.night().bed.bedding.placement(:red_blanket)?.middle == Cell { x: 3, y: 4 }
  expect player.press(" 2\r").contains("23:20") and player.press("f").contains("23:30")
}

test "a refused job takes no time, and leaves the thing in my hand" {
  var player = Player.with_seed(1, :painted)
  screen = player.press(" 3{down}{down}\r")
  expect screen.contains("Noodle is in the way.") and screen.contains("23:10")
  expect player.press("kk\r").contains("You put down the hot water bottle.")
}

test "letting go changes nothing" {
  var player = Player.with_seed(1, :painted)
  _ = player.press("\t\thhr")
  expect player.state.hand?.thing == :blue_blanket
  _ = player.press("\x1b")
  expect player.state == App.new(Diary.new(1))
}

test "aiming with an empty hand says what to do" {
  expect screen_after(each(down, "r", "\r")).contains("First pick something")
}

test "the clock waits while I aim" {
  var player = Player.with_seed(1, :painted)
  _ = player.press("p1")
  expect player.watch(5s).contains("23:00")
}

test "the help fits on the screen, and the night waits behind it" {
  var player = Player.with_seed(1, :painted)
  expect player.press("p?").lines()[21].contains("runs the clock.")
  _ = player.press(" f1")
  _ = player.watch(5s)
  expect player.press(each("?", "\x1b")) == screen_after("p")
}

// The two rows of the chart that these words in the night's panel should lead to.
fn bar_for(panel_line: Str) -> (Char, Char) {
  if panel_line.contains("deep asleep") { return ('▆', '█') }
  if panel_line.contains("sound asleep") { return ('▂', '█') }
  if panel_line.contains("lightly asleep") { return (' ', '▅') }
  if panel_line.contains("awake") { (' ', '▁') } else { (' ', '×') }
}

// A test that uses this runs on the first night, and on a second one with a pillow for a wall.
fn at_lights_out() -> Player {
  var player = Player.with_seed(1, :painted)
  _ = player.press(each("", " ".repeat(48) + "n6rk\r"))
  player
}

test "the morning's chart shows each turn as the night's panel did" {
  var player = at_lights_out()
  panels = List.filled_by(47, _ => player.press(" ").lines().map(line => "{line}"))
  chart = player.press(" ").lines().map(line => line.pad_end(80).char_list())
  for turn, panel in panels {
    for who in 0..3 {
      expect (chart[2 + 2 * who][8 + turn], chart[3 + 2 * who][8 + turn])
        == bar_for(panel[1 + 5 * who])
    }
  }
}

test "the morning's map has a letter for each cell that's counted below it" {
  screen = screen_after(" ".repeat(48))
  map = screen.lines()[12..21]
    .flat_map(line => line.pad_end(80).char_list()[27..49].map(mark => mark))
  expect screen.contains("Ada 18 → {map.count(mark => mark == 'A')} cells")
  expect screen.contains("Ben 21 → {map.count(mark => mark == 'B')} cells")
  expect screen.contains("Noodle 12 → {map.count(mark => mark == 'N')} cells (+")
}

// Whether a body reaches at least as far as `cell` in all four directions.
fn surrounds(body: [Cell], cell: Cell) -> Bool {
  grid.sides.all(
    side => body.any(part => (part.x - cell.x) * side.x + (part.y - cell.y) * side.y >= 0)
  )
}

// The letter that the map should have, given the postures in each turn with the dog's first.
fn letter_for(cell: Cell, turns: [List<Posture>]) -> Char {
  holders = turns.filter_map(postures => {
    holder = postures.first_where(posture => posture.cells().has(cell))
      else postures.first_where(posture => surrounds(posture.cells(), cell))
    holder.map(posture => posture.pose.sleeper)
  })

  var letter = '·', longest = 5
  for (who, initial) in [(Sleeper.dog, 'N'), (:ada, 'A'), (:ben, 'B')] {
    held = holders.count(holder => holder == who)
    if held > longest { (letter, longest) = (Char(initial), held) }
  }

  letter
}

test "the morning's map gives each cell to whoever held it longest in the night that I played" {
  var player = at_lights_out()
  turns = List.filled_by(48, _ => {
    _ = player.press(" ")
    [Sleeper.dog, :ada, :ben].filter_map(who => player.night().posture(who))
  })

  maps = player.press("").lines()[12..21].map(line => line.pad_end(80).char_list())
  for cell in grid.bed_cells {
    (row, at) = (maps[cell.y], 2 * cell.x)
    letter = letter_for(cell, turns)
    expect row[27 + at] == letter
    expect (row[28 + at] == '+') == (letter != '·' and letter != row[at])
  }
}

test "the report stays until n starts the next night" {
  var player = Player.with_seed(1, :painted)
  expect player.press(" ".repeat(60) + "1\rf").contains("Morning 1")
  screen = player.press("n")
  expect screen.contains("Night 2") and screen.contains("23:00") and screen.contains("the log")
}

const any_keys: List<Text> = [
  "1", "2", "3", "4", "5", "6", "7", "\t", "h", "j", "k", "l", "hhhhhh", "jjjjjj", "kkkkkk",
  "llllll", "r", "\r", "\x1b", "f", "a", "b", " ", "p", "?", "n", "é",
]

test "no keys upset the game, even as the alarm goes off" (presses: [u8; 24], is_late: Bool) {
  var player = Player.with_seed(1, :painted, turns: if is_late { 46 } else { 0 })
  for press in presses {
    expect not player.press(any_keys[press % any_keys.size]).is_blank()
    expect (player.state.report is not none) == player.night().is_over()
  }
}

test "the help and the keys explain biscuits" {
  expect screen_after("").lines()[23].contains("7 biscuit")
  expect screen_after("?").contains(each("Biscuits   Bribe Noodle away", "up to four.", "1 to 7"))
}

test "the help and the keys explain calling" {
  expect screen_after("").lines()[23].trim()
    == "1-6 pick  7 biscuit  f refill  a/b call  space wait  p play  ? help  q quit"
  expect screen_after("?").contains(each("a calls Ada back", "b calls Ben", "once a night each"))
}

const quit_question = "Quit? Noodle will forget everything.  y quit  esc stay"

test "q asks first, and only y quits" {
  var player = Player.with_seed(7, :painted)
  before = player.press(" ".repeat(48) + "n  1")
  asking = player.press("q")
  expect asking.lines()[23].trim() == quit_question
  for key in ["q", " ", "\r"] { expect player.press(key) == asking }
  expect player.press("\x1b") == before and before.contains("23:20")
  expect player.state.hand?.thing == :red_blanket
  expect player.press("y") == before and not player.has_quit()
  _ = player.press("qy")
  expect player.has_quit()
}

test "the clock waits for my answer, and then runs on" {
  var player = Player.with_seed(1, :painted)
  _ = player.press("p")
  _ = player.watch(beat / 2)
  asking = player.press("q")
  expect player.watch(1m) == asking
  expect player.press(each("\x1b", "n")).contains("23:00")
  expect player.watch(beat).contains("23:10")
}

test "q quits at once if the terminal shrinks while the question is up" {
  var player = Player.with_seed(1, :painted)
  _ = player.press("q")
  player.resize((79, 24))
  expect player.press("").contains("press q to quit") and not player.has_quit()
  _ = player.press("q")
  expect player.has_quit()
}

// Asks to quit, tries every other key and stays. Then it asks again, and quits.
fn expect_staying_changes_nothing(edit player: Player, answer: Str) {
  screen = player.press("")
  before = copy player.state
  asking = player.press("q")
  expect asking.lines()[..23] == screen.lines()[..23]
  expect asking.lines()[23].trim() == quit_question
  others = any_keys.filter(key => key != "\x1b" and key != "n")
  expect player.press(others.join("") + "q{down}") == asking and player.watch(5s) == asking
  expect player.press(answer) == screen and player.state == before
  expect not player.has_quit()
  _ = player.press("qy")
  expect player.has_quit()
}

test "q asks in the night, the help and the morning, and staying leaves each as it was" {
  (turns, keys) = each((2, ""), (2, "p"), (2, "6rh"), (2, "a"), (2, "?"), (48, ""), (48, "?"))
  var player = Player.with_seed(1, :painted, turns: turns)
  _ = player.press(keys)
  expect_staying_changes_nothing(edit player, each("\x1b", "n"))
}

test "whatever I was doing, asking to quit and then staying changes nothing" (
  presses: [u8; 8],
  is_late: Bool,
  uses_esc: Bool,
) {
  var player = Player.with_seed(1, :lettered, turns: if is_late { 47 } else { 0 })
  for press in presses { _ = player.press(any_keys[press % any_keys.size]) }
  expect_staying_changes_nothing(edit player, if uses_esc { "\x1b" } else { "n" })
}
