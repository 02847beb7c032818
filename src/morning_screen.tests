// These tests read the morning's report off the screen.
import ./bodies { Bodies }
import ./diary { Diary }
import ./looks { Look }
import ./poses { Posture }
import ./testing/player { Player, screen_after }

// ## After a made-up night

// One sleeper has this much deep and light sleep, and then lies awake. The others sleep deeply.
fn night_for(who: Sleeper, deep_turns: Int, light_turns: Int) -> List<Snapshot> {
  List.filled_by(48, turn => {
    var stages = [Stage.deep; 3]
    if turn >= deep_turns {
      stages[Int(who)] = if turn < deep_turns + light_turns { :light } else { :awake }
    }

    Snapshot { bodies: Bodies.at_bedtime(), stages }
  })
}

fn morning_after(log: [Snapshot], kept: Diary = Diary.new(1)) -> List<Text> {
  var frame = Frame.new((80, 24))
  draw(edit frame, App.new(kept), Report.new(log))
  frame.text().lines().map(line => line.pad_end(80))
}

test "the stars on the screen start at a rest of 40, 55 and 65, whoever slept worse" {
  who: Sleeper = each(:ada, :ben)
  (deep_turns, light_turns, rest, heading) = each(
    (0, 0, 0, "☆☆☆  The greyhound gets the bed."),
    (19, 0, 39, "☆☆☆  The greyhound gets the bed."),
    (0, 32, 40, "★☆☆  A ragged night."),
    (26, 0, 54, "★☆☆  A ragged night."),
    (0, 44, 55, "★★☆  A decent night,"),
    (31, 0, 64, "★★☆  A decent night,"),
    (30, 2, 65, "★★★  Bliss."),
    (48, 0, 100, "★★★  Bliss."),
  )

  screen = morning_after(night_for(who, deep_turns, light_turns))
  expect screen[3 + 2 * Int(who)].trim_end().ends_with("rest {rest}")
  expect screen[0].contains("  {heading}")
}

test "the dog's night costs no stars" {
  expect morning_after(night_for(:dog, 0, 0))[0].contains("★★★")
}

test "the chart runs to the night's last turn, and adds up the time asleep" {
  screen = morning_after(night_for(:ben, 46, 1))
  expect screen[4].trim() == "▆".repeat(46)
  expect screen[5].trim() == "Ben     {"█".repeat(46)}▅▁  7h50 asleep, rest 97"

  // Each time's colon is under the turn that begins then.
  expect screen[8].trim_end() == "      23:00       01:00       03:00       05:00       07:00"
}

test "the dog's map has a heart on each spot that it remembers, except the faintest" {
  (naps, mark) = each((2, "·"), (3, "♡"), (7, "♡"), (8, "♥"))
  spot = poses.Posture { pose: :gallop, head: Cell { x: 5, y: 2 } }
  var kept = Diary.new(1)
  kept.memory = kept.memory.after_night(List.filled(naps, spot))
  screen = morning_after(night_for(:dog, 48, 0), kept).map(line => line.char_list())
  for cell in grid.bed_cells {
    expect "{screen[12 + cell.y][54 + 2 * cell.x]}"
      == if spot.cells().has(cell) { mark } else { "·" }
  }
}

test "someone who is out of bed all night loses every cell" {
  var log = night_for(:ben, 0, 0)
  for edit then in log { then.bodies.get_up(:ben) }
  screen = morning_after(log)
  expect screen[5].trim() == "Ben     {"×".repeat(48)}  0h00 asleep, rest 0"
  expect screen[21].contains(each("Ada 18 → 18 cells (+0)", "Ben 21 → 0 cells (-21)"))
}

// ## After a night that was played

test "the same seed and keys give the same first morning" {
  var player = Player.with_seed(7, :painted)
  chart = player.press(" ".repeat(48)).lines()
  expect chart[3].starts_with("Ada") and chart[3].contains("7h20 asleep, rest 76")
  expect chart[5].starts_with("Ben") and chart[5].contains("3h00 asleep, rest 26")
  expect chart[7].starts_with("Noodle") and chart[7].contains("8h00 asleep, rest 78")
}

test "the same seed and keys give the same second morning" {
  var player = Player.with_seed(7, each(Look.all), nights_slept: 1)
  chart = player.press(" ".repeat(48)).lines()
  expect chart[3].starts_with("Ada") and chart[3].contains("2h10 asleep, rest 20")
  expect chart[5].starts_with("Ben") and chart[5].contains("7h20 asleep, rest 78")
  expect chart[7].starts_with("Noodle") and chart[7].contains("7h40 asleep, rest 73")
}

// A test that uses this runs on the first night, and on a second one with a pillow for a wall.
fn at_lights_out() -> Player {
  var player = Player.with_seed(1, :painted)
  _ = player.press(each("", " ".repeat(48) + "n6rk\r"))
  player
}

// The two rows of the chart that these words in the night's panel should lead to.
fn bar_for(panel_line: Str) -> (Char, Char) {
  if panel_line.contains("deep asleep") { return ('▆', '█') }
  if panel_line.contains("sound asleep") { return ('▂', '█') }
  if panel_line.contains("lightly asleep") { return (' ', '▅') }
  if panel_line.contains("awake") { (' ', '▁') } else { (' ', '×') }
}

test "the morning's chart shows each turn as the night's panel did" {
  var player = at_lights_out()
  panels = List.filled_by(47, _ => player.press(" ").lines().map(line => "{line}"))
  chart = player.press(" ").lines().map(line => line.pad_end(80).char_list())
  for turn, panel in panels {
    for who in 0..3 {
      expect (chart[2 + 2 * who][8 + turn], chart[3 + 2 * who][8 + turn])
        == bar_for(panel[1 + 5 * who])
    }
  }
}

test "the morning's map has a letter for each cell that's counted below it" {
  screen = screen_after(1, :painted, " ".repeat(48))
  map = screen.lines()[12..21]
    .flat_map(line => line.pad_end(80).char_list()[27..49].map(mark => mark))
  expect screen.contains("Ada 18 → {map.count(mark => mark == 'A')} cells")
  expect screen.contains("Ben 21 → {map.count(mark => mark == 'B')} cells")
  expect screen.contains("Noodle 12 → {map.count(mark => mark == 'N')} cells (+")
}

// Whether a body reaches at least as far as `cell` in all four directions.
fn surrounds(body: [Cell], cell: Cell) -> Bool {
  grid.sides.all(
    side => body.any(part => (part.x - cell.x) * side.x + (part.y - cell.y) * side.y >= 0)
  )
}

// The letter that the map should have, given the postures in each turn with the dog's first.
fn letter_for(cell: Cell, turns: [List<Posture>]) -> Char {
  holders = turns.filter_map(postures => {
    holder = postures.first_where(posture => posture.cells().has(cell))
      else postures.first_where(posture => surrounds(posture.cells(), cell))
    holder.map(posture => posture.pose.sleeper)
  })

  var letter = '·', longest = 5
  for (who, initial) in [(Sleeper.dog, 'N'), (:ada, 'A'), (:ben, 'B')] {
    held = holders.count(holder => holder == who)
    if held > longest { (letter, longest) = (Char(initial), held) }
  }

  letter
}

test "the morning's map gives each cell to whoever held it longest in the night that I played" {
  var player = at_lights_out()
  turns = List.filled_by(48, _ => {
    _ = player.press(" ")
    [Sleeper.dog, :ada, :ben].filter_map(who => player.night().posture(who))
  })

  maps = player.press("").lines()[12..21].map(line => line.pad_end(80).char_list())
  for cell in grid.bed_cells {
    (row, at) = (maps[cell.y], 2 * cell.x)
    letter = letter_for(cell, turns)
    expect row[27 + at] == letter
    expect (row[28 + at] == '+') == (letter != '·' and letter != row[at])
  }
}
