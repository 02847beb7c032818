// These tests draw the morning after a made-up night, and read the screen.
import ./bodies { Bodies }
import ./diary { Diary }

// One sleeper has this much deep and light sleep, and then lies awake. The others sleep deeply.
fn night_for(who: Sleeper, deep_turns: Int, light_turns: Int) -> List<Snapshot> {
  List.filled_by(48, turn => {
    var stages = [Stage.deep; 3]
    if turn >= deep_turns {
      stages[Int(who)] = if turn < deep_turns + light_turns { :light } else { :awake }
    }

    Snapshot { bodies: Bodies.at_bedtime(), stages }
  })
}

fn morning_after(log: [Snapshot], kept: Diary = Diary.new(1)) -> List<Text> {
  var frame = Frame.new((80, 24))
  draw(edit frame, App.new(kept), Report.new(log))
  frame.text().lines().map(line => line.pad_end(80))
}

test "the stars on the screen start at a rest of 40, 55 and 65, whoever slept worse" {
  who: Sleeper = each(:ada, :ben)
  (deep_turns, light_turns, rest, heading) = each(
    (0, 0, 0, "☆☆☆  The greyhound gets the bed."),
    (19, 0, 39, "☆☆☆  The greyhound gets the bed."),
    (0, 32, 40, "★☆☆  A ragged night."),
    (26, 0, 54, "★☆☆  A ragged night."),
    (0, 44, 55, "★★☆  A decent night,"),
    (31, 0, 64, "★★☆  A decent night,"),
    (30, 2, 65, "★★★  Bliss."),
    (48, 0, 100, "★★★  Bliss."),
  )

  screen = morning_after(night_for(who, deep_turns, light_turns))
  expect screen[3 + 2 * Int(who)].trim_end().ends_with("rest {rest}")
  expect screen[0].contains("  {heading}")
}

test "the dog's night costs no stars" {
  expect morning_after(night_for(:dog, 0, 0))[0].contains("★★★")
}

test "the chart runs to the night's last turn, and adds up the time asleep" {
  screen = morning_after(night_for(:ben, 46, 1))
  expect screen[4].trim() == "▆".repeat(46)
  expect screen[5].trim() == "Ben     {"█".repeat(46)}▅▁  7h50 asleep, rest 97"

  // Each time's colon is under the turn that begins then.
  expect screen[8].trim_end() == "      23:00       01:00       03:00       05:00       07:00"
}

test "the dog's map has a heart on each spot that it remembers, except the faintest" {
  (naps, mark) = each((2, "·"), (3, "♡"), (7, "♡"), (8, "♥"))
  spot = poses.Posture { pose: :gallop, head: Cell { x: 5, y: 2 } }
  var kept = Diary.new(1)
  kept.memory = kept.memory.after_night(List.filled(naps, spot))
  screen = morning_after(night_for(:dog, 48, 0), kept).map(line => line.char_list())
  for cell in grid.bed_cells {
    expect "{screen[12 + cell.y][54 + 2 * cell.x]}"
      == if spot.cells().has(cell) { mark } else { "·" }
  }
}

test "someone who is out of bed all night loses every cell" {
  var log = night_for(:ben, 0, 0)
  for edit then in log { then.bodies.get_up(:ben) }
  screen = morning_after(log)
  expect screen[5].trim() == "Ben     {"×".repeat(48)}  0h00 asleep, rest 0"
  expect screen[21].contains(each("Ada 18 → 18 cells (+0)", "Ben 21 → 0 cells (-21)"))
}
