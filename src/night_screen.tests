// These tests read the warnings off a screen of 80 by 24.
import extra/term_ui as ui
import ./diary { Diary }
import ./view { Player }

const sofa = "is eyeing the sofa"
const toast = "is dreaming of toast"
const door = "wonders if the door is locked"
const thirst = "is getting thirsty"
const bathroom = "needs the bathroom"

// The lines of the panel from a person's name down to the next sleeper's, without the blank ones.
fn panel_of(screen: Str, person: Sleeper) -> List<Text> {
  lines = screen.lines().map(line => {
    line.pad_end(80).char_list()[panel_column..].map(mark => "{mark}").join("")
  })

  first = lines.find_where(line => line.starts_with(person.title)) else panic("they're named")
  next = Sleeper.all[Int(person) + 1]
  end = lines.find_where(line => line.starts_with(next.title)) else panic("they're named")
  lines[first..end].filter(line => not line.is_blank()).map(line => "{line.trim()}")
}

fn warnings_of(screen: Str, person: Sleeper) -> List<Text> {
  panel_of(screen, person).filter(line => [sofa, toast, door, thirst, bathroom].has(line))
}

// Waits through the first night, and starts the second. A test runs with and without color.
fn second_night(seed: u32) -> Player {
  var player = Player {
    state: App.new(Diary.new(seed)),
    session: ui.Session.new((80, 24)),
    look: each(Look.all),
  }

  _ = player.press(" ".repeat(48) + "n")
  player
}

fn wait_until(edit player: Player, time: Str) -> Text {
  while words.clock(player.state.night.turn) != time {
    if player.state.night.is_over() { panic("{time} has gone by") }
    _ = player.press(" ")
  }

  player.press("")
}

test "someone who is eyeing the sofa still warns of their errand" {
  var player = second_night(7)
  expect warnings_of(wait_until(edit player, "04:30"), :ada).is_empty()
  for time in ["04:40", "04:50", "05:00", "05:10"] {
    expect warnings_of(wait_until(edit player, time), :ada) == [sofa, toast]
  }

  expect panel_of(wait_until(edit player, "05:20"), :ada) == ["Ada     making toast"]
}

test "the longest warning isn't cut short by the sofa warning" {
  var player = second_night(5)
  for time in ["02:20", "02:30", "02:40", "02:50"] {
    expect warnings_of(wait_until(edit player, time), :ada) == [sofa, door]
  }

  expect panel_of(wait_until(edit player, "03:00"), :ada) == ["Ada     checking the back door"]
}

test "the sofa warning can go, and come back with an errand's" {
  var player = second_night(25)
  expect warnings_of(wait_until(edit player, "04:40"), :ben) == [sofa]
  expect warnings_of(wait_until(edit player, "04:50"), :ben).is_empty()
  for time in ["05:00", "05:10", "05:20", "05:30"] {
    expect warnings_of(wait_until(edit player, time), :ben) == [sofa, thirst]
  }

  expect panel_of(wait_until(edit player, "05:40"), :ben) == ["Ben     fetching water"]
}

test "an errand's warning stays while the sofa warning comes and goes" {
  var player = second_night(28)
  expect warnings_of(wait_until(edit player, "02:40"), :ada) == [sofa, thirst]
  expect warnings_of(wait_until(edit player, "02:50"), :ada) == [thirst]
  expect warnings_of(wait_until(edit player, "03:00"), :ada) == [thirst]
  expect warnings_of(wait_until(edit player, "03:10"), :ada) == [sofa, thirst]
}

test "someone who is shut out still warns of their next errand" {
  var player = second_night(14)
  for time in ["04:10", "04:20"] {
    expect panel_of(wait_until(edit player, time), :ben) == ["Ben     no room to get in!", door]
  }
}

test "the same seed and keys give the same morning" {
  var player = second_night(7)
  chart = player.press(" ".repeat(48)).lines()
  expect chart[3].starts_with("Ada") and chart[3].contains("3h50 asleep, rest 34")
  expect chart[5].starts_with("Ben") and chart[5].contains("6h20 asleep, rest 63")
  expect chart[7].starts_with("Noodle") and chart[7].contains("7h50 asleep, rest 76")
}
