// These tests read the warnings off a screen of 80 by 24.
import ./plan { Errand, Plan }
import ./testing/player { Player, keys_to }
import ./testing/screens {
  sofa, toast, door, thirst, panel_of, warnings_of, dogs_sleep, shows_time, shows_tin, news_of,
  expect_news, rests,
}

test "the same seed and keys give the same first morning" {
  var player = Player.with_seed(7, :painted)
  chart = player.press(" ".repeat(48)).lines()
  expect chart[3].starts_with("Ada") and chart[3].contains("7h20 asleep, rest 76")
  expect chart[5].starts_with("Ben") and chart[5].contains("3h00 asleep, rest 26")
  expect chart[7].starts_with("Noodle") and chart[7].contains("8h00 asleep, rest 78")
}

test "the same seed and keys give the same second morning" {
  var player = Player.with_seed(7, each(Look.all), nights_slept: 1)
  chart = player.press(" ".repeat(48)).lines()
  expect chart[3].starts_with("Ada") and chart[3].contains("2h10 asleep, rest 20")
  expect chart[5].starts_with("Ben") and chart[5].contains("7h20 asleep, rest 78")
  expect chart[7].starts_with("Noodle") and chart[7].contains("7h40 asleep, rest 73")
}

test "turning over on the spot doesn't wear out a tuck" {
  var player = Player.with_seed(0, each(Look.all))
  _ = player.press("1\r2\r")
  for time in ["23:10", "23:20", "23:30", "23:40"] {
    screen = player.wait_until(time)
    expect screen.contains("blue blanket     tucked ●●●·")
    if time == "23:30" { expect screen.contains("red blanket      tucked ●···") }
  }
}

// A blanket that isn't turned, and covers rows 1 to 6 from this column on.
fn blanket_from(column: Int) -> grid.Area {
  grid.Area { corner: grid.Cell { x: column, y: 1 }, width: 5, height: 6 }
}

fn dog_under_blue_blanket(tonight: Night) -> Int {
  dog = tonight.posture(:dog) else panic("it's in bed")
  dog.cells().count(cell => tonight.bed.bedding.covers(:blue_blanket, cell))
}

test "the dog hogs a blanket to the left, when down and left would cover no more" {
  var player = Player.with_seed(0, :lettered)
  _ = player.wait_until("23:40")
  expect player.night().bed.bedding.area(:blue_blanket) == blanket_from(7)
  expect news_of(player.wait_until("23:50"))
    == "Noodle hogs the blue blanket. Noodle tries the trestle table."
  expect player.night().bed.bedding.area(:blue_blanket) == blanket_from(6)
  expect dog_under_blue_blanket(player.night()) == 8
}

test "a dog that's wholly under a blanket leaves it alone" {
  var player = Player.with_seed(0, :lettered)
  told = news_of(player.wait_until("01:00"))
  expect told.contains("Ben shrugs the blue blanket aside.") and not told.contains("hogs")
  expect told.contains("Noodle tries the trestle table.")
  expect player.night().bed.bedding.area(:blue_blanket) == blanket_from(7)
  expect dog_under_blue_blanket(player.night()) == Sleeper.dog.cell_count
}

test "the list of things says what state each is in" {
  var player = Player.with_night(Night.new(Plan { weather: :mild }), :lettered)
  (keys, row) = each(
    ("", "red blanket      loose"),
    ("1\r", "red blanket      tucked ●●●●"),
    ("1\r ", "red blanket      tucked ●●●·"),
    ("", "hot water bottle on floor"),
    ("3hhhhhjjjj\r ", "hot water bottle warm   ●●●●"),
    ("6\r", "green pillow     on bed"),
  )

  expect player.press(keys).contains(row)
}

test "the outline shows whether the thing in my hand would be refused" {
  var player = Player.with_night(Night.new(Plan { weather: :mild }), :lettered)
  expect player.press("3").contains("++")
  expect player.press("jj").contains("!!") and player.press("\r").contains("is in the way")
}

test "a refill that the dog refuses takes no time" {
  var player = Player.with_night(Night.new(Plan { weather: :mild }), :lettered)
  _ = player.press("3j\r")
  while not player.night().bed.bodies.covers(:dog, grid.Cell { x: 5, y: 5 }) {
    if player.night().is_over() { panic("the bottle lures the dog") }
    _ = player.press(" ")
  }

  before = copy player.night()
  expect player.press("f").contains("is not giving it back") and player.night() == before
}

test "tab reaches the biscuit after the green pillow, and then goes round" {
  var player = Player.with_seed(0, each(Look.all))
  _ = player.press("6\t")
  expect player.state.hand?.thing == :biscuit
  _ = player.press("\t")
  expect player.state.hand?.thing == :red_blanket
}
