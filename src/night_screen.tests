// These tests read the warnings off a screen of 80 by 24.
import ./plan { Errand, Plan }
import ./testing/player { Player, keys_to }

test "the same seed and keys give the same first morning" {
  var player = Player.with_seed(7, :painted)
  chart = player.press(" ".repeat(48)).lines()
  expect chart[3].starts_with("Ada") and chart[3].contains("7h20 asleep, rest 76")
  expect chart[5].starts_with("Ben") and chart[5].contains("3h00 asleep, rest 26")
  expect chart[7].starts_with("Noodle") and chart[7].contains("8h00 asleep, rest 78")
}

test "the same seed and keys give the same second morning" {
  var player = Player.with_seed(7, each(Look.all), nights_slept: 1)
  chart = player.press(" ".repeat(48)).lines()
  expect chart[3].starts_with("Ada") and chart[3].contains("2h10 asleep, rest 20")
  expect chart[5].starts_with("Ben") and chart[5].contains("7h20 asleep, rest 78")
  expect chart[7].starts_with("Noodle") and chart[7].contains("7h40 asleep, rest 73")
}

test "the list of things says what state each is in" {
  var player = Player.with_night(Night.new(Plan { weather: :mild }), :lettered)
  (keys, row) = each(
    ("", "red blanket      loose"),
    ("1\r", "red blanket      tucked ●●●●"),
    ("1\r ", "red blanket      tucked ●●●·"),
    ("", "hot water bottle on floor"),
    ("3hhhhhjjjj\r ", "hot water bottle warm   ●●●●"),
    ("6\r", "green pillow     on bed"),
  )

  expect player.press(keys).contains(row)
}

test "the outline shows whether the thing in my hand would be refused" {
  var player = Player.with_night(Night.new(Plan { weather: :mild }), :lettered)
  expect player.press("3").contains("++")
  expect player.press("jj").contains("!!") and player.press("\r").contains("is in the way")
}

test "a refill that the dog refuses takes no time" {
  var player = Player.with_night(Night.new(Plan { weather: :mild }), :lettered)
  _ = player.press("3j\r")
  while not player.night().bed.bodies.covers(:dog, grid.Cell { x: 5, y: 5 }) {
    if player.night().is_over() { panic("the bottle lures the dog") }
    _ = player.press(" ")
  }

  before = copy player.night()
  expect player.press("f").contains("is not giving it back") and player.night() == before
}

test "tab reaches the biscuit after the green pillow, and then goes round" {
  var player = Player.with_seed(0, each(Look.all))
  _ = player.press("6\t")
  expect player.state.hand?.thing == :biscuit
  _ = player.press("\t")
  expect player.state.hand?.thing == :red_blanket
}
