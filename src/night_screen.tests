// warnings.tests and news.tests read the rest of this screen.
import ./plan { Plan }
import ./testing/player { Player, screen_after }

test "the night begins with everyone neatly arranged" {
  screen = screen_after(1, :painted, "")
  expect screen.contains(each("23:00", "the log", "the soldier", "the doughnut", "deep asleep"))
}

test "the list of things says what state each is in" {
  var player = Player.with_night(Night.new(Plan { weather: :mild }), :lettered)
  (keys, row) = each(
    ("", "red blanket      loose"),
    ("1\r", "red blanket      tucked ●●●●"),
    ("1\r ", "red blanket      tucked ●●●·"),
    ("", "hot water bottle on floor"),
    ("3hhhhhjjjj\r ", "hot water bottle warm   ●●●●"),
    ("6\r", "green pillow     on bed"),
  )

  expect player.press(keys).contains(row)
}

test "the outline shows whether the thing in my hand would be refused" {
  var player = Player.with_night(Night.new(Plan { weather: :mild }), :lettered)
  expect player.press("3").contains("++")
  expect player.press("jj").contains("!!") and player.press("\r").contains("is in the way")
}
