import ./testing/player { screen_after }

test "the help and the keys explain biscuits" {
  expect screen_after(1, :painted, "").lines()[23].contains("7 biscuit")
  expect screen_after(1, :painted, "?")
    .contains(each("Biscuits   Bribe Noodle away", "up to four.", "1 to 7"))
}

test "the help and the keys explain calling" {
  expect screen_after(1, :painted, "").lines()[23].trim()
    == "1-6 pick  7 biscuit  f refill  a/b call  space wait  p play  ? help  q quit"
  expect screen_after(1, :painted, "?")
    .contains(each("a calls Ada back", "b calls Ben", "once a night each"))
}
