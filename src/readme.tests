import ./looks { Look }
import ./testing/player { Player, screen_after }
import ./testing/screens { expect_news, panel_of, rests, shows_time }

test "the README's example runs as shown" {
  var player = Player.with_seed(7, each(Look.all))
  crowded = player.press(" ".repeat(14))
  expect shows_time(crowded, "01:20") and panel_of(crowded, :ben).has("cramped, no pillow")

  fed = player.press("7jjjj\r  ")
  expect_news(fed, "01:50", "Noodle eats the biscuit.")
  expect panel_of(fed, :dog).has("sleeping it off until 02:50")

  report = player.press(" ".repeat(31))
  expect report.lines()[0] == "Morning 1  ★★☆  A decent night, considering the legs."
  expect rests(report)[1] == 59 and rests(screen_after(7, :lettered, " ".repeat(48)))[1] == 26
}
