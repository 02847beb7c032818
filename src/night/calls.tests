import random
import ../looks { Look }
import ../testing/digests { add_screen, job_or_wait }
import ../testing/places { lay }
import ../testing/player { Player }
import ../testing/screens {
  dogs_sleep, door, expect_news, news_of, panel_of, rests, shows_time, sofa,
}

// Ben has been shut out for two hours, and the dog still lies across his way back in.
fn with_ben_on_the_sofa() -> Night {
  var night = with_ben_displaced()
  while night.absence(:ben) != :sofa { night.pass_turn_with_ada_and_dog_still() }
  night
}

// ## Who can be called, and when

test "a call only works on someone who is on the sofa for the first time" {
  var night = with_ben_on_the_sofa()
  expect night.call_back(each(:ada, :dog)) fails :not_on_sofa
  night.call_back(:ben)
  while night.absence(:ben) != :sofa {
    expect night.call_back(:ben) fails :not_on_sofa
    night.pass_turn_with_ada_and_dog_still()
  }

  expect night.call_back(:ben) fails :called_before
}

test "b brings Ben back from the sofa, and calling anyone who isn't on it takes no time" {
  var player = Player.with_seed(7, each(Look.all))
  expect_news(player.press("b"), "23:00", "Ben isn't on the sofa.")
  expect panel_of(player.wait_until("04:50"), :ben) == ["Ben     on the sofa"]
  expect_news(player.press("a"), "04:50", "Ada isn't on the sofa.")

  screen = player.press("b")
  expect_news(screen, "05:00", "You call Ben back to bed. Ben climbs back in.")
  expect panel_of(screen, :ben)[..2] == ["Ben     awake", "the boulder"]
  expect player.head_of(:ben) == (7, 0) and dogs_sleep(screen) == :sound
  expect player.wait_until("07:00").lines()[5].contains("4h50 asleep, rest 42")
}

test "each of them has to be called" {
  var player = Player.with_seed(738, each(Look.all), nights_slept: 1)
  expect player.wait_until("06:10").count("on the sofa") == 2
  screen = player.press("b")
  expect_news(screen, "06:20", "You call Ben back to bed. Ben climbs back in.")
  expect player.head_of(:ben) == (8, 0) and panel_of(screen, :ada) == ["Ada     on the sofa"]
  expect_news(player.press("a"), "06:30", "You call Ada back to bed. Ada climbs back in.")
  expect player.head_of(:ada) == (2, 0)
  expect rests(player.wait_until("07:00")) == [36, 50, 75]
}

test "someone who was called back last night can be called back again tonight" {
  var player = Player.with_seed(510, each(Look.all))
  _ = player.wait_until("06:00")
  expect_news(player.press("b"), "06:10", "You call Ben back to bed. Ben can't get back in!")
  _ = player.wait_until("07:00")
  _ = player.press("n")
  expect panel_of(player.wait_until("04:30"), :ben) == ["Ben     on the sofa"]
  expect_news(player.press("b"), "04:40", "You call Ben back to bed. Ben climbs back in.")
}

test "a call in the last turn comes too late to help" {
  var player = Player.with_seed(7, each(Look.all))
  _ = player.wait_until("06:50")
  report = player.press("b")
  expect report.starts_with("Morning 1") and report.lines()[5].contains("3h00 asleep, rest 26")
  expect player.press("ab") == report
}

test "a and b do nothing in the help or in the morning" {
  (time, keys) = each(("06:10", "?"), ("07:00", ""))
  var player = Player.with_seed(738, each(Look.all), nights_slept: 1)
  _ = player.wait_until(time)
  _ = player.press(keys)
  before = copy player.state
  expect player.night().absence(:ada) == :sofa and player.night().absence(:ben) == :sofa
  _ = player.press("ab")
  expect player.state == before
}

test "whatever I'm holding stays in my hand, whether or not the call is refused" {
  var player = Player.with_seed(7, each(Look.all))
  _ = player.wait_until("04:50")
  _ = player.press("6rh")
  held = player.state.app.hand else panic("I've picked the pillow")
  (key, time) = each(("a", "04:50"), ("b", "05:00"))
  expect shows_time(player.press(key), time) and player.state.app.hand == held
}

// ## Coming back

test "someone who is called back climbs in, and doesn't stir the dog" {
  var night = with_ben_on_the_sofa()
  lay(edit night.bed.bodies, bodies.bedtime_posture(:dog))
  var without = copy night
  without.pass_turn_with_dog_still()
  expect without.absence(:ben) == :sofa

  night.call_back(:ben)
  night.pass_turn_with_dog_still()
  expect night.absence(:ben) is none and night.events.has((night.turn - 1, :came_back(:ben)))
  expect night.stage(:dog) is :sound | :deep and night.stage(:dog) == without.stage(:dog)
}

test "someone who is called back and shut out waits an hour, and then stays on the sofa" {
  var night = with_ben_on_the_sofa()
  called_in = night.turn
  night.call_back(:ben)
  while not night.is_over() {
    night.pass_turn_with_ada_and_dog_still()
    expect night.absence(:ben) == if night.turn <= called_in + 6 { :waiting } else { :sofa }
  }

  expect night.events.has((called_in, :began_absence(:ben, :waiting)))
}

test "someone who is called back to no room gives it an hour, and won't be called again" {
  var player = Player.with_seed(17, each(Look.all))
  _ = player.wait_until("05:40")
  expect_news(player.press("b"), "05:50", "You call Ben back to bed. Ben can't get back in!")
  shut_out = "Ben     no room to get in!"
  for time in ["05:50", "06:00"] { expect panel_of(player.wait_until(time), :ben) == [shut_out] }

  for time in ["06:10", "06:20", "06:30", "06:40"] {
    expect panel_of(player.wait_until(time), :ben) == [shut_out, sofa]
  }

  expect panel_of(player.wait_until("06:50"), :ben) == ["Ben     on the sofa"]
  expect_news(player.press("b"), "06:50", "Ben isn't falling for that again.")
  expect rests(player.wait_until("07:00")) == [74, 33, 77]
}

// ## Their errands

test "a call forgets an errand that's due, and leaves half an hour to warn of a later one" {
  (due_in, gets_up_in) =
    each((-5, none), (0, none), (1, some(4)), (3, some(4)), (4, some(4)), (5, some(5)))
  var night = with_ben_on_the_sofa()
  lay(edit night.bed.bodies, bodies.bedtime_posture(:dog))
  called_in = night.turn
  night.plan.errands.push(plan.Errand { who: :ben, chore: :toast, due: called_in + due_in })
  night.call_back(:ben)
  while not night.is_over() {
    night.sleeps[Int(Sleeper.ben)].startle()  // So that deep sleep doesn't keep him in bed.
    night.pass_turn_with_dog_still()
  }

  began =
    night.events.first_where(((_, event)) => event is :began_absence(:ben, :errand(:toast, _)))
  expect began.map(((turn, _)) => turn - called_in) == gets_up_in
}

test "a call leaves the other person's errands alone" {
  var night = with_ben_on_the_sofa()
  hers = plan.Errand { who: :ada, chore: :toast, due: night.turn + each(-1..=4) }
  night.plan.errands.push(hers)
  night.call_back(:ben)
  expect night.plan.errands == [hers]
}

test "someone who is called back still has their later errands" {
  var player = Player.with_seed(61, each(Look.all), nights_slept: 1)
  _ = player.wait_until("02:40")
  expect_news(player.press("a"), "02:50", "You call Ada back to bed. Ada climbs back in.")
  screen = player.wait_until("04:00")
  expect news_of(screen).contains("Ada gets up.")
  expect panel_of(screen, :ada)[0] == "Ada     checking the back door"
  expect news_of(player.wait_until("04:30")).contains("Ada climbs back in.")
  expect news_of(player.wait_until("06:30")).contains("Ada gives up, and goes to the sofa.")
  expect rests(player.wait_until("07:00")) == [32, 73, 72]
}

test "someone who is called back has forgotten an errand that fell due on the sofa" {
  var player = Player.with_seed(5, each(Look.all), nights_slept: 1)
  for time in ["02:40", "06:00"] {
    expect panel_of(player.wait_until(time), :ada) == ["Ada     on the sofa"]
  }

  expect_news(player.press("a"), "06:10", "You call Ada back to bed. Ada climbs back in.")
  expect player.head_of(:ada) == (3, 0)
  while not player.night().is_over() {
    expect not panel_of(player.press(""), :ada).has(door)
    _ = player.press(" ")
    expect player.night().absence(:ada) is none
  }

  expect rests(player.press("")) == [18, 68, 73]
}

test "someone who is called back just before an errand stays in bed for its whole warning" {
  var player = Player.with_seed(5, :lettered)
  _ = player.press(" ".repeat(48) + "n")
  _ = player.wait_until("02:40")
  _ = player.press("a")
  for time in ["02:50", "03:00", "03:10", "03:20"] {
    expect panel_of(player.wait_until(time), :ada).has(door) and player.head_of(:ada) is not none
  }

  expect_news(player.press(" "), "03:30", "Ada gets up.")
  expect rests(player.wait_until("07:00")) == [41, 68, 72]
}

// ## Nights with no call

// Boils down the screens of two nights of random jobs. Before each job, it tries to call whoever
// isn't on the sofa.
fn digest_without_calls(seed: u32) -> Int {
  var player = Player.with_seed(seed, :lettered)
  var rng = random.new(seed), digest = 0
  while player.state.app.diary.nights_slept < 2 {
    for (who, key) in [(Sleeper.ada, "a"), (:ben, "b")] {
      if player.night().absence(who) != :sofa { _ = player.press(key) }
    }

    screen = player.press(if player.night().is_over() { "n" } else { job_or_wait(edit rng) })
    add_screen(edit digest, screen)
  }

  digest
}

// These were recorded from the program as it was before anyone could be called back, with just the
// rule for climbing in on the other side added.
test "nights on which nobody is called back look as they would with no calling" {
  expect [5, 7, 9, 15].map(seed => digest_without_calls(u32(seed)))
    == [667545678, 353301283, 811851219, 358386783]
}
