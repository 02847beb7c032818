import random
import ../bedding { Biscuits }
import ../diary
import ../looks { Look }
import ../testing/digests { add_text }
import ../testing/places { Column, Row, at }
import ../testing/player { Player, keys_to }
import ../testing/screens { dogs_sleep, expect_news, news_of, panel_of, rests, shows_tin }

const sleepers = Bodies.at_bedtime()

// Ben is cramped, so I put a biscuit at the foot of the bed.
fn luring_the_dog_from_ben() -> Player {
  var player = Player.with_seed(7, each(Look.all))
  expect panel_of(player.wait_until("01:20"), :ben)[2].contains("cramped")
  _ = player.press("7jjjj\r")
  player
}

// ## Putting one down

test "a biscuit needs a cell with nothing on it but a blanket" {
  var bedding = Bedding.at_bedtime()
  bedding.place(:bottle, at(10, 8), sleepers)
  expect bedding.place(:biscuit, at(2, 0), sleepers) fails :body_in_the_way(:ada)
  expect bedding.place(:biscuit, at(5, 8), sleepers) fails :body_in_the_way(:dog)
  expect bedding.place(:biscuit, at(1, 0), sleepers) fails :thing_in_the_way(:white_pillow)
  expect bedding.place(:biscuit, at(10, 8), sleepers) fails :thing_in_the_way(:bottle)
  bedding.place(:biscuit, at(0, 4), sleepers)
  expect bedding.covers(:red_blanket, at(0, 4).middle) and bedding.biscuit() == at(0, 4).middle
  expect bedding.biscuits == Biscuits { in_tin: 1 }
}

test "only a blanket can go on a biscuit" {
  var bedding = Bedding.at_bedtime()
  bedding.place(:biscuit, at(0, 8), sleepers)
  (thing, x) = each((Thing.bottle, 0), (Thing.biscuit, 0), (Thing.green_pillow, 1))
  expect bedding.place(thing, at(x, 8), sleepers) fails :thing_in_the_way(:biscuit)
  bedding.place(:red_blanket, at(0, 8), sleepers)
  expect bedding.biscuit() == at(0, 8).middle
}

test "a second biscuit loses the first, and then the empty tin comes before any other refusal" {
  var bedding = Bedding.at_bedtime()
  for x in [0, 10] { bedding.place(:biscuit, at(x, 8), sleepers) }
  expect bedding.biscuit() == at(10, 8).middle
  expect bedding.biscuits == Biscuits { in_tin: 0, lost: 1 }
  expect bedding.place(
    :biscuit,
    each(at(5, 4), at(2, 2), at(1, 0), at(10, 8)),
    sleepers,
  ) fails :tin_empty
}

test "a biscuit is refused like anything else, and leaves the tin only when it's put down" {
  var player = Player.with_seed(0, each(Look.all))
  expect player.put_biscuit(5, 8).contains("Noodle is in the way.")
  screen = player.put_biscuit(1, 0)
  expect screen.contains("The white pillow is in the way.") and shows_tin(screen, 2)

  placed = player.put_biscuit(0, 8)
  expect placed.contains("You put down a biscuit.") and shows_tin(placed, 1)
  expect player.press("{each("3", "7")}{keys_to(0, 8)}").contains("The biscuit is in the way.")

  expect shows_tin(player.put_biscuit(10, 8), 0)
  expect player.night().bed.bedding.biscuit() == grid.Cell { x: 10, y: 8 }
  expect player.put_biscuit(2, 2).contains("The biscuit tin is empty.")
  expect player.night().turn == 0
}

// ## Losing one

test "a person knocks a biscuit off, even with their head, and the dog lies on it" {
  (pose, is_lost) = each((poses.Pose.prawn, true), (poses.Pose.doughnut, false))
  var bedding = Bedding.at_bedtime()
  bedding.place(:biscuit, at(each(4, 5), 3), sleepers)
  upsets = bedding.disturb(Posture { pose, head: Cell { x: 4, y: 2 + each(0, 1) } })
  expect upsets.has(:kicked_off(:biscuit)) == is_lost and (bedding.biscuit() is none) == is_lost
  expect bedding.biscuits == Biscuits { in_tin: 1, lost: if is_lost { 1 } else { 0 } }
}

test "someone who climbs onto a biscuit knocks it off" {
  var night = with_errand(:water, 0)
  for _ in 0..2 { night.pass_turn_with_dog_still() }
  night.put_biscuit(8, 1)
  night.pass_turn_with_dog_still()
  expect night.events.has((2, :came_back(:ben)))
  expect night.events.has((2, :upset(:ben, :kicked_off(:biscuit))))
  expect night.bed.bedding.biscuit() is none and night.bed.bedding.biscuits.lost == 1
}

test "a biscuit that's still there at 07:00 is lost, having stirred the dog to the last" {
  var night = Night.new(Plan { weather: :mild })
  while night.turn < turn_count - 2 { night.pass_turn() }
  night.put_biscuit(0, 8)
  night.pass_turn()
  expect night.bed.bedding.biscuit() is not none
  night.pass_turn()
  expect night.stage(:dog) is :light
  expect night.bed.bedding.biscuit() is none
  expect night.bed.bedding.biscuits == Biscuits { in_tin: 1, lost: 1 }
}

test "a biscuit that's knocked off straight away changes nothing" {
  var player = Player.with_seed(0, each(Look.all)), without = Player.with_seed(0, :lettered)
  _ = player.put_biscuit(6, 1)
  screen = player.wait_until("23:10")
  expect news_of(screen).contains("Ben knocks the biscuit off the bed.")
  expect panel_of(screen, :ben)[1] == "the starfish" and dogs_sleep(screen) == :deep
  expect rests(player.wait_until("07:00")) == [73, 37, 78]
  expect player.press("").contains("Biscuits: 0 eaten, 3 for tonight")
  _ = without.wait_until("07:00")
  expect player.night().log == without.night().log
}

// ## Going for it, and eating it

test "a biscuit stirs the dog, which then goes for it" {
  var player = luring_the_dog_from_ben()
  screen = player.press("")
  expect screen.lines()[0].contains("01:30") and shows_tin(screen, 1)
  expect dogs_sleep(screen) == :light and player.head_of(:dog) == (7, 5)
  _ = player.wait_until("01:40")
  expect player.head_of(:dog) == (6, 6)
  expect news_of(player.wait_until("01:50")).contains("Noodle tries the dead cockroach.")
  expect player.head_of(:dog) == (5, 7)
}

test "a deep sleeper has to be stirred before it eats, even a biscuit beside its head" {
  var player = Player.with_seed(0, each(Look.all))
  expect dogs_sleep(player.press("")) == :deep
  expect player.put_biscuit(3, 8).lines()[0].contains("23:00")
  stirred = player.wait_until("23:10")
  expect dogs_sleep(stirred) == :light and not news_of(stirred).contains("Noodle")
  expect player.night().posture(:dog) == bodies.bedtime_posture(:dog)

  told = news_of(player.wait_until("23:20"))
  expect told.contains("Noodle tries the full gallop.") and player.head_of(:dog) == (3, 8)
  expect told.contains("Noodle eats the biscuit.")
}

test "a dog that lies still eats a biscuit beside its head, unless it began the turn deep asleep" {
  (depth, is_eaten) = each((74, true), (75, false))
  (x, y, is_beside) = each((3, 6, true), (3, 8, true), (2, 7, false), (4, 5, false))
  var night = Night.new(Plan { weather: :mild })
  for blanket in [Thing.red_blanket, :blue_blanket] { night.place(blanket, at(5, 7)) }

  night.sleeps[Int(Sleeper.dog)].drift(depth)
  night.put_biscuit(x, y)
  night.pass_turn()
  expect night.posture(:dog) == bodies.bedtime_posture(:dog)
  expect night.events.has((0, :ate_biscuit)) == (is_eaten and is_beside)
  expect night.biscuits_eaten() == if is_eaten and is_beside { 1 } else { 0 }
}

test "people can block the dog's way to a biscuit until morning, as the help warns" {
  var player = Player.with_seed(4, each(Look.all))
  _ = player.wait_until("03:00")
  _ = player.put_biscuit(0, 0)
  _ = player.wait_until("03:30")
  while not player.night().is_over() {
    _ = player.press(" ")
    expect player.head_of(:dog) == (6, 0)
  }

  expect player.press("").contains("Biscuits: 0 eaten, 3 for tonight")
  expect player.press("?").contains("People can block Noodle's way to one.")
}

// ## Sleeping it off

test "the dog sleeps a biscuit off for an hour, though someone is up" {
  var player = luring_the_dog_from_ben()
  expect not player.wait_until("01:40").contains("sleeping it off")
  expect news_of(player.wait_until("01:50")).contains("Noodle eats the biscuit.")
  expect player.night().absence(:ada) is some(:errand(_, _))
  lying = player.night().posture(:dog)
  for time in ["01:50", "02:00", "02:10", "02:20", "02:30", "02:40"] {
    screen = player.wait_until(time)
    expect dogs_sleep(screen) == :deep
      and panel_of(screen, :dog)[3] == "sleeping it off until 02:50"
  }

  for (time, stage) in [("02:50", Stage.deep), ("03:00", :sound)] {
    screen = player.wait_until(time)
    expect dogs_sleep(screen) == stage and not screen.contains("sleeping it off")
    expect player.night().posture(:dog) == lying
  }

  _ = player.wait_until("03:10")
  expect player.night().posture(:dog) != lying
}

test "a second biscuit waits until the first is slept off" {
  var player = Player.with_seed(0, each(Look.all))
  _ = player.put_biscuit(3, 8)
  _ = player.wait_until("23:30")
  lying = player.night().posture(:dog)
  _ = player.put_biscuit(10, 8)
  for time in ["23:40", "23:50", "00:00", "00:10"] {
    expect dogs_sleep(player.wait_until(time)) == :deep
  }

  expect dogs_sleep(player.wait_until("00:20")) == :light
  expect player.night().posture(:dog) == lying
  for index, time in ["00:30", "00:40", "00:50", "01:00", "01:10", "01:20"] {
    has_eaten = news_of(player.wait_until(time)).contains("Noodle eats the biscuit.")
    expect player.head_of(:dog) == (4 + index, 8) and has_eaten == (time == "01:20")
  }

  before = copy player.night()
  ada = before.posture(:ada) else panic("she's in bed")
  expect player.put_biscuit(ada.head.x, ada.head.y).contains("The biscuit tin is empty.")
  expect player.night() == before
}

test "another biscuit doesn't stir a full dog even in the night's last turn" {
  var night = with_dog_about_to_eat(Night.new(Plan { weather: :frosty }), 45)
  night.pass_turn()
  night.put_biscuit(10, 8)
  while not night.is_over() { night.pass_turn() }
  expect night.log[45..].all(then => then.stage(:dog) == :deep)
}

test "a noise ends the sleeping off at once, even in the turn that the dog eats" {
  noise_turn = each(0, 1, 5)
  var night =
    with_dog_about_to_eat(Night.new(Plan { weather: :mild, noise: (noise_turn, :fox) }), 0)
  while night.turn <= noise_turn { night.pass_turn() }
  expect night.biscuits_eaten() == 1 and night.turns_full() == 0 and night.stage(:dog) is :light
}

test "the bin lorry ends the sleeping off, and the tin fills up to four" {
  var player = Player.with_seed(7, each(Look.all), nights_slept: 1)
  expect shows_tin(player.wait_until("02:30"), 4)
  _ = player.put_biscuit(3, 8)
  eating = player.wait_until("03:00")
  expect news_of(eating).contains("Noodle eats the biscuit.") and player.head_of(:dog) == (3, 7)
  expect eating.contains("sleeping it off until 04:00")

  lying = player.night().posture(:dog)
  woken = player.wait_until("03:30")
  expect news_of(woken).contains("The bin lorry reverses") and not woken.contains("sleeping it off")
  expect dogs_sleep(woken) == :light and player.night().posture(:dog) == lying
  _ = player.wait_until("03:40")
  expect player.night().posture(:dog) != lying
  expect player.wait_until("07:00").contains("Biscuits: 1 eaten, 4 for tonight")
}

test "a full dog doesn't open one eye when someone gets up" {
  var player = Player.with_seed(0, each(Look.all))
  for x in [0, 10] { _ = player.put_biscuit(x, 8) }
  expect news_of(player.wait_until("00:00")).contains("Noodle eats the biscuit.")
  expect player.head_of(:dog) == (9, 8)
  expect news_of(player.wait_until("00:30")) == "Ada gets up."
  expect rests(player.wait_until("07:00")) == [73, 67, 80]
  expect player.press("").contains("Biscuits: 1 eaten, 2 for tonight")
}

test "the dog opens one eye just when an errand stirs it" {
  (eats_in, is_stirred) = each((2, true), (3, false), (8, false))
  errands: List<Errand> = [Errand { who: :ada, chore: :water, due: 8 }]
  tonight = with_dog_about_to_eat(Night.new(Plan { weather: :frosty, errands }), eats_in)
  var player = Player.with_night(tonight, :lettered)
  screen = player.wait_until("00:30")
  expect player.night().biscuits_eaten() == 1 and screen.contains("Ada gets up.")
  expect news_of(screen).contains("opens one eye") == is_stirred
  expect dogs_sleep(screen) == if is_stirred { :light } else { :deep }
}

test "sleeping it off is never said to go on past 07:00" {
  (eats_in, until) = each((40, "06:50"), (41, "07:00"), (42, "07:00"), (46, "07:00"))
  tonight = with_dog_about_to_eat(Night.new(Plan { weather: :mild }), eats_in)
  var player = Player.with_night(tonight, :lettered)
  expect player.press(" ").contains("sleeping it off until {until}")
}

test "sleeping it off in a warm spot teaches the dog that spot" {
  var night = with_dog_about_to_eat(Night.new(Plan { weather: :mild }), 0)
  for blanket in [Thing.red_blanket, :blue_blanket] { night.place(blanket, at(4, 7)) }

  for _ in 0..6 { night.pass_turn() }
  expect night.biscuits_eaten() == 1
  expect night.naps() == List.filled(6, night.posture(:dog) else panic("it's in bed"))
}

// ## Counting them

test "the morning counts the biscuits, and the next night begins with that many" {
  var player = luring_the_dog_from_ben()
  chart = player.wait_until("07:00").lines()
  expect chart[3].starts_with("Ada") and chart[3].contains("7h20 asleep, rest 75")
  expect chart[5].starts_with("Ben") and chart[5].contains("6h20 asleep, rest 59")
  expect chart[7].starts_with("Noodle") and chart[7].contains("8h00 asleep, rest 80")
  expect chart[22] == "Biscuits: 1 eaten, 3 for tonight"
  expect shows_tin(player.press("n"), 3)
}

test "a biscuit that's put down in the last turn is lost, and one that's only held is kept" {
  (keys, left) = each(("7hhhhhjjjj\r", 3), ("7 ", 4))
  var player = Player.with_seed(7, :lettered)
  _ = player.wait_until("06:50")
  expect player.press(keys).contains("Biscuits: 0 eaten, {left} for tonight")
  expect_news(player.press("n\r"), "23:00", "First pick something, with 1 to 7.")
}

// This counts biscuits from the jobs and the news, and the hour from the clock.
test "whatever I do, every biscuit is accounted for, and a fed dog lies still for an hour" (
  seed: u32,
  nights_slept: u8,
  actions: List<Action>,
  bribes: [(Column, Row, u8); 24],
) {
  var night = Night.new(Plan.draw(seed, nights_slept), biscuits: 4)
  var put = 0, eaten = 0, lost = 0, still_until = 0
  while not night.is_over() {
    action = actions.get(night.turn) else :wait
    if action is not :place(:biscuit, _, _, _) { night.try_action(action) }
    (x, y, chance) = bribes[night.turn / 2]
    if chance % 4 == night.turn % 2 {
      had_one = night.bed.bedding.biscuit() is not none
      {
        night.put_biscuit(x, y)
        put += 1
        if had_one { lost += 1 }
      } catch _ {}
    }

    before = copy night
    night.pass_turn()
    if before.turn < still_until { expect night.posture(:dog) == before.posture(:dog) }
    for (turn, event) in night.events {
      if turn != before.turn { continue }
      if event is :ate_biscuit { (eaten, still_until) = (eaten + 1, night.turn + 6) }
      if event is :upset(_, :kicked_off(:biscuit)) { lost += 1 }
      if event is :noise(_) { still_until = 0 }
    }

    on_bed = if night.bed.bedding.biscuit() is none { 0 } else { 1 }
    if night.is_over() { lost = put - eaten } else { expect put == on_bed + eaten + lost }
    expect night.bed.bedding.biscuits == Biscuits { in_tin: 4 - put, eaten, lost }
    if night.turn < still_until {
      expect night.stage(:dog) is :deep
    } else if on_bed == 1 {
      expect night.stage(:dog) is :light | :awake
    }
  }
}

// ## Nights with no biscuit

// Boils down all that happened in a sitting of three nights, with a random job in about a third of
// the turns. None of the jobs is a biscuit.
fn digest_without_biscuits(seed: u32) -> Int {
  things: List<Thing> = [
    :red_blanket,
    :blue_blanket,
    :bottle,
    :white_pillow,
    :cream_pillow,
    :green_pillow,
  ]
  var kept = diary.Diary.new(seed), rng = random.new(seed), digest = 0
  for _ in 0..3 {
    var night = kept.next_night()
    while not night.is_over() {
      night.try_action(match rng.below(18) {
        0 => :refill
        1..=5 => :place(things[rng.below(6)], rng.below(11), rng.below(9), rng.below(2) == 0)
        else => :wait
      })

      night.pass_turn()
      postures = Sleeper.all.filter_map(who => night.posture(who))
      depths = Sleeper.all.map(who => night.sleeps[Int(who)].depth)
      placements = things.filter_map(thing => night.bed.bedding.placement(thing))
      add_text(edit digest, "{postures} {depths} {placements} {night.events.size}")
    }

    kept.record(night)
  }

  digest
}

// These were recorded from the program as it was before it had biscuits, with just the rule for
// climbing in on the other side added.
test "nights without a biscuit play as they would with no tin" {
  expect [0, 1, 2, 3, 7, 139].map(seed => digest_without_biscuits(u32(seed)))
    == [935681359, 427419078, 143361840, 940486699, 746742828, 699201057]
}
