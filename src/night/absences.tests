import random
import ../looks { Look }
import ../testing/digests { add_screen, job_or_wait }
import ../testing/places { lay }
import ../testing/player { Player }
import ../testing/screens { news_of, panel_of, rests }

// ## Climbing in is a relief from stiffness

test "someone who climbs in after a long wait doesn't roll straight out of that pose" {
  var night = with_ben_displaced()
  night.bed.weather = :chilly  // So he has no reason to uncurl.
  for _ in 0..9 { night.pass_turn_with_ada_and_dog_still() }
  expect night.absence(:ben) == :waiting
  lay(edit night.bed.bodies, bodies.bedtime_posture(:dog))
  night.pass_turn_with_ada_and_dog_still()
  climbed_into = night.posture(:ben) else panic("there's room now")
  night.pass_turn_with_ada_and_dog_still()
  expect night.posture(:ben) == climbed_into
}

test "someone who was shut out stays a while in the pose that they climb into" {
  var player = Player.with_seed(6, each(Look.all), nights_slept: 1)
  expect panel_of(player.wait_until("01:00"), :ben) == ["Ben     no room to get in!"]
  expect news_of(player.wait_until("01:10")).contains("Ben climbs back in.")
  for time in ["01:10", "01:20", "01:30", "01:40"] {
    expect panel_of(player.wait_until(time), :ben)[1] == "the boulder"
  }

  expect news_of(player.wait_until("01:50")).contains("Ben rolls into the sleepwalker.")
}

// ## Which side they take

fn expect_climbs_in(edit player: Player, time: Str, who: Sleeper, pose: Str, head: (Int, Int)) {
  screen = player.wait_until(time)
  expect news_of(screen).contains("{who.title} climbs back in.")
  expect not news_of(screen).contains("{who.title} can't get back in!")
  expect panel_of(screen, who)[1] == pose and player.head_of(who) == head
}

test "Ada climbs in on Ben's side when he has taken hers" {
  var player = Player.with_seed(199, each(Look.all))
  expect panel_of(player.wait_until("01:20"), :ben) == ["Ben     no room to get in!"]
  expect news_of(player.wait_until("01:30")).contains("Ben climbs back in.")
  expect player.head_of(:ben) == (7, 0)
  expect_climbs_in(edit player, "04:20", :ada, "the yearner", (10, 0))
  expect panel_of(player.wait_until("05:50"), :ben) == ["Ben     on the sofa"]
  expect rests(player.wait_until("07:00")) == [73, 40, 80]
}

test "someone who is called back can climb in on the other side" {
  var player = Player.with_seed(199, each(Look.all))
  _ = player.wait_until("05:50")
  _ = player.press("b")
  expect_climbs_in(edit player, "06:00", :ben, "the boulder", (3, 0))
  expect rests(player.wait_until("07:00")) == [73, 49, 80]
}

test "a couple who swap sides both stay off the sofa" {
  var player = Player.with_seed(15, each(Look.all))
  expect_climbs_in(edit player, "01:10", :ada, "the yearner", (7, 0))
  expect panel_of(player.wait_until("04:00"), :ben)[0] == "Ben     no room to get in!"
  expect_climbs_in(edit player, "04:10", :ben, "the boulder", (3, 0))
  expect rests(player.wait_until("07:00")) == [72, 63, 80]
  expect not player.night().events.any(((_, event)) => event is :began_absence(_, :sofa))
}

test "someone who has slept on the other side still comes back to their own" {
  var player = Player.with_seed(96, each(Look.all), nights_slept: 1)
  for (time, x) in [("01:10", 7), ("05:30", 3)] {
    expect news_of(player.wait_until(time)).contains("Ada climbs back in.")
    expect player.head_of(:ada) == (x, 0)
  }
}

// The ways that someone could lie among these others, with their head at the top of these columns.
fn ways_to_lie(who: Sleeper, columns: [Int], others: [Posture?]) -> List<Posture> {
  taken = others.flat_map(other => other?.cells() else [])
  var found = List<Posture>()
  for head in grid.bed_cells.filter(cell => cell.y <= 1 and columns.has(cell.x)) {
    for pose in Pose.all.filter(each => each.sleeper == who) {
      for facing in [poses.Facing.as_drawn, :mirrored] {
        found.push(Posture { pose, facing, head })
      }
    }
  }

  found.filter(posture => posture.cells().all(cell => cell.is_on_bed() and not taken.has(cell)))
}

// Plays a night, calling anyone who is on the sofa, and checks each try at getting into bed.
// Returns how many ended on their own side, on the other and out of bed.
fn watch_comebacks(planned: Plan, actions: [Action]) -> [Int; 3] {
  var night = Night.new(planned), counts = [0, 0, 0]
  sides = [[0, 1, 2, 3], [7, 8, 9, 10]]
  while not night.is_over() {
    night.try_action(actions.get(night.turn) else :wait)
    for who in [Sleeper.ada, :ben] {
      night.call_back(who) catch _ {}
    }

    before = copy night
    night.pass_turn()
    for index, who in [Sleeper.ada, :ben] {
      if before.absence(who) is not some(:errand(_, 1) | :waiting) { continue }
      if night.absence(who) == :sofa { continue }

      // Ada moves before Ben, and both before the dog.
      partner = if who is :ada { before.posture(:ben) } else { night.posture(:ada) }
      own = ways_to_lie(who, sides[index], [partner, before.posture(:dog)])
      other = ways_to_lie(who, sides[1 - index], [partner, before.posture(:dog)])
      if night.posture(who) is some(posture) {
        expect own.has(posture) or (own.is_empty() and other.has(posture))
        counts[if own.has(posture) { 0 } else { 1 }] += 1
      } else {
        expect own.is_empty() and other.is_empty() and night.absence(who) == :waiting
        counts[2] += 1
      }
    }
  }

  counts
}

test "people take their own side if they can, or else the other, and only wait if both are full" (
  seed: u32,
  nights_slept: u8,
  actions: List<Action>,
) {
  _ = watch_comebacks(Plan.draw(seed, nights_slept), actions)
}

// On generated nights everyone may get straight back in, so here's one that has all three endings.
expect watch_comebacks(Plan.draw(199, 0), []) == [1, 2, 1]

// ## Nights with no swap

// Counts and boils down the screens of a sitting of random jobs and calls, until someone first
// climbs in on the other side.
fn digest_until_first_swap(seed: u32) -> (Int, Int) {
  var player = Player.with_seed(seed, :lettered)
  var rng = random.new(seed), count = 0, digest = 0
  loop {
    up = [Sleeper.ada, :ben].filter(who => player.night().posture(who) is none)
    keys: Text = if rng.below(4) == 0 { ["a", "b"][rng.below(2)] } else { job_or_wait(edit rng) }
    is_morning = player.night().is_over()
    screen = player.press(if is_morning { "n" } else { keys })
    for who in up {
      posture = player.night().posture(who) else continue
      if (posture.head.x > 5) == (who is :ada) { return (count, digest) }
    }

    add_screen(edit digest, screen)
    count += 1
  }
}

// The digests were recorded from that many screens of the program in which people only used their
// own side.
test "until someone climbs in on the other side, a sitting looks as it would if nobody could" {
  expect [0, 3, 5, 7, 9, 17].map(seed => digest_until_first_swap(u32(seed))) == [
    (179, 768370286),
    (18, 614414283),
    (100, 155610561),
    (52, 818607614),
    (162, 456545001),
    (88, 766308359),
  ]
}
