// night/biscuits.tests has the tests of biscuits.
import ./looks { Look }
import ./night { Night }
import ./plan { Plan }
import ./testing/places { at, lay }
import ./testing/player { Player }
import ./testing/screens { cells_showing, news_of, panel_of, rests, shows_time }

const sleepers = Bodies.at_bedtime()
const ada_rolled = Posture { pose: :prawn, head: Cell { x: 2, y: 0 } }

// ## Pillows

test "a pillow goes on clear mattress or under a head, and nowhere else" {
  var bedding = Bedding.at_bedtime()
  expect bedding.place(:green_pillow, at(2, 2), sleepers) fails :body_in_the_way(:ada)
  expect bedding.place(:green_pillow, at(4, 0), sleepers) fails :thing_in_the_way(:white_pillow)
  expect bedding == Bedding.at_bedtime()
  bedding.place(:white_pillow, at(3, 0), sleepers)
  bedding.place(:green_pillow, at(5, 2, is_turned: true), sleepers)
  expect bedding.area(:green_pillow) == Area { corner: Cell { x: 5, y: 1 }, width: 1, height: 3 }
}

test "a pillow can go under a head in every pose, whatever the arms are doing" {
  posture = Posture { pose: each(poses.Pose.all), head: Cell { x: 3, y: 2 } }
  var alone = Bodies.empty(), bedding = Bedding.at_bedtime()
  lay(edit alone, posture)
  bedding.place(:green_pillow, at(3, 2), alone)
  expect bedding.covers(:green_pillow, posture.head)
}

test "a pillow can be turned to make a wall" {
  var player = Player.with_seed(1, :painted)
  _ = player.press("6rk\r")
  expect player.night().bed.bedding.area(:green_pillow)
    == grid.Area { corner: Cell { x: 5, y: 2 }, width: 1, height: 3 }
}

test "a pillow that's rolled on goes to the floor, unless it's under that sleeper's head" {
  var bedding = Bedding.at_bedtime()
  bedding.place(:green_pillow, at(4, 3), sleepers)
  upsets = bedding.disturb(ada_rolled)
  expect upsets.has(:kicked_off(:green_pillow)) and bedding.placement(:green_pillow) is none
  expect bedding.placement(:white_pillow) == at(2, 0)
}

test "a pillow is picked up where it lies, still turned" {
  var player = Player.with_seed(7, :lettered)
  _ = player.press("1\r6rkkkl\r")
  screen = player.wait_until("23:50")
  expect news_of(screen) == "Noodle untucks the red blanket. Noodle tries the trestle table."
  expect screen.contains("red blanket      loose")
  expect cells_showing(player.press("6"), "++") == [(6, 0), (6, 1), (6, 2)]
}

// ## Tucking and shrugging blankets

test "a turned blanket can lie across the other, and makes Ben hot" {
  var player = Player.with_seed(7, :lettered)
  screen = player.press("1rllll\r")
  expect cells_showing(screen, "x x")
    == [(6, 2), (6, 3), (6, 4), (6, 5), (7, 3), (7, 4), (7, 5), (7, 6)]
  expect panel_of(screen, :ben)[2] == "hot"
  expect rests(player.wait_until("07:00")) == [75, 50, 78]
}

test "a tucked blanket holds for four rolls, and then slides toward the edge" {
  var bedding = Bedding.at_bedtime()
  bedding.place(:red_blanket, at(2, 4), sleepers)
  for _ in 0..3 { expect bedding.disturb(ada_rolled).is_empty() }
  expect bedding.disturb(ada_rolled) == [:loosened(:red_blanket)]
  expect bedding.placement(:red_blanket) == at(2, 4)
  expect bedding.disturb(ada_rolled) == [:dragged(:red_blanket)]
  expect bedding.placement(:red_blanket) == at(1, 4)
}

test "turning over on the spot doesn't wear out a tuck" {
  var player = Player.with_seed(0, each(Look.all))
  _ = player.press("1\r2\r")
  for time in ["23:10", "23:20", "23:30", "23:40"] {
    screen = player.wait_until(time)
    expect screen.contains("blue blanket     tucked ●●●·")
    if time == "23:30" { expect screen.contains("red blanket      tucked ●···") }
  }
}

test "a person shrugs a loose blanket toward its nearer edge, if they're under it" {
  (head, from, to) = each(
    (8, at(8, 4), at(9, 4)),
    (2, at(0, 4), at(0, 4)),  // It can go no further.
    (2, at(2, 6), at(1, 6)),  // Three cells are under it.
    (2, at(2, 7), at(2, 7)),  // Only two are.
  )

  var bedding = Bedding.at_bedtime()
  bedding.placements[Int(Thing.red_blanket)] = from
  _ = bedding.disturb(Posture { pose: :log, head: Cell { x: head, y: 0 } })
  expect bedding.placement(:red_blanket) == to
}

test "a turned blanket over the middle column goes to the left edge, which is nearer" {
  var bedding = Bedding.at_bedtime()
  bedding.placements[Int(Thing.red_blanket)] = at(5, 4, is_turned: true)
  _ = bedding.disturb(Posture { pose: each(:log, :soldier), head: Cell { x: 5, y: 0 } })
  expect bedding.placement(:red_blanket) == at(4, 4, is_turned: true)
}

test "a blanket in the very middle goes to the side of whoever shrugs it" {
  (pose, to) = each((poses.Pose.log, at(4, 4)), (poses.Pose.soldier, at(6, 4)))
  var bedding = Bedding.at_bedtime()
  bedding.placements[Int(Thing.red_blanket)] = at(5, 4)
  _ = bedding.disturb(Posture { pose, head: Cell { x: 5, y: 0 } })
  expect bedding.placement(:red_blanket) == to
}

// ## Hogging blankets

test "the dog hauls a loose blanket toward itself" {
  var bedding = Bedding.at_bedtime()
  expect bedding.disturb(Posture { pose: :doughnut, head: Cell { x: 3, y: 6 } })
    == [:dragged(:red_blanket)]
  expect bedding.placement(:red_blanket) == at(3, 5)
}

test "hogging a blanket doesn't uncover the dog" {
  dog = Posture { pose: :cockroach, facing: :transposed, head: Cell { x: 3, y: 2 } }
  var bedding = Bedding.at_bedtime()
  bedding.placements[Int(Thing.red_blanket)] = at(1, 3)
  expect dog.cells().count(cell => bedding.covers(:red_blanket, cell)) == 7
  expect bedding.disturb(dog).has(:dragged(:red_blanket))
  expect dog.cells().count(cell => bedding.covers(:red_blanket, cell)) > 7
}

// Where the owner says that a loose blanket goes, when the dog has rolled into this posture.
fn after_hogging(from: Placement, dog: Posture) -> Placement {
  // Staying, then up, left, right, down, up-left, up-right, down-left and down-right.
  pulls = [(0, 0), (0, -1), (-1, 0), (1, 0), (0, 1), (-1, -1), (1, -1), (-1, 1), (1, 1)]
  choices = pulls
    .map(((x, y)) => Cell { x: from.middle.x + x, y: from.middle.y + y })
    .filter(middle => middle.is_on_bed())
    .map(middle => Placement { ..from, middle })
  body = dog.cells()
  covered = choices.map(choice => body.count(cell => choice.area(:blanket).has(cell)))
  if covered[0] < 3 { return from }
  choices[covered.find(covered.max() else panic("it can stay")) else panic("that's one of them")]
}

test "the dog takes the first pull that covers most of it, wherever the blanket is" {
  dog = Posture {
    pose: each(poses.Pose.all.filter(pose => pose.sleeper is :dog)),
    facing: each(poses.Facing.all),
    head: each(Cell { x: 2, y: 2 }, Cell { x: 8, y: 6 }),
  }

  for middle in grid.bed_cells {
    for is_turned in [false, true] {
      from = Placement { middle, is_turned }
      var bedding = Bedding.at_bedtime()
      bedding.placements[Int(Thing.red_blanket)] = from
      is_told = bedding.disturb(dog).has(:dragged(:red_blanket))
      to = after_hogging(from, dog)
      expect bedding.placement(:red_blanket) == to and is_told == (to != from)
    }
  }
}

// A blanket that isn't turned, and covers rows 1 to 6 from this column on.
fn blanket_from(column: Int) -> grid.Area {
  grid.Area { corner: grid.Cell { x: column, y: 1 }, width: 5, height: 6 }
}

fn dog_under_blue_blanket(tonight: Night) -> Int {
  dog = tonight.posture(:dog) else panic("it's in bed")
  dog.cells().count(cell => tonight.bed.bedding.covers(:blue_blanket, cell))
}

test "the dog hogs a blanket to the left, when down and left would cover no more" {
  var player = Player.with_seed(0, :lettered)
  _ = player.wait_until("23:40")
  expect player.night().bed.bedding.area(:blue_blanket) == blanket_from(7)
  expect news_of(player.wait_until("23:50"))
    == "Noodle hogs the blue blanket. Noodle tries the trestle table."
  expect player.night().bed.bedding.area(:blue_blanket) == blanket_from(6)
  expect dog_under_blue_blanket(player.night()) == 8
}

test "a dog that's wholly under a blanket leaves it alone" {
  var player = Player.with_seed(0, :lettered)
  told = news_of(player.wait_until("01:00"))
  expect told.contains("Ben shrugs the blue blanket aside.") and not told.contains("hogs")
  expect told.contains("Noodle tries the trestle table.")
  expect player.night().bed.bedding.area(:blue_blanket) == blanket_from(7)
  expect dog_under_blue_blanket(player.night()) == Sleeper.dog.cell_count
}

// ## The bottle

test "the bottle needs clear mattress, and a person kicks it off even with their head" {
  var bedding = Bedding.at_bedtime()
  expect bedding.place(:bottle, at(4, 7), sleepers) fails :body_in_the_way(:dog)
  expect bedding.place(:bottle, at(1, 0), sleepers) fails :thing_in_the_way(:white_pillow)
  bedding.place(:bottle, at(4, each(1, 3)), sleepers)
  upsets = bedding.disturb(Posture { pose: :prawn, head: Cell { x: 4, y: 1 } })
  expect upsets.has(:kicked_off(:bottle)) and bedding.placement(:bottle) is none
}

test "the bottle can't be moved or refilled while the dog is lying on it" {
  var bedding = Bedding.at_bedtime(), moved = Bodies.at_bedtime()
  bedding.place(:bottle, at(7, 7), moved)
  posture = moved.moves(:dog).first_where(move => move.cells().has(Cell { x: 7, y: 7 }))
    else panic("the bottle is within reach")
  lay(edit moved, posture)
  expect not bedding.disturb(posture).has(:kicked_off(:bottle))
  expect bedding.place(:bottle, at(0, 0), moved) fails :dog_on_bottle
  expect bedding.refill_bottle(moved) fails :dog_on_bottle
}

test "the bottle goes cold in thirty turns, until it's refilled" {
  var bedding = Bedding.at_bedtime()
  for _ in 0..29 { bedding.cool_bottle() }
  expect bedding.bottle_heat > 0
  for _ in 0..2 { bedding.cool_bottle() }
  expect bedding.bottle_heat == 0
  bedding.refill_bottle(sleepers)
  expect bedding.bottle_heat == full_bottle
}

test "the bottle goes cold after five hours of the night, on the bed or off it" {
  var night = Night.new(Plan { weather: :mild })
  if each(true, false) { night.place(:bottle, at(0, 8)) }

  while night.bed.bedding.bottle_heat > 0 { night.pass_turn() }
  expect night.turn == 30
}

test "f makes the bottle hot again" {
  var player = Player.with_seed(1, :painted)
  _ = player.press(" ".repeat(5) + "f")
  expect player.night().bed.bedding.bottle_heat == 58  // It has cooled for the job's turn.
}

test "the bottle's gauge runs down through the night, and a refill restores it" {
  var player = Player.with_seed(0, :lettered)
  expect cells_showing(player.press("3{"h".repeat(9)}{"j".repeat(9)}\r"), "[~~]") == [(0, 8)]
  gauges = [
    ("00:10", "warm   ●●●●"),
    ("00:20", "warm   ●●●·"),
    ("01:20", "warm   ●●●·"),
    ("01:30", "warm   ●●··"),
    ("02:40", "warm   ●●··"),
    ("02:50", "warm   ●···"),
    ("03:50", "warm   ●···"),
    ("04:00", "gone cold"),
  ]
  for (time, gauge) in gauges {
    expect player.wait_until(time).contains("hot water bottle {gauge}")
  }

  screen = player.press("f")
  expect shows_time(screen, "04:10") and screen.contains("hot water bottle warm   ●●●●")
  expect news_of(screen) == "You refill the hot water bottle."
}

test "the news and the panel both say that the bottle has been kicked off" {
  var player = Player.with_seed(7, :lettered)
  _ = player.press("3kk\r")
  screen = player.wait_until("00:10")
  told = "Ben kicks the hot water bottle off the bed. Ben shrugs the blue blanket aside."
  expect news_of(screen).starts_with(told) and screen.contains("hot water bottle on floor")
}
