import ./bedding { Placement }
import ./testing/places { at, lay }

fn bedtime(weather: Weather) -> Surroundings {
  sleepers = Bodies.at_bedtime()
  Surroundings {
    bodies: sleepers,
    bedding: Bedding.at_bedtime(),
    mattress: Mattress.under(sleepers),
    weather,
    memory: Memory.blank(),
  }
}

fn Surroundings.best(self, who: Sleeper, stiffness: Int = 0) -> Posture {
  Senses.new(who, stiffness, self).best_move(@bodies, who) else panic("there's room")
}

fn Surroundings.feeling(self, posture: Posture) -> Feeling {
  Senses.new(posture.pose.sleeper, 0, self).feeling(posture)
}

test "someone who is cosy stays as they are, until they get stiff" {
  around = bedtime(:chilly)
  expect around.best(:ada) == bodies.bedtime_posture(:ada)
  expect around.best(:ada, stiffness: 12) != bodies.bedtime_posture(:ada)
}

test "someone with warmth to spare spreads out" {
  around = bedtime(:mild)
  expect around.best(:ada).pose is :hurdler and around.best(:ben).pose is :starfish
}

test "someone with no blanket is cold, and curls up" {
  var around = bedtime(:frosty)
  around.bedding.place(:red_blanket, at(8, 4), around.bodies)
  expect around.feeling(bodies.bedtime_posture(:ada)).is_cold()
  expect around.best(:ada).pose is :prawn
}

test "someone with a dog along their back is cramped, and edges away" {
  var around = bedtime(:mild)
  dog = Posture { pose: :excluder, facing: :transposed, head: Cell { x: 4, y: 1 } }
  lay(edit around.bodies, dog)
  expect around.feeling(bodies.bedtime_posture(:ada)).is_cramped()
  expect not around.feeling(around.best(:ada)).is_cramped()
}

test "touching a partner counts once and the dog twice, and the dog is never cramped" {
  var around = bedtime(:mild)
  ada = Posture { pose: :log, head: Cell { x: 5, y: 0 } }

  // Her arm lies along Ben's, for two cells, and her foot is on the dog's back.
  lay(edit around.bodies, ada)
  expect around.feeling(ada).crowding == 2 + 2 and around.feeling(ada).is_cramped()

  dog = Posture { pose: :excluder, facing: :clockwise, head: Cell { x: 3, y: 1 } }
  lay(edit around.bodies, dog)  // It leaves her foot, and lies along her other arm.
  expect around.feeling(ada).crowding == 2 + 4 and around.feeling(ada).is_cramped()
  expect around.feeling(dog).crowding == 0
}

test "the dog is in a warm place within three moves of its being left" {
  var around = bedtime(:chilly)
  left = bodies.bedtime_posture(:ben).cells()
  around.bodies.get_up(:ben)
  for _ in 0..3 { lay(edit around.bodies, around.best(:dog)) }
  expect left.count(cell => around.bodies.covers(:dog, cell)) >= 4
}

test "the dog sprawls on a warm bed, and curls up on a cold one" {
  var around = bedtime(:frosty)
  around.bodies.get_up(:ada)
  around.bodies.get_up(:ben)
  var warm = copy around
  for _ in 0..4 { lay(edit warm.bodies, warm.best(:dog)) }
  expect warm.best(:dog).span().cells().size == 18

  around.mattress = Mattress.under(around.bodies)
  for blanket in [bedding.Thing.red_blanket, :blue_blanket] {
    around.bedding.place(blanket, at(0, 0), around.bodies)
  }

  expect around.best(:dog).pose is :doughnut
}

test "a pillow keeps the dog off a cell that it would have taken" {
  var around = bedtime(:chilly)
  around.bodies.get_up(:ben)
  wanted = around.best(:dog)
      .cells()
      .first_where(
        cell => around.bodies.occupant(cell) is none
          and around.bedding.refusal(:green_pillow, Placement { middle: cell }, around.bodies)
            is none
      )
    else panic("the dog moves")
  around.bedding.place(:green_pillow, Placement { middle: wanted }, around.bodies)
  expect not around.best(:dog).cells().has(wanted)
}

test "the dog goes to the side of the bed that it remembers" {
  side = each(2, 8)
  var around = bedtime(:mild)
  around.bodies.get_up(:ada)
  around.bodies.get_up(:ben)
  around.mattress = Mattress.under(Bodies.empty())
  good_spot = Posture { pose: :doughnut, head: Cell { x: side, y: 2 } }
  around.memory = around.memory.after_night(List.filled(12, good_spot))
  for _ in 0..8 { lay(edit around.bodies, around.best(:dog)) }
  expect good_spot.cells().count(cell => around.bodies.covers(:dog, cell)) >= 5
}

test "the bottle is a lump, and so is a pillow under anything but the head" {
  var around = bedtime(:mild)
  around.bedding.place(:bottle, at(4, 1), around.bodies)
  around.bedding.place(:green_pillow, at(4, 4), around.bodies)
  (head, lumps, has_pillow) = each(
    (Cell { x: 2, y: 0 }, 0, true),
    (Cell { x: 3, y: 0 }, 2, true),
    (Cell { x: 3, y: 1 }, 1, false),
  )
  posture = Posture { pose: :log, head }
  expect Senses.new(:ada, 0, around).lumps(posture) == lumps
  expect around.feeling(posture).has_pillow == has_pillow
}

test "stiffness counts against the pose that's held, wherever it's shuffled to" {
  held = bodies.bedtime_posture(:ada)
  (posture, loss) = each(
    (held, 9),
    (Posture { ..held, head: Cell { x: 3, y: 0 } }, 9),
    (Posture { ..held, facing: :mirrored }, 9),  // The log is symmetrical.
    (Posture { ..held, pose: :yearner }, 0),
  )

  around = bedtime(:mild)
  expect Senses.new(:ada, 9, around).ease(posture)
    == Senses.new(:ada, 0, around).ease(posture) - loss
}

fn around_head(posture: Posture) -> Set<Cell> {
  Set.of(posture.cells().map(cell => cell.minus(posture.head)))
}

test "stiffness counts against just the ways of lying that cover the same cells around the head" {
  pose = each(poses.Pose.all)
  who = pose.sleeper
  facing = each(
    poses.Facing.all.filter(
      facing => Posture { pose, facing, head: Cell { x: 0, y: 0 } }.suits(who)
    )
  )
  var around = Surroundings { ..bedtime(:mild), bodies: Bodies.empty() }
  held = grid.bed_cells
      .map(head => Posture { pose, facing, head })
      .first_where(posture => around.bodies.has_room(who, posture))
    else panic("the bed is empty")
  lay(edit around.bodies, held)
  (stiff, fresh) = (Senses.new(who, 9, around), Senses.new(who, 0, around))
  for move in around.bodies.moves(who) {
    is_held = around_head(move) == around_head(held)
    expect fresh.ease(move) - stiff.ease(move) == if is_held { 9 } else { 0 }
  }
}

test "what the dog makes of a cold spot that it remembers" {
  var around = bedtime(:frosty)
  curled = bodies.bedtime_posture(:dog)
  around.mattress = Mattress.under(Bodies.empty())
  around.memory = around.memory.after_night(List.filled(10, curled))
  around.bedding.place(:bottle, at(10, 6), around.bodies)
  around.bedding.place(:green_pillow, at(2, 8), around.bodies)  // One end is under its chin.

  // The air gives 12, blankets give 30 to two of its ten cells, and a fondness of 40 gives 13.
  expect Senses.new(:dog, 0, around).prospect(curled)
    == Prospect { appeal: 12 + 6 + 13, shape: 8, company: 0, distance: 6, pillows: 1 }
}

test "a warm dog counts the free cells that it blocks, and the places where it leans on people" {
  var around = bedtime(:mild)
  around.bedding.place(:red_blanket, at(5, 4), around.bodies)

  // Ada's arm takes two cells of its rectangle. It touches that in three places, and its two
  // paws reach the rest of her.
  along = Posture { pose: :excluder, facing: :clockwise, head: Cell { x: 4, y: 2 } }
  prospect = Senses.new(:dog, 0, around).prospect(along)
  expect prospect.shape == 2 * (16 - 2) - 16 and prospect.company == 3 + 2
}

test "the dog gets its head as near to a biscuit as it can, and then chooses as it would have" {
  var plain = bedtime(:frosty)
  plain.bedding.place(:green_pillow, at(2, 8), plain.bodies)
  (without, moves) = (Senses.new(:dog, 9, plain), plain.bodies.moves(:dog))
  for cell in grid.bed_cells {
    var around = copy plain
    around.bedding.place(:biscuit, at(cell.x, cell.y), around.bodies) catch _ { continue }
    distances = moves.map(move => (move.head.x - cell.x).pow(2) + (move.head.y - cell.y).pow(2))
    var nearest = List<Posture>()
    for index, move in moves {
      if distances[index] == distances.min() { nearest.push(move) }
    }

    best = around.best(:dog, stiffness: 9)
    expect nearest.has(best)
    expect nearest.all(move => without.comfort(move) <= without.comfort(best))
  }
}

test "people take no notice of a biscuit" {
  (who, x) = each((Sleeper.ada, 4), (Sleeper.ben, 6))
  var around = bedtime(:mild)
  without = Senses.new(who, 0, around)
  around.bedding.place(:biscuit, at(x, 1), around.bodies)
  senses = Senses.new(who, 0, around)
  expect around.bodies.moves(who).all(move => senses.comfort(move) == without.comfort(move))
}
