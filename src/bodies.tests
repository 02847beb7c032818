import ./grid
import ./testing/places { lay }

fn covered(bodies: Bodies) -> Int {
  grid.bed_cells.count(cell => bodies.occupant(cell) is not none)
}

test "all three are in bed at bedtime" { expect covered(Bodies.at_bedtime()) == 10 + 12 + 10 }

test "there's no room on top of someone, over the edge, or in somebody else's pose" {
  bodies = Bodies.at_bedtime()
  expect bodies.has_room(:ada, Posture { pose: :log, head: Cell { x: 5, y: 0 } })
  expect not bodies.has_room(:ada, Posture { pose: :log, head: Cell { x: 6, y: 0 } })
  expect not bodies.has_room(:ada, Posture { pose: :log, head: Cell { x: 0, y: 0 } })
  expect not bodies.has_room(:ada, Posture { pose: :boulder, head: Cell { x: 2, y: 0 } })
}

test "only the dog sleeps upside down" {
  head = Cell { x: 5, y: 6 }
  expect not Bodies.empty().has_room(:ada, Posture { pose: :log, facing: :upside_down, head })
  expect Bodies.empty().has_room(:dog, Posture { pose: :gallop, facing: :upside_down, head })
}

test "people climb in within four columns of their own side, and two rows of the headboard" {
  (who, x) = each((Sleeper.ada, 0), (Sleeper.ben, 7))
  heads = Bodies.empty().moves(who).map(posture => posture.head)
  expect Set.of(heads) == Set.of(Area { corner: Cell { x, y: 0 }, width: 4, height: 2 }.cells())
}

test "someone whose side is full can climb in wherever their partner's head could land" {
  (who, dog_x, x) = each((Sleeper.ada, 1, 7), (Sleeper.ben, 6, 0))
  var bodies = Bodies.empty()
  lay(edit bodies, Posture { pose: :trestle, head: Cell { x: dog_x, y: 1 } })
  heads = bodies.moves(who).map(posture => posture.head)
  expect Set.of(heads) == Set.of(Area { corner: Cell { x, y: 0 }, width: 4, height: 2 }.cells())
  expect bodies.moves(who).all(posture => posture.pose.sleeper == who)
}

test "a dog in the right place leaves no way back into bed" {
  var bodies = Bodies.at_bedtime()
  bodies.get_up(:ada)
  expect not bodies.moves(:ada).is_empty()
  lay(edit bodies, Posture { pose: :trestle, head: Cell { x: 1, y: 1 } })
  expect bodies.moves(:ada).is_empty()
}

test "however they move, each body keeps all of its cells to itself" (steps: List<(Sleeper, u16)>) {
  var bodies = Bodies.at_bedtime()
  for (who, choice) in steps.first_items(30) {
    moves = bodies.moves(who)
    from = bodies.posture(who) else panic("nobody gets up")
    expect moves.has(from) and moves.all(to => to.head.steps_to(from.head) <= 1)
    lay(edit bodies, moves[choice % moves.size])
    expect covered(bodies) == 32
  }
}
