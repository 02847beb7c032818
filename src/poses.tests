import ./grid

const origin = Cell { x: 0, y: 0 }

test "every pose covers its sleeper's number of cells, whichever way it faces" {
  posture = Posture { pose: each(Pose.all), facing: each(Facing.all), head: origin }
  expect Set.of(posture.cells()).size == posture.pose.sleeper.cell_count
}

test "every body has one head, and is all in one piece" {
  posture = Posture { pose: each(Pose.all), facing: each(Facing.all), head: origin }
  parts = posture.parts()
  expect parts.filter(part => part.flesh is :head).map(part => part.cell) == [origin]

  var joined = Set.of([origin])
  for _ in parts {
    for part in parts {
      is_joined = match part.flesh {
        :limb(joint) => joined.has(part.cell.plus(joint))
        :head | :trunk => grid.sides.any(side => joined.has(part.cell.plus(side)))
      }

      if is_joined { joined.add(part.cell) }
    }
  }

  expect joined.size == parts.size
}

test "a person can lie just those ways that put their chest below their head, and the dog any way" {
  posture = Posture { pose: each(Pose.all), facing: each(Facing.all), head: origin }
  is_upright = posture.parts().has(Part { cell: Cell { x: 0, y: 1 }, flesh: :trunk })
  for who in Sleeper.all {
    expect posture.suits(who) == (who == posture.pose.sleeper and (who is :dog or is_upright))
  }
}

test "a dog on its back blocks half as much again as a curled one" {
  expect Posture { pose: :doughnut, head: origin }.span().cells().size == 12
  expect Posture { pose: :cockroach, head: origin }.span().cells().size == 18
}

test "a mirrored sleeper reaches the other way" {
  expect Posture { pose: :yearner, head: origin }.cells().has(Cell { x: 2, y: 1 })
  expect Posture { pose: :yearner, facing: :mirrored, head: origin }.cells()
    .has(Cell { x: -2, y: 1 })
}

// The claims leave this out, since a proof can't read the drawings. It tries every case.
test "a move into another pose, or one that shifts the head, always changes the cells" {
  from = Posture { pose: each(Pose.all), facing: each(Facing.all), head: Cell { x: 1, y: 1 } }
  before = from.cells()
  for pose in Pose.all.filter(pose => pose.sleeper == from.pose.sleeper) {
    for head in Area { corner: origin, width: 3, height: 3 }.cells() {
      if pose == from.pose and head == from.head { continue }
      for facing in Facing.all {
        expect Posture { pose, facing, head }.cells().any(cell => not before.has(cell))
      }
    }
  }
}
