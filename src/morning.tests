import ./poses { Posture }
import ./testing/places { lay }

fn still(turns: Size, stage: Stage, sleepers: Bodies = Bodies.at_bedtime()) -> List<Snapshot> {
  List.filled(turns, Snapshot { bodies: sleepers, stages: [stage; 3] })
}

// Ben is out of bed, and the dog is in his place.
fn usurped() -> Bodies {
  var sleepers = Bodies.at_bedtime()
  sleepers.get_up(:ben)
  posture = Posture { pose: :trestle, head: Cell { x: 6, y: 1 } }
  lay(edit sleepers, posture)
  sleepers
}

test "nobody gains anything in a night when nobody moves" {
  expect Territory.overnight(still(48, :deep)) == Territory.at_bedtime()
  expect Sleeper.all.map(who => Territory.at_bedtime().size(who)) == [18, 21, 12]
}

test "a cell goes to whoever held it longest, and to the dog in a tie" {
  bens_chest = Cell { x: 8, y: 1 }
  expect Territory.overnight(still(25, :deep) + still(23, :deep, usurped())).owner(bens_chest)
    == :ben
  expect Territory.overnight(still(24, :deep) + still(24, :deep, usurped())).owner(bens_chest)
    == :dog
}

test "it takes an hour to gain a cell that was nobody's" {
  gap = Cell { x: 5, y: 1 }
  expect Territory.overnight(still(43, :deep) + still(5, :deep, usurped())).owner(gap) is none
  expect Territory.overnight(still(42, :deep) + still(6, :deep, usurped())).owner(gap) == :dog
}

test "deep sleep is worth most, and time out of bed is worth nothing" {
  expect Stage.all.map(stage => rest(still(48, stage), :ada)) == [0, 60, 90, 100]
  log = still(12, :deep) + still(36, :deep, usurped())
  expect rest(log, :ben) == 25 and turns_asleep(log, :ben) == 12 and rest(log, :ada) == 100
}

test "one person's good night doesn't make up for the other's" {
  expect verdict(still(48, :deep)) is :blissful
  expect verdict(still(12, :deep) + still(36, :deep, usurped())) is :routed
}

test "the dog holds a free cell that it and a person both block, but not one that they lie on" {
  var sleepers = Bodies.at_bedtime()
  along_ada = Posture { pose: :excluder, facing: :clockwise, head: Cell { x: 4, y: 2 } }
  lay(edit sleepers, along_ada)
  expect [0, 1, 4].map(y => holder(sleepers, Cell { x: 3, y })) == [:ada, :ada, :dog]
}

test "light sleep counts as sleep, and lying awake doesn't" {
  expect Stage.all.map(stage => turns_asleep(still(48, stage), :ben)) == [0, 48, 48, 48]
}

test "Ada wins a tie with Ben" {
  expect owner(List.filled(6, some(Sleeper.ben)) + List.filled(6, some(Sleeper.ada))) == :ada
}
