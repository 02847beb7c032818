// What cold and cramped mean, and the proofs that a sleeper's senses agree. None of this is built.
part of comfort

// Cold is a warmth below 60, which is the average under the body, plus what the pose saves.
pub spec fn Surroundings.is_cold(self, posture: Posture) -> Bool {
  cells = posture.cells()
  cells.sum(cell => @warmth(cell)) / cells.size + posture.pose.snugness < 60
}

// A person is cramped if they touch others in four places, where the dog counts double.
pub spec fn Surroundings.is_cramped(self, who: Sleeper, posture: Posture) -> Bool {
  who is not :dog and posture.cells().sum(cell => @touches(who, cell)) >= 4
}

spec fn Surroundings.touches(self, who: Sleeper, cell: Cell) -> Int {
  @pressure(who, cell.plus(Cell { x: -1, y: 0 }))
    + @pressure(who, cell.plus(Cell { x: 1, y: 0 }))
    + @pressure(who, cell.plus(Cell { x: 0, y: -1 }))
    + @pressure(who, cell.plus(Cell { x: 0, y: 1 }))
}

spec fn Surroundings.pressure(self, who: Sleeper, from: Cell) -> Int {
  match @bodies.occupant(from) {
    some(other) if other != who => if other is :dog { 2 } else { 1 }
    else => 0
  }
}

// Whether these senses tell the truth about every cell of the bed.
pub spec fn Senses.describes(self, around: Surroundings) -> Bool {
  @posture == around.bodies.posture(@who) and every cell: Cell {
    if cell.is_on_bed() {
      spot = @at(cell)
      occupant = around.bodies.occupant(cell)
      spot.warmth == around.warmth(cell)
        and spot.fondness == around.memory.fondness(cell)
        and spot.has_pillow == (around.bedding.count_at(:pillow, cell) > 0)
        and spot.has_bottle == around.bedding.covers(:bottle, cell)
        and spot.neighbor == if occupant == @who { none } else { occupant }
    }
  }
}

// A sleeper feels cold or cramped just when they are.
pub proof fn feeling_is_true(senses: Senses, around: Surroundings, posture: Posture) {
  require senses.describes(around), every cell in posture.cells() { cell.is_on_bed() }

  claim if senses.feeling(posture) returns feeling {
    feeling.is_cold() == around.is_cold(posture)
      and feeling.is_cramped() == around.is_cramped(senses.who, posture)
  }

  warmth_is_true(senses, around, posture.cells())
  contacts_are_true(senses, around, posture.cells())
}

proof fn warmth_is_true(senses: Senses, around: Surroundings, cells: [Cell]) {
  require senses.describes(around), every cell in cells { cell.is_on_bed() }

  claim cells.sum(cell => senses.at(cell).warmth) == cells.sum(cell => around.warmth(cell))

  if cells.size > 0 { warmth_is_true(senses, around, cells[..cells.size - 1]) }
}

proof fn contacts_are_true(senses: Senses, around: Surroundings, cells: [Cell]) {
  require senses.describes(around), every cell in cells { cell.is_on_bed() }

  claim cells.sum(cell => senses.contacts_at(cell))
    == cells.sum(cell => around.touches(senses.who, cell))

  prove every cell: Cell { senses.contact(cell) == around.pressure(senses.who, cell) }
  prove every cell in cells { senses.contacts_at(cell) == around.touches(senses.who, cell) }

  if cells.size > 0 { contacts_are_true(senses, around, cells[..cells.size - 1]) }
}
