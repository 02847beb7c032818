// What cold, cramped and comfortable mean, and the proofs that a sleeper's senses agree.
part of comfort

// Cold is a warmth below 60, which is the average under the body, plus what the pose saves.
pub spec fn Surroundings.is_cold(self, posture: Posture) -> Bool {
  cells = posture.cells()
  cells.sum(cell => @warmth(cell)) / cells.size + posture.pose.snugness < 60
}

// A person is cramped if they touch others in four places, where the dog counts double.
pub spec fn Surroundings.is_cramped(self, who: Sleeper, posture: Posture) -> Bool {
  who is not :dog and posture.cells().sum(cell => @touches(who, cell)) >= 4
}

spec fn Surroundings.touches(self, who: Sleeper, cell: Cell) -> Int {
  @pressure(who, cell.plus(Cell { x: -1, y: 0 }))
    + @pressure(who, cell.plus(Cell { x: 1, y: 0 }))
    + @pressure(who, cell.plus(Cell { x: 0, y: -1 }))
    + @pressure(who, cell.plus(Cell { x: 0, y: 1 }))
}

spec fn Surroundings.pressure(self, who: Sleeper, from: Cell) -> Int {
  match @bodies.occupant(from) {
    some(other) if other != who => if other is :dog { 2 } else { 1 }
    else => 0
  }
}

// Whether these senses tell the truth about every cell of the bed.
pub spec fn Senses.describes(self, around: Surroundings) -> Bool {
  @posture == around.bodies.posture(@who)
    and @biscuit == around.bedding.biscuit()
    and every cell: Cell {
      if cell.is_on_bed() {
        spot = @at(cell)
        occupant = around.bodies.occupant(cell)
        spot.warmth == around.warmth(cell)
          and spot.fondness == around.memory.fondness(cell)
          and spot.has_pillow == (around.bedding.count_at(:pillow, cell) > 0)
          and spot.has_bottle == around.bedding.covers(:bottle, cell)
          and spot.neighbor == if occupant == @who { none } else { occupant }
      }
    }
}

// A sleeper feels cold or cramped just when they are.
pub proof fn feeling_is_true(senses: Senses, around: Surroundings, posture: Posture) {
  require senses.describes(around), every cell in posture.cells() { cell.is_on_bed() }

  claim if senses.feeling(posture) returns feeling {
    feeling.is_cold() == around.is_cold(posture)
      and feeling.is_cramped() == around.is_cramped(senses.who, posture)
  }

  warmth_is_true(senses, around, posture.cells())
  contacts_are_true(senses, around, posture.cells())
}

proof fn warmth_is_true(senses: Senses, around: Surroundings, cells: [Cell]) {
  require senses.describes(around), every cell in cells { cell.is_on_bed() }

  claim cells.sum(cell => senses.at(cell).warmth) == cells.sum(cell => around.warmth(cell))

  if cells.size > 0 { warmth_is_true(senses, around, cells[..cells.size - 1]) }
}

proof fn contacts_are_true(senses: Senses, around: Surroundings, cells: [Cell]) {
  require senses.describes(around), every cell in cells { cell.is_on_bed() }

  claim cells.sum(cell => senses.contacts_at(cell))
    == cells.sum(cell => around.touches(senses.who, cell))

  prove every cell: Cell { senses.contact(cell) == around.pressure(senses.who, cell) }
  prove every cell in cells { senses.contacts_at(cell) == around.touches(senses.who, cell) }

  if cells.size > 0 { contacts_are_true(senses, around, cells[..cells.size - 1]) }
}

// Whether `a` is no colder, hotter or more crowded than `b`, and has a pillow if `b` does.
pub spec fn is_no_worse(a: Feeling, b: Feeling) -> Bool {
  (b.warmth <= a.warmth <= 95 or 70 <= a.warmth <= b.warmth)
    and a.crowding <= b.crowding
    and (a.has_pillow or not b.has_pillow)
}

// Whether `a` gives some relief from something that's wrong with `b`.
pub spec fn gives_relief(a: Feeling, b: Feeling) -> Bool {
  (b.warmth < 70 and a.warmth > b.warmth)
    or (b.warmth > 95 and a.warmth < b.warmth)
    or a.crowding < b.crowding
    or (a.has_pillow and not b.has_pillow)
}

// A person prefers a posture that's better in one way, and no worse in the others.
pub proof fn what_people_prefer(senses: Senses, better: Posture, worse: Posture) {
  require senses.comfort(better) returns _, senses.comfort(worse) returns _
  require senses.who is not :dog, senses.stiffness >= 0
  require is_no_worse(senses.feeling(better), senses.feeling(worse))
  require senses.lumps(better) <= senses.lumps(worse), better.head.y <= worse.head.y
  require senses.is_holding(worse) or not senses.is_holding(better)
  require senses.feeling(worse).warmth < 70 or better.pose.snugness <= worse.pose.snugness

  claim senses.comfort(better) >= senses.comfort(worse)

  spec is_preferred = senses.comfort(better) > senses.comfort(worse)
  claim if gives_relief(senses.feeling(better), senses.feeling(worse)) { is_preferred }
  claim if senses.lumps(better) < senses.lumps(worse) or better.head.y < worse.head.y {
    is_preferred
  }

  // Someone who is stiff would like a change.
  claim if senses.stiffness > 0 and senses.is_holding(worse) and not senses.is_holding(better) {
    is_preferred
  }

  // Someone who is warm would like to spread out.
  claim if senses.feeling(better).warmth >= 70
      and better.pose.snugness < min(worse.pose.snugness, 0) {
    is_preferred
  }
}

// Whether `a` has its head nearer to `cell` than `b` does, in a straight line.
pub spec fn is_nearer(a: Posture, b: Posture, cell: Cell) -> Bool {
  (ax, ay, bx, by) = (a.head.x - cell.x, a.head.y - cell.y, b.head.x - cell.x, b.head.y - cell.y)
  ax * ax + ay * ay < bx * bx + by * by
}

// The nearer the dog's head is to a biscuit, the better, whatever else is true. Between equally
// near postures, and for people, and with no biscuit, only ease counts.
pub proof fn what_a_biscuit_changes(senses: Senses, a: Posture, b: Posture) {
  require senses.comfort(a) returns _, senses.comfort(b) returns _

  claim (senses.comfort(a) > senses.comfort(b))
    == if senses.who is :dog and senses.biscuit is some(cell) {
      is_nearer(a, b, cell) or (not is_nearer(b, a, cell) and senses.ease(a) > senses.ease(b))
    } else {
      senses.ease(a) > senses.ease(b)
    }
}

// The dog too prefers a posture that's better in one way, and no worse in the others, though it
// cares about other things.
pub proof fn what_the_dog_prefers(senses: Senses, better: Posture, worse: Posture) {
  require senses.comfort(better) returns _, senses.comfort(worse) returns _
  require senses.who is :dog, senses.is_holding(better) == senses.is_holding(worse)
  require if senses.biscuit is some(cell) { not is_nearer(worse, better, cell) }

  spec a = senses.prospect(better)
  spec b = senses.prospect(worse)
  claim if a.appeal >= b.appeal
      and a.shape >= b.shape
      and a.company >= b.company
      and a.distance <= b.distance
      and a.pillows <= b.pillows
      and a != b {
    senses.comfort(better) > senses.comfort(worse)
  }
}

// Turning over on the very same cells is no more comfortable, however stiff the sleeper is.
proof fn same_cells_are_no_relief(senses: Senses, from: Posture, to: Posture) {
  require every cell in from.cells() { cell.is_on_bed() }
  require senses.comfort(from) returns _, senses.comfort(to) returns _

  claim if senses.posture == from and to.lies_just_like(from) {
    senses.comfort(to) == senses.comfort(from)
  }

  if senses.posture != from or not to.lies_just_like(from) { return }
  spec a = to.cells()
  spec b = from.cells()
  same_cells_in_any_order(a, b)
  permutation_has_same_items(a, b)
  prove senses.is_holding(from) and senses.is_holding(to)
  permutation_sum(a, b, cell => senses.at(cell).warmth)
  permutation_sum(a, b, cell => senses.at(cell).appeal())
  permutation_sum(a, b, cell => senses.contacts_at(cell))
  prove if senses.who is :dog { to.span() == from.span() }
  prove if senses.who is :dog { senses.prospect(to) == senses.prospect(from) }
  prove if senses.who is not :dog { senses.feeling(to) == senses.feeling(from) }
  prove if senses.who is not :dog { senses.lumps(to) == senses.lumps(from) }
}

proof fn same_cells_in_any_order(a: [Cell], b: [Cell]) {
  require a.size == b.size, a.all_distinct(cell => cell), every cell in a { b.has(cell) }

  claim is_permutation(a, b)

  pigeonhole(a, cell => cell, b)
}
