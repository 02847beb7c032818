// Who lies where, and the moves that each sleeper can make from there.
import ./grid { Area, Cell }
import ./poses { Facing, Pose, Posture, Sleeper }

// A sleeper who is out of bed has no posture.
pub type Bodies { postures: [Posture?; 3] }
  // Everyone is in a pose of their own, and wholly on the bed.
  claim every who: Sleeper {
    if @postures[Int(who)] is some(posture) {
      posture.suits(who) and every cell in posture.cells() { cell.is_on_bed() }
    }
  }
  // Bodies never overlap.
  claim every a: Sleeper, b: Sleeper {
    if a != b and @postures[Int(a)] is some(one) and @postures[Int(b)] is some(other) {
      every cell in one.cells() { not other.cells().has(cell) }
    }
  }

// The couple lie straight on their own sides, with the dog curled up at their feet.
pub table bedtime_posture(who: Sleeper) -> Posture {
  :ada => Posture { pose: :log, head: Cell { x: 2, y: 0 } }
  :ben => Posture { pose: :soldier, head: Cell { x: 8, y: 0 } }
  :dog => Posture { pose: :doughnut, head: Cell { x: 4, y: 7 } }
}

pub fn Bodies.empty() -> Bodies { Bodies { postures: [none; 3] } }

pub fn Bodies.at_bedtime() -> Bodies {
  var bodies = Bodies.empty()
  for who in Sleeper.all {
    posture = bedtime_posture(who)
    if not bodies.has_room(who, posture) { panic("the bedtime postures fit together") }
    bodies.lay(who, posture)
  }

  bodies
}

pub fn Bodies.posture(self, who: Sleeper) -> Posture? { @postures[Int(who)] }

pub fn Bodies.covers(self, who: Sleeper, cell: Cell) -> Bool {
  @posture(who) is some(posture) and posture.cells().has(cell)
}

pub fn Bodies.occupant(self, cell: Cell) -> Sleeper? {
  claim every who: Sleeper { (result == who) == @covers(who, cell) }

  for who in Sleeper.all {
    if @covers(who, cell) { return who }
  }

  none
}

// Whether `who` could lie like this, with the others where they are.
pub fn Bodies.has_room(self, who: Sleeper, posture: Posture) -> Bool {
  // Nothing but the edge of the bed or another body rules out one of their poses.
  claim result
    == (posture.suits(who) and every cell in posture.cells() {
      cell.is_on_bed() and every other: Sleeper { other == who or not @covers(other, cell) }
    })

  cells = posture.cells()
  posture.suits(who) and cells.all(cell => cell.is_on_bed()) and Sleeper.all.all(other => {
    other == who or not (@posture(other) is some(theirs) and shares_a_cell(theirs.cells(), cells))
  })
}

fn shares_a_cell(theirs: [Cell], cells: [Cell]) -> Bool { cells.any(cell => theirs.has(cell)) }

pub fn Bodies.lay(edit self, who: Sleeper, posture: Posture) {
  proved require @has_room(who, posture)

  claim @posture(who) == posture
  claim every other: Sleeper {
    if other != who { @posture(other) == (old self).posture(other) }
  }

  @postures[Int(who)] = posture
}

pub fn Bodies.get_up(edit self, who: Sleeper) {
  claim @posture(who) is none
  claim every other: Sleeper {
    if other != who { @posture(other) == (old self).posture(other) }
  }

  @postures[Int(who)] = none
}

// Where a sleeper's head can land when they climb into bed on their own side.
table way_in(who: Sleeper) -> Area {
  :ada => Area { corner: Cell { x: 0, y: 0 }, width: 4, height: 2 }
  :ben => Area { corner: Cell { x: 7, y: 0 }, width: 4, height: 2 }
  :dog => Area { corner: Cell { x: 0, y: 7 }, width: 11, height: 2 }
}

// Where it can land if there's no room there. The dog never gets up, and has no other side.
table other_way_in(who: Sleeper) -> Area {
  :ada => way_in(:ben)
  :ben => way_in(:ada)
  :dog => way_in(:dog)
}

spec fn Bodies.is_own_side_full(self, who: Sleeper) -> Bool {
  every posture: Posture {
    if way_in(who).has(posture.head) { not @has_room(who, posture) }
  }
}

// In one move the head goes at most one cell, and the body takes any pose that there's room for.
pub spec fn Bodies.is_one_move(self, who: Sleeper, to: Posture) -> Bool {
  @has_room(who, to) and match @posture(who) {
    some(from) => -1 <= to.head.x - from.head.x <= 1 and -1 <= to.head.y - from.head.y <= 1
    none => way_in(who).has(to.head) or (@is_own_side_full(who) and other_way_in(who).has(to.head))
  }
}

// Every posture within one move, including the present one.
pub fn Bodies.moves(self, who: Sleeper) -> List<Posture> {
  claim every posture: Posture { result.has(posture) == @is_one_move(who, posture) }

  if @posture(who) is some(from) {
    reach = Area { corner: from.head.minus(Cell { x: 1, y: 1 }), width: 3, height: 3 }
    return @places_in(who, reach)
  }

  own_side = @places_in(who, way_in(who))
  if own_side.is_empty() { @places_in(who, other_way_in(who)) } else { own_side }
}

// The postures that there's room for, with the head in this area.
fn Bodies.places_in(self, who: Sleeper, heads: Area) -> List<Posture> {
  claim every posture: Posture {
    result.has(posture) == (heads.has(posture.head) and @has_room(who, posture))
  }

  postures_in(heads).filter(posture => @has_room(who, posture))
}

fn postures_in(heads: Area) -> List<Posture> {
  claim every posture: Posture { result.has(posture) == heads.has(posture.head) }

  heads.cells().flat_map(head => postures_at(head))
}

fn postures_at(head: Cell) -> List<Posture> {
  claim every posture: Posture { result.has(posture) == (posture.head == head) }

  if not head.is_on_bed() { return [] }
  Pose.all.flat_map(pose => Facing.all.map(facing => Posture { pose, facing, head }))
}
