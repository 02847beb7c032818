// Who lies where, and the moves that each sleeper can make from there.
import ./grid { Area, Cell }
import ./poses { Facing, Pose, Posture, Sleeper }

// A sleeper who is out of bed has no posture.
pub type Bodies { postures: [Posture?; 3] }
  // Everyone is in a pose of their own, and wholly on the bed.
  claim every who: Sleeper {
    if @postures[Int(who)] is some(posture) {
      posture.suits(who) and every cell in posture.cells() { cell.is_on_bed() }
    }
  }
  // Bodies never overlap.
  claim every a: Sleeper, b: Sleeper {
    if a != b and @postures[Int(a)] is some(one) and @postures[Int(b)] is some(other) {
      every cell in one.cells() { not other.cells().has(cell) }
    }
  }

// The couple lie straight on their own sides, with the dog curled up at their feet.
pub table bedtime_posture(who: Sleeper) -> Posture {
  :ada => Posture { pose: :log, head: Cell { x: 2, y: 0 } }
  :ben => Posture { pose: :soldier, head: Cell { x: 8, y: 0 } }
  :dog => Posture { pose: :doughnut, head: Cell { x: 4, y: 7 } }
}

pub fn Bodies.empty() -> Bodies { Bodies { postures: [none; 3] } }

pub fn Bodies.at_bedtime() -> Bodies {
  var bodies = Bodies.empty()
  for who in Sleeper.all {
    posture = bedtime_posture(who)
    if not bodies.has_room(who, posture) { panic("the bedtime postures fit together") }
    bodies.lay(who, posture)
  }

  bodies
}

pub fn Bodies.posture(self, who: Sleeper) -> Posture? { @postures[Int(who)] }

pub fn Bodies.covers(self, who: Sleeper, cell: Cell) -> Bool {
  @posture(who) is some(posture) and posture.cells().has(cell)
}

pub fn Bodies.occupant(self, cell: Cell) -> Sleeper? {
  claim every who: Sleeper { (result == who) == @covers(who, cell) }

  for who in Sleeper.all {
    if @covers(who, cell) { return who }
  }

  none
}

// Whether `who` could lie like this, with the others where they are.
pub fn Bodies.has_room(self, who: Sleeper, posture: Posture) -> Bool {
  // Nothing but the edge of the bed or another body rules out one of their poses.
  claim result
    == (posture.suits(who) and every cell in posture.cells() {
      cell.is_on_bed() and every other: Sleeper { other == who or not @covers(other, cell) }
    })

  cells = posture.cells()
  posture.suits(who) and cells.all(cell => cell.is_on_bed()) and Sleeper.all.all(other => {
    other == who or not (@posture(other) is some(theirs) and shares_a_cell(theirs.cells(), cells))
  })
}

fn shares_a_cell(theirs: [Cell], cells: [Cell]) -> Bool { cells.any(cell => theirs.has(cell)) }

pub fn Bodies.lay(edit self, who: Sleeper, posture: Posture) {
  proved require @has_room(who, posture)

  claim @posture(who) == posture
  claim every other: Sleeper {
    if other != who { @posture(other) == (old self).posture(other) }
  }

  @postures[Int(who)] = posture
}

pub fn Bodies.get_up(edit self, who: Sleeper) {
  claim @posture(who) is none
  claim every other: Sleeper {
    if other != who { @posture(other) == (old self).posture(other) }
  }

  @postures[Int(who)] = none
}

// Where a sleeper's head can land when they climb into bed.
table way_in(who: Sleeper) -> Area {
  :ada => Area { corner: Cell { x: 0, y: 0 }, width: 4, height: 2 }
  :ben => Area { corner: Cell { x: 7, y: 0 }, width: 4, height: 2 }
  :dog => Area { corner: Cell { x: 0, y: 7 }, width: 11, height: 2 }
}

// Where the head can be after one move.
fn Bodies.reach(self, who: Sleeper) -> Area {
  posture = @posture(who) else return way_in(who)
  Area { corner: posture.head.minus(Cell { x: 1, y: 1 }), width: 3, height: 3 }
}

// In one move the head goes at most one cell, and the body takes any pose that there's room for.
pub spec fn Bodies.is_one_move(self, who: Sleeper, to: Posture) -> Bool {
  @has_room(who, to) and match @posture(who) {
    some(from) => -1 <= to.head.x - from.head.x <= 1 and -1 <= to.head.y - from.head.y <= 1
    none => way_in(who).has(to.head)
  }
}

// Every posture within one move, including the present one.
pub fn Bodies.moves(self, who: Sleeper) -> List<Posture> {
  claim every posture: Posture { result.has(posture) == @is_one_move(who, posture) }

  nearby = postures_in(@reach(who))
  nearby.filter(posture => @has_room(who, posture))
}

fn postures_in(heads: Area) -> List<Posture> {
  claim every posture: Posture { result.has(posture) == heads.has(posture.head) }

  heads.cells().flat_map(head => postures_at(head))
}

fn postures_at(head: Cell) -> List<Posture> {
  claim every posture: Posture { result.has(posture) == (posture.head == head) }

  if not head.is_on_bed() { return [] }
  Pose.all.flat_map(pose => Facing.all.map(facing => Posture { pose, facing, head }))
}
