// Helps tests to put things and bodies on the bed.
import ../bedding { Placement }
import ../bodies { Bodies }
import ../grid { Cell }
import ../poses { Posture }

pub type Column = Int where 0 <= it < grid.columns
pub type Row = Int where 0 <= it < grid.rows

pub fn at(x: Column, y: Row, is_turned: Bool = false) -> Placement {
  Placement { middle: Cell { x, y }, is_turned }
}

// Lays down the sleeper whose pose this is.
pub fn lay(edit sleepers: Bodies, posture: Posture) {
  if not sleepers.has_room(posture.pose.sleeper, posture) { panic("the test left no room") }
  sleepers.lay(posture.pose.sleeper, posture)
}
