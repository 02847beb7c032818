// How warm each cell of the bed is. Warmth has no unit: 0 is freezing, and 100 is toasty.
import ./bedding { Bedding }
import ./bodies { Bodies }
import ./grid { Cell }
import ./poses { Sleeper }

// `air` is the warmth of a bare, empty cell.
pub table Weather | title: Str     | air: Int {
  mild            | "mild"         | 26
  chilly          | "chilly"       | 18
  frosty          | "a hard frost" | 12
}

const max_heat = 40
const blanket_warmth = 30
const second_blanket_warmth = 15

// The bottle's warmth fades to nothing this many steps away.
const bottle_reach = 3

type Heat = Int where 0 <= it <= max_heat

// The heat that bodies have left in each cell.
pub type Mattress { heat: [Heat; grid.cell_count] }

// The sleepers have been reading in bed, so their places are already warm.
pub fn Mattress.under(bodies: Bodies) -> Mattress {
  var mattress = Mattress { heat: [0; grid.cell_count] }
  for cell in grid.bed_cells { mattress.heat[cell.index()] = steady_heat(cell, bodies) }
  mattress
}

// What a body warms a cell to. A greyhound has no fat, which is why it wants everybody else's heat.
table body_heat(who: Sleeper) -> Heat {
  :ada => 34
  :ben => 40
  :dog => 12
}

// The heat that a cell would reach if nobody moved. A body half warms the cells beside it.
fn steady_heat(cell: Cell, bodies: Bodies) -> Heat {
  if bodies.occupant(cell) is some(who) { return body_heat(who) }

  var heat: Heat = 0
  for side in grid.sides {
    if bodies.occupant(cell.plus(side)) is some(who) { heat = max(heat, body_heat(who) / 2) }
  }

  heat
}

// Lets one turn pass. A cell warms quickly under a body, and cools slowly under a blanket.
pub fn Mattress.settle(edit self, bodies: Bodies, bedding: Bedding) {
  for cell in grid.bed_cells {
    edit heat = @heat[cell.index()]
    target = steady_heat(cell, bodies)
    cooling = if bedding.count_at(:blanket, cell) > 0 { 3 } else { 5 }
    heat = if heat < target { min(heat + 10, target) } else { max(heat - cooling, target) }
  }
}

pub fn Mattress.warmth(self, cell: Cell, bedding: Bedding, weather: Weather) -> Int {
  blankets = match bedding.count_at(:blanket, cell) {
    0 => 0
    1 => blanket_warmth
    else => blanket_warmth + second_blanket_warmth
  }

  weather.air + blankets + @glow(cell, bedding)
}

// The warmth that comes from bodies and the bottle.
pub fn Mattress.glow(self, cell: Cell, bedding: Bedding) -> Int {
  @heat[cell.index()] + bottle_glow(cell, bedding)
}

fn bottle_glow(cell: Cell, bedding: Bedding) -> Int {
  bottle = bedding.placement(:bottle) else return 0
  bedding.bottle_heat * max(bottle_reach - cell.steps_to(bottle.middle), 0) / bottle_reach
}
