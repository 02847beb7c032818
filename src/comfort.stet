// How each posture would feel to a sleeper, and which move feels best.
part comfort_rules

import ./bedding { Bedding }
import ./bodies { Bodies }
import ./grid { Cell }
import ./memory { Memory }
import ./poses { Posture, Sleeper }
import ./warmth { Mattress, Weather }

const cold_below = 60
const cosy_from = 70
const hot_above = 95
const cramped_from = 4
const dog_sprawls_from = 50

// One cell, as a sleeper finds it. `neighbor` is anyone else who is lying there.
data Spot { warmth: Int, fondness: Int, has_pillow: Bool, has_bottle: Bool, neighbor: Sleeper? }

// How much the dog wants to lie here.
fn Spot.appeal(self) -> Int { @warmth + @fondness / 3 }

// All that one sleeper can tell about the bed at one moment.
pub type Senses {
  pub readonly who: Sleeper,
  spots: List<Spot>,
  posture: Posture?,
  pub readonly stiffness: Int,  // how much they'd like a change from that posture
  best_spot: Cell,              // the most appealing cell that nobody else is on
  biscuit: Cell?,
}
  claim @spots.size == grid.cell_count

pub data Surroundings {
  bodies: Bodies,
  bedding: Bedding,
  mattress: Mattress,
  weather: Weather,
  memory: Memory,
}

fn Surroundings.warmth(self, cell: Cell) -> Int { @mattress.warmth(cell, @bedding, @weather) }

pub fn Senses.new(who: Sleeper, stiffness: Int, around: Surroundings) -> Senses {
  claim result.who == who and result.stiffness == stiffness
  claim result.describes(around)

  // No free cell appeals more than the best spot.
  claim result.at(result.best_spot).neighbor is none and every cell in grid.bed_cells {
    result.at(cell).neighbor is not none
      or result.at(cell).appeal() <= result.at(result.best_spot).appeal()
  }

  proof grid.index_finds_each_cell()
  spots = grid.bed_cells.map(cell => Spot {
    warmth: around.warmth(cell),
    fondness: around.memory.fondness(cell),
    has_pillow: around.bedding.count_at(:pillow, cell) > 0,
    has_bottle: around.bedding.covers(:bottle, cell),
    neighbor: if around.bodies.covers(who, cell) { none } else { around.bodies.occupant(cell) },
  })

  free = grid.bed_cells.filter(cell => spots[cell.index()].neighbor is none)
  best_spot =
    free.max_by(cell => spots[cell.index()].appeal()) else panic("two bodies can't fill it")
  biscuit = around.bedding.biscuit()
  Senses { who, spots, posture: around.bodies.posture(who), stiffness, best_spot, biscuit }
}

fn Senses.at(self, cell: Cell) -> Spot { @spots[cell.index()] }

// `crowding` counts the places where a body touches another, and a dog's elbow counts twice.
pub data Feeling { warmth: Int, crowding: Int, has_pillow: Bool }

pub fn Feeling.is_cold(self) -> Bool { @warmth < cold_below }

pub fn Feeling.is_hot(self) -> Bool { @warmth > hot_above }

pub fn Feeling.is_cramped(self) -> Bool { @crowding >= cramped_from }

// How far the warmth is from cosy, where too cold is twice as bad as too hot.
pub fn Feeling.warmth_discomfort(self) -> Int {
  2 * max(cosy_from - @warmth, 0) + max(@warmth - hot_above, 0)
}

// The dog is never crowded. It thinks of that as company.
pub fn Senses.feeling(self, posture: Posture) -> Feeling {
  cells = posture.cells()
  Feeling {
    warmth: cells.sum(cell => @at(cell).warmth) / cells.size + posture.pose.snugness,
    crowding: if @who is :dog { 0 } else { @contacts(cells) },
    has_pillow: @at(posture.head).has_pillow,
  }
}

fn Senses.contacts(self, cells: [Cell]) -> Int { cells.sum(cell => @contacts_at(cell)) }

fn Senses.contacts_at(self, cell: Cell) -> Int {
  require cell.is_on_bed()

  claim never panics

  grid.sides.sum(side => @contact(cell.plus(side)))
}

fn Senses.contact(self, beside: Cell) -> Int {
  claim never panics
  claim 0 <= result <= 2

  if not beside.is_on_bed() { return 0 }
  match @at(beside).neighbor {
    none => 0
    some(:dog) => 2
    some(_) => 1
  }
}

// Higher is better, and ease only decides between postures that are equally tempting. It only means
// something beside the same sleeper's other postures.
pub fn Senses.comfort(self, posture: Posture) -> (Int, Int) {
  (@temptation(posture), @ease(posture))
}

// The dog wants its head near a biscuit, and people take no notice of one.
fn Senses.temptation(self, posture: Posture) -> Int {
  if @who is :dog and @biscuit is some(cell) { -posture.head.distance_squared(cell) } else { 0 }
}

fn Senses.ease(self, posture: Posture) -> Int {
  liking = if @who is :dog { @prospect(posture).liking() } else { @human_comfort(posture) }
  liking - (if @is_holding(posture) { @stiffness } else { 0 })
}

fn Senses.is_holding(self, posture: Posture) -> Bool {
  @posture is some(now) and now.is_same_pose(posture)
}

// People want a pillow, elbow room, no lumps and to be near the headboard. They spread out if they
// can stay cosy that way.
fn Senses.human_comfort(self, posture: Posture) -> Int {
  feeling = @feeling(posture)
  lumps = @lumps(posture)
  pillow = if feeling.has_pillow { 20 } else { 0 }
  spread = if feeling.warmth >= cosy_from { max(-posture.pose.snugness, 0) } else { 0 }
  annoyance = feeling.warmth_discomfort() + 5 * feeling.crowding + 10 * lumps + 4 * posture.head.y
  pillow + spread - annoyance
}

fn Senses.lumps(self, posture: Posture) -> Int {
  posture.cells().count(cell => {
    @at(cell).has_bottle or (@at(cell).has_pillow and cell != posture.head)
  })
}

// What the dog weighs up about a posture.
data Prospect {
  appeal: Int,    // of the cells that it would cover, which are warm or remembered
  shape: Int,     // It likes to curl up until it's warm, and then to block as much bed as it can.
  company: Int,   // where it would lean on people
  distance: Int,  // from the best spot
  pillows: Int,   // underfoot
}

fn Senses.prospect(self, posture: Posture) -> Prospect {
  cells = posture.cells()
  blocked = posture.span().cells().filter(cell => @at(cell).neighbor is none)
  warmth = cells.sum(cell => @at(cell).warmth) / cells.size
  Prospect {
    appeal: cells.sum(cell => @at(cell).appeal()) / cells.size,
    shape: if warmth < dog_sprawls_from { posture.pose.snugness } else { 2 * blocked.size - 16 },
    company: @contacts(cells),
    distance: posture.head.steps_to(@best_spot),
    pillows: blocked.count(cell => @at(cell).has_pillow and cell != posture.head),
  }
}

fn Prospect.liking(self) -> Int { @appeal + @shape + @company - 3 * @distance - 20 * @pillows }

// The most comfortable posture within one move. It's none if someone who is up can't get back in.
pub fn Senses.best_move(self, bodies: Bodies, who: Sleeper) -> Posture? {
  claim match result {
    some(best) => bodies.is_one_move(who, best) and every other: Posture {
      if bodies.is_one_move(who, other) { @comfort(other) <= @comfort(best) }
    }
    none => every other: Posture { not bodies.is_one_move(who, other) }
  }

  // Nobody stirs for a posture that's no better than the one they're in.
  claim if bodies.posture(who) is some(now) {
    result is some(best) and (best == now or @comfort(best) > @comfort(now))
  }

  // Nor to turn over on the very same cells.
  claim if @posture is some(now) and bodies.posture(who) == now and result is some(best) {
    best == now or not best.lies_just_like(now)
  }

  best = try bodies.moves(who).max_by(posture => @comfort(posture))
  now = bodies.posture(who) else return best
  if @comfort(now) >= @comfort(best) { return now }
  proof same_cells_are_no_relief(self, now, best)
  best
}
