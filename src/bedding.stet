// The blankets, pillows, hot water bottle and biscuits, and what restless sleepers do to them.
import ./bodies { Bodies }
import ./grid { Area, Cell }
import ./poses { Posture, Sleeper }

pub table Kind | width: Int | height: Int {
  blanket      | 5          | 6
  pillow       | 3          | 1
  bottle       | 1          | 1
  biscuit      | 1          | 1
}

pub table Thing | kind: Kind | title: Str {
  red_blanket   | :blanket   | "red blanket"
  blue_blanket  | :blanket   | "blue blanket"
  bottle        | :bottle    | "hot water bottle"
  white_pillow  | :pillow    | "white pillow"
  cream_pillow  | :pillow    | "cream pillow"
  green_pillow  | :pillow    | "green pillow"
  biscuit       | :biscuit   | "biscuit"
}

// A thing's middle is always on the bed, but the rest of it may hang over the edge.
pub data Placement { middle: Cell, is_turned: Bool = false } where middle.is_on_bed()

pub fn Placement.area(self, kind: Kind) -> Area {
  (width, height) = if @is_turned { (kind.height, kind.width) } else { (kind.width, kind.height) }
  Area { corner: @middle.minus(Cell { x: width / 2, y: height / 2 }), width, height }
}

// Moves by `offset`, unless that would take the middle off the bed.
pub fn Placement.nudged(self, offset: Cell) -> Placement {
  middle = @middle.plus(offset)
  if middle.is_on_bed() { Placement { ..self, middle } } else { self }
}

// How many times a sleeper can roll over under a tucked blanket before it's loose.
pub const full_tuck = 4
pub const full_bottle = 60
const bottle_cooling = 2

// A sleeper moves a blanket only with at least this many cells under it.
const cells_to_pull = 3

type Tuck = Int where 0 <= it <= full_tuck
type BottleHeat = Int where 0 <= it <= full_bottle

pub const biscuits_per_night = 2

// What has become of the night's biscuits, apart from one that's on the bed.
pub data Biscuits { in_tin: Size, eaten: Size = 0, lost: Size = 0 }

// A thing with no placement is on the floor, except that a biscuit is never left there.
pub type Bedding {
  placements: [Placement?; 7],
  tucks: [Tuck; 7] = [0; 7],
  pub readonly bottle_heat: BottleHeat = full_bottle,
  pub readonly biscuits: Biscuits,
}
  // No biscuit appears or vanishes.
  claim every method { @biscuit_total() == (old self).biscuit_total() }

pub spec fn Bedding.biscuit_total(self) -> Int {
  @biscuits.in_tin + (if @biscuit() is none { 0 } else { 1 }) + @biscuits.eaten + @biscuits.lost
}

// Each person has a pillow and a loose blanket, and the rest is on the floor.
table bedtime_placement(thing: Thing) -> Placement? {
  :red_blanket                         => Placement { middle: Cell { x: 2, y: 4 } }
  :blue_blanket                        => Placement { middle: Cell { x: 8, y: 4 } }
  :white_pillow                        => Placement { middle: Cell { x: 2, y: 0 } }
  :cream_pillow                        => Placement { middle: Cell { x: 8, y: 0 } }
  :bottle or :green_pillow or :biscuit => none
}

pub fn Bedding.at_bedtime(in_tin: Size = biscuits_per_night) -> Bedding {
  claim result.biscuits == Biscuits { in_tin } and result.biscuit() is none

  var bedding = Bedding { placements: [none; 7], biscuits: Biscuits { in_tin } }
  for thing in Thing.all { bedding.placements[Int(thing)] = bedtime_placement(thing) }
  bedding
}

pub fn Bedding.placement(self, thing: Thing) -> Placement? { @placements[Int(thing)] }

pub fn Bedding.area(self, thing: Thing) -> Area? { (try @placement(thing)).area(thing.kind) }

// Where the biscuit is, if there's one on the bed.
pub fn Bedding.biscuit(self) -> Cell? { @placement(:biscuit)?.middle }

pub fn Bedding.tuck(self, blanket: Thing) -> Int { @tucks[Int(blanket)] }

pub fn Bedding.covers(self, thing: Thing, cell: Cell) -> Bool {
  @area(thing) is some(area) and area.has(cell)
}

pub fn Bedding.count_at(self, kind: Kind, cell: Cell) -> Int {
  Thing.all.count(thing => thing.kind == kind and @covers(thing, cell))
}

pub type Refusal = body_in_the_way(Sleeper) | thing_in_the_way(Thing) | dog_on_bottle | tin_empty

// A blanket can go anywhere. The rest need clear mattress, though a pillow can go under a head.
pub fn Bedding.refusal(self, thing: Thing, to: Placement, bodies: Bodies) -> Refusal? {
  if thing.kind is :blanket { return none }
  if thing is :bottle and @is_dog_on_bottle(bodies) { return :dog_on_bottle }
  if thing is :biscuit and @biscuits.in_tin == 0 { return :tin_empty }

  area = to.area(thing.kind)
  for cell in area.cells() {
    if bodies.occupant(cell) is some(who) {
      is_under_head = bodies.posture(who) is some(posture) and area.has(posture.head)
      if not (thing.kind is :pillow and is_under_head) { return :body_in_the_way(who) }
    }

    for other in Thing.all {
      // A thing that's being moved isn't in its own way, but each biscuit is a new one.
      is_being_moved = other == thing and thing is not :biscuit
      if not is_being_moved and other.kind is not :blanket and @covers(other, cell) {
        return :thing_in_the_way(other)
      }
    }
  }

  none
}

fn Bedding.is_dog_on_bottle(self, bodies: Bodies) -> Bool {
  @placement(:bottle) is some(bottle) and bodies.covers(:dog, bottle.middle)
}

// Puts a thing down, and tucks it in if it's a blanket. A biscuit comes out of the tin, and any
// that was on the bed is lost.
pub fn Bedding.place(edit self, thing: Thing, to: Placement, bodies: Bodies) {
  claim if fails { self == old self } else { @placement(thing) == to }

  // A blanket can go anywhere, and is tucked in for four rolls.
  claim if thing.kind is :blanket { succeeds and @tuck(thing) == 4 }

  // The tin loses one just when a biscuit is put down.
  claim @biscuits.in_tin
    == old @biscuits.in_tin - (if succeeds and thing is :biscuit { 1 } else { 0 })

  if @refusal(thing, to, bodies) is some(reason) { fail reason }
  if thing is :biscuit {
    @lose_biscuit()
    @biscuits.in_tin -= 1
  }

  @placements[Int(thing)] = to
  if thing.kind is :blanket { @tucks[Int(thing)] = full_tuck }
}

// Loses the biscuit that's on the bed, if there is one.
pub fn Bedding.lose_biscuit(edit self) {
  claim @biscuit() is none

  if @biscuit() is none { return }
  @placements[Int(Thing.biscuit)] = none
  @biscuits.lost += 1
}

pub fn Bedding.eat_biscuit(edit self) {
  proved require @biscuit() is not none

  @placements[Int(Thing.biscuit)] = none
  @biscuits.eaten += 1
}

pub fn Bedding.refill_bottle(edit self, bodies: Bodies) {
  if @is_dog_on_bottle(bodies) { fail Refusal.dog_on_bottle }
  @bottle_heat = full_bottle
}

pub fn Bedding.cool_bottle(edit self) { @bottle_heat = max(@bottle_heat - bottle_cooling, 0) }

pub type Upset = loosened(Thing) | dragged(Thing) | kicked_off(Thing)

// Upsets whatever is in the way of a sleeper who has just rolled into `posture`.
pub fn Bedding.disturb(edit self, posture: Posture) -> List<Upset> {
  // The dog is said to hog a blanket just when that moves, and then more of the dog is under it
  // than if it had stayed.
  claim every blanket: Thing {
    if posture.pose.sleeper is :dog and blanket.kind is :blanket {
      if result.has(:dragged(blanket)) {
        @placement(blanket) is some(after)
          and (old self).placement(blanket) is some(before)
          and shelter(after, posture) > shelter(before, posture)
      } else {
        @placement(blanket) == (old self).placement(blanket)
      }
    }
  }

  // A person who lands on a biscuit loses it. Nothing else here touches the biscuits.
  spec is_knocked_off = posture.pose.sleeper is not :dog
    and (old self).biscuit() is some(cell)
    and posture.cells().has(cell)
  claim @biscuit() == if is_knocked_off { none } else { (old self).biscuit() }
  claim @biscuits.in_tin == old @biscuits.in_tin and @biscuits.eaten == old @biscuits.eaten

  var upsets = List<Upset>()
  for at, thing in Thing.all {
    invariant @placement(:biscuit)
      == if is_knocked_off and at > Int(Thing.biscuit) {
        none
      } else {
        (old self).placement(:biscuit)
      }

    upset = match thing.kind {
      :blanket => @pull(thing, posture)
      :pillow => @kick(thing, posture)
      :bottle | :biscuit => if posture.pose.sleeper is :dog { none } else { @kick(thing, posture) }
    }

    if upset is some(happened) { upsets.push(happened) }
  }

  upsets
}

// How many columns lie between a thing and the nearer side. It's negative if the thing hangs over.
spec fn margin(area: Area) -> Int {
  min(area.corner.x, grid.columns - area.corner.x - area.width)
}

// How many of a sleeper's cells are under a blanket that lies here.
spec fn shelter(blanket: Placement, posture: Posture) -> Int {
  posture.cells().count(cell => blanket.area(:blanket).has(cell))
}

spec fn is_within_a_pull(from: Placement, to: Placement) -> Bool {
  to.is_turned == from.is_turned and from.middle.steps_to(to.middle) <= 1
}

// The dog hauls a loose blanket over itself, and a person shrugs it toward the nearer edge.
fn Bedding.pull(edit self, blanket: Thing, posture: Posture) -> Upset? {
  spec is_under = posture.cells().count(cell => (old self).covers(blanket, cell)) >= 3
  spec was_loose = (old self).tuck(blanket) == 0

  // Each roll under a tucked blanket loosens it a little, and only a roll under a loose one moves
  // it.
  claim @tuck(blanket)
    == (old self).tuck(blanket) - (if is_under and not was_loose { 1 } else { 0 })
  claim (is_under and was_loose) or @placement(blanket) == (old self).placement(blanket)

  // A person always shrugs it a column closer to falling off, until its middle reaches the side.
  claim if is_under and was_loose and posture.pose.sleeper is not :dog {
    (old self).placement(blanket) is some(before)
      and @placement(blanket) is some(after)
      and if 0 < before.middle.x < grid.columns - 1 {
        margin(after.area(:blanket)) == margin(before.area(:blanket)) - 1
      } else {
        after == before
      }
  }

  // The dog pulls it one cell at most, to where it covers most of the dog.
  claim if is_under and was_loose and posture.pose.sleeper is :dog {
    (old self).placement(blanket) is some(before)
      and @placement(blanket) is some(after)
      and is_within_a_pull(before, after)
      and every other: Placement {
        if is_within_a_pull(before, other) { shelter(other, posture) <= shelter(after, posture) }
      }
  }

  from = try @placement(blanket)
  if posture.cells().count(cell => @covers(blanket, cell)) < cells_to_pull { return none }

  edit tuck = @tucks[Int(blanket)]
  if tuck > 0 {
    tuck -= 1
    return if tuck == 0 { :loosened(blanket) } else { none }
  }

  to = if posture.pose.sleeper is :dog {
    hogged(from, posture)
  } else {
    from.nudged(Cell { x: nearer_side(from.area(:blanket), posture.pose.sleeper), y: 0 })
  }

  @placements[Int(blanket)] = to
  if to == from { none } else { :dragged(blanket) }
}

// The ways that the dog can pull a blanket. The earlier one wins a tie.
const pulls = [
  Cell { x: 0, y: -1 },
  Cell { x: -1, y: 0 },
  Cell { x: 1, y: 0 },
  Cell { x: 0, y: 1 },
  Cell { x: -1, y: -1 },
  Cell { x: 1, y: -1 },
  Cell { x: -1, y: 1 },
  Cell { x: 1, y: 1 },
]

// Where a loose blanket covers most of the dog, within one pull. It stays if no pull gains any.
fn hogged(from: Placement, dog: Posture) -> Placement {
  claim is_within_a_pull(from, result)
  claim result == from or shelter(result, dog) > shelter(from, dog)
  claim every other: Placement {
    if is_within_a_pull(from, other) { shelter(other, dog) <= shelter(result, dog) }
  }

  prove every other: Placement {
    if is_within_a_pull(from, other) {
      other == from or any pull in pulls { from.nudged(pull) == other }
    }
  }

  var best = from
  for at, pull in pulls {
    invariant is_within_a_pull(from, best)
    invariant best == from or shelter(best, dog) > shelter(from, dog)
    invariant every i in 0..at { shelter(from.nudged(pulls[i]), dog) <= shelter(best, dog) }

    to = from.nudged(pull)
    if cells_under(to, dog) > cells_under(best, dog) { best = to }
  }

  best
}

fn cells_under(blanket: Placement, posture: Posture) -> Int {
  posture.cells().count(cell => blanket.area(:blanket).has(cell))
}

// This is -1 for the left and 1 for the right. From the very middle, it's the person's own side.
fn nearer_side(area: Area, who: Sleeper) -> Int {
  (left, right) = (area.corner.x, grid.columns - area.corner.x - area.width)
  if left < right or (left == right and who is :ada) { -1 } else { 1 }
}

// A pillow stays put under the head of whoever rolled, whatever their arms are doing.
fn Bedding.kick(edit self, thing: Thing, posture: Posture) -> Upset? {
  if thing.kind is :pillow and @covers(thing, posture.head) { return none }
  if not posture.cells().any(cell => @covers(thing, cell)) { return none }
  if thing is :biscuit { @lose_biscuit() } else { @placements[Int(thing)] = none }
  :kicked_off(thing)
}
