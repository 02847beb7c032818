// The three sleepers, the poses that each of them has, and the cells that a pose covers.
import ./grid { Area, Cell }

pub table Sleeper | title: Str | cell_count: Int {
  ada             | "Ada"      | 10
  ben             | "Ben"      | 12
  dog             | "Noodle"   | 10
}

// `snugness` is the warmth that a pose saves or loses, in the units of `warmth.stet`.
pub table Pose | sleeper: Sleeper | title: Str             | snugness: Int {
  log          | :ada             | "the log"              | 0
  yearner      | :ada             | "the yearner"          | 0
  prawn        | :ada             | "the prawn"            | 12
  flamingo     | :ada             | "the flamingo"         | -4
  hurdler      | :ada             | "the hurdler"          | -6
  soldier      | :ben             | "the soldier"          | 0
  sleepwalker  | :ben             | "the sleepwalker"      | 0
  boulder      | :ben             | "the boulder"          | 12
  skydiver     | :ben             | "the skydiver"         | -4
  starfish     | :ben             | "the starfish"         | -8
  doughnut     | :dog             | "the doughnut"         | 8
  sphinx       | :dog             | "the sphinx"           | 2
  excluder     | :dog             | "the draught excluder" | 0
  trestle      | :dog             | "the trestle table"    | -2
  gallop       | :dog             | "the full gallop"      | -2
  cockroach    | :dog             | "the dead cockroach"   | -4
}

// @ is the head and # is the trunk. An arrow is a limb, a snout or a tail, and points at the cell
// that it hangs from.
table drawing(pose: Pose) -> Str {
  :log         => ".@. >#< ^#^ .#. .#. .^."
  :yearner     => "@.. #<< #<< #.. #.. ^.."
  :prawn       => "@v. #<. ##< #>^"
  :flamingo    => "v@.. >#.. .#<< .^.^ .^.."
  :hurdler     => ".@.. .#<< .#.. >#<. ^.^."
  :soldier     => ".@. >#< ^#^ .#. .#. .#. .^<"
  :sleepwalker => "@.. #<< #<< #.. #.. #.. ^<."
  :boulder     => "@v. ##. ##< ##^ .>^"
  :skydiver    => "v@v >#< .#. >#< ^.^"
  :starfish    => "..@.. >>#<< ..#.. .>#<. .^.^."
  :doughnut    => ".### >@## .>>^"
  :sphinx      => ">@###<< .>^.^.."
  :excluder    => ">@###<<< ..^.^..."
  :trestle     => ">@###< ..^.^. ..^.^."
  :gallop      => ".>@... ..###. >>^.^<"
  :cockroach   => "..v.v. >@###< ..^.^."
}

// A limb holds the offset to the cell that it hangs from.
pub type Flesh = head | trunk | limb(Cell)

pub data Part { cell: Cell, flesh: Flesh }

table flesh_of(mark: u8) -> Flesh? {
  '@'  => :head
  '#'  => :trunk
  '^'  => :limb(Cell { x: 0, y: -1 })
  '>'  => :limb(Cell { x: 1, y: 0 })
  'v'  => :limb(Cell { x: 0, y: 1 })
  '<'  => :limb(Cell { x: -1, y: 0 })
  else => none
}

// The parts of a pose, with its head at (0, 0).
fn read_drawing(pose: Pose) -> List<Part> {
  var parts = List<Part>()
  for y, row in drawing(pose).split(' ').list() {
    for x, mark in row.bytes {
      if flesh_of(mark) is some(flesh) { parts.push(Part { cell: Cell { x, y }, flesh }) }
    }
  }

  head = parts.first_where(part => part.flesh is :head) else panic("every pose has a head")
  parts.map(part => Part { ..part, cell: part.cell.minus(head.cell) })
}

const shapes: List<List<Part>> = Pose.all.map(pose => read_drawing(pose))

// The eight ways to lay a drawing down, by mirroring it and turning it.
pub table Facing | flips_x: Bool | flips_y: Bool | swaps_axes: Bool {
  as_drawn       | false         | false         | false
  mirrored       | true          | false         | false
  upside_down    | false         | true          | false
  half_turn      | true          | true          | false
  transposed     | false         | false         | true
  clockwise      | true          | false         | true
  anticlockwise  | false         | true          | true
  antitransposed | true          | true          | true
}

fn Facing.turn(self, offset: Cell) -> Cell {
  (x, y) = if @swaps_axes { (offset.y, offset.x) } else { (offset.x, offset.y) }
  Cell { x: if @flips_x { -x } else { x }, y: if @flips_y { -y } else { y } }
}

// A pose at a place.
pub data Posture { pose: Pose, facing: Facing = :as_drawn, head: Cell } where head.is_on_bed()

// People keep their heads toward the headboard. The dog lies any way round.
pub fn Posture.suits(self, sleeper: Sleeper) -> Bool {
  @pose.sleeper == sleeper and (sleeper is :dog or @facing is :as_drawn | :mirrored)
}

// The cells that the body covers.
pub fn Posture.cells(self) -> List<Cell> {
  // A sleeper covers the same number of different cells, whatever the pose.
  claim result.size == @pose.sleeper.cell_count
  claim every i in 0..result.size {
    every j in 0..i { result[i] != result[j] }
  }

  proof shape_is_sound(@pose)
  shapes[Int(@pose)].map(part => @head.plus(@facing.turn(part.cell)))
}

// The same cells, with what lies on each.
pub fn Posture.parts(self) -> List<Part> {
  claim result.map(part => part.cell) == @cells()

  shapes[Int(@pose)].map(part => Part {
    cell: @head.plus(@facing.turn(part.cell)),
    flesh: if part.flesh is :limb(joint) { :limb(@facing.turn(joint)) } else { part.flesh },
  })
}

// Whether both cover the same cells around the head, however they're mirrored or turned.
pub fn Posture.is_same_pose(self, other: Posture) -> Bool {
  if @pose != other.pose { return false }
  theirs = Posture { ..other, head: @head }.cells()
  @cells().all(cell => theirs.has(cell))
}

// Whether these have the same pose, head and cells, so that only the facing can tell them apart.
pub spec fn Posture.lies_just_like(self, other: Posture) -> Bool {
  @pose == other.pose and @head == other.head and every cell in @cells() { other.cells().has(cell) }
}

// The patch of bed that the body blocks, including the gaps between its limbs.
pub fn Posture.span(self) -> Area { Area.around(@cells()) }

fn is_sound(pose: Pose) -> Bool {
  parts = shapes[Int(pose)]
  parts.size == pose.sleeper.cell_count and every i in 0..parts.size {
    every j in 0..i { parts[i].cell != parts[j].cell }
  }
}

// The build works this out, since a proof can't read the drawings.
const shapes_are_sound: Bool = Pose.all.all(pose => is_sound(pose))

proof fn shape_is_sound(pose: Pose) {
  claim is_sound(pose)

  prove shapes_are_sound
}
