// The bed as a grid of square cells, seen from above with the headboard at the top.

pub const columns = 11
pub const rows = 9
pub const cell_count = columns * rows
pub const bed = Area { corner: Cell { x: 0, y: 0 }, width: columns, height: rows }

// A position, which may be off the bed, or the offset from one position to another.
pub data Cell { x: Int, y: Int }

pub const sides = [
  Cell { x: 0, y: -1 },
  Cell { x: 1, y: 0 },
  Cell { x: 0, y: 1 },
  Cell { x: -1, y: 0 },
]

// Every cell of the bed, a row at a time.
pub const bed_cells: List<Cell> = bed.cells()

pub fn Cell.is_on_bed(self) -> Bool { 0 <= @x < columns and 0 <= @y < rows }

// The cell's position in `bed_cells`, and in any array that has a value for each cell.
pub fn Cell.index(self) -> Int {
  require @is_on_bed()

  @y * columns + @x
}

// The build works this out, since a proof can't follow the loops that list the cells.
const bed_cells_are_in_order: Bool = bed_cells.size == cell_count
  and every at in 0..cell_count { bed_cells[at] == Cell { x: at % columns, y: at / columns } }

pub proof fn index_finds_each_cell() {
  claim bed_cells.size == cell_count
  claim every cell: Cell {
    if cell.is_on_bed() { bed_cells[cell.index()] == cell }
  }

  prove bed_cells_are_in_order
}

pub fn Cell.plus(self, offset: Cell) -> Cell { Cell { x: @x + offset.x, y: @y + offset.y } }

pub fn Cell.minus(self, other: Cell) -> Cell { Cell { x: @x - other.x, y: @y - other.y } }

// How many steps it takes to get to `other`, where a step may be diagonal.
pub fn Cell.steps_to(self, other: Cell) -> Int { max((@x - other.x).abs(), (@y - other.y).abs()) }

// The square of the distance to `other` in a straight line.
pub fn Cell.distance_squared(self, other: Cell) -> Int {
  offset = @minus(other)
  offset.x * offset.x + offset.y * offset.y
}

// A rectangle of cells. `corner` is its top left.
pub data Area { corner: Cell, width: Int, height: Int }

// The smallest area that holds all of `cells`.
pub fn Area.around(cells: [Cell]) -> Area {
  require not cells.is_empty()

  claim result.fits_tightly(cells)

  var low = cells[0], high = cells[0]
  for cell in cells {
    low = Cell { x: min(low.x, cell.x), y: min(low.y, cell.y) }
    high = Cell { x: max(high.x, cell.x), y: max(high.y, cell.y) }
  }

  Area { corner: low, width: high.x - low.x + 1, height: high.y - low.y + 1 }
}

// Whether the area holds all of `cells`, and has one of them on each of its edges.
pub spec fn Area.fits_tightly(self, cells: [Cell]) -> Bool {
  (every cell in cells { @has(cell) })
    and (any cell in cells { cell.x == @corner.x })
    and (any cell in cells { cell.y == @corner.y })
    and (any cell in cells { cell.x == @corner.x + @width - 1 })
    and (any cell in cells { cell.y == @corner.y + @height - 1 })
}

pub fn Area.has(self, cell: Cell) -> Bool {
  @corner.x <= cell.x < @corner.x + @width and @corner.y <= cell.y < @corner.y + @height
}

pub fn Area.cells(self) -> List<Cell> {
  claim every cell: Cell { result.has(cell) == @has(cell) }

  var cells = List<Cell>()
  for y in 0..@height {
    for x in 0..@width { cells.push(@corner.plus(Cell { x, y })) }
  }

  cells
}

test "an area around some cells holds them, and no more than it has to" {
  area = Area.around([Cell { x: 4, y: 1 }, Cell { x: 2, y: 2 }])
  expect area == Area { corner: Cell { x: 2, y: 1 }, width: 3, height: 2 }
  expect bed_cells.filter(cell => area.has(cell)) == area.cells()
}

test "each cell has its own index" {
  for index, cell in bed_cells { expect cell.index() == index }
}
