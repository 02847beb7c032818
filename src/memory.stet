// The spots that the dog remembers from night to night.
import ./grid { Cell }
import ./poses { Posture }

pub const max_fondness = 100

// What a cell gains for each turn of warm sleep on it.
const fondness_per_nap = 4

pub type Fondness = Int where 0 <= it <= max_fondness

pub type Memory { cells: [Fondness; grid.cell_count] }

pub fn Memory.blank() -> Memory { Memory { cells: [0; grid.cell_count] } }

pub fn Memory.fondness(self, cell: Cell) -> Fondness { @cells[cell.index()] }

// The memory after another night. `naps` has a posture for each turn in which the dog slept warmly.
pub fn Memory.after_night(self, naps: [Posture]) -> Memory {
  claim every cell: Cell {
    if cell.is_on_bed() {
      was_good = any nap in naps { nap.cells().has(cell) }

      // A good spot is remembered, and an old one is never quite forgotten.
      (result.fondness(cell) > 0) == (was_good or @fondness(cell) > 0)
        // One night takes away a quarter at most, and adds nothing where the dog didn't nap.
        and 4 * result.fondness(cell) >= 3 * @fondness(cell)
        and (was_good or result.fondness(cell) <= @fondness(cell))
    }
  }

  var next = Memory.blank()
  for index in 0..grid.cell_count {
    cell = Cell { x: index % grid.columns, y: index / grid.columns }
    next.cells[index] = revised(@cells[index], naps.count(nap => nap.cells().has(cell)))
  }

  next
}

fn revised(fondness: Fondness, naps: Size) -> Fondness {
  min(fondness - fondness / 4 + naps * fondness_per_nap, max_fondness)
}
