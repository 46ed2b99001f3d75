// What's in the sea: islands of sunken stones, and bell buoys.
import random { Rng }
import ./grid { Cell, Shore }

pub const buoy_count = 6
pub const starting_islands = 12

// An island's height is the number of stones in its pile.
pub type Surface = water | buoy | island(height: Size) | land

pub data Sea {
  stones: List<Cell> = [],  // where each stone sank, oldest first
  buoys: List<Cell> = [],
}

// No starting island touches a shore, so every causeway is the giants' own work.
pub fn Sea.new(edit rng: Rng) -> Sea {
  offshore = grid.sea_cells().filter(cell => not Shore.all.any(shore => shore.touches(cell)))
  cells = rng.sample(offshore, starting_islands + buoy_count)
  Sea { stones: cells[..starting_islands], buoys: cells[starting_islands..] }
}

pub fn Sea.surface(self, cell: Cell) -> Surface {
  claim (result is :land) == not cell.is_at_sea()
  claim (result is :island(_)) == (cell.is_at_sea() and @stones.has(cell))
  claim if result is :island(height) { height == @stones.count_of(cell) }
  claim (result is :buoy) == (cell.is_at_sea() and @buoys.has(cell) and not @stones.has(cell))

  if not cell.is_at_sea() { return :land }
  height = @stones.count(stone => stone == cell)
  if height > 0 { :island(height) } else if @buoys.has(cell) { :buoy } else { :water }
}

// Moves each buoy that's on one of these cells to open water somewhere else.
pub fn Sea.drift_buoys(edit self, rung: [Cell], edit rng: Rng) {
  claim @stones == old @stones
  claim @buoys.size == old @buoys.size
  claim every index, buoy in old @buoys {
    if rung.has(buoy) { is_clear(@buoys[index], @stones, rung) } else { @buoys[index] == buoy }
  }

  for index in 0..@buoys.size {
    if not rung.has(@buoys[index]) { continue }
    open = grid.sea_cells().filter(cell => @surface(cell) is :water and not rung.has(cell))
    @buoys[index] = rng.choice(open) else panic("a game has too few stones to fill the sea")
  }
}

spec fn is_clear(cell: Cell, stones: [Cell], rung: [Cell]) -> Bool {
  cell.is_at_sea() and not stones.has(cell) and not rung.has(cell)
}
