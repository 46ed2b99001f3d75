// The shape of the sea: a hexagon of hexagonal cells, with a shore along each of its six sides.

pub const radius = 5

// Axial coordinates from the middle of the sea. `q` grows to the east, and `r` to the south-east.
pub data Cell { q: Int, r: Int }

// The number of steps from one cell to another.
pub fn distance(a: Cell, b: Cell) -> Int {
  // A step changes two of a cell's three axes, each by one.
  claim 2 * result == (a.q - b.q).abs() + (a.r - b.r).abs() + (a.q + a.r - b.q - b.r).abs()

  (q, r) = (a.q - b.q, a.r - b.r)
  max(max(q.abs(), r.abs()), (q + r).abs())
}

pub const middle = Cell { q: 0, r: 0 }

// The hexagon's corners are land, so that no one island can touch two shores.
pub fn Cell.is_at_sea(self) -> Bool {
  claim never panics

  // On each of the three axes the cell is inside the hexagon, and on at most one it's at the edge.
  spec axes = [@q, @r, @q + @r]
  claim result
    == (axes.all(axis => -5 <= axis <= 5) and axes.count(axis => axis == 5 or axis == -5) <= 1)

  if not (-radius <= @q <= radius and -radius <= @r <= radius) { return false }
  is_toward_corner = @q == 0 or @r == 0 or @q + @r == 0
  distance(self, middle) <= if is_toward_corner { radius - 1 } else { radius }
}

// The sea's cells in one row, from west to east.
pub fn sea_row(r: Int) -> List<Cell> {
  List.filled_by(2 * radius + 1, i => Cell { q: i - radius, r }).filter(cell => cell.is_at_sea())
}

pub fn sea_cells() -> List<Cell> {
  var cells = List<Cell>()
  for r in -radius..=radius { cells.append(sea_row(r)) }
  cells
}

// A direction as an hour on a clock, with 0 to the north. An odd hour points at a neighboring cell,
// and an even one points between two.
pub type Heading = Int where 0 <= it < 12

pub table Side | sign: Int {
  left         | -1
  right        | 1
}

pub fn turn(heading: Heading, side: Side, hours: Int) -> Heading {
  (heading + side.sign * hours).floor_mod(12)
}

fn Cell.walk(self, heading: Heading, steps: Int) -> Cell {
  require heading % 2 == 1

  match heading {
    1 => Cell { q: @q + steps, r: @r - steps }
    3 => Cell { q: @q + steps, r: @r }
    5 => Cell { q: @q, r: @r + steps }
    7 => Cell { q: @q - steps, r: @r + steps }
    9 => Cell { q: @q - steps, r: @r }
    else => Cell { q: @q, r: @r - steps }
  }
}

// Where a hop comes down. One that would land on the line between two cells falls to its `lean`.
pub fn Cell.hop(self, heading: Heading, length: Size, lean: Side) -> Cell {
  claim distance(self, result) == length

  if heading % 2 == 1 { return @walk(heading, length) }
  @walk(turn(heading, lean, 1), length - length / 2).walk(turn(heading, lean, -1), length / 2)
}

// Whether two cells share an edge.
pub spec fn are_neighbors(a: Cell, b: Cell) -> Bool {
  (q, r) = (a.q - b.q, a.r - b.r)
  q.abs() + r.abs() + (q + r).abs() == 2
}

pub fn Cell.neighbors(self) -> List<Cell> {
  claim every other: Cell { result.has(other) == are_neighbors(self, other) }

  [@walk(1, 1), @walk(3, 1), @walk(5, 1), @walk(7, 1), @walk(9, 1), @walk(11, 1)]
}

// The shores, clockwise. `facing` is straight out to sea.
pub table Shore | initials: Str | title: Str   | facing: Heading {
  north         | "n"           | "north"      | 6
  north_east    | "ne"          | "north-east" | 8
  south_east    | "se"          | "south-east" | 10
  south         | "s"           | "south"      | 0
  south_west    | "sw"          | "south-west" | 2
  north_west    | "nw"          | "north-west" | 4
}

// A place to stand on a shore, counted from the left of a giant who faces the sea.
pub type Spot = Int where 1 <= it <= radius

pub const spots: List<Spot> = [1, 2, 3, 4, 5]

// The cell of beach at a spot.
pub fn Shore.beach(self, spot: Spot) -> Cell {
  edge = radius + 1
  match self {
    :north => Cell { q: edge - spot, r: -edge }
    :north_east => Cell { q: edge, r: -spot }
    :south_east => Cell { q: spot, r: edge - spot }
    :south => Cell { q: spot - edge, r: edge }
    :south_west => Cell { q: -edge, r: spot }
    :north_west => Cell { q: -spot, r: spot - edge }
  }
}

// Whether a cell is at sea, and next to this shore's beach.
pub fn Shore.touches(self, cell: Cell) -> Bool {
  claim never panics
  claim result
    == (cell.is_at_sea() and any spot in 1..=radius { are_neighbors(@beach(spot), cell) })

  if not cell.is_at_sea() { return false }
  outward = match self {
    :north => -cell.r
    :north_east => cell.q
    :south_east => cell.q + cell.r
    :south => cell.r
    :south_west => -cell.q
    :north_west => -cell.q - cell.r
  }

  outward == radius
}
