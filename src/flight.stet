// Plots every bounce of a skimmed stone.
import ./grid { Cell, Heading, Shore, Side, Spot }
import ./sea { Sea, Surface }

pub type Die = Int where 1 <= it <= 6

// All that a giant chooses about a throw.
pub data Throw { strength: Die, angle: Die, spin: Die, spot: Spot }

pub fn Throw.dice(self) -> List<Die> {
  // Each of the three uses needs a die of its own.
  claim every face: Die {
    result.count_of(face) == Int(@strength == face) + Int(@angle == face) + Int(@spin == face)
  }

  [@strength, @angle, @spin]
}

// One hop, with the cell where it came down and what it found there.
pub data Hop { length: Size, cell: Cell, surface: Surface }

// How many cells shorter each hop is than the one before.
table shrinkage(angle: Die) -> Int {
  1..=2 => 1
  3..=4 => 2
  else  => 3
}

// However steep the angle, a stone makes a last hop of one cell. After that the result is 0.
fn next_length(length: Size, angle: Die) -> Size {
  if length <= 1 { 0 } else { max(length - shrinkage(angle), 1) }
}

fn spin_side(spin: Die) -> Side {
  if spin <= 3 { :left } else { :right }
}

// How far the stone curves at each bounce, in hours of 30 degrees.
table curve(spin: Die) -> Int {
  3 or 4 => 0
  2 or 5 => 1
  else   => 2
}

// An island turns the stone 60 degrees for each stone in its pile, until it turns it right around.
fn glance(surface: Surface) -> Int {
  if surface is :island(height) { 2 * min(height, 3) } else { 0 }
}

// Each later hop really covers its length on the grid, and is shorter than the one before.
spec fn keeps_shrinking(hops: [Hop]) -> Bool {
  every i in 1..hops.size {
    grid.distance(hops[i - 1].cell, hops[i].cell) == hops[i].length
      and hops[i].length < hops[i - 1].length
  }
}

// Returns the stone's hops. It sinks where the last one comes down, unless that's on land.
pub fn plot(sea: Sea, shore: Shore, throw: Throw) -> List<Hop> {
  claim terminates
  claim 1 <= result.size <= throw.strength
  claim result[0].length == throw.strength
  claim grid.distance(shore.beach(throw.spot), result[0].cell) == throw.strength
  claim keeps_shrinking(result)

  // Each hop finds what's really there, and the stone goes on until it's aground or spent.
  claim every hop in result { hop.surface == sea.surface(hop.cell) }
  claim every hop in result[..result.size - 1] { hop.cell.is_at_sea() }
  claim result.last() is some(last) and (last.length == 1 or not last.cell.is_at_sea())

  side = spin_side(throw.spin)
  var hops = List<Hop>(), cell = shore.beach(throw.spot)
  var heading: Heading = shore.facing, length: Size = throw.strength
  while length > 0 {
    decreases length
    invariant hops.size + length <= throw.strength and keeps_shrinking(hops)
    invariant if hops.last() is some(last) {
      cell == last.cell
        and length < last.length
        and hops[0].length == throw.strength
        and grid.distance(shore.beach(throw.spot), hops[0].cell) == throw.strength
    } else {
      cell == shore.beach(throw.spot) and length == throw.strength
    }

    cell = cell.hop(heading, length, side)
    surface = sea.surface(cell)
    hops.push(Hop { length, cell, surface })
    if surface is :land { break }

    heading = grid.turn(heading, side, curve(throw.spin) + glance(surface))
    length = next_length(length, throw.angle)
  }

  hops
}
