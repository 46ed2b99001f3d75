// What a throw does and scores. Previews and real throws both come from here.
import ./causeway { Causeway }
import ./flight { Hop, Throw }
import ./grid { Cell, Shore }
import ./sea { Sea }

pub data Outcome { hops: List<Hop>, causeways: List<Causeway> = [] }

pub fn Outcome.new(sea: Sea, shore: Shore, throw: Throw) -> Outcome {
  claim result.hops == flight.plot(sea, shore, throw)
  claim if result.resting_place() is some(sunk) {
    result.causeways == causeway.completed_by(sea.stones, sunk)
  } else {
    result.causeways.is_empty()
  }

  var outcome = Outcome { hops: flight.plot(sea, shore, throw) }
  if outcome.resting_place() is some(sunk) {
    outcome.causeways = causeway.completed_by(sea.stones, sunk)
  }

  outcome
}

// Where the stone sinks, or none if it runs aground.
pub fn Outcome.resting_place(self) -> Cell? {
  claim (result is not none) == (@hops.size > 0 and @hops[@hops.size - 1].cell.is_at_sea())
  claim if result is some(cell) { cell == @hops[@hops.size - 1].cell }

  last = try @hops.last()
  if last.cell.is_at_sea() { last.cell } else { none }
}

pub fn Outcome.rung_buoys(self) -> List<Cell> {
  claim every cell: Cell {
    result.has(cell) == any hop in @hops { hop.cell == cell and hop.surface is :buoy }
  }

  @hops.filter(hop => hop.surface is :buoy).map(hop => hop.cell)
}

// A bell is worth the number of the hop that rings it, which rewards a long skim.
pub fn Outcome.bell_points(self, hop_index: Size) -> Int {
  if @hops[hop_index].surface is :buoy { hop_index + 1 } else { 0 }
}

pub fn Outcome.points(self) -> Int {
  claim result
    == range_list(0, @hops.size).sum(at => if @hops[at].surface is :buoy { at + 1 } else { 0 })
      + @causeways.sum(found => found.points())

  // No throw costs its thrower points.
  claim result >= 0

  bells = List.filled_by(@hops.size, index => @bell_points(index))
  bells.sum() + @causeways.sum(found => found.points())
}
