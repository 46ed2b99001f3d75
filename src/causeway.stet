// Finds the chains of islands that join one shore to another.
import ./grid { Cell, Shore }

// `route` is a shortest chain of islands between the two shores.
pub data Causeway { from: Shore, to: Shore, route: List<Cell> }

// Shores that are further apart are worth more.
pub fn Causeway.points(self) -> Int {
  claim if headlands_between(@from, @to) == 1 { result == 3 }
  claim if headlands_between(@from, @to) == 2 { result == 5 }
  claim if headlands_between(@from, @to) == 3 { result == 7 }

  match (Int(@from) - Int(@to)).abs() {
    3 => 7
    2 | 4 => 5
    else => 3
  }
}

// How many headlands a giant passes on the shorter walk around the coast.
spec fn headlands_between(from: Shore, to: Shore) -> Int {
  clockwise = (Int(to) - Int(from)).floor_mod(6)
  min(clockwise, 6 - clockwise)
}

// The causeways that a new stone completes, with each pair of shores named once, in clockwise
// order.
pub fn completed_by(stones: [Cell], sunk: Cell) -> List<Causeway> {
  claim every found in result { is_completed_by(stones, sunk, found) }
  claim has_no_repeats(result)
  claim every from: Shore {
    every to: Shore {
      if Int(from) < Int(to) and is_newly_joined(stones, sunk, from, to) {
        has_pair(result, from, to)
      }
    }
  }

  var after = copy stones, causeways = List<Causeway>()
  after.push(sunk)
  for at, (from, to) in shore_pairs {
    invariant every pair in shore_pairs[at..] { not has_pair(causeways, pair.0, pair.1) }
    invariant every pair in shore_pairs[..at] {
      if is_newly_joined(stones, sunk, pair.0, pair.1) { has_pair(causeways, pair.0, pair.1) }
    }

    route = find_route(after, from, to) else continue
    if find_route(stones, from, to) is none { causeways.push(Causeway { from, to, route }) }
  }

  causeways
}

const shore_pairs: List<(Shore, Shore)> =
  Shore.all.flat_map(from => Shore.all[Int(from) + 1..].map(to => (from, to)))

spec fn is_completed_by(stones: [Cell], sunk: Cell, found: Causeway) -> Bool {
  Int(found.from) < Int(found.to)
    and joins(stones + [sunk], found.from, found.to, found.route)
    and are_apart(stones, found.from, found.to)
}

spec fn has_no_repeats(causeways: [Causeway]) -> Bool {
  every at, found in causeways { not has_pair(causeways[..at], found.from, found.to) }
}

spec fn has_pair(causeways: [Causeway], from: Shore, to: Shore) -> Bool {
  any found in causeways { found.from == from and found.to == to }
}

spec fn is_newly_joined(stones: [Cell], sunk: Cell, from: Shore, to: Shore) -> Bool {
  are_apart(stones, from, to) and not are_apart(stones + [sunk], from, to)
}

spec fn are_apart(stones: [Cell], from: Shore, to: Shore) -> Bool {
  every route: List<Cell> { not joins(stones, from, to, route) }
}

// Stones never leave the sea, so two shores that have scored can't come apart and score again.
pub proof fn shores_stay_joined(stones: [Cell], later: [Cell], from: Shore, to: Shore) {
  claim if are_apart(stones + later, from, to) { are_apart(stones, from, to) }
}

// Whether `route` is a walk from one shore to the other that steps only on islands, with no gap.
spec fn joins(stones: [Cell], from: Shore, to: Shore, route: [Cell]) -> Bool {
  leads_from(stones, from, route) and to.touches(route[route.size - 1])
}

spec fn leads_from(stones: [Cell], shore: Shore, route: [Cell]) -> Bool {
  route.size > 0
    and shore.touches(route[0])
    and every i in 0..route.size { stones.has(route[i]) }
    and every i in 1..route.size { grid.are_neighbors(route[i - 1], route[i]) }
}

// Searches breadth first, so the route is as short as any.
pub fn find_route(stones: [Cell], from: Shore, to: Shore) -> List<Cell>? {
  claim if result is some(route) { joins(stones, from, to, route) }
  claim if result is none { are_apart(stones, from, to) }

  var reached = stones.filter(stone => from.touches(stone))
  var routes: List<List<Cell>> = reached.map(stone => [stone])  // one for each reached island
  var done = 0
  while done < reached.size {
    invariant 0 <= done <= reached.size and lead_to(stones, from, routes, reached)
    invariant every i in 0..done { is_searched(stones, to, reached, reached[i]) }

    island = reached[done]
    if to.touches(island) { return routes[done] }

    unseen = island.neighbors().filter(cell => stones.has(cell) and not reached.has(cell))
    routes.append(unseen.map(cell => routes[done] + [cell]))
    reached.append(unseen)
    done += 1
  }

  prove every route: List<Cell> { not joins(stones, from, to, route) } by {
    stays_in_reach(stones, from, to, reached, route)
  }

  none
}

spec fn lead_to(stones: [Cell], from: Shore, routes: [List<Cell>], reached: [Cell]) -> Bool {
  routes.size == reached.size and every i, route in routes {
    leads_from(stones, from, route) and route.last() == reached[i]
  }
}

// The island isn't the goal, and the islands next to it have all been reached.
spec fn is_searched(stones: [Cell], to: Shore, reached: [Cell], island: Cell) -> Bool {
  not to.touches(island) and every stone in stones {
    if grid.are_neighbors(island, stone) { reached.has(stone) }
  }
}

// Once the search has run dry, no walk from the shore can leave the islands that it reached.
proof fn stays_in_reach(stones: [Cell], from: Shore, to: Shore, reached: [Cell], route: [Cell]) {
  require every stone in stones {
    if from.touches(stone) { reached.has(stone) }
  }

  require every island in reached { is_searched(stones, to, reached, island) }
  claim if leads_from(stones, from, route) { reached.has(route[route.size - 1]) }

  if route.size > 1 {
    stays_in_reach(stones, from, to, reached, route[..route.size - 1])
  }
}
