// Finds the chains of islands that join one shore to another.
import ./grid { Cell, Shore }

// `route` is a shortest chain of islands between the two shores.
pub data Causeway { from: Shore, to: Shore, route: List<Cell> }

// Whether `route` is a walk from one shore to the other that steps only on islands, with no gap.
pub spec fn joins(stones: [Cell], from: Shore, to: Shore, route: [Cell]) -> Bool {
  leads_from(stones, from, route) and to.touches(route[route.size - 1])
}

spec fn leads_from(stones: [Cell], shore: Shore, route: [Cell]) -> Bool {
  route.size > 0
    and shore.touches(route[0])
    and every i in 0..route.size { stones.has(route[i]) }
    and every i in 1..route.size { grid.are_neighbors(route[i - 1], route[i]) }
}

// Searches breadth first, so the route is as short as any.
pub fn find_route(stones: [Cell], from: Shore, to: Shore) -> List<Cell>? {
  claim if result is some(route) { joins(stones, from, to, route) }
  claim if result is none {
    every route: List<Cell> { not joins(stones, from, to, route) }
  }

  var reached = stones.filter(stone => from.touches(stone))
  var routes: List<List<Cell>> = reached.map(stone => [stone])  // one for each reached island
  var done = 0
  while done < reached.size {
    invariant 0 <= done <= reached.size and lead_to(stones, from, routes, reached)
    invariant every stone in stones {
      if from.touches(stone) { reached.has(stone) }
    }

    invariant every i in 0..done { is_searched(stones, to, reached, reached[i]) }

    island = reached[done]
    if to.touches(island) { return routes[done] }

    unseen = island.neighbors().filter(cell => stones.has(cell) and not reached.has(cell))
    routes.append(unseen.map(cell => routes[done] + [cell]))
    reached.append(unseen)
    done += 1
  }

  prove every route: List<Cell> { not joins(stones, from, to, route) } by {
    stays_in_reach(stones, from, to, reached, route)
  }

  none
}

spec fn lead_to(stones: [Cell], from: Shore, routes: [List<Cell>], reached: [Cell]) -> Bool {
  routes.size == reached.size and every i, route in routes {
    leads_from(stones, from, route) and route.last() == reached[i]
  }
}

// The island isn't the goal, and the islands next to it have all been reached.
spec fn is_searched(stones: [Cell], to: Shore, reached: [Cell], island: Cell) -> Bool {
  not to.touches(island) and every stone in stones {
    if grid.are_neighbors(island, stone) { reached.has(stone) }
  }
}

// Once the search has run dry, no walk from the shore can leave the islands that it reached.
proof fn stays_in_reach(stones: [Cell], from: Shore, to: Shore, reached: [Cell], route: [Cell]) {
  require every stone in stones {
    if from.touches(stone) { reached.has(stone) }
  }

  require every island in reached { is_searched(stones, to, reached, island) }
  claim if leads_from(stones, from, route) { reached.has(route[route.size - 1]) }

  if route.size > 1 {
    stays_in_reach(stones, from, to, reached, route[..route.size - 1])
  }
}
