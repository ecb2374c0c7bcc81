// Why the search misses no route: every route that isn't found yet begins with a candidate, and a
// step is only left out if no route takes it.
part of search

spec fn Shortlist.holds_paths(self, network: Network, from: Size) -> Bool {
  every candidate in @candidates { network.is_path(from, candidate.steps) }
}

spec fn Shortlist.covers(self, route: [Step]) -> Bool {
  @has_dropped or any candidate in @candidates { candidate.steps.is_prefix_of(route) }
}

// Says that no route begins with both.
spec fn are_apart(a: [Step], b: [Step]) -> Bool {
  any i in 0..min(a.size, b.size) { a[i] != b[i] }
}

spec fn Shortlist.is_apart_from(self, steps: [Step]) -> Bool {
  every candidate in @candidates { are_apart(candidate.steps, steps) }
}

spec fn Shortlist.has_no_overlap(self) -> Bool {
  every j in 0..@candidates.size {
    every i in 0..j { are_apart(@candidates[i].steps, @candidates[j].steps) }
  }
}

spec fn takes_one_of(route: [Step], steps: [Step], exits: [Step]) -> Bool {
  steps.is_prefix_of(route) and route.get(steps.size) is some(next) and exits.has(next)
}

spec fn marks_visits(is_visited: [Bool], from: Size, steps: [Step]) -> Bool {
  every at in 0..is_visited.size {
    is_visited[at] == (at == from or any step in steps { step.to == at })
  }
}

// Says that each of the table's neighbors is blocked or has been reached.
spec fn has_spread(network: Network, at: Int, is_blocked: [Bool], distances: [Int?]) -> Bool {
  0 <= at < network.exits.size and every step in network.exits[at] {
    step.to < is_blocked.size
      and step.to < distances.size
      and (is_blocked[step.to] or distances[step.to] is not none)
  }
}

// Says that after `steps`, the route takes one of `exits`, to a table that has a distance.
spec fn continues(route: [Step], steps: [Step], exits: [Step], distances: [Int?]) -> Bool {
  next = route.get(steps.size) else return false
  takes_one_of(route, steps, exits) and next.to < distances.size and distances[next.to] is not none
}

proof fn next_step_is_offered(
  network: Network,
  from: Size,
  route: [Step],
  to: Size,
  steps: [Step],
  is_visited: [Bool],
  distances: [Int?],
) {
  require network.is_route(from, route, to), steps.is_prefix_of(route), steps.size < route.size
  require is_visited.size == network.tables.size, marks_visits(is_visited, from, steps)
  require distances.size == network.tables.size, to < distances.size, distances[to] is not none
  require every at in 0..distances.size {
    if distances[at] is not none { has_spread(network, at, is_visited, distances) }
  }

  claim continues(route, steps, network.exits[route[steps.size].from], distances)

  reaches_back(network, from, route, to, steps.size, is_visited, distances)
}

// A search from the goal spreads back along a route for as long as its tables aren't blocked.
proof fn reaches_back(
  network: Network,
  from: Size,
  route: [Step],
  to: Size,
  first: Int,
  is_blocked: [Bool],
  distances: [Int?],
) {
  require network.is_route(from, route, to), 0 <= first < route.size
  require is_blocked.size == network.tables.size
  require every i in first..route.size { not is_blocked[route[i].to] }
  require distances.size == network.tables.size, to < distances.size, distances[to] is not none
  require every at in 0..distances.size {
    if distances[at] is not none { has_spread(network, at, is_blocked, distances) }
  }

  claim distances[route[first].to] is not none
  decreases route.size - first

  if first + 1 < route.size {
    reaches_back(network, from, route, to, first + 1, is_blocked, distances)
    next = route[first + 1]
    back = Step {
      relationship: next.relationship,
      direction: if next.direction is :forward { :backward } else { :forward },
      from: next.to,
      to: next.from,
    }

    prove network.is_registered(back)
    prove network.exits[next.to].has(back)
  }
}
