// Finds the routes between two tables, shortest first.
//
// There can be billions of routes, and as many dead ends. So a partial route is only extended by
// steps from which the goal can still be reached, and the one with the shortest finish goes first.
// That takes one breadth-first search for each step of each route that's found.
import ./network { Network, Route, Step, last_table }

part proofs/search

pub data Found { routes: List<Route>, has_more: Bool }

// A partial route, and the length of the shortest route that begins with it.
data Candidate { steps: List<Step>, length: Int }

// Holds the most promising candidates, best first.
data Shortlist { candidates: List<Candidate>, capacity: Size, has_dropped: Bool = false }

// Returns the `limit` shortest routes, or all of them if there are no more than that.
pub fn find_routes(network: Network, from: Size, to: Size, limit: u16) -> Found {
  require from < network.tables.size, to < network.tables.size
  claim every route in result.routes { network.is_route(from, route, to) }
  claim result.routes.all_distinct(route => route)

  // No route is left out, unless the list is full and says so. Then there really is another.
  claim if result.has_more { result.routes.size == limit }
  claim every route: Route {
    if network.is_route(from, route, to) and not result.has_more { result.routes.has(route) }
  }

  claim if result.has_more {
    any route: Route {
      network.is_route(from, route, to) and not result.routes.has(route)
    }
  }

  // Each candidate leads to a route, so one more than the limit is enough to settle `has_more`.
  var shortlist = Shortlist {
    candidates: [Candidate { steps: [], length: 0 }],
    capacity: Int(limit) + 1,
  }

  var routes = List<Route>()
  while not shortlist.candidates.is_empty() {
    invariant shortlist.holds_paths(network, from) and shortlist.has_no_overlap()
    invariant routes.all_distinct(route => route)
    invariant every route in routes { shortlist.is_apart_from(route) }
    invariant every route: Route {
      if network.is_route(from, route, to) { routes.has(route) or shortlist.covers(route) }
    }

    steps = shortlist.candidates.remove(0).steps
    prove shortlist.is_apart_from(steps)
    prove every route in routes { are_apart(steps, route) }
    prove not routes.has(steps)

    if last_table(from, steps) != to {
      shortlist.add_extensions(network, from, steps, to)
    } else if routes.size < limit {
      routes.push(steps)
    } else {
      return Found { routes, has_more: true }
    }
  }

  if shortlist.has_dropped {
    panic("a full shortlist leads to more routes than the limit")
  }

  Found { routes, has_more: false }
}

// Adds each way of going one step past `steps` from which `to` can still be reached.
fn Shortlist.add_extensions(edit self, network: Network, from: Size, steps: [Step], to: Size) {
  proved require network.is_path(from, steps), last_table(from, steps) != to
  proved require @holds_paths(network, from), @has_no_overlap(), @is_apart_from(steps)
  claim @holds_paths(network, from) and @has_no_overlap()
  claim every kept in @candidates {
    (old @candidates).has(kept) or steps.is_prefix_of(kept.steps)
  }

  claim every route: Route {
    if (old self).covers(route)
        or (network.is_route(from, route, to) and steps.is_prefix_of(route)) {
      @covers(route)
    }
  }

  is_visited = visited_tables(network, from, steps)
  distances = distances_to(network, to, is_visited)
  exits = network.exits[last_table(from, steps)]
  prove every route: Route {
    if network.is_route(from, route, to) and steps.is_prefix_of(route) {
      continues(route, steps, exits, distances)
    }
  } by {
    next_step_is_offered(network, from, route, to, steps, is_visited, distances)
  }

  for at, step in reverse exits {
    invariant @has_no_overlap()
    invariant every kept in @candidates {
      (old @candidates).has(kept) or takes_one_of(kept.steps, steps, exits[at..])
    }

    invariant every route: Route {
      if (old self).covers(route) { @covers(route) }
    }

    invariant every route: Route {
      if continues(route, steps, exits[at..], distances) { @covers(route) }
    }

    if distances[step.to] is some(distance) {
      @add(Candidate { steps: steps + [step], length: steps.size + 1 + distance })
    }
  }
}

// The newest wins a tie, so that the search finishes one route before it starts on the next.
fn Shortlist.add(edit self, take candidate: Candidate) {
  proved require @has_no_overlap(), @is_apart_from(candidate.steps)
  claim @has_no_overlap()
  claim every kept in @candidates { kept == old candidate or (old @candidates).has(kept) }
  claim every route: Route {
    if (old self).covers(route) or (old candidate).steps.is_prefix_of(route) { @covers(route) }
  }

  at = @candidates.find_where(other => other.length >= candidate.length) else @candidates.size
  @candidates.insert(at, candidate)
  if @candidates.size > @capacity {
    @candidates.truncate(@capacity)
    @has_dropped = true
  }
}

fn visited_tables(network: Network, from: Size, steps: [Step]) -> List<Bool> {
  claim result.size == network.tables.size and marks_visits(result, from, steps)

  var is_visited = List.filled(network.tables.size, false)
  is_visited[from] = true
  for step in steps { is_visited[step.to] = true }
  is_visited
}

// Returns how many steps each table is from `goal`, without going through a blocked table.
fn distances_to(network: Network, goal: Size, is_blocked: [Bool]) -> List<Int?> {
  require is_blocked.size == network.tables.size, not is_blocked[goal]
  claim result.size == network.tables.size and result[goal] is not none
  claim every at in 0..result.size {
    if result[at] is not none {
      not is_blocked[at] and has_spread(network, at, is_blocked, result)
    }
  }

  var distances = List<Int?>.filled(network.tables.size, none)
  distances[goal] = 0
  var queue: List<Size> = [goal], next = 0
  while next < queue.size {
    here = queue[next]
    distance = distances[here] else panic("a queued table has a distance")
    for done, step in network.exits[here] {
      invariant every at in 0..distances.size {
        if distances[at] is not none {
          not is_blocked[at]
            and (queue[next..].has(at) or has_spread(network, at, is_blocked, distances))
        }
      }

      invariant every earlier in network.exits[here][..done] {
        is_blocked[earlier.to] or distances[earlier.to] is not none
      }

      if distances[step.to] is none and not is_blocked[step.to] {
        distances[step.to] = distance + 1
        queue.push(step.to)
      }
    }

    next += 1
  }

  distances
}
