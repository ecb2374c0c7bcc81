// Finds the routes between two tables, shortest first.
//
// There can be billions of routes, and as many dead ends. So a partial route is only extended by
// steps from which the goal can still be reached, and the one with the shortest finish goes first.
// That takes one breadth-first search for each step of each route that's found.
import ./graph { Graph }
import ./network { Route, Step, last_table }

part proofs/search

pub data Found { routes: List<Route>, has_more: Bool }

// A partial route, and the length of the shortest route that begins with it.
data Candidate { steps: List<Step>, length: Int }

// Holds the most promising candidates, best first.
data Shortlist { candidates: List<Candidate>, capacity: Size }

// Returns the `limit` shortest routes, or all of them if there are no more than that.
pub fn find_routes(graph: Graph, from: Size, to: Size, limit: u16) -> Found {
  require from < graph.exits.size, to < graph.exits.size
  claim are_shortest(graph, from, result.routes, to)

  // No route is left out, unless the list is full and says so. Then there really is another.
  claim result.has_more == not are_all_in(graph, from, result.routes, to)
  claim result.routes.size <= limit and if result.has_more { result.routes.size == limit }

  // Each candidate leads to a route, so one more than the limit is enough to settle `has_more`.
  var shortlist = Shortlist { candidates: [], capacity: Int(limit) + 1 }
  if from == to {
    shortlist.add(Candidate { steps: [], length: 0 })
  } else {
    shortlist.add_extensions(graph, from, [], to)
  }

  var routes = List<Route>()
  while not shortlist.candidates.is_empty() {
    invariant shortlist.capacity == limit + 1 and routes.size <= limit
    invariant shortlist.is_in_order() and shortlist.has_no_overlap()
    invariant shortlist.leads_to_routes(graph, from, to)
    invariant every route in routes { shortlist.is_apart_from(route) }

    // The routes so far are the shortest, and any other is still to come or can't make the list.
    invariant are_shortest(graph, from, routes, to)
    invariant every route: Route {
      if graph.is_route(from, route, to) and not routes.has(route) {
        shortlist.covers(route, shortlist.capacity - routes.size)
      }
    }

    // Either way, no route that's left is shorter than the first candidate.
    prove every route: Route {
      if graph.is_route(from, route, to) and not routes.has(route) {
        shortlist.candidates[0].length <= route.size
      }
    }

    steps = shortlist.candidates.remove(0).steps
    prove shortlist.is_apart_from(steps)

    if last_table(from, steps) != to {
      shortlist.add_extensions(graph, from, steps, to)
    } else if routes.size < limit {
      routes.push(steps)
    } else {
      return Found { routes, has_more: true }
    }
  }

  Found { routes, has_more: false }
}

// Says that these are different routes, shortest first, and that no other route is shorter.
pub spec fn are_shortest(graph: Graph, from: Size, routes: [Route], to: Size) -> Bool {
  (every route in routes { graph.is_route(from, route, to) })
    and (every j in 0..routes.size {
      every i in 0..j { routes[i] != routes[j] and routes[i].size <= routes[j].size }
    })
    and every other: Route {
      if graph.is_route(from, other, to) and not routes.has(other) {
        every route in routes { route.size <= other.size }
      }
    }
}

pub spec fn are_all_in(graph: Graph, from: Size, routes: [Route], to: Size) -> Bool {
  every route: Route {
    if graph.is_route(from, route, to) { routes.has(route) }
  }
}

// Adds each way of going one step past `steps` from which `to` can still be reached.
fn Shortlist.add_extensions(edit self, graph: Graph, from: Size, steps: [Step], to: Size) {
  proved require graph.is_path(from, steps), last_table(from, steps) != to
  proved require @is_in_order(), @has_no_overlap(), @is_apart_from(steps)
  proved require @leads_to_routes(graph, from, to)
  claim @is_in_order() and @has_no_overlap() and @leads_to_routes(graph, from, to)
  claim every kept in @candidates {
    (old @candidates).has(kept) or steps.is_prefix_of(kept.steps)
  }

  claim every route: Route {
    if (old self).begins(route) or (graph.is_route(from, route, to) and steps.is_prefix_of(route)) {
      @covers(route, @capacity)
    }
  }

  // The best of the new candidates is as good as the one that they replace.
  claim every length: Int {
    @count_within(length) >= (old self).count_within(length)
      and if can_finish(graph, from, steps, to, length) { @has_gained(old self, length) }
  }

  is_visited = visited_tables(graph, from, steps)
  distances = distances_to(graph, to, is_visited)
  exits = graph.exits[last_table(from, steps)]
  prove every route: Route {
    if graph.is_route(from, route, to) and steps.is_prefix_of(route) {
      continues(route, steps, exits, distances)
    }
  } by {
    next_step_is_offered(graph, from, route, to, steps, is_visited, distances)
  }

  for at, step in reverse exits {
    invariant every kept in @candidates {
      (old @candidates).has(kept) or takes_one_of(kept.steps, steps, exits[at..])
    }

    invariant every route: Route {
      if (old self).begins(route) or continues(route, steps, exits[at..], distances) {
        @covers(route, @capacity)
      }
    }

    invariant every length: Int { @count_within(length) >= (old self).count_within(length) }
    invariant every length: Int {
      every offered in exits[at..] {
        if distances[offered.to] is some(distance) and steps.size + 1 + distance <= length {
          @has_gained(old self, length)
        }
      }
    }

    if distances[step.to] is some(distance) {
      proof goes_downhill(graph, from, steps + [step], to, is_visited, distances, distance)
      @add(Candidate { steps: steps + [step], length: steps.size + 1 + distance })
    }
  }
}

// The newest wins a tie, so that the search finishes one route before it starts on the next.
fn Shortlist.add(edit self, take candidate: Candidate) {
  proved require @is_in_order(), @has_no_overlap(), @is_apart_from(candidate.steps)
  claim @is_in_order() and @has_no_overlap()
  claim every kept in @candidates { kept == old candidate or (old @candidates).has(kept) }
  claim every route: Route {
    if (old self).begins(route) or (old candidate).begins(route) { @covers(route, @capacity) }
  }

  claim every length: Int {
    @count_within(length) >= (old self).count_within(length)
      and if (old candidate).length <= length { @has_gained(old self, length) }
  }

  at = @candidates.find_where(other => other.length >= candidate.length) else @candidates.size
  @candidates.insert(at, candidate)
  if @candidates.size > @capacity { @candidates.truncate(@capacity) }
}

fn visited_tables(graph: Graph, from: Size, steps: [Step]) -> List<Bool> {
  claim result.size == graph.exits.size and marks_visits(result, from, steps)

  var is_visited = List.filled(graph.exits.size, false)
  is_visited[from] = true
  for step in steps { is_visited[step.to] = true }
  is_visited
}

// Returns how many steps each table is from `goal`, without going through a blocked table.
fn distances_to(graph: Graph, goal: Size, is_blocked: [Bool]) -> List<Int?> {
  require is_blocked.size == graph.exits.size, not is_blocked[goal]
  claim are_distances(graph, goal, is_blocked, result)

  var distances = List<Int?>.filled(graph.exits.size, none)
  distances[goal] = 0
  var queue: List<Size> = [goal], next = 0
  while next < queue.size {
    invariant is_nearest_first(queue[next..], distances)
    invariant if next < queue.size {
      distances[queue[next]] is some(least) and every each in distances {
        if each is some(other) { other <= least + 1 }
      }
    }

    invariant every at in 0..distances.size {
      if distances[at] is some(own) {
        not is_blocked[at]
          and own >= 0
          and (at == goal or has_way_down(graph, at, distances))
          and (queue[next..].has(at) or has_spread(graph, at, is_blocked, distances))
      }
    }

    here = queue[next]
    distance = distances[here] else panic("a queued table has a distance")
    for done, step in graph.entries[here] {
      invariant distances.size == graph.exits.size and distances[goal] == 0
      invariant next < queue.size and queue[next] == here and distances[here] == distance
      invariant is_nearest_first(queue[next..], distances)
      invariant every each in distances {
        if each is some(other) { other <= distance + 1 }
      }

      invariant every at in 0..distances.size {
        if distances[at] is some(own) {
          not is_blocked[at]
            and own >= 0
            and (at == goal or has_way_down(graph, at, distances))
            and (queue[next..].has(at) or has_spread(graph, at, is_blocked, distances))
        }
      }

      invariant every earlier in graph.entries[here][..done] {
        is_blocked[earlier.from] or distances[earlier.from] is not none
      }

      if distances[step.from] is none and not is_blocked[step.from] {
        distances[step.from] = distance + 1
        queue.push(step.from)
      }
    }

    next += 1
  }

  distances
}
