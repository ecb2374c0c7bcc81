// Finds the routes between two tables of a graph, shortest first.
//
// There can be billions of routes, and as many dead ends. So, as in Yen's algorithm, each route
// that's found proposes only the shortest detour by each step that leaves it, and the shortest of
// all the proposals is the next route.
import ./distances { Distances }
import ./graph { Graph }
import ./network { Route, Step }

part proofs/search

pub data Found { routes: List<Route>, has_more: Bool }

// The shortest of the routes that begin with the same `fixed` steps as this one.
data Candidate { route: Route, fixed: Size } where fixed <= route.size

// Holds the best candidates, shortest first, and no more than could still be needed.
data Shortlist { candidates: List<Candidate>, capacity: Size }

// Returns the `limit` shortest routes, or all of them if there are no more than that.
pub fn find_routes(graph: Graph, from: Size, to: Size, limit: u16) -> Found {
  require from < graph.exits.size, to < graph.exits.size
  claim are_shortest(graph, from, result.routes, to)

  // No route is left out, unless the list is full and says so. Then there really is another.
  claim result.has_more == not are_all_in(graph, from, result.routes, to)
  claim result.routes.size <= limit and if result.has_more { result.routes.size == limit }

  first = shortest_route(graph, from, to) else return Found { routes: [], has_more: false }

  // One more than the limit is enough to settle `has_more`.
  var shortlist = Shortlist {
    candidates: [Candidate { route: first, fixed: 0 }],
    capacity: Int(limit) + 1,
  }

  var routes = List<Route>()
  while not shortlist.candidates.is_empty() {
    invariant routes.size <= limit and shortlist.capacity == limit + 1 - routes.size
    invariant shortlist.has_only_routes(graph, from, to)
    invariant every route in routes { shortlist.is_apart_from(route, route.size) }

    // The routes so far are the shortest, and any other is still to come or can't make the list.
    invariant are_shortest(graph, from, routes, to)
    invariant every route: Route {
      if graph.is_route(from, route, to) and not routes.has(route) { shortlist.covers(route) }
    }

    // Either way, no route that's left is shorter than the first candidate.
    prove every route: Route {
      if graph.is_route(from, route, to) and not routes.has(route) {
        shortlist.candidates[0].route.size <= route.size
      }
    }

    // That one is new, so a full list really does leave a route out.
    prove not routes.has(shortlist.candidates[0].route)
    if routes.size == limit { return Found { routes, has_more: true } }

    best = shortlist.candidates.remove(0)
    shortlist.capacity -= 1
    shortlist.add_detours(graph, from, best, to)
    routes.push(best.route)
  }

  Found { routes, has_more: false }
}

// Says that these are different routes, shortest first, and that no other route is shorter.
pub spec fn are_shortest(graph: Graph, from: Size, routes: [Route], to: Size) -> Bool {
  (every route in routes { graph.is_route(from, route, to) })
    and (every j in 0..routes.size {
      every i in 0..j { routes[i] != routes[j] and routes[i].size <= routes[j].size }
    })
    and every other: Route {
      if graph.is_route(from, other, to) and not routes.has(other) {
        every route in routes { route.size <= other.size }
      }
    }
}

pub spec fn are_all_in(graph: Graph, from: Size, routes: [Route], to: Size) -> Bool {
  every route: Route {
    if graph.is_route(from, route, to) { routes.has(route) }
  }
}

fn shortest_route(graph: Graph, from: Size, to: Size) -> Route? {
  claim if result is some(route) { graph.is_route(from, route, to) }
  claim every other: Route {
    if graph.is_route(from, other, to) { result is some(route) and route.size <= other.size }
  }

  var distances = Distances(graph, to, [to])
  distances.open(graph, to)
  prove every other: Route {
    if graph.is_route(from, other, to) { distances.of(from) is some(least) and least <= other.size }
  } by {
    distances.reaches_back(graph, from, other, 0)
  }

  if distances.steps_left[from] is none { none } else { distances.route_from(graph, from) }
}

// Adds the detours that leave the route after its fixed steps. A detour can't use the tables that
// come before it, so going backward opens one more table each time.
fn Shortlist.add_detours(edit self, graph: Graph, from: Size, found: Candidate, to: Size) {
  proved require graph.is_route(from, found.route, to)
  proved require @is_in_order(), @has_no_overlap(), @has_only_routes(graph, from, to)
  proved require @is_apart_from(found.route, found.fixed)
  claim @capacity == old @capacity
  claim @is_in_order() and @has_no_overlap() and @has_only_routes(graph, from, to)
  claim every kept in @candidates {
    (old @candidates).has(kept) or kept.is_detour(found.route, found.fixed)
  }

  claim every other: Route {
    if (old self).covers(other) { @covers(other) }
  }

  claim every other: Route {
    if graph.is_route(from, other, to) and found.stands_for(other) and other != found.route {
      @covers(other)
    }
  } by {
    routes_part(graph, from, other, found.route, to, found.fixed)
  }

  route = found.route
  var distances = Distances(graph, to, [from] + route.map(step => step.to))
  for at in reverse found.fixed..route.size {
    invariant closes_first(distances, from, route, at)
    invariant every kept in @candidates { (old @candidates).has(kept) or kept.is_detour(route, at) }

    invariant every other: Route {
      every i in at..route.size {
        if graph.is_route(from, other, to) and leaves_at(other, route, i) { @covers(other) }
      }
    }

    distances.open(graph, route[at].to)
    @add_detours_at(graph, from, route, at, distances)
  }
}

// Adds the shortest detour by each step that could be taken in place of the route's step `at`.
fn Shortlist.add_detours_at(
  edit self,
  graph: Graph,
  from: Size,
  route: [Step],
  at: Size,
  distances: Distances,
) {
  proved require graph.is_path(from, route), at < route.size
  proved require distances.are_exact(graph), closes_first(distances, from, route, at)
  proved require @is_in_order(), @has_no_overlap(), @has_only_routes(graph, from, distances.goal)
  proved require every kept in @candidates {
    differ_within(kept.route, route, min(kept.fixed, at)) or kept.is_detour(route, at + 1)
  }

  claim @capacity == old @capacity
  claim @is_in_order() and @has_no_overlap() and @has_only_routes(graph, from, distances.goal)
  claim every kept in @candidates { (old @candidates).has(kept) or kept.is_detour(route, at) }
  claim every other: Route {
    if (old self).covers(other) { @covers(other) }
  }

  claim every other: Route {
    if graph.is_route(from, other, distances.goal) and leaves_at(other, route, at) {
      @covers(other)
    }
  } by {
    detour_is_offered(graph, from, route, at, distances, other)
  }

  exits = graph.exits[route[at].from]
  for done, step in exits {
    invariant every kept in @candidates {
      (old @candidates).has(kept)
        or (kept.fixed == at + 1
          and leaves_at(kept.route, route, at)
          and exits[..done].has(kept.route[at]))
    }

    invariant every other: Route {
      if leaves_at(other, route, at)
          and exits[..done].has(other[at])
          and distances.of(other[at].to) is some(least)
          and at + 1 + least <= other.size {
        @covers(other)
      }
    }

    distance = distances.steps_left[step.to] else continue
    if step != route[at] and @has_room_for(at + 1 + distance) {
      rest = distances.route_from(graph, step.to)
      proof detour_is_route(graph, from, route, at, distances, step, rest)
      @add(Candidate { route: route[..at] + [step] + rest, fixed: at + 1 })
    }
  }
}

fn Shortlist.has_room_for(self, length: Int) -> Bool {
  proved require @is_in_order()
  claim result == not @is_full_within(length)

  @candidates.size < @capacity or (@candidates.last() is some(last) and length < last.route.size)
}

// The one that was added first wins a tie.
fn Shortlist.add(edit self, take candidate: Candidate) {
  proved require @is_in_order(), @has_no_overlap(), @is_apart_from(candidate.route, candidate.fixed)
  claim @capacity == old @capacity and @is_in_order() and @has_no_overlap()
  claim every kept in @candidates { kept == old candidate or (old @candidates).has(kept) }
  claim every route: Route {
    if (old self).covers(route) or (old candidate).stands_for(route) { @covers(route) }
  }

  at = @candidates.find_where(other => other.route.size > candidate.route.size)
    else @candidates.size
  @candidates.insert(at, candidate)
  @candidates.truncate(@capacity)
}
