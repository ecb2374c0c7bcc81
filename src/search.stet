// Finds the routes between two tables of a graph, shortest first.
//
// There can be billions of routes, and as many dead ends. So, as in Yen's algorithm, each route
// that's found proposes only the shortest detour by each step that leaves it, and the shortest of
// all the proposals is the next route.
import ./distances { Distances }
import ./graph { Graph }
import ./network { Route, Step }

pub data Found { routes: List<Route>, has_more: Bool }

// The shortest of the routes that begin with the same `fixed` steps as this one.
data Candidate { route: Route, fixed: Size }

// Holds the best candidates, shortest first, and no more than could still be needed.
data Shortlist { candidates: List<Candidate>, capacity: Size }

// Returns the `limit` shortest routes, or all of them if there are no more than that.
pub fn find_routes(graph: Graph, from: Size, to: Size, limit: u16) -> Found {
  require from < graph.exits.size, to < graph.exits.size
  claim are_shortest(graph, from, result.routes, to)

  // No route is left out, unless the list is full and says so. Then there really is another.
  claim result.has_more == not are_all_in(graph, from, result.routes, to)
  claim result.routes.size <= limit and if result.has_more { result.routes.size == limit }

  first = shortest_route(graph, from, to) else return Found { routes: [], has_more: false }

  // One more than the limit is enough to settle `has_more`.
  var shortlist = Shortlist {
    candidates: [Candidate { route: first, fixed: 0 }],
    capacity: Int(limit) + 1,
  }

  var routes = List<Route>()
  while not shortlist.candidates.is_empty() {
    if routes.size == limit { return Found { routes, has_more: true } }

    best = shortlist.candidates.remove(0)
    shortlist.capacity -= 1
    shortlist.add_detours(graph, from, best, to)
    routes.push(best.route)
  }

  Found { routes, has_more: false }
}

// Says that these are different routes, shortest first, and that no other route is shorter.
pub spec fn are_shortest(graph: Graph, from: Size, routes: [Route], to: Size) -> Bool {
  (every route in routes { graph.is_route(from, route, to) })
    and (every j in 0..routes.size {
      every i in 0..j { routes[i] != routes[j] and routes[i].size <= routes[j].size }
    })
    and every other: Route {
      if graph.is_route(from, other, to) and not routes.has(other) {
        every route in routes { route.size <= other.size }
      }
    }
}

pub spec fn are_all_in(graph: Graph, from: Size, routes: [Route], to: Size) -> Bool {
  every route: Route {
    if graph.is_route(from, route, to) { routes.has(route) }
  }
}

fn shortest_route(graph: Graph, from: Size, to: Size) -> Route? {
  var distances = Distances(graph, to, [to])
  distances.open(graph, to)
  if distances.steps_left[from] is none { none } else { distances.route_from(graph, from) }
}

// Adds the shortest detour by each step that leaves the route after its fixed steps. A detour can't
// use the tables that come before it, so going backward opens one more table each time.
fn Shortlist.add_detours(edit self, graph: Graph, from: Size, found: Candidate, to: Size) {
  route = found.route
  var distances = Distances(graph, to, [from] + route.map(step => step.to))
  for at in reverse found.fixed..route.size {
    distances.open(graph, route[at].to)
    for step in graph.exits[route[at].from] {
      distance = distances.steps_left[step.to] else continue
      if step != route[at] and @has_room_for(at + 1 + distance) {
        detour = route[..at] + [step] + distances.route_from(graph, step.to)
        @add(Candidate { route: detour, fixed: at + 1 })
      }
    }
  }
}

fn Shortlist.has_room_for(self, length: Int) -> Bool {
  @candidates.size < @capacity or (@candidates.last() is some(last) and length < last.route.size)
}

// The one that was added first wins a tie.
fn Shortlist.add(edit self, take candidate: Candidate) {
  at = @candidates.find_where(other => other.route.size > candidate.route.size)
    else @candidates.size
  @candidates.insert(at, candidate)
  @candidates.truncate(@capacity)
}
