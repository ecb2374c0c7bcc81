// Puts the routes to a table in the order that they're listed: the safest first, and then the
// shortest.
import ./graph { Graph, Risk, is_within }
import ./joins { allows_none, allows_several }
import ./network { Network, Route, Step }
import ./scope { Scope }
import ./search { Found }

part proofs/ranking

// Returns the scope's `limit` best routes, or all of them if there are no more than that.
//
// No quick search finds the shortest route that does have some hazard. So the search for each risk
// finds the safer routes again, but it's only run if there are few enough of those to list them
// all.
pub fn best_routes(network: Network, scope: Scope, from: Size, to: Size, limit: u16) -> Found {
  proved require network.is_path(from, scope.via)
  require from < network.tables.size, to < network.tables.size
  claim are_best(network, scope, from, result.routes, to)

  // No route is left out, unless the list is full and says so. Then there really is another.
  claim result.has_more == not are_all(network, scope, from, result.routes, to)
  claim result.routes.size <= limit and if result.has_more { result.routes.size == limit }

  // A route ends at its first visit to the table, so none can follow `via` past it.
  if scope.via.any(step => step.from == to) { return Found { routes: [], has_more: false } }

  var routes = List<Route>()
  for done, risk in Risk.all {
    // The list so far is just the groups that are done, in order.
    invariant routes.size <= limit and are_best(network, scope, from, routes, to)
    invariant lists_groups(network, scope, from, routes, to, done)
    invariant every route in routes { group_of(network, route) <= done }

    graph = Graph(network, scope, risk)
    proof graph_has_groups(graph, network, scope, from, to, risk)
    prove has_groups(graph, network, scope, from, to, done + 1)

    found = search.find_routes(graph, from, to, limit)
    for at, route in found.routes {
      invariant routes.size <= limit and are_best(network, scope, from, routes, to)
      invariant lists_groups(network, scope, from, routes, to, done)
      invariant every listed in routes { graph.is_route(from, listed, to) }
      invariant routes.size == limit or every earlier in found.routes[..at] { routes.has(earlier) }

      if routes.size < limit { routes.push_unique(route) }
    }

    proof if every route in found.routes { routes.has(route) } {
      same_if_no_longer(found.routes, routes)
    }

    proof if every route in routes { found.routes.has(route) } {
      same_if_no_longer(routes, found.routes)
    }

    if found.has_more { return Found { routes, has_more: true } }
  }

  Found { routes, has_more: false }
}

// The first group counts each row once, the second may lose rows, and the third may multiply them.
pub spec fn group_of(network: Network, route: [Step]) -> Int {
  if any step in route { allows_several(network, step) } { return 3 }
  if any step in route { allows_none(network, step) } { 2 } else { 1 }
}

// Says that `a` is in an earlier group than `b`, or is in the same one and no longer.
pub spec fn is_no_worse(network: Network, a: [Step], b: [Step]) -> Bool {
  group_of(network, a) < group_of(network, b)
    or (group_of(network, a) == group_of(network, b) and a.size <= b.size)
}

// Says that these are different routes in the scope, best first, and that no other in it is better.
pub spec fn are_best(
  network: Network,
  scope: Scope,
  from: Size,
  routes: [Route],
  to: Size,
) -> Bool {
  (every route in routes { scope.is_route(network, from, route, to) })
    and (every j in 0..routes.size {
      every i in 0..j {
        routes[i] != routes[j] and is_no_worse(network, routes[i], routes[j])
      }
    })
    and every other: Route {
      if scope.is_route(network, from, other, to) and not routes.has(other) {
        every route in routes { is_no_worse(network, route, other) }
      }
    }
}

pub spec fn are_all(network: Network, scope: Scope, from: Size, routes: [Route], to: Size) -> Bool {
  every route: Route {
    if scope.is_route(network, from, route, to) { routes.has(route) }
  }
}
