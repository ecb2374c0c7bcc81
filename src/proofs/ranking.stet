// Why one search for each risk lists the best routes.
part of ranking

// Says that the graph's routes are the scope's, up to and including the group `last`.
spec fn has_groups(
  graph: Graph,
  network: Network,
  scope: Scope,
  from: Size,
  to: Size,
  last: Int,
) -> Bool {
  every route: Route {
    graph.is_route(from, route, to)
      == (scope.is_route(network, from, route, to) and group_of(network, route) <= last)
  }
}

proof fn graph_has_groups(
  graph: Graph,
  network: Network,
  scope: Scope,
  from: Size,
  to: Size,
  risk: Risk,
) {
  require network.is_path(from, scope.via), every own in scope.via { own.from != to }
  require every step: Step {
    graph.has(step)
      == (network.is_registered(step) and scope.is_exit(step) and is_within(network, step, risk))
  }

  claim has_groups(graph, network, scope, from, to, Int(risk) + 1)

  prove every route: Route {
    if network.is_route(from, route, to) {
      scope.has(route) == every step in route { scope.is_exit(step) }
    }
  } by {
    scope.exits_make_routes(network, from, route, to)
  }
}

// Says that the routes include all of those in the groups up to `last`.
spec fn lists_groups(
  network: Network,
  scope: Scope,
  from: Size,
  routes: [Route],
  to: Size,
  last: Int,
) -> Bool {
  every route: Route {
    if scope.is_route(network, from, route, to) and group_of(network, route) <= last {
      routes.has(route)
    }
  }
}

// If a list has all of another that's at least as long, they have the same routes.
proof fn same_if_no_longer(some_routes: [Route], all_routes: [Route]) {
  require some_routes.all_distinct(route => route)
  require every route in some_routes { all_routes.has(route) }
  claim some_routes.size <= all_routes.size
  claim if some_routes.size == all_routes.size {
    every route in all_routes { some_routes.has(route) }
  }

  pigeonhole(some_routes, route => route, all_routes)
}
