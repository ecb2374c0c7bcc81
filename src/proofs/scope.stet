// Why a search of a scope's exits finds just its routes.
part of scope

pub proof fn Scope.exits_make_routes(self, network: Network, from: Size, route: [Step], to: Size) {
  require network.is_path(from, @via), network.is_route(from, route, to)
  require every own in @via { own.from != to }
  claim @has(route) == every step in route { @is_exit(step) }

  if every step in route { @is_exit(step) } {
    follows_via(network, from, route, to, @via, @via.size)
  }
}

// A route that has followed `via` so far isn't at its end, and has only one way on.
proof fn follows_via(
  network: Network,
  from: Size,
  route: [Step],
  to: Size,
  via: [Step],
  count: Int,
) {
  require network.is_path(from, via), network.is_route(from, route, to), 0 <= count <= via.size
  require every own in via { own.from != to }
  require every step in route { agrees_with_via(via, step) }
  claim count <= route.size and every at in 0..count { route[at] == via[at] }

  if count > 0 { follows_via(network, from, route, to, via, count - 1) }
}
