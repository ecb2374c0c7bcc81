// Why a list of the best routes hides none that matters.
part of planner

// An allowed route is a candidate too, so the best candidate is at least as safe.
proof fn safe_route_is_first(network: Network, subject: Subject?, from: Size, leg: Leg) {
  require is_listing(network, Scope { via: leg.via }, from, leg.routes, leg.to)
  claim shows_any_safe_route(network, subject, from, leg)
}

proof fn listing_hides_nothing_better(
  network: Network,
  scope: Scope,
  from: Size,
  routes: [Route],
  to: Size,
  confirmed: Confirmation,
) {
  require is_listing(network, scope, from, routes, to), not has_newer(routes, confirmed)
  claim hides_no_better_route(network, scope, from, to, confirmed)
}
