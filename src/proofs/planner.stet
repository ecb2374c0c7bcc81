// Why a list of the best routes hides none that matters.
part of planner

// An allowed route is a candidate too, so the best candidate is at least as safe.
proof fn safe_route_is_first(context: Context, leg: Leg) {
  require is_listing(context, Scope { via: leg.via }, leg.routes, leg.to)
  claim shows_any_safe_route(context, leg)
}

proof fn listing_hides_nothing_better(
  context: Context,
  scope: Scope,
  routes: [Route],
  to: Size,
  confirmed: Confirmation,
) {
  require is_listing(context, scope, routes, to), not has_newer(routes, confirmed)
  claim hides_no_better_route(context, scope, to, confirmed)
}
