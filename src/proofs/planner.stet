// Why a list of the best routes hides none that matters.
part of planner

// An allowed route is a candidate too, so the best candidate is at least as safe.
proof fn safe_route_is_first(context: Context, scope: Scope, routes: [Route], to: Size) {
  require is_listing(context, scope, routes, to)
  require scope.subject is none
    or identical(scope, Scope { subject: context.subject, via: scope.via })
  claim shows_any_safe_route(context, scope.via, routes, to)
}

proof fn listing_hides_nothing_better(
  context: Context,
  scope: Scope,
  routes: [Route],
  to: Size,
  confirmed: Confirmation,
) {
  require is_listing(context, scope, routes, to), not has_newer(routes, confirmed)
  claim hides_no_better_route(context, scope, to, confirmed)
}
