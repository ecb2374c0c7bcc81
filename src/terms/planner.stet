// The terms in which the planner's claims are stated. None of this runs, and it calls none of the
// code that it judges.
part of planner

// Says that a leg's routes are real and all different, and that a route is only hidden by the
// subject, by a choice that still stands, or by a full list of better ones that says so. A choice
// that stands is used.
spec fn is_honest(context: Context, leg: Leg) -> Bool {
  (allowed, candidates) = (allowed_for(context, leg), Scope { via: leg.via })
  choice = choice_of(context, leg.to)
  shows_routes = shows_best(context, allowed, leg.routes, leg.has_more, leg.to)

  match leg.decision {
    :no_route => shows_routes and leg.routes.size == 0
    :only_route => shows_routes and leg.routes.size == 1
    :undecided => shows_routes
      and leg.routes.size >= 2
      and if choice is some(made) {
        any route: Route {
          made.names(context, route, leg.to) and not allowed.has(route)
        }
      }
    :choice_outdated => shows_routes
      and leg.routes.size >= 2
      and choice is some(made)
      and has_newer(leg.routes, made.confirmed)
      and any route: Route { made.names(context, route, leg.to) and allowed.has(route) }
    :subject_outdated => shows_best(context, candidates, leg.routes, leg.has_more, leg.to)
      and context.subject is some(given)
      and has_newer(leg.routes, given.confirmed)
      and any route: Route {
        allowed.is_route(context.network, context.from, route, leg.to)
      }
    :chosen => not leg.has_more
      and leg.routes is [used]
      and allowed.has(used)
      and choice is some(made)
      and made.names(context, used, leg.to)
      and any shown: List<Route> {
        is_listing(context, allowed, shown, leg.to) and not has_newer(shown, made.confirmed)
      }
  }
}

spec fn allowed_for(context: Context, leg: Leg) -> Scope {
  Scope { subject: context.subject, via: leg.via }
}

spec fn choice_of(context: Context, to: Size) -> Choice? {
  context.choices.first_where(each => context.network.tables.get(to) == each.to)
}

spec fn Choice.names(self, context: Context, route: [Step], to: Size) -> Bool {
  context.network.is_route(context.from, route, to)
    and context.network.is_named(route, @relationships)
}

spec fn shows_best(
  context: Context,
  scope: Scope,
  routes: [Route],
  has_more: Bool,
  to: Size,
) -> Bool {
  is_listing(context, scope, routes, to)
    and has_more == not are_all(context.network, scope, context.from, routes, to)
}

// Says that one of the routes uses a relationship that was registered after the confirmation.
spec fn has_newer(routes: [Route], confirmed: Confirmation) -> Bool {
  any route in routes {
    any step in route { step.relationship >= confirmed.known_count }
  }
}

// Says that none of a goal's 20 best candidates, allowed or not, is newer than the subject.
spec fn subject_stands(context: Context, subject: Subject, via: Route, to: Size) -> Bool {
  context.network.relationships.size <= subject.confirmed.known_count or any shown: List<Route> {
    is_listing(context, Scope { via }, shown, to) and not has_newer(shown, subject.confirmed)
  }
}

// Says that these are all of the scope's routes, or else the 20 best.
spec fn is_listing(context: Context, scope: Scope, routes: [Route], to: Size) -> Bool {
  are_best(context.network, scope, context.from, routes, to)
    and (routes.size == 20
      or (routes.size < 20 and are_all(context.network, scope, context.from, routes, to)))
}

// Says that if any allowed route counts each row once, the first of these does, whether or not
// unmatched rows are kept.
spec fn shows_any_safe_route(context: Context, via: Route, routes: [Route], to: Size) -> Bool {
  allowed = Scope { subject: context.subject, via }
  every route: Route {
    every keep_unmatched: Bool {
      if allowed.is_route(context.network, context.from, route, to)
          and allows_only_one(context.network, route, keep_unmatched) {
        routes is [first, ..] and allows_only_one(context.network, first, keep_unmatched)
      }
    }
  }
}

// Says that for each of the scope's routes that's newer than the confirmation, an older one is
// at least as good.
spec fn hides_no_better_route(
  context: Context,
  scope: Scope,
  to: Size,
  confirmed: Confirmation,
) -> Bool {
  every route: Route {
    if scope.is_route(context.network, context.from, route, to) and has_newer([route], confirmed) {
      any older: Route {
        scope.is_route(context.network, context.from, older, to)
          and not has_newer([older], confirmed)
          and is_no_worse(context.network, older, route)
      }
    }
  }
}

spec fn choice_hides_nothing_better(context: Context, leg: Leg) -> Bool {
  choice = choice_of(context, leg.to) else return false
  hides_no_better_route(context, allowed_for(context, leg), leg.to, choice.confirmed)
}

// Says that the step is a whole route to the leg's table, which the leg doesn't list and which no
// engineer has ruled out. A leg that has a via, or has no route, has none of those.
pub spec fn is_unlisted(context: Context, leg: Leg, step: Step) -> Bool {
  choice = choice_of(context, leg.to)
  was_passed_over = (leg.decision is :chosen
      and choice is some(made)
      and step.relationship < made.confirmed.known_count)
    or (context.subject is some(given)
      and step.relationship < given.confirmed.known_count
      and not given.steps.has(step))

  leg.via.size == 0
    and leg.decision is not :no_route
    and context.network.is_registered(step)
    and step.from == context.from
    and step.to == leg.to
    and not (any route in leg.routes { route is [only] and only == step })
    and not was_passed_over
}

// Says that the leg has all of its unlisted steps, and no others.
pub spec fn has_its_unlisted(context: Context, leg: Leg) -> Bool {
  every step: Step { leg.unlisted.has(step) == is_unlisted(context, leg, step) }
}
