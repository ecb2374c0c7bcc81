// The terms in which the planner's claims are stated. None of this runs, and it calls none of the
// code that it judges.
part of planner

// Says that a leg's routes are real and all different, and that a route is only hidden by the
// subject, by a choice that still stands, or by a full list of better ones that says so. A choice
// that stands is used.
spec fn is_honest(
  network: Network,
  subject: Subject?,
  from: Size,
  leg: Leg,
  choices: [Choice],
) -> Bool {
  allowed = Scope { subject, via: leg.via }
  choice = choices.first_where(each => network.tables.get(leg.to) == each.to)
  shows_routes = shows_best(network, allowed, from, leg)

  match leg.decision {
    :no_route => shows_routes and leg.routes.size == 0
    :only_route => shows_routes and leg.routes.size == 1
    :undecided => shows_routes
      and leg.routes.size >= 2
      and if choice is some(made) {
        any route: Route {
          made.names(network, from, route, leg.to) and not allowed.has(route)
        }
      }
    :choice_outdated => shows_routes
      and leg.routes.size >= 2
      and choice is some(made)
      and has_newer(leg.routes, made.confirmed)
      and any route: Route {
        made.names(network, from, route, leg.to) and allowed.has(route)
      }
    :subject_outdated => shows_best(network, Scope { via: leg.via }, from, leg)
      and subject is some(given)
      and has_newer(leg.routes, given.confirmed)
      and any route: Route { allowed.is_route(network, from, route, leg.to) }
    :chosen => not leg.has_more
      and leg.routes is [used]
      and allowed.has(used)
      and choice is some(made)
      and made.names(network, from, used, leg.to)
      and any shown: List<Route> {
        is_listing(network, allowed, from, shown, leg.to) and not has_newer(shown, made.confirmed)
      }
  }
}

spec fn Choice.names(self, network: Network, from: Size, route: [Step], to: Size) -> Bool {
  network.is_route(from, route, to) and network.is_named(route, @relationships)
}

spec fn shows_best(network: Network, scope: Scope, from: Size, leg: Leg) -> Bool {
  is_listing(network, scope, from, leg.routes, leg.to)
    and leg.has_more == not are_all(network, scope, from, leg.routes, leg.to)
}

// Says that one of the routes uses a relationship that was registered after the confirmation.
spec fn has_newer(routes: [Route], confirmed: Confirmation) -> Bool {
  any route in routes {
    any step in route { step.relationship >= confirmed.known_count }
  }
}

// Says that none of the leg's 20 best candidates, allowed or not, is newer than the subject.
spec fn subject_stands(network: Network, subject: Subject, from: Size, leg: Leg) -> Bool {
  network.relationships.size <= subject.confirmed.known_count or any shown: List<Route> {
    is_listing(network, Scope { via: leg.via }, from, shown, leg.to)
      and not has_newer(shown, subject.confirmed)
  }
}

// Says that these are all of the scope's routes, or else the 20 best.
spec fn is_listing(network: Network, scope: Scope, from: Size, routes: [Route], to: Size) -> Bool {
  are_best(network, scope, from, routes, to)
    and (routes.size == 20 or (routes.size < 20 and are_all(network, scope, from, routes, to)))
}

// Says that if any allowed route counts each row once, the leg's first route does, whether or not
// unmatched rows are kept.
spec fn shows_any_safe_route(network: Network, subject: Subject?, from: Size, leg: Leg) -> Bool {
  allowed = Scope { subject, via: leg.via }
  every route: Route {
    every keep_unmatched: Bool {
      if allowed.is_route(network, from, route, leg.to)
          and allows_only_one(network, route, keep_unmatched) {
        leg.routes is [first, ..] and allows_only_one(network, first, keep_unmatched)
      }
    }
  }
}

// Says that for each of the scope's routes that's newer than the confirmation, an older one is
// at least as good.
spec fn hides_no_better_route(
  network: Network,
  scope: Scope,
  from: Size,
  to: Size,
  confirmed: Confirmation,
) -> Bool {
  every route: Route {
    if scope.is_route(network, from, route, to) and has_newer([route], confirmed) {
      any older: Route {
        scope.is_route(network, from, older, to)
          and not has_newer([older], confirmed)
          and is_no_worse(network, older, route)
      }
    }
  }
}

spec fn choice_hides_nothing_better(
  network: Network,
  subject: Subject?,
  from: Size,
  leg: Leg,
  choices: [Choice],
) -> Bool {
  choice = choices.first_where(each => network.tables.get(leg.to) == each.to) else return false
  hides_no_better_route(network, Scope { subject, via: leg.via }, from, leg.to, choice.confirmed)
}

// Says that the step is a whole route to the leg's table, which the leg doesn't list and which no
// engineer has ruled out. A leg that has a via, or has no route, has none of those.
pub spec fn is_unlisted(
  network: Network,
  subject: Subject?,
  from: Size,
  leg: Leg,
  choices: [Choice],
  step: Step,
) -> Bool {
  choice = choices.first_where(each => network.tables.get(leg.to) == each.to)
  is_ruled_out = (leg.decision is :chosen
      and choice is some(made)
      and step.relationship < made.confirmed.known_count)
    or (subject is some(given)
      and step.relationship < given.confirmed.known_count
      and not given.steps.has(step))

  leg.via.size == 0
    and leg.decision is not :no_route
    and network.is_registered(step)
    and step.from == from
    and step.to == leg.to
    and not (any route in leg.routes { route is [only] and only == step })
    and not is_ruled_out
}

// Says that these have all of the legs' unlisted steps, and no others.
pub spec fn are_unlisted(
  network: Network,
  subject: Subject?,
  from: Size,
  legs: [Leg],
  choices: [Choice],
  unlisted: [Unlisted],
) -> Bool {
  (every leg in legs {
    every step: Step {
      if is_unlisted(network, subject, from, leg, choices, step) {
        any each in unlisted { each.to == leg.to and each.steps.has(step) }
      }
    }
  })
    and every each in unlisted {
      each.steps.size > 0 and every step in each.steps {
        step.to == each.to
          and any leg in legs { is_unlisted(network, subject, from, leg, choices, step) }
      }
    }
}
