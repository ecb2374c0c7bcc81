// Decides how to get from a measure's table to the tables of its fields, and whether that's safe.
import ./contents { is_harmless, loses_no_row }
import ./joins { JoinTree, allows_only_one, counts_once, has_needed_types }
import ./network { Confirmation, Network, Route, Step }
import ./ranking { are_all, are_best, is_no_worse }
import ./scope { Scope, Subject, begins_with }
import ./warehouse { Name }

part terms/planner, proofs/planner

// The most routes that are shown to one table.
pub const max_routes = 20

// The most steps in all of a plan's routes. The routes to any one goal fit in this.
pub const max_steps = 20_000

// An engineer's choice of a route from the measure's table.
pub data Choice { to: Name, relationships: List<Name>, confirmed: Confirmation }

pub table Decision | is_settled: Bool {
  only_route       | true
  chosen           | true
  undecided        | false
  choice_outdated  | false
  subject_outdated | false
  no_route         | false
}

// A table to reach, by a route that begins with `via`.
pub data Goal { to: Size, via: Route = [] }

// The routes to one goal. If it's settled, there's just the one to use.
pub data Leg { to: Size, via: Route, decision: Decision, routes: List<Route>, has_more: Bool }

// The routes of one join to a table, oldest first, that aren't listed and that no engineer has
// ruled out.
pub data Unlisted { to: Size, steps: List<Step> }

// A plan only has joins once every leg is settled.
pub type Outcome = safe(JoinTree) | unsafe(JoinTree) | ambiguous | unreachable

pub data Plan {
  from: Size,
  subject: Name?,
  keep_unmatched: Bool,
  legs: List<Leg>,
  unlisted: List<Unlisted>,  // for each leg that has any
  outcome: Outcome,
}

pub data TooLarge {}

// Plans a measure in the table `from`, broken down by fields in the goals' tables.
pub fn plan(
  network: Network,
  from: Size,
  goals: [Goal],
  choices: [Choice] = [],
  subject: Subject? = none,
  keep_unmatched: Bool = false,
) -> Plan {
  proved require every goal in goals { network.is_path(from, goal.via) }

  // Whatever the warehouse holds, a safe plan neither repeats a charge nor loses one.
  claim if succeeds and result.outcome is :safe(tree) {
    tree.root == from and is_harmless(network, tree)
  }

  // With `keep_unmatched`, even an unsafe plan loses none.
  claim if succeeds and keep_unmatched and result.outcome is :safe(tree) | :unsafe(tree) {
    loses_no_row(network, tree)
  }

  // There's a leg for each goal, which hides no route.
  claim if succeeds {
    result.from == from and result.legs.size == goals.size and every at, leg in result.legs {
      leg.to == goals[at].to
        and leg.via == goals[at].via
        and is_honest(network, subject, from, leg, choices)
    }
  }

  // Nobody is led to think that there's no safe route when there is one.
  claim if succeeds {
    every leg in result.legs {
      if leg.decision is not :chosen { shows_any_safe_route(network, subject, from, leg) }
    }
  }

  // A choice never hides a newer route that's better than all of those that were chosen among.
  claim if succeeds {
    every leg in result.legs {
      if leg.decision is :chosen {
        choice_hides_nothing_better(network, subject, from, leg, choices)
      }
    }
  }

  // Nor does a subject, and it settles nothing while one of the 20 best candidates is newer.
  claim if succeeds and subject is some(given) {
    every leg in result.legs {
      if leg.decision is not :no_route | :subject_outdated {
        subject_stands(network, given, from, leg)
          and hides_no_better_route(network, Scope { via: leg.via }, from, leg.to, given.confirmed)
      }
    }
  }

  // However low it ranks, a direct route is only passed over if an engineer has ruled it out.
  claim if succeeds {
    are_unlisted(network, subject, from, result.legs, choices, result.unlisted)
  }

  // Joins are only given if no route is in doubt. They're the steps of those routes, and no others.
  claim if succeeds and result.outcome is :safe(tree) | :unsafe(tree) {
    every leg in result.legs {
      leg.decision is :only_route | :chosen and leg.routes is [route] and every step in route {
        any join in tree.joins { join.step == step }
      }
    }
  }

  claim if succeeds and result.outcome is :safe(tree) | :unsafe(tree) {
    tree.root == from
      and tree.joins.all_distinct(join => (join.source, join.step))
      and every join in tree.joins {
        network.is_registered(join.step)
          and any leg in result.legs { leg.routes is [route] and route.has(join.step) }
      }
  }

  claim if succeeds and result.outcome is :safe(tree) | :unsafe(tree) {
    has_needed_types(network, tree.joins, keep_unmatched)
  }

  // The legs are worked out without `keep_unmatched`, so it changes no route, order or decision.
  claim if succeeds {
    result.keep_unmatched == keep_unmatched and every at, leg in result.legs {
      leg == plan_leg(network, subject, from, goals[at], choices)
    }
  }

  // A query in a subject joins only by that subject's steps, in their directions.
  claim if succeeds and subject is some(given) and result.outcome is :safe(tree) | :unsafe(tree) {
    every join in tree.joins { given.steps.has(join.step) }
  }

  // Whatever is decided, nobody is shown the destination's region for the origin's.
  claim if succeeds {
    every leg in result.legs {
      every route in leg.routes { begins_with(route, leg.via) }
    }
  }

  claim if succeeds {
    (result.outcome is :safe(_)) == every leg in result.legs {
      leg.decision is :only_route | :chosen
        and every route in leg.routes { allows_only_one(network, route, keep_unmatched) }
    }
  }

  claim if succeeds {
    (result.outcome is :unreachable) == any leg in result.legs { leg.decision is :no_route }
  }

  claim if succeeds and result.outcome is :ambiguous {
    any leg in result.legs {
      leg.decision is :undecided | :choice_outdated | :subject_outdated
    }
  }

  // A question with one goal is never too large, in a catalog that's within its limit.
  claim if goals.size <= 1 and network.tables.size <= 1_000 { succeeds }

  var legs = List<Leg>(), step_count = 0
  for at, goal in goals {
    invariant if at == 0 { step_count == 0 }

    leg = plan_leg(network, subject, from, goal, choices)
    step_count += leg.routes.sum(route => route.size)
    if step_count > max_steps { fail TooLarge {} }
    legs.push(leg)
  }

  outcome = outcome_of(network, from, legs, keep_unmatched)
  unlisted = unlisted_of(network, subject, from, legs, choices)
  Plan { from, subject: subject?.name, keep_unmatched, legs, unlisted, outcome }
}

fn plan_leg(network: Network, subject: Subject?, from: Size, goal: Goal, choices: [Choice]) -> Leg {
  proved require network.is_path(from, goal.via)
  claim result.to == goal.to
    and result.via == goal.via
    and is_honest(network, subject, from, result, choices)
  claim if result.decision is :chosen {
    choice_hides_nothing_better(network, subject, from, result, choices)
  } else {
    shows_any_safe_route(network, subject, from, result)
  }

  claim if subject is some(given) and result.decision is not :no_route | :subject_outdated {
    subject_stands(network, given, from, result)
      and hides_no_better_route(network, Scope { via: goal.via }, from, goal.to, given.confirmed)
  }

  claim result.routes.size <= 20
    and every route in result.routes { route.size <= network.tables.size }

  Goal { to, via } = goal
  allowed = Scope { subject, via }
  open = undecided_leg(network, allowed, from, to)
  if open.routes.size == 0 { return Leg { ..open, decision: :no_route } }

  prove allowed.is_route(network, from, open.routes[0], to)

  // There's no need for a second search if nothing has been registered since.
  if subject is some(given) and network.has_any_newer_than(given.confirmed) {
    candidates = undecided_leg(network, Scope { via }, from, to)
    if candidates.is_newer_than(given.confirmed) {
      proof safe_route_is_first(network, subject, from, candidates)
      return Leg { ..candidates, decision: :subject_outdated }
    }

    proof listing_hides_nothing_better(
      network,
      Scope { via },
      from,
      candidates.routes,
      to,
      given.confirmed,
    )
  }

  if open.routes.size == 1 { return Leg { ..open, decision: :only_route } }

  choice = choices.first_where(each => each.to == network.tables[to]) else return open
  route = network.route_by(from, choice.relationships, to)
    else panic("a chosen route's relationships can't be deleted or moved")
  if not allowed.allows(route) { return open }
  if open.is_newer_than(choice.confirmed) { return Leg { ..open, decision: :choice_outdated } }

  proof network.path_is_short(from, route)
  prove is_listing(network, allowed, from, open.routes, to)
    and not has_newer(open.routes, choice.confirmed)
  proof listing_hides_nothing_better(network, allowed, from, open.routes, to, choice.confirmed)
  Leg { to, via, decision: :chosen, routes: [route], has_more: false }
}

fn undecided_leg(network: Network, scope: Scope, from: Size, to: Size) -> Leg {
  proved require network.is_path(from, scope.via)
  claim result.to == to
    and result.via == scope.via
    and result.decision is :undecided
    and shows_best(network, scope, from, result)
  claim every route in result.routes { route.size <= network.tables.size } by {
    network.path_is_short(from, route)
  }

  found = ranking.best_routes(network, scope, from, to, max_routes)
  Leg { to, via: scope.via, decision: :undecided, routes: found.routes, has_more: found.has_more }
}

fn Leg.is_newer_than(self, confirmed: Confirmation) -> Bool {
  @routes.any(route => route.any(step => step.is_newer_than(confirmed)))
}

fn unlisted_of(
  network: Network,
  subject: Subject?,
  from: Size,
  legs: [Leg],
  choices: [Choice],
) -> List<Unlisted> {
  claim are_unlisted(network, subject, from, legs, choices, result)

  legs
    .map(leg => Unlisted {
      to: leg.to,
      steps: unlisted_steps(network, subject, from, leg, choices),
    })
    .filter(each => not each.steps.is_empty())
}

fn unlisted_steps(
  network: Network,
  subject: Subject?,
  from: Size,
  leg: Leg,
  choices: [Choice],
) -> List<Step> {
  claim every step: Step {
    result.has(step) == is_unlisted(network, subject, from, leg, choices, step)
  }

  if not leg.via.is_empty() or leg.decision is :no_route { return [] }

  var steps = network.exits[from].filter(step => step.to == leg.to and not leg.routes.has([step]))
  if leg.decision is :chosen {
    choice = choices.first_where(each => each.to == network.tables[leg.to])
      else panic("a chosen leg has a choice")
    steps.retain(step => step.is_newer_than(choice.confirmed))
  }

  if subject is some(given) {
    steps.retain(step => step.is_newer_than(given.confirmed) or given.steps.has(step))
  }

  steps
}

fn outcome_of(network: Network, from: Size, legs: [Leg], keep_unmatched: Bool) -> Outcome {
  proved require every leg in legs {
    if leg.decision.is_settled {
      leg.routes is [route] and network.is_route(from, route, leg.to)
    }
  }

  claim if result is :safe(tree) { is_harmless(network, tree) }
  claim if keep_unmatched and result is :safe(tree) | :unsafe(tree) { loses_no_row(network, tree) }

  if legs.any(leg => leg.decision is :no_route) { return :unreachable }
  if legs.any(leg => not leg.decision.is_settled) { return :ambiguous }

  routes = legs.map(leg => leg.routes[0])
  tree = JoinTree(network, from, routes, keep_unmatched)
  is_safe = routes.all(route => counts_once(network, route, keep_unmatched))
  proof if is_safe or keep_unmatched { contents.rows_are_kept(network, tree) }
  if is_safe { :safe(tree) } else { :unsafe(tree) }
}
