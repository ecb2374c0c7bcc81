// Decides how to get from a measure's table to the tables of its fields, and whether that's safe.
import ./contents { is_harmless, loses_no_row }
import ./joins { JoinTree, allows_only_one, counts_once, has_needed_types }
import ./network { Confirmation, Network, Route, Step }
import ./ranking { are_all, are_best, is_no_worse }
import ./scope { Scope, Subject, begins_with }
import ./warehouse { Name }

part terms/planner, proofs/planner

// The most routes that are shown to one table.
pub const max_routes = 20

// The most steps in all of a plan's routes. The routes to any one goal fit in this.
pub const max_steps = 20_000

// An engineer's choice of a route from the measure's table.
pub data Choice { to: Name, relationships: List<Name>, confirmed: Confirmation }

// What all of a question's routes are decided by. `from` is the measure's table.
pub data Context {
  network: read Network,
  from: Size,
  choices: [Choice] = [],
  subject: read Subject? = none,
}

pub table Decision | is_settled: Bool {
  only_route       | true
  chosen           | true
  undecided        | false
  choice_outdated  | false
  subject_outdated | false
  no_route         | false
}

// A table to reach, by a route that begins with `via`.
pub data Goal { to: Size, via: Route = [] }

// The routes to one goal. If it's settled, there's just the one to use.
pub data Leg { to: Size, via: Route, decision: Decision, routes: List<Route>, has_more: Bool }

// The routes of one join to a table, oldest first, that aren't listed and that no engineer has
// ruled out.
pub data Unlisted { to: Size, steps: List<Step> }

// A plan only has joins once every leg is settled.
pub type Outcome = safe(JoinTree) | unsafe(JoinTree) | ambiguous | unreachable

pub data Plan {
  from: Size,
  subject: Name?,
  keep_unmatched: Bool,
  legs: List<Leg>,
  unlisted: List<Unlisted>,  // for each leg that has any
  outcome: Outcome,
}

pub data TooLarge {}

// Plans the measure, broken down by fields in the goals' tables.
pub fn plan(context: Context, goals: [Goal], keep_unmatched: Bool = false) -> Plan {
  proved require every goal in goals { context.network.is_path(context.from, goal.via) }

  // Whatever the warehouse holds, a safe plan neither repeats a charge nor loses one.
  claim if succeeds and result.outcome is :safe(tree) {
    tree.root == context.from and is_harmless(context.network, tree)
  }

  // With `keep_unmatched`, even an unsafe plan loses none.
  claim if succeeds and keep_unmatched and result.outcome is :safe(tree) | :unsafe(tree) {
    loses_no_row(context.network, tree)
  }

  // There's a leg for each goal, which hides no route.
  claim if succeeds {
    result.from == context.from
      and result.legs.size == goals.size
      and every at, leg in result.legs {
        leg.to == goals[at].to and leg.via == goals[at].via and is_honest(context, leg)
      }
  }

  // Nobody is led to think that there's no safe route when there is one.
  claim if succeeds {
    every leg in result.legs {
      if leg.decision is not :chosen { shows_any_safe_route(context, leg) }
    }
  }

  // A choice never hides a newer route that's better than all of those that were chosen among.
  claim if succeeds {
    every leg in result.legs {
      if leg.decision is :chosen { choice_hides_nothing_better(context, leg) }
    }
  }

  // Nor does a subject, and it settles nothing while one of the 20 best candidates is newer.
  claim if succeeds and context.subject is some(given) {
    every leg in result.legs {
      if leg.decision is not :no_route | :subject_outdated {
        subject_stands(context, given, leg)
          and hides_no_better_route(context, Scope { via: leg.via }, leg.to, given.confirmed)
      }
    }
  }

  // However low it ranks, a direct route is only passed over if an engineer has ruled it out.
  claim if succeeds { are_unlisted(context, result.legs, result.unlisted) }

  // Joins are only given if no route is in doubt. They're the steps of those routes, and no others.
  claim if succeeds and result.outcome is :safe(tree) | :unsafe(tree) {
    every leg in result.legs {
      leg.decision is :only_route | :chosen and leg.routes is [route] and every step in route {
        any join in tree.joins { join.step == step }
      }
    }
  }

  claim if succeeds and result.outcome is :safe(tree) | :unsafe(tree) {
    tree.root == context.from
      and tree.joins.all_distinct(join => (join.source, join.step))
      and every join in tree.joins {
        context.network.is_registered(join.step)
          and any leg in result.legs { leg.routes is [route] and route.has(join.step) }
      }
  }

  claim if succeeds and result.outcome is :safe(tree) | :unsafe(tree) {
    has_needed_types(context.network, tree.joins, keep_unmatched)
  }

  // The legs are worked out without `keep_unmatched`, so it changes no route, order or decision.
  claim if succeeds {
    result.keep_unmatched == keep_unmatched
      and every at, leg in result.legs { leg == plan_leg(context, goals[at]) }
  }

  // A query in a subject joins only by that subject's steps, in their directions.
  claim if succeeds
      and context.subject is some(given)
      and result.outcome is :safe(tree) | :unsafe(tree) {
    every join in tree.joins { given.steps.has(join.step) }
  }

  // Whatever is decided, nobody is shown the destination's region for the origin's.
  claim if succeeds {
    every leg in result.legs {
      every route in leg.routes { begins_with(route, leg.via) }
    }
  }

  claim if succeeds {
    (result.outcome is :safe(_)) == every leg in result.legs {
      leg.decision is :only_route | :chosen
        and every route in leg.routes { allows_only_one(context.network, route, keep_unmatched) }
    }
  }

  claim if succeeds {
    (result.outcome is :unreachable) == any leg in result.legs { leg.decision is :no_route }
  }

  claim if succeeds and result.outcome is :ambiguous {
    any leg in result.legs {
      leg.decision is :undecided | :choice_outdated | :subject_outdated
    }
  }

  // A question with one goal is never too large, in a catalog that's within its limit.
  claim if goals.size <= 1 and context.network.tables.size <= 1_000 { succeeds }

  var legs = List<Leg>(), step_count = 0
  for at, goal in goals {
    invariant if at == 0 { step_count == 0 }

    leg = plan_leg(context, goal)
    step_count += leg.routes.sum(route => route.size)
    if step_count > max_steps { fail TooLarge {} }
    legs.push(leg)
  }

  outcome = outcome_of(context, legs, keep_unmatched)
  unlisted = unlisted_of(context, legs)
  Plan {
    from: context.from,
    subject: context.subject?.name,
    keep_unmatched,
    legs,
    unlisted,
    outcome,
  }
}

fn plan_leg(context: Context, goal: Goal) -> Leg {
  proved require context.network.is_path(context.from, goal.via)
  claim result.to == goal.to and result.via == goal.via and is_honest(context, result)
  claim if result.decision is :chosen {
    choice_hides_nothing_better(context, result)
  } else {
    shows_any_safe_route(context, result)
  }

  claim if context.subject is some(given) and result.decision is not :no_route | :subject_outdated {
    subject_stands(context, given, result)
      and hides_no_better_route(context, Scope { via: goal.via }, goal.to, given.confirmed)
  }

  claim result.routes.size <= 20
    and every route in result.routes { route.size <= context.network.tables.size }

  Goal { to, via } = goal
  allowed = Scope { subject: context.subject, via }
  open = undecided_leg(context, allowed, to)
  if open.routes.size == 0 { return Leg { ..open, decision: :no_route } }

  prove allowed.is_route(context.network, context.from, open.routes[0], to)

  // There's no need for a second search if nothing has been registered since.
  if context.subject is some(given) and context.network.has_any_newer_than(given.confirmed) {
    candidates = undecided_leg(context, Scope { via }, to)
    if candidates.is_newer_than(given.confirmed) {
      proof safe_route_is_first(context, candidates)
      return Leg { ..candidates, decision: :subject_outdated }
    }

    proof listing_hides_nothing_better(
      context,
      Scope { via },
      candidates.routes,
      to,
      given.confirmed,
    )
  }

  if open.routes.size == 1 { return Leg { ..open, decision: :only_route } }

  choice =
    context.choices.first_where(each => each.to == context.network.tables[to]) else return open
  route = context.network.route_by(context.from, choice.relationships, to)
    else panic("a chosen route's relationships can't be deleted or moved")
  if not allowed.allows(route) { return open }
  if open.is_newer_than(choice.confirmed) { return Leg { ..open, decision: :choice_outdated } }

  proof context.network.path_is_short(context.from, route)
  prove is_listing(context, allowed, open.routes, to)
    and not has_newer(open.routes, choice.confirmed)
  proof listing_hides_nothing_better(context, allowed, open.routes, to, choice.confirmed)
  Leg { to, via, decision: :chosen, routes: [route], has_more: false }
}

fn undecided_leg(context: Context, scope: Scope, to: Size) -> Leg {
  proved require context.network.is_path(context.from, scope.via)
  claim result.to == to
    and result.via == scope.via
    and result.decision is :undecided
    and shows_best(context, scope, result)
  claim every route in result.routes { route.size <= context.network.tables.size } by {
    context.network.path_is_short(context.from, route)
  }

  found = ranking.best_routes(context.network, scope, context.from, to, max_routes)
  Leg { to, via: scope.via, decision: :undecided, routes: found.routes, has_more: found.has_more }
}

fn Leg.is_newer_than(self, confirmed: Confirmation) -> Bool {
  @routes.any(route => route.any(step => step.is_newer_than(confirmed)))
}

fn unlisted_of(context: Context, legs: [Leg]) -> List<Unlisted> {
  claim are_unlisted(context, legs, result)

  legs
    .map(leg => Unlisted { to: leg.to, steps: unlisted_steps(context, leg) })
    .filter(each => not each.steps.is_empty())
}

fn unlisted_steps(context: Context, leg: Leg) -> List<Step> {
  claim every step: Step { result.has(step) == is_unlisted(context, leg, step) }

  if not leg.via.is_empty() or leg.decision is :no_route { return [] }

  var steps = context.network.exits[context.from].filter(
    step => step.to == leg.to and not leg.routes.has([step])
  )
  if leg.decision is :chosen {
    choice = context.choices.first_where(each => each.to == context.network.tables[leg.to])
      else panic("a chosen leg has a choice")
    steps.retain(step => step.is_newer_than(choice.confirmed))
  }

  if context.subject is some(given) {
    steps.retain(step => step.is_newer_than(given.confirmed) or given.steps.has(step))
  }

  steps
}

fn outcome_of(context: Context, legs: [Leg], keep_unmatched: Bool) -> Outcome {
  proved require every leg in legs {
    if leg.decision.is_settled {
      leg.routes is [route] and context.network.is_route(context.from, route, leg.to)
    }
  }

  claim if result is :safe(tree) { is_harmless(context.network, tree) }
  claim if keep_unmatched and result is :safe(tree) | :unsafe(tree) {
    loses_no_row(context.network, tree)
  }

  if legs.any(leg => leg.decision is :no_route) { return :unreachable }
  if legs.any(leg => not leg.decision.is_settled) { return :ambiguous }

  routes = legs.map(leg => leg.routes[0])
  tree = JoinTree(context.network, context.from, routes, keep_unmatched)
  is_safe = routes.all(route => counts_once(context.network, route, keep_unmatched))
  proof if is_safe or keep_unmatched { contents.rows_are_kept(context.network, tree) }
  if is_safe { :safe(tree) } else { :unsafe(tree) }
}
