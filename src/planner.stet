// Decides how to get from a measure's table to the tables of its fields, and whether that's safe.
import ./contents { is_harmless, loses_no_row }
import ./joins { JoinTree, allows_only_one, counts_once, has_needed_types }
import ./network { Confirmation, Network, Route, Step }
import ./ranking { are_all, are_best, is_no_worse }
import ./scope { Scope, Subject, begins_with }
import ./search { Found }
import ./warehouse { Name }

part terms/planner, proofs/planner

// The most routes that are shown to one table.
pub const max_routes = 20

// The most steps in all of a plan's routes. The routes to any one goal fit in this.
pub const max_steps = 20_000

// An engineer's choice of a route from the measure's table.
pub data Choice { to: Name, relationships: List<Name>, confirmed: Confirmation }

// What all of a question's routes are decided by. `from` is the measure's table.
pub data Context {
  network: read Network,
  from: Size,
  choices: [Choice] = [],
  subject: read Subject? = none,
}

pub table Decision | is_settled: Bool {
  only_route       | true
  chosen           | true
  undecided        | false
  choice_outdated  | false
  subject_outdated | false
  no_route         | false
}

// A table to reach, by a route that begins with `via`.
pub data Goal { to: Size, via: Route = [] }

// The routes to one goal.
pub data Leg {
  to: Size,
  via: Route,
  decision: Decision,
  routes: List<Route>,  // just the one to use, if it's settled
  has_more: Bool,
  unlisted: List<Step>,  // the routes of one join that aren't listed or ruled out, oldest first
}

// A plan only has joins once every leg is settled.
pub type Outcome = safe(JoinTree) | unsafe(JoinTree) | ambiguous | unreachable

pub data Plan {
  from: Size,
  subject: Name?,
  keep_unmatched: Bool,
  legs: List<Leg>,
  outcome: Outcome,
}

pub data TooLarge {}

// Plans the measure, broken down by fields in the goals' tables.
pub fn plan(context: Context, goals: [Goal], keep_unmatched: Bool = false) -> Plan {
  proved require every goal in goals { context.network.is_path(context.from, goal.via) }

  // Whatever the warehouse holds, a safe plan neither repeats a charge nor loses one.
  claim if succeeds and result.outcome is :safe(tree) {
    tree.root == context.from and is_harmless(context.network, tree)
  }

  // With `keep_unmatched`, even an unsafe plan loses none.
  claim if succeeds and keep_unmatched and result.outcome is :safe(tree) | :unsafe(tree) {
    loses_no_row(context.network, tree)
  }

  // There's a leg for each goal, which hides no route.
  claim if succeeds {
    result.from == context.from
      and result.legs.size == goals.size
      and every at, leg in result.legs {
        leg.to == goals[at].to and leg.via == goals[at].via and is_honest(context, leg)
      }
  }

  // Nobody is led to think that there's no safe route when there is one.
  claim if succeeds {
    every leg in result.legs {
      if leg.decision is not :chosen { shows_any_safe_route(context, leg.via, leg.routes, leg.to) }
    }
  }

  // A choice never hides a newer route that's better than all of those that were chosen among.
  claim if succeeds {
    every leg in result.legs {
      if leg.decision is :chosen { choice_hides_nothing_better(context, leg) }
    }
  }

  // Nor does a subject, and it settles nothing while one of the 20 best candidates is newer.
  claim if succeeds and context.subject is some(given) {
    every leg in result.legs {
      if leg.decision is not :no_route | :subject_outdated {
        subject_stands(context, given, leg.via, leg.to)
          and hides_no_better_route(context, Scope { via: leg.via }, leg.to, given.confirmed)
      }
    }
  }

  // However low it ranks, a route of one join is only passed over if an engineer has ruled it out.
  claim if succeeds {
    every leg in result.legs { has_its_unlisted(context, leg) }
  }

  // Joins are only given if no route is in doubt. They're the steps of those routes, and no others.
  claim if succeeds and result.outcome is :safe(tree) | :unsafe(tree) {
    every leg in result.legs {
      leg.decision is :only_route | :chosen and leg.routes is [route] and every step in route {
        any join in tree.joins { join.step == step }
      }
    }
  }

  claim if succeeds and result.outcome is :safe(tree) | :unsafe(tree) {
    tree.root == context.from
      and tree.joins.all_distinct(join => (join.source, join.step))
      and every join in tree.joins {
        context.network.is_registered(join.step)
          and any leg in result.legs { leg.routes is [route] and route.has(join.step) }
      }
  }

  claim if succeeds and result.outcome is :safe(tree) | :unsafe(tree) {
    has_needed_types(context.network, tree.joins, keep_unmatched)
  }

  // The legs are worked out without `keep_unmatched`, so it changes no route, order or decision.
  claim if succeeds {
    result.keep_unmatched == keep_unmatched
      and every at, leg in result.legs { leg == plan_leg(context, goals[at]) }
  }

  // A query in a subject joins only by that subject's steps, in their directions.
  claim if succeeds
      and context.subject is some(given)
      and result.outcome is :safe(tree) | :unsafe(tree) {
    every join in tree.joins { given.steps.has(join.step) }
  }

  // Whatever is decided, nobody is shown the destination's region for the origin's.
  claim if succeeds {
    every leg in result.legs {
      every route in leg.routes { begins_with(route, leg.via) }
    }
  }

  claim if succeeds {
    (result.outcome is :safe(_)) == every leg in result.legs {
      leg.decision is :only_route | :chosen
        and every route in leg.routes { allows_only_one(context.network, route, keep_unmatched) }
    }
  }

  claim if succeeds {
    (result.outcome is :unreachable) == any leg in result.legs { leg.decision is :no_route }
  }

  claim if succeeds and result.outcome is :ambiguous {
    any leg in result.legs {
      leg.decision is :undecided | :choice_outdated | :subject_outdated
    }
  }

  // A question with one goal is never too large, in a catalog that's within its limit.
  claim if goals.size <= 1 and context.network.tables.size <= 1_000 { succeeds }

  var legs = List<Leg>(), step_count = 0
  for at, goal in goals {
    invariant if at == 0 { step_count == 0 }

    leg = plan_leg(context, goal)
    step_count += leg.routes.sum(route => route.size)
    if step_count > max_steps { fail TooLarge {} }
    legs.push(leg)
  }

  outcome = outcome_of(context, legs, keep_unmatched)
  Plan { from: context.from, subject: context.subject?.name, keep_unmatched, legs, outcome }
}

// The first of these rules that applies decides the leg.
fn plan_leg(context: Context, goal: Goal) -> Leg {
  proved require context.network.is_path(context.from, goal.via)
  claim result.to == goal.to and result.via == goal.via and is_honest(context, result)
  claim has_its_unlisted(context, result)
  claim if result.decision is :chosen {
    choice_hides_nothing_better(context, result)
  } else {
    shows_any_safe_route(context, goal.via, result.routes, goal.to)
  }

  claim if context.subject is some(given) and result.decision is not :no_route | :subject_outdated {
    subject_stands(context, given, goal.via, goal.to)
      and hides_no_better_route(context, Scope { via: goal.via }, goal.to, given.confirmed)
  }

  claim result.routes.size <= 20
    and every route in result.routes { route.size <= context.network.tables.size }

  allowed = Scope { subject: context.subject, via: goal.via }
  best = best_routes(context, allowed, goal.to)
  proof safe_route_is_first(context, allowed, best.routes, goal.to)
  if best.routes.is_empty() { return leg_of(context, goal, :no_route, best) }

  prove allowed.is_route(context.network, context.from, best.routes[0], goal.to)
  if outdating_candidates(context, goal) is some(candidates) {
    proof safe_route_is_first(context, Scope { via: goal.via }, candidates.routes, goal.to)
    return leg_of(context, goal, :subject_outdated, candidates)
  }

  if best.routes.size == 1 { return leg_of(context, goal, :only_route, best) }

  choice = context.choices.first_where(each => each.to == context.network.tables[goal.to])
    else return leg_of(context, goal, :undecided, best)
  route = context.network.route_by(context.from, choice.relationships, goal.to)
    else panic("a chosen route's relationships can't be deleted or moved")
  if not allowed.allows(route) { return leg_of(context, goal, :undecided, best) }
  if any_is_newer(best.routes, choice.confirmed) {
    return leg_of(context, goal, :choice_outdated, best)
  }

  proof context.network.path_is_short(context.from, route)
  prove is_listing(context, allowed, best.routes, goal.to)
    and not has_newer(best.routes, choice.confirmed)
  proof listing_hides_nothing_better(context, allowed, best.routes, goal.to, choice.confirmed)
  leg_of(context, goal, :chosen, Found { routes: [route], has_more: false }, choice.confirmed)
}

fn best_routes(context: Context, scope: Scope, to: Size) -> Found {
  proved require context.network.is_path(context.from, scope.via)
  claim shows_best(context, scope, result.routes, result.has_more, to)
  claim every route in result.routes { route.size <= context.network.tables.size } by {
    context.network.path_is_short(context.from, route)
  }

  ranking.best_routes(context.network, scope, context.from, to, max_routes)
}

// Returns the goal's best candidates, allowed or not, if one of them is newer than the subject.
fn outdating_candidates(context: Context, goal: Goal) -> Found? {
  proved require context.network.is_path(context.from, goal.via)
  claim if result is some(found) {
    shows_best(context, Scope { via: goal.via }, found.routes, found.has_more, goal.to)
      and context.subject is some(given)
      and has_newer(found.routes, given.confirmed)
      and every route in found.routes { route.size <= context.network.tables.size }
  }

  claim if result is none and context.subject is some(given) {
    subject_stands(context, given, goal.via, goal.to)
      and hides_no_better_route(context, Scope { via: goal.via }, goal.to, given.confirmed)
  }

  // There's no need for a second search if nothing has been registered since.
  subject = try context.subject
  if not context.network.has_any_newer_than(subject.confirmed) { return none }

  whole = Scope { via: goal.via }
  candidates = best_routes(context, whole, goal.to)
  if any_is_newer(candidates.routes, subject.confirmed) { return candidates }

  proof listing_hides_nothing_better(context, whole, candidates.routes, goal.to, subject.confirmed)
  none
}

fn any_is_newer(routes: [Route], confirmed: Confirmation) -> Bool {
  routes.any(route => route.any(step => step.is_newer_than(confirmed)))
}

// Returns the leg that lists these routes. For a chosen one, pass when its choice was confirmed.
fn leg_of(
  context: Context,
  goal: Goal,
  decision: Decision,
  take listed: Found,
  chosen: Confirmation? = none,
) -> Leg {
  proved require chosen
    == if decision is :chosen { choice_of(context, goal.to)?.confirmed } else { none }
  claim result.to == goal.to and result.via == goal.via and result.decision == decision
  claim result.routes == old listed.routes and result.has_more == old listed.has_more
  claim has_its_unlisted(context, result)

  unlisted: List<Step> = if goal.via.is_empty() and decision is not :no_route {
    context.network.exits[context.from].filter(step => {
      step.to == goal.to
        and not listed.routes.has([step])
        and not is_ruled_out(step, context.subject, chosen)
    })
  } else {
    []
  }

  Found { routes, has_more } = take listed
  Leg { to: goal.to, via: goal.via, decision, routes, has_more, unlisted }
}

// An engineer has ruled a step out by passing over it, in a choice or in the subject.
fn is_ruled_out(step: Step, subject: Subject?, chosen: Confirmation?) -> Bool {
  (chosen is some(confirmed) and not step.is_newer_than(confirmed))
    or (subject is some(given)
      and not step.is_newer_than(given.confirmed)
      and not given.steps.has(step))
}

fn outcome_of(context: Context, legs: [Leg], keep_unmatched: Bool) -> Outcome {
  proved require every leg in legs {
    if leg.decision.is_settled {
      leg.routes is [route] and context.network.is_route(context.from, route, leg.to)
    }
  }

  claim if result is :safe(tree) { is_harmless(context.network, tree) }
  claim if keep_unmatched and result is :safe(tree) | :unsafe(tree) {
    loses_no_row(context.network, tree)
  }

  if legs.any(leg => leg.decision is :no_route) { return :unreachable }
  if legs.any(leg => not leg.decision.is_settled) { return :ambiguous }

  routes = legs.map(leg => leg.routes[0])
  tree = JoinTree(context.network, context.from, routes, keep_unmatched)
  is_safe = routes.all(route => counts_once(context.network, route, keep_unmatched))
  proof if is_safe or keep_unmatched { contents.rows_are_kept(context.network, tree) }
  if is_safe { :safe(tree) } else { :unsafe(tree) }
}
