// Says in words where a plan's rows multiply or disappear, where its routes differ, and which
// routes of one join are unlisted.
import ./contents { Contents, Row }
import ./joins { JoinTree, allows_loss, allows_several, matches_of }
import ./network { Network, Route, Step }
import ./planner { Context, Leg, Plan, has_its_unlisted, is_unlisted }
import ./warehouse { Name }

part terms/warnings, proofs/warnings

pub type Kind =
  | rows_multiply
  | rows_disappear
  | routes_differ
  | choice_outdated
  | subject_outdated
  | route_unlisted
  | several_roles
  | no_route

// `table` is where it happens: the one that's joined, or the one at which routes part.
pub data Warning { kind: Kind, table: Name, relationships: List<Name>, message: Text }

// The hazards of a route that may not be used are left to `of_route`.
pub fn of_plan(network: Network, plan: Plan) -> List<Warning> {
  claim are_hazards_of_plan(result, network, plan)
  claim every leg in plan.legs {
    if leg.decision is :undecided | :choice_outdated | :subject_outdated {
      explain_forks(result, network, leg.routes)
    }
  }

  claim spell_unlisted(result, network, plan.legs)

  var warnings = Set.of(plan.legs.flat_map(leg => of_leg(network, plan, leg)))
  warnings.extend(plan.legs.filter_map(leg => route_unlisted(network, plan.from, leg)))
  if plan.outcome is :safe(tree) | :unsafe(tree) { warnings.extend(of_roles(network, tree)) }
  prove every leg in plan.legs {
    every warning in of_leg(network, plan, leg) { warnings.keys().has(warning) }
  }

  warnings.keys()
}

fn of_leg(network: Network, plan: Plan, leg: Leg) -> List<Warning> {
  claim if leg.decision is :only_route | :chosen {
    leg.routes is [route, ..] and are_hazards_of(result, network, route, plan.keep_unmatched)
  } else {
    every warning in result { warning.kind is not :rows_multiply | :rows_disappear }
  }

  claim if leg.decision is :undecided | :choice_outdated | :subject_outdated {
    explain_forks(result, network, leg.routes)
  }

  claim every warning in result { warning.kind is not :route_unlisted }

  match leg.decision {
    :only_route | :chosen => of_route(network, plan.from, leg.routes[0], plan.keep_unmatched)
    :undecided => of_forks(network, leg)
    :choice_outdated => of_forks(network, leg) + [choice_outdated(network.tables[leg.to])]
    :subject_outdated => {
      name = plan.subject else panic("only a subject can be outdated")
      of_forks(network, leg) + [subject_outdated(name, network.tables[leg.to])]
    }
    :no_route => [
      no_route(
        plan.subject,
        network.tables[plan.from],
        network.tables[leg.to],
        network.names_of(leg.via),
      ),
    ]
  }
}

pub fn of_route(
  network: Network,
  from: Size,
  route: [Step],
  keep_unmatched: Bool,
) -> List<Warning> {
  claim are_hazards_of(result, network, route, keep_unmatched)

  route.flat_map(step => of_step(network, network.tables[from], step, keep_unmatched))
}

fn of_step(network: Network, measured: Name, step: Step, keep_unmatched: Bool) -> List<Warning> {
  claim point_out(result, network, step, keep_unmatched)
  claim every warning in result { warning.is_hazard_of(network, step, keep_unmatched) }

  (near, far) = (network.tables[step.from], network.tables[step.to])
  matches = matches_of(network, step)
  var warnings = List<Warning>()
  if matches.may_multiply {
    warnings.push(Warning {
      kind: :rows_multiply,
      table: far,
      relationships: [network.name_of(step)],
      message: "A row of {near} may match several rows of {far}, "
        + "so a row of {measured} may be counted several times.",
    })
  }

  if matches.loses_rows(keep_unmatched) {
    warnings.push(Warning {
      kind: :rows_disappear,
      table: far,
      relationships: [network.name_of(step)],
      message: "A row of {near} may match no row of {far}, so a row of {measured} may be left out.",
    })
  }

  warnings
}

fn no_route(subject: Name?, from: Name, to: Name, via: [Name]) -> Warning {
  message = match subject {
    some(name) if not via.is_empty() =>
      "The subject {name} has no route from {from} to {to} that begins with {via.join(", ")}."
    some(name) => "The subject {name} has no route from {from} to {to}."
    none => "No registered relationships lead from {from} to {to}."
  }

  Warning { kind: :no_route, table: to, relationships: [], message }
}

fn choice_outdated(to: Name) -> Warning {
  message = "A route to {to} has been registered since an engineer chose one. "
    + `To confirm the choice, save it again with "confirm": true.`
  Warning { kind: :choice_outdated, table: to, relationships: [], message }
}

fn subject_outdated(subject: Name, to: Name) -> Warning {
  message = "A route to {to} has been registered since an engineer saved the subject {subject}. "
    + `To confirm the subject, save it again with "confirm": true.`
  Warning { kind: :subject_outdated, table: to, relationships: [], message }
}

fn route_unlisted(network: Network, from: Size, leg: Leg) -> Warning? {
  claim if result is some(warning) {
    warning.spells_unlisted(network, leg)
  } else {
    leg.unlisted.size == 0
  }

  if leg.unlisted.is_empty() { return none }

  (to, relationships) = (network.tables[leg.to], network.names_of(leg.unlisted))
  message = "A route that isn't listed joins {network.tables[from]} directly to {to}, by "
    + "{relationships.join(" or ")}. It means something else, and no engineer has ruled it out."
  Warning { kind: :route_unlisted, table: to, relationships, message }
}

// No route repeats a table, but the routes chosen for two fields may reach one in different ways.
fn of_roles(network: Network, tree: JoinTree) -> List<Warning> {
  claim every warning in result { warning.kind is :several_roles }

  tree.joins.group_by(join => join.step.to).filter_map((at, arrivals) => {
    if arrivals.size == 1 { return none }
    Warning {
      kind: :several_roles,
      table: network.tables[at],
      relationships: Set.of(arrivals.map(join => network.name_of(join.step))).keys(),
      message: "The chosen routes reach {network.tables[at]} in {arrivals.size} ways, which mean "
        + "different things, so it's joined once for each.",
    }
  })
}

fn of_forks(network: Network, leg: Leg) -> List<Warning> {
  claim every warning in result { warning.kind is :routes_differ }
  claim explain_forks(result, network, leg.routes)

  steps_at = forks(leg.routes)
  warnings = steps_at.map((at, steps) => routes_differ(network, leg.to, at, steps))
  prove every at, steps in steps_at {
    any warning in warnings { warning.names_all(network, at, steps) }
  }

  warnings
}

fn routes_differ(network: Network, to: Size, at: Size, steps: [Step]) -> Warning {
  claim result.names_all(network, at, steps)

  relationships = steps.map(step => network.name_of(step))
  message = "Routes to {network.tables[to]} part at {network.tables[at]}, by "
    + "{relationships.join(" or ")}. They mean different things, so an engineer has to choose."
  Warning { kind: :routes_differ, table: network.tables[at], relationships, message }
}

// Returns each table at which two of the routes first part, with the steps that they take there.
fn forks(routes: [Route]) -> Map<Size, List<Step>> {
  claim every j in 0..routes.size {
    every i in 0..j { has_fork(result, routes[i], routes[j]) }
  }

  var steps_at = Map<Size, List<Step>>()
  for position, later in routes {
    for done, earlier in routes[..position] {
      invariant every j in 0..position {
        every i in 0..j { has_fork(steps_at, routes[i], routes[j]) }
      }

      invariant every i in 0..done { has_fork(steps_at, routes[i], later) }

      // Both end at their first visit to the same table, so they differ before either runs out.
      var at = 0
      while earlier[at] == later[at] { at += 1 }

      edit steps = steps_at.get_or_insert(earlier[at].from, [])
      steps.push_unique(earlier[at])
      steps.push_unique(later[at])
    }
  }

  steps_at
}
