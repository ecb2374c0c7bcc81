// Says in words where a plan's rows multiply or disappear, and where its routes differ.
import ./joins { JoinTree, matches_of }
import ./network { Network, Route, Step }
import ./planner { Leg, Plan }
import ./warehouse { Name }

pub type Kind =
  | rows_multiply
  | rows_disappear
  | routes_differ
  | choice_outdated
  | several_roles
  | no_route

// `table` is where it happens: the one that's joined, or the one at which routes part.
pub data Warning { kind: Kind, table: Name, relationships: List<Name>, message: Text }

// The hazards of a route that may not be used are left to `of_route`.
pub fn of_plan(network: Network, plan: Plan) -> List<Warning> {
  var warnings = Set.of(plan.legs.flat_map(leg => of_leg(network, plan.from, leg)))
  if plan.outcome is :safe(tree) | :unsafe(tree) { warnings.extend(of_roles(network, tree)) }
  warnings.keys()
}

fn of_leg(network: Network, from: Size, leg: Leg) -> List<Warning> {
  match leg.decision {
    :only_route | :chosen => of_route(network, from, leg.routes[0])
    :undecided => of_forks(network, leg)
    :choice_outdated => of_forks(network, leg) + [choice_outdated(network.tables[leg.to])]
    :no_route => [no_route(network.tables[from], network.tables[leg.to])]
  }
}

pub fn of_route(network: Network, from: Size, route: [Step]) -> List<Warning> {
  route.flat_map(step => of_step(network, network.tables[from], step))
}

fn of_step(network: Network, measured: Name, step: Step) -> List<Warning> {
  (near, far) = (network.tables[step.from], network.tables[step.to])
  matches = matches_of(network, step)
  var warnings = List<Warning>()
  if matches.may_multiply {
    warnings.push(Warning {
      kind: :rows_multiply,
      table: far,
      relationships: [network.name_of(step)],
      message: "A row of {near} may match several rows of {far}, "
        + "so a row of {measured} may be counted several times.",
    })
  }

  if matches.may_disappear {
    warnings.push(Warning {
      kind: :rows_disappear,
      table: far,
      relationships: [network.name_of(step)],
      message: "A row of {near} may match no row of {far}, so a row of {measured} may be left out.",
    })
  }

  warnings
}

fn no_route(from: Name, to: Name) -> Warning {
  message = "No registered relationships lead from {from} to {to}."
  Warning { kind: :no_route, table: to, relationships: [], message }
}

fn choice_outdated(to: Name) -> Warning {
  message = "A route to {to} has been registered since an engineer chose one."
  Warning { kind: :choice_outdated, table: to, relationships: [], message }
}

// No route repeats a table, but the routes chosen for two fields may reach one in different ways.
fn of_roles(network: Network, tree: JoinTree) -> List<Warning> {
  tree.joins.group_by(join => join.step.to).filter_map((at, arrivals) => {
    if arrivals.size == 1 { return none }
    Warning {
      kind: :several_roles,
      table: network.tables[at],
      relationships: Set.of(arrivals.map(join => network.name_of(join.step))).keys(),
      message: "The chosen routes reach {network.tables[at]} in {arrivals.size} ways, which mean "
        + "different things, so it's joined once for each.",
    }
  })
}

fn of_forks(network: Network, leg: Leg) -> List<Warning> {
  forks(leg.routes).map((at, steps) => {
    relationships = steps.map(step => network.name_of(step))
    message = "Routes to {network.tables[leg.to]} part at {network.tables[at]}, by "
      + "{relationships.join(" or ")}. They mean different things, so an engineer has to choose."
    Warning { kind: :routes_differ, table: network.tables[at], relationships, message }
  })
}

// Returns each table at which two of the routes first part, with the steps that they take there.
fn forks(routes: [Route]) -> Map<Size, List<Step>> {
  var steps_at = Map<Size, List<Step>>()
  for position, later in routes {
    for earlier in routes[..position] {
      // Both end at their first visit to the same table, so they differ before either runs out.
      var at = 0
      while earlier[at] == later[at] { at += 1 }

      edit steps = steps_at.get_or_insert(earlier[at].from, [])
      steps.push_unique(earlier[at])
      steps.push_unique(later[at])
    }
  }

  steps_at
}
