// The terms in which the claims about warnings are stated. None of this runs, and it calls none of
// the code that makes a warning.
part of warnings

// Says that the warning names the step's relationship, and the table that the step joins.
spec fn Warning.is_about(self, network: Network, step: Step) -> Bool {
  network.tables.get(step.to) == @table
    and @relationships is [name]
    and network.relationships.get(step.relationship)?.name == name
}

spec fn has_warning(warnings: [Warning], kind: Kind, network: Network, step: Step) -> Bool {
  any warning in warnings { warning.kind == kind and warning.is_about(network, step) }
}

// Says that the step has a warning for each hazard that it has.
pub spec fn point_out(
  warnings: [Warning],
  network: Network,
  step: Step,
  keep_unmatched: Bool,
) -> Bool {
  (if allows_several(network, step) { has_warning(warnings, :rows_multiply, network, step) })
    and (if allows_loss(network, step, keep_unmatched) {
      has_warning(warnings, :rows_disappear, network, step)
    })
}

// Says that this is a warning of a hazard that the step really has.
pub spec fn Warning.is_hazard_of(self, network: Network, step: Step, keep_unmatched: Bool) -> Bool {
  @is_about(network, step) and match @kind {
    :rows_multiply => allows_several(network, step)
    :rows_disappear => allows_loss(network, step, keep_unmatched)
    else => false
  }
}

// Says that these warnings are the hazards of the route, with none missing and none made up.
pub spec fn are_hazards_of(
  warnings: [Warning],
  network: Network,
  route: [Step],
  keep_unmatched: Bool,
) -> Bool {
  (every step in route { point_out(warnings, network, step, keep_unmatched) })
    and every warning in warnings {
      any step in route { warning.is_hazard_of(network, step, keep_unmatched) }
    }
}

// Says the same of the warnings about rows, and the routes that the plan has settled on.
pub spec fn are_hazards_of_plan(warnings: [Warning], network: Network, plan: Plan) -> Bool {
  (every leg in plan.legs {
    if leg.decision is :only_route | :chosen and leg.routes is [route, ..] {
      every step in route { point_out(warnings, network, step, plan.keep_unmatched) }
    }
  })
    and every warning in warnings {
      if warning.kind is :rows_multiply | :rows_disappear {
        any leg in plan.legs {
          leg.decision is :only_route | :chosen
            and leg.routes is [route, ..]
            and any step in route { warning.is_hazard_of(network, step, plan.keep_unmatched) }
        }
      }
    }
}

// Says that the routes are alike for `at` steps, and then differ.
spec fn part_at(a: [Step], b: [Step], at: Int) -> Bool {
  0 <= at < min(a.size, b.size) and a[at] != b[at] and every i in 0..at { a[i] == b[i] }
}

spec fn Warning.names(self, network: Network, step: Step) -> Bool {
  network.relationships.get(step.relationship) is some(relationship)
    and @relationships.has(relationship.name)
}

spec fn Warning.is_fork_at(self, network: Network, at: Size) -> Bool {
  @kind is :routes_differ and network.tables.get(at) == @table
}

// Says that for any two of the routes, a warning says where they part, and by which relationships.
pub spec fn explain_forks(warnings: [Warning], network: Network, routes: [Route]) -> Bool {
  every j in 0..routes.size {
    every i in 0..j {
      every at in 0..routes[i].size {
        if part_at(routes[i], routes[j], at) {
          any warning in warnings {
            warning.is_fork_at(network, routes[i][at].from)
              and warning.names(network, routes[i][at])
              and warning.names(network, routes[j][at])
          }
        }
      }
    }
  }
}

// Says that each route of one join that's neither listed nor ruled out has a warning that names it,
// and that those warnings name no other.
pub spec fn name_unlisted_routes(warnings: [Warning], context: Context, plan: Plan) -> Bool {
  network = context.network
  (every leg in plan.legs {
    every step: Step {
      if is_unlisted(context, leg, step) {
        any warning in warnings {
          warning.kind is :route_unlisted
            and network.tables.get(leg.to) == warning.table
            and warning.names(network, step)
        }
      }
    }
  })
    and every warning in warnings {
      if warning.kind is :route_unlisted {
        warning.relationships.size > 0 and every name in warning.relationships {
          any step: Step {
            network.relationships.get(step.relationship)?.name == name
              and network.tables.get(step.to) == warning.table
              and any leg in plan.legs { is_unlisted(context, leg, step) }
          }
        }
      }
    }
}

spec fn Warning.spells_unlisted(self, network: Network, leg: Leg) -> Bool {
  @kind is :route_unlisted
    and leg.unlisted.size > 0
    and network.tables.get(leg.to) == @table
    and network.is_named(leg.unlisted, @relationships)
}

// Says that the warnings about unlisted routes are for just those that the legs have.
pub spec fn spell_unlisted(warnings: [Warning], network: Network, legs: [Leg]) -> Bool {
  (every leg in legs {
    leg.unlisted.size == 0 or any warning in warnings { warning.spells_unlisted(network, leg) }
  })
    and every warning in warnings {
      if warning.kind is :route_unlisted {
        any leg in legs { warning.spells_unlisted(network, leg) }
      }
    }
}
