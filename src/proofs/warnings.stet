// Why the warnings leave out no route, harm or fork.
part of warnings

pub proof fn unlisted_routes_are_named(warnings: [Warning], context: Context, plan: Plan) {
  require every leg in plan.legs { has_its_unlisted(context, leg) }
  require spell_unlisted(warnings, context.network, plan.legs)
  claim name_unlisted_routes(warnings, context, plan)
}

// Whatever the warehouse holds, a join that repeats a row or loses it has a warning that says so.
// With `keep_unmatched`, `planner.plan` claims that none is lost.
pub proof fn no_harm_goes_unmentioned(
  warnings: [Warning],
  network: Network,
  step: Step,
  contents: Contents,
  row: Row,
  keep_unmatched: Bool,
) {
  require network.is_registered(step), point_out(warnings, network, step, keep_unmatched)
  require contents.obeys(network.relationships)
  require contents.rows.has(row), network.tables.get(step.from) == row.table
  claim if contents.partners(step, row).size > 1 {
    has_warning(warnings, :rows_multiply, network, step)
  }

  claim if contents.partners(step, row).size == 0 and not keep_unmatched {
    has_warning(warnings, :rows_disappear, network, step)
  }
}

spec fn has_fork(steps_at: Map<Size, List<Step>>, a: [Step], b: [Step]) -> Bool {
  every at in 0..a.size {
    if part_at(a, b, at) {
      steps_at.get(a[at].from) is some(steps) and steps.has(a[at]) and steps.has(b[at])
    }
  }
}

spec fn Warning.names_all(self, network: Network, at: Size, steps: [Step]) -> Bool {
  @is_fork_at(network, at) and every step in steps { @names(network, step) }
}
