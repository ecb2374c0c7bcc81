// Why an answer that reports a plan makes sense by itself.
part of faithful

pub proof fn query_can_run(
  network: Network,
  question: Question,
  legs: [Leg],
  tree: JoinTree,
  query: Query,
) {
  require spells_joins(network, tree, query), spells_fields(network, question, legs, tree, query)
  require network.tables.get(tree.root) == question.measure.table
  require every join in tree.joins { network.is_registered(join.step) }
  require every leg in legs {
    leg.routes is [route] and network.is_route(tree.root, route, leg.to)
  }

  claim can_run(query)

  prove every at, join in tree.joins {
    network.tables.get(join.step.from) == query.joins[at].from.table
      and network.tables.get(join.step.to) == query.joins[at].to.table
  }
}

pub proof fn misses_are_spelled(network: Network, tree: JoinTree, query: Query) {
  require spells_joins(network, tree, query)
  claim every at, join in tree.joins {
    may_find_none(query, query.joins[at]) == may_miss(network, tree.joins, join)
  }
}

pub proof fn joins_are_warned_of(
  network: Network,
  plan: Plan,
  tree: JoinTree,
  answer: Answer,
  query: Query,
) {
  require spells_joins(network, tree, query), are_hazards_of_plan(answer.warnings, network, plan)
  require has_needed_types(network, tree.joins, plan.keep_unmatched)
  require every leg in plan.legs {
    leg.decision is :only_route | :chosen and leg.routes is [route] and every step in route {
      any join in tree.joins { join.step == step }
    }
  }

  require every join in tree.joins {
    network.is_registered(join.step)
      and any leg in plan.legs { leg.routes is [route] and route.has(join.step) }
  }

  require (answer.verdict is :safe) == every leg in plan.legs {
    every route in leg.routes { allows_only_one(network, route, plan.keep_unmatched) }
  }

  claim warns_of_joins(answer, query)

  prove (answer.verdict is :safe) == every join in tree.joins {
    not allows_several(network, join.step)
      and not allows_loss(network, join.step, plan.keep_unmatched)
  }

  prove every at, join in tree.joins {
    warnings.point_out(answer.warnings, network, join.step, plan.keep_unmatched)
      and network.tables.get(join.step.to) == query.joins[at].to.table
  }
}

pub proof fn query_stays_in_subject(
  network: Network,
  subject: Subject,
  tree: JoinTree,
  query: Query,
) {
  require spells_joins(network, tree, query)
  require every join in tree.joins {
    network.is_registered(join.step) and subject.steps.has(join.step)
  }

  claim stays_in_subject(network, subject, query)
}
