// What it means for an answer to say what its plan does. None of this runs, and it calls none of
// the code that writes an answer.
import ./answer { Answer, ByField, JoinSide, ListedJoin, ListedRoute, Query, Question, Target }
import ./joins {
  Join, JoinTree, allows_loss, allows_none, allows_only_one, allows_several, has_needed_types,
  is_end_of, may_miss,
}
import ./network { Network, Step }
import ./planner { Goal, Leg, Plan }
import ./scope { Subject }
import ./warehouse { End }
import ./warnings { Kind, are_hazards_of, are_hazards_of_plan, explain_forks, spell_unlisted }

part proofs/faithful

// Says that each field has a goal, and each goal a field.
pub spec fn are_goals_for(network: Network, fields: [ByField], goals: [Goal]) -> Bool {
  (every field in fields {
    any goal in goals { is_goal_for(network, field, goal) }
  })
    and every goal in goals {
      any field in fields { is_goal_for(network, field, goal) }
    }
}

spec fn is_goal_for(network: Network, field: ByField, goal: Goal) -> Bool {
  network.tables.get(goal.to) == field.table and network.is_named(goal.via, field.via)
}

// Says that the plan starts at the measure's table, keeps unmatched rows if it was asked to, and
// has legs for just the fields.
pub spec fn is_plan_for(network: Network, question: Question, plan: Plan) -> Bool {
  network.tables.get(plan.from) == question.measure.table
    and plan.keep_unmatched == question.keep_unmatched
    and (every field in question.by {
      any leg in plan.legs { is_leg_for(network, field, leg) }
    })
    and every leg in plan.legs {
      any field in question.by { is_leg_for(network, field, leg) }
    }
}

pub spec fn is_leg_for(network: Network, field: ByField, leg: Leg) -> Bool {
  network.tables.get(leg.to) == field.table and network.is_named(leg.via, field.via)
}

pub spec fn reports(network: Network, question: Question, plan: Plan, answer: Answer) -> Bool {
  has_verdict = match plan.outcome {
    :safe(_) => answer.verdict is :safe
    :unsafe(_) => answer.verdict is :unsafe
    :ambiguous => answer.verdict is :ambiguous
    :unreachable => answer.verdict is :unreachable
  }

  has_query = match plan.outcome {
    :safe(tree) | :unsafe(tree) => answer.query is some(query)
      and spells_joins(network, tree, query)
      and spells_fields(network, question, plan.legs, tree, query)
    :ambiguous | :unreachable => answer.query is none
  }

  has_warnings = are_hazards_of_plan(answer.warnings, network, plan) and every leg in plan.legs {
    if leg.decision is :undecided | :choice_outdated | :subject_outdated {
      explain_forks(answer.warnings, network, leg.routes)
    }
  }

  has_targets = answer.targets.size == plan.legs.size
    and every at, leg in plan.legs { spells_leg(network, plan, leg, answer.targets[at]) }

  has_unlisted = spell_unlisted(answer.warnings, network, plan.legs)

  has_verdict and has_query and has_warnings and has_unlisted and has_targets
}

// ## The query

pub spec fn is_alias(text: Str, alias: Int) -> Bool { text == "t" + signed_decimal(alias) }

pub spec fn spells_joins(network: Network, tree: JoinTree, query: Query) -> Bool {
  query.joins.size == tree.joins.size
    and every at, join in tree.joins { spells_join(network, join, at + 1, query.joins[at]) }
}

// Says that the listed join has its relationship's name, and that one's tables and columns, the
// right way around. `added` is the alias that the join adds.
pub spec fn spells_join(network: Network, join: Join, added: Int, listed: ListedJoin) -> Bool {
  relationship = network.relationships.get(join.step.relationship) else return false
  has_ends = match join.step.direction {
    :forward => is_end(listed.from, relationship.from) and is_end(listed.to, relationship.to)
    :backward => is_end(listed.from, relationship.to) and is_end(listed.to, relationship.from)
  }

  has_ends
    and listed.relationship == relationship.name
    and is_alias(listed.from.alias, join.source)
    and is_alias(listed.to.alias, added)
    and listed.type == join.type
    and (listed.matches is :one_or_more | :zero_or_more) == allows_several(network, join.step)
    and (listed.matches is :zero_or_one | :zero_or_more) == allows_none(network, join.step)
}

spec fn is_end(side: JoinSide, end: End) -> Bool {
  side.table == end.table and side.columns == end.columns
}

// Says that the query has the question's measure and fields, in order, and that each field's alias
// is the end of the route to its own table by its own `via`. Another route may reach that table
// too, by another alias.
pub spec fn spells_fields(
  network: Network,
  question: Question,
  legs: [Leg],
  tree: JoinTree,
  query: Query,
) -> Bool {
  query.measure.table == question.measure.table
    and query.measure.column == question.measure.column
    and is_alias(query.measure.alias, 0)
    and query.by.size == question.by.size
    and every at, field in question.by {
      query.by[at].table == field.table
        and query.by[at].column == field.column
        and ends_leg_to(network, legs, tree, field, query.by[at].alias)
    }
}

pub spec fn ends_leg_to(
  network: Network,
  legs: [Leg],
  tree: JoinTree,
  field: ByField,
  text: Str,
) -> Bool {
  any leg in legs {
    is_leg_for(network, field, leg) and leg.routes is [route, ..] and any alias: Size {
      is_alias(text, alias) and is_end_of(tree.joins, alias, route)
    }
  }
}

// Says that each join is one of the subject's steps, from the table that the step leaves.
pub spec fn stays_in_subject(network: Network, subject: Subject, query: Query) -> Bool {
  every join in query.joins {
    any step: Step {
      subject.steps.has(step)
        and network.relationships.get(step.relationship)?.name == join.relationship
        and network.tables.get(step.from) == join.from.table
    }
  }
}

// ## The routes

pub spec fn spells_leg(network: Network, plan: Plan, leg: Leg, target: Target) -> Bool {
  network.tables.get(leg.to) == target.table
    and (if target.via is some(names) {
      network.is_named(leg.via, names)
    } else {
      leg.via.size == 0
    })
    and target.decision == leg.decision
    and target.has_more_routes == leg.has_more
    and target.routes.size == leg.routes.size
    and every at, route in leg.routes { spells_route(network, plan, route, target.routes[at]) }
}

pub spec fn spells_route(network: Network, plan: Plan, route: [Step], listed: ListedRoute) -> Bool {
  network.is_named(route, listed.relationships)
    and listed.tables.size == route.size + 1
    and network.tables.get(plan.from) == listed.tables[0]
    and (every at, step in route { network.tables.get(step.to) == listed.tables[at + 1] })
    and listed.counts_once == allows_only_one(network, route, plan.keep_unmatched)
    and are_hazards_of(listed.warnings, network, route, plan.keep_unmatched)
}

// ## An answer by itself

// Says that no alias is used twice, and that each join and each field names one that's already in
// the query, with the table that it stands for.
pub spec fn can_run(query: Query) -> Bool {
  (every at, join in query.joins {
    has_alias(query, at, join.from.alias, join.from.table)
      and join.to.alias != query.measure.alias
      and every earlier in 0..at { query.joins[earlier].to.alias != join.to.alias }
  }) and every field in query.by { has_alias(query, query.joins.size, field.alias, field.table) }
}

// Says that the measure, or one of the first `count` joins, gives this alias to this table.
spec fn has_alias(query: Query, count: Int, alias: Str, name: Str) -> Bool {
  (query.measure.alias == alias and query.measure.table == name)
    or any at in 0..min(count, query.joins.size) {
      query.joins[at].to.alias == alias and query.joins[at].to.table == name
    }
}

// Says that the join may find no match, by its marks or because a left join may leave its key
// blank.
spec fn may_find_none(query: Query, join: ListedJoin) -> Bool {
  join.matches is :zero_or_one | :zero_or_more or any earlier in query.joins {
    earlier.to.alias == join.from.alias and earlier.type is :left
  }
}

spec fn may_lose_rows(query: Query, join: ListedJoin) -> Bool {
  join.type is :inner and may_find_none(query, join)
}

// Says that a join is left just if unmatched rows are to be kept, and it may have some.
pub spec fn has_types_for(question: Question, query: Query) -> Bool {
  every join in query.joins {
    (join.type is :left) == (question.keep_unmatched and may_find_none(query, join))
  }
}

// Says that a join which may repeat or lose a row has a warning, and makes the plan unsafe.
pub spec fn warns_of_joins(answer: Answer, query: Query) -> Bool {
  (answer.verdict is :safe) == (every join in query.joins {
    join.matches is :exactly_one | :zero_or_one and not may_lose_rows(query, join)
  })
    and every join in query.joins {
      (if join.matches is :one_or_more | :zero_or_more { warns_of(answer, join, :rows_multiply) })
        and (if may_lose_rows(query, join) { warns_of(answer, join, :rows_disappear) })
    }
}

spec fn warns_of(answer: Answer, join: ListedJoin, kind: Kind) -> Bool {
  any warning in answer.warnings {
    warning.kind == kind
      and warning.table == join.to.table
      and warning.relationships is [name]
      and name == join.relationship
  }
}
