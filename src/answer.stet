// An analyst's question, and the plan as it's sent back, with names in place of positions.
import json { Json }
import ./faithful
import ./joins { Alias, JoinTree, JoinType, Matches, counts_once, ends_of, matches_of }
import ./network { Network, Step }
import ./planner { Decision, Leg, Plan }
import ./warehouse { Name }
import ./warnings { Warning }

pub data Field { table: Name, column: Name }

// A field to break the measure down by. Its route has to begin with the relationships in `via`.
pub data ByField { table: Name, column: Name, via: List<Name> = [] }
pub type Fields = List<ByField> where it.size <= 50

pub data Question {
  measure: Field,
  by: Fields,
  subject: Name? = none,
  keep_unmatched: Bool = false,
}

pub Question is Json

// Returns the tables of the fields, each once.
pub fn Question.tables(self) -> List<Name> { Set.of(@by.map(field => field.table)).keys() }

pub type Verdict = safe | unsafe | ambiguous | unreachable

pub data Answer { verdict: Verdict, warnings: List<Warning>, query: Query?, targets: List<Target> }
pub Answer is Json

pub data Query { measure: Column, by: List<Column>, joins: List<ListedJoin> }
pub data Column { alias: Text, table: Name, column: Name }

pub data ListedJoin {
  relationship: Name,
  from: JoinSide,    // a table that's already in the query
  to: JoinSide,      // the one that this join adds
  matches: Matches,  // by the marks, whatever the type
  type: JoinType,
}

pub data JoinSide { alias: Text, table: Name, columns: List<Name> }

// One of the plan's legs, as it's sent back.
pub data Target {
  table: Name,
  via: List<Name>?,  // none if it's empty
  decision: Decision,
  routes: List<ListedRoute>,
  has_more_routes: Bool,
}

pub data ListedRoute {
  tables: List<Name>,
  relationships: List<Name>,
  counts_once: Bool,
  warnings: List<Warning>,
}

pub fn Answer.new(network: Network, question: Question, plan: Plan) -> Answer {
  proved require faithful.is_plan_for(network, question, plan)
  claim faithful.reports(network, question, plan, result)

  Answer {
    verdict: match plan.outcome {
      :safe(_) => :safe
      :unsafe(_) => :unsafe
      :ambiguous => :ambiguous
      :unreachable => :unreachable
    },
    warnings: warnings.of_plan(network, plan),
    query: match plan.outcome {
      :safe(tree) | :unsafe(tree) => query_of(network, question, plan.legs, tree)
      :ambiguous | :unreachable => none
    },
    targets: plan.legs.map(leg => target_of(network, plan, leg)),
  }
}

fn alias_name(alias: Alias) -> Text {
  claim faithful.is_alias(result, alias)

  "t{alias}"
}

fn query_of(network: Network, question: Question, legs: [Leg], tree: JoinTree) -> Query {
  claim faithful.spells_joins(network, tree, result)
  claim faithful.spells_fields(network, question, legs, tree, result)

  measure = question.measure
  Query {
    measure: Column { alias: alias_name(0), table: measure.table, column: measure.column },
    by: question.by.map(field => {
      leg = legs.first_where(
        leg => network.tables[leg.to] == field.table and network.names_of(leg.via) == field.via
      ) else panic("each field has a leg")
      Column {
        alias: alias_name(tree.alias_of(leg.routes[0])),
        table: field.table,
        column: field.column,
      }
    }),
    joins: List.filled_by(tree.joins.size, at => listed_join(network, tree, at)),
  }
}

fn listed_join(network: Network, tree: JoinTree, at: Size) -> ListedJoin {
  claim at < tree.joins.size and faithful.spells_join(network, tree.joins[at], at + 1, result)

  join = tree.joins[at]
  (near, far) = ends_of(network, join.step)
  ListedJoin {
    relationship: network.name_of(join.step),
    from: JoinSide { alias: alias_name(join.source), table: near.table, columns: near.columns },
    to: JoinSide { alias: alias_name(at + 1), table: far.table, columns: far.columns },
    matches: matches_of(network, join.step),
    type: join.type,
  }
}

fn target_of(network: Network, plan: Plan, leg: Leg) -> Target {
  claim faithful.spells_leg(network, plan, leg, result)

  Target {
    table: network.tables[leg.to],
    via: if leg.via.is_empty() { none } else { network.names_of(leg.via) },
    decision: leg.decision,
    routes: leg.routes.map(route => listed_route(network, plan, route)),
    has_more_routes: leg.has_more,
  }
}

fn listed_route(network: Network, plan: Plan, route: [Step]) -> ListedRoute {
  claim faithful.spells_route(network, plan, route, result)

  ListedRoute {
    tables: [network.tables[plan.from]] + route.map(step => network.tables[step.to]),
    relationships: network.names_of(route),
    counts_once: counts_once(network, route, plan.keep_unmatched),
    warnings: warnings.of_route(network, plan.from, route, plan.keep_unmatched),
  }
}
