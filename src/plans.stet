// The endpoint by which analysts ask for a plan. Plans aren't saved, so none can go stale.
import error
import json
import server/db { Tx }
import server/http
import server/verbs { Verbs }
import ./access { Analyst, Identity }
import ./answer { Answer, ByField, Question }
import ./choices
import ./faithful
import ./network { Network, Route }
import ./planner { Choice, Context, Goal }
import ./refusals
import ./relationships { Loaded }
import ./scope { Subject }
import ./subjects
import ./tables
import ./warehouse { Name }
import ./warnings

pub fn add_routes(edit router: http.Router<Identity>) { router.read("POST /plans", ask) }

fn ask(analyst: Analyst, request: http.Request, question: Question) -> http.Response {
  (network, chosen, subject) = db.snapshot(tx => {
    check_fields(edit tx, analyst, question)
    loaded = relationships.load(edit tx, analyst)
    in_subject = subject_of(edit tx, analyst, loaded, question)
    made = choices.load(edit tx, analyst, loaded, question.measure.table, question.tables())
    (loaded.network, made, in_subject)
  })

  // A search may be long, so it holds no database connection and lets other requests run.
  http.json(200, request.compute(() => json.encode(answer_to(question, network, chosen, subject))))
}

fn check_fields(edit tx: Tx, analyst: Analyst, question: Question) {
  measure = question.measure
  tables.check_registered(edit tx, analyst, measure.table, [measure.column], field: "measure")
  for at, field in question.by {
    tables.check_registered(edit tx, analyst, field.table, [field.column], field: "by[{at}]")
  }
}

fn subject_of(edit tx: Tx, analyst: Analyst, loaded: Loaded, question: Question) -> Subject? {
  name = try question.subject
  subjects.load(edit tx, analyst, loaded, name)
    else fail refusals.bad_field("subject", "names an unknown subject", code: "unknown_subject")
}

fn answer_to(question: Question, network: Network, choices: [Choice], subject: Subject?) -> Answer {
  // The answer is the planner's plan for this question, so that one's claims are true of it.
  claim if succeeds {
    from = network.position_of(question.measure.table)
    context = Context { network, from, choices, subject }
    planner.plan(context, goals_of(context, question.by), question.keep_unmatched) returns planned
      and faithful.is_plan_for(network, question, planned)
      and faithful.reports(network, question, planned, result)
      and warnings.name_unlisted_routes(result.warnings, context, planned)
  }

  // What an analyst relies on, without looking at the plan.
  claim if succeeds and result.query is some(query) {
    faithful.can_run(query)
      and faithful.has_types_for(question, query)
      and faithful.warns_of_joins(result, query)
  }

  claim if succeeds and result.query is some(query) and subject is some(given) {
    faithful.stays_in_subject(network, given, query)
  }

  from = network.position_of(question.measure.table)
  context = Context { network, from, choices, subject }
  goals = goals_of(context, question.by)
  plan = planner.plan(context, goals, question.keep_unmatched) catch planner.TooLarge(_) {
    fail error.new(
      422,
      "the routes have over {planner.max_steps} steps in all, so ask for fewer tables",
      code: "plan_too_large",
    )
  }

  reported = Answer(network, question, plan)
  proof warnings.unlisted_routes_are_named(reported.warnings, context, plan)
  proof if plan.outcome is :safe(tree) | :unsafe(tree) and reported.query is some(query) {
    faithful.query_can_run(network, question, plan.legs, tree, query)
    faithful.misses_are_spelled(network, tree, query)
    faithful.joins_are_warned_of(network, plan, tree, reported, query)
    if subject is some(given) { faithful.query_stays_in_subject(network, given, tree, query) }
  }

  reported
}

// Returns a goal for each different table and `via`, in the order first asked.
fn goals_of(context: Context, fields: [ByField]) -> List<Goal> {
  claim if succeeds {
    every goal in result { context.network.is_path(context.from, goal.via) }
  }

  claim if succeeds { faithful.are_goals_for(context.network, fields, result) }

  var goals = List<Goal>()
  for at, field in fields {
    via = checked_via(context, field.via, field: "by[{at}]")
    goals.push_unique(Goal { to: context.network.position_of(field.table), via })
  }

  goals
}

// `field` is the part of the request that has these names.
fn checked_via(context: Context, names: [Name], field: Str) -> Route {
  claim if succeeds {
    context.network.is_path(context.from, result) and context.network.is_named(result, names)
  }

  if names.is_empty() { return [] }
  given = context.subject else fail refusals.bad_field(
    field,
    "has a via, so the question needs a subject",
    code: "via_needs_subject",
  )

  if context.network.path_by(context.from, names) is some(via)
      and via.all(step => given.steps.has(step)) {
    return via
  }

  fail refusals.bad_field(
    field,
    "has a via that leaves the subject's steps, or repeats a table",
    code: "not_a_route",
  )
}
