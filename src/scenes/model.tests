// Compares the server with a plain model of relationships, choices and subjects.
import json
import server/scenarios { Reply }
import ../main { with_server }
import ../freight
import ../warehouse { Name, Relationship }
import ./helpers {
  admin, ask, confirming, put_table, relate, routes_of, subject_json, turned_around,
}

with main

// Each is a relationship's name, and its tables. They make up to three routes from t0 to t1.
table Edge    | parent: Int | child: Int {
  direct      | 0           | 1
  opposite    | 1           | 0
  first_half  | 0           | 2
  second_half | 1           | 2
  dead_end    | 3           | 2
}

fn Edge.relationship(self) -> Relationship {
  freight.foreign_key("{@name}", "t{@parent}", "t{@child}", "key")
}

// Each Bool says whether to send `confirm`. A subject has the steps of two ways, which may be one.
type Action =
  | put(Edge)
  | put_turned(Edge)
  | remove(Edge)
  | choose(Way, Bool)
  | withdraw
  | save_subject(Way, Way, Bool)
  | delete_subject

type Way = by_direct | by_opposite | by_halves

type Actions = List<Action> where it.size <= 24

fn Way.edges(self) -> List<Edge> {
  match self {
    :by_direct => [:direct]
    :by_opposite => [:opposite]
    :by_halves => [:first_half, :second_half]
  }
}

fn Way.names(self) -> List<Text> { @edges().map(edge => "{edge.name}") }

fn Way.steps(self) -> List<Text> {
  @edges().map(edge => "{if edge is :second_half { "t2" } else { "t0" }}.{edge.name}")
}

// `since_choice` and `since_subject` have the relationships that were added after each was
// confirmed.
type Model {
  edges: Set<Edge> = Set(),
  choice: Way? = none,
  since_choice: Set<Edge> = Set(),
  subject: Set<Way> = Set(),
  since_subject: Set<Edge> = Set(),
}

fn Model.ways(self) -> List<Way> {
  Way.all.filter(way => way.edges().all(edge => @edges.has(edge)))
}

// Returns the status that the server should give.
fn Model.apply(edit self, action: Action) -> Int {
  match action {
    :put(edge) | :put_turned(edge) => {
      if not @edges.has(edge) {
        @since_choice.add(edge)
        @since_subject.add(edge)
      }

      @edges.add(edge)
      200
    }
    :remove(edge) => {
      if @choice is some(way) and way.edges().has(edge) { return 409 }
      if @subject.any(way => way.edges().has(edge)) { return 409 }
      if not @edges.has(edge) { return 404 }
      @edges.swap_remove(edge)
      204
    }
    :choose(way, confirm) => {
      if not @ways().has(way) { return 422 }
      if confirm or @choice != way { @since_choice = Set() }
      @choice = way
      200
    }
    :withdraw => if @choice.take() is none { 404 } else { 204 }
    :save_subject(one, other, confirm) => {
      if not @ways().has(one) or not @ways().has(other) { return 422 }
      if confirm or @subject != Set.of([one, other]) { @since_subject = Set() }
      @subject = Set.of([one, other])
      200
    }
    :delete_subject => if replace(edit @subject, Set()).is_empty() { 404 } else { 204 }
  }
}

fn takes_any(ways: [Way], edges: Set<Edge>) -> Bool {
  ways.any(way => way.edges().any(edge => edges.has(edge)))
}

// Returns the decision from t0 to t1 among these ways, and the routes that are shown.
fn Model.target(self, ways: List<Way>) -> (Text, List<Way>) {
  if ways.size < 2 {
    return (if ways.is_empty() { "no_route" } else { "only_route" }, ways)
  }

  chosen = ways.first_where(way => @choice == way) else return ("undecided", ways)
  if takes_any(ways, @since_choice) { ("choice_outdated", ways) } else { ("chosen", [chosen]) }
}

fn Model.target_in_subject(self) -> (Text, List<Way>) {
  if takes_any(@ways(), @since_subject) { return ("subject_outdated", @ways()) }
  @target(@subject.keys())
}

fn save(path: Str, body: Str, confirm: Bool) -> Reply {
  admin().put(path, if confirm { confirming(body) } else { "{body}" })
}

fn send(action: Action) -> Reply {
  match action {
    :put(edge) => relate(admin(), edge.relationship())
    :put_turned(edge) => relate(admin(), turned_around(edge.relationship()))
    :remove(edge) => admin().delete("/relationships/{edge.name}")
    :choose(way, confirm) =>
      save("/choices/t0/t1", json.object().put("relationships", way.names()).finish(), confirm)
    :withdraw => admin().delete("/choices/t0/t1")
    :save_subject(one, other, confirm) => {
      steps = Set.of(one.steps() + other.steps()).keys()
      save("/subjects/s", subject_json(steps.map(step => step[..])), confirm)
    }
    :delete_subject => admin().delete("/subjects/s")
  }
}

fn t0_by_t1(subject: Name?) -> Reply { ask(admin(), "t0.id", ["t1.id"], subject) }

fn expect_target(reply: Reply, expected: (Text, List<Way>)) {
  (decision, ways) = expected
  expect reply.text_at("targets.0.decision") == decision
  expect routes_of(reply).sorted() == ways.map(way => json.encode(way.names())).sorted()
}

// Sends the choice and the subject back as they are, as a nightly script would.
fn expect_repeats_to_change_no_plan() {
  before = (t0_by_t1(none).body, t0_by_t1("s").body)
  for (path, member) in [("/choices/t0/t1", "relationships"), ("/subjects/s", "steps")] {
    current = admin().get(path)
    if current.status() == 404 { continue }
    expect admin().put(path, "\{\"{member}\":{current.json_at(member)}}").status() == 200
    expect (t0_by_t1(none).body, t0_by_t1("s").body) == before
  }
}

fn expect_agreement(actions: [Action]) {
  with_server(() => {
    for at in 0..4 { _ = put_table(admin(), "t{at}", ["id", "key"]) }

    var model = Model {}
    for action in actions {
      expect send(action).status() == model.apply(action)
      expect_target(t0_by_t1(none), model.target(model.ways()))
      if not model.subject.is_empty() { expect_target(t0_by_t1("s"), model.target_in_subject()) }
    }

    expect_repeats_to_change_no_plan()
  })
}

test "the server agrees with a plain model of choices and subjects" (
  first: Way,
  late: Edge?,
  actions: Actions,
) {
  set_time_limit(5m)
  var setup = Edge.all.map(edge => Action.put(edge)) + [:choose(first, false)]
  if late is some(edge) {
    setup.append([:save_subject(first, first, false), :remove(edge), :put(edge)])
  }

  expect_agreement(setup + actions)
}

test "saving a relationship again leaves a choice alone, and registering it afresh reopens it" {
  expect_agreement([
    :put(:direct),
    :put(:opposite),
    :choose(:by_direct, false),
    :put(:opposite),
    :put(:first_half),
    :remove(:opposite),
    :put(:opposite),
    :put(:second_half),
    :remove(:opposite),
    :choose(:by_direct, true),
  ])
}
