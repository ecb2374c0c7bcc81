// These tests run the real server beside an empty database, on a simulated network and clock.
import json
import random
import sql
import server/access_test { Customer }
import server/request_search
import server/scenarios { Reply }
import server/test_db
import ./freight
import ./warehouse { Name, Relationship }
import ./scenes/helpers {
  add_account, admin, ask, confirming, definition_of, is_refused, outlast_token, put_subject,
  put_table, relate, routes_of, saved_rows, subject_json, turned_around,
}
import ./scenes/warehouses {
  by_destination, depots_choice, namesake, one_join, origin_alone, regions_choice, register_freight,
}

with main

// ## Names in a path

// Returns a good body for each kind of thing that a PUT names.
fn named_kinds() -> List<(Str, Text)> {
  [
    ("tables", `{"columns":["id"]}`),
    ("relationships", "{namesake}"),
    ("subjects", subject_json(["shipments.origin"])),
  ]
}

fn gives_limit(reply: Reply) -> Bool {
  reply.status() == 400 and reply.text_at("error").contains("128")
}

test "a name of over 128 bytes is refused with the limit" {
  (kind, body) = each(named_kinds())
  with_server(() => {
    register_freight(admin())
    for name in ["x".repeat(129), "é".repeat(65)] {
      expect gives_limit(admin().put("/{kind}/{name.percent_encode()}", body))
    }

    expect admin().put("/{kind}/{"x".repeat(128)}", body).status() == 200
  })
}

// Returns a name of about 128 bytes, or of any size up to 400. A few have a part that's refused.
fn any_name(edit rng: random.Rng) -> Text {
  parts = ["x", "é", "€", "🚚", " ", "%", "?", `"`, ".", `\`, ";", "/", "\n"]
  kinds = if rng.below(4) == 0 { parts.size } else { parts.size - 4 }
  size = if rng.below(2) == 0 { 124 + rng.below(6) } else { 1 + rng.below(rng.below(400) + 1) }
  var name = ""
  while name.size < size { name.add(parts[rng.below(kinds)]) }
  name
}

test "a PUT saves any name that NOTES.md allows, and any other gets 400" {
  (kind, body) = each(named_kinds())
  var rng = random.new(1)
  with_server(() => {
    register_freight(admin())
    for name in [`..\x`, "x;."] + List.filled_by(100, _ => any_name(edit rng)) {
      path = "/{kind}/{name.percent_encode()}"
      reply = admin().put(path, body)
      has_dots = name.split_in(ascii_set(`\;`)).any(part => part == "." or part == "..")
      if has_dots or name.contains("/") or name.contains("\n") {
        expect is_refused(reply, 400, "odd_path")
      } else if name.size > 128 {
        expect gives_limit(reply) and admin().get(path).status() == 404
      } else {
        expect reply.status() == 200 and admin().get(path).text_at("name") == name
        expect admin().delete(path).status() == 204
      }
    }
  })
}

// ## A full catalog

// 999 tables, with keys from each of t1 to t998 to t0. Each of the first nine has a sixth key, so
// there are 4,999.
const nearly_full_star: Sql = """
  with tables as (
    insert into warehouse_table
    select 't' || n, array['id', 'k0', 'k1', 'k2', 'k3', 'k4', 'k5'] from generate_series(0, 998) n)
  insert into relationship (
    name, cardinality,
    from_table, from_columns, from_participation,
    to_table, to_columns, to_participation)
  select 'r' || n + 1, 'one_to_many',
    't0', array['id'], 'optional',
    't' || n % 998 + 1, array['k' || n / 998], 'required'
  from generate_series(0, 4998) n
  """

// Checks that one more fits and another doesn't, that the last can still be saved again, and that
// deleting it makes room.
fn expect_one_place(last: (Str, Str), extra: (Str, Str)) {
  expect admin().put(last.0, last.1).status() == 200
  expect is_refused(admin().put(extra.0, extra.1), 409, "catalog_full")
  expect admin().get(extra.0).status() == 404
  expect admin().put(last.0, last.1).status() == 200
  expect admin().delete(last.0).status() == 204
  expect admin().put(extra.0, extra.1).status() == 200
}

test "the catalog holds 1,000 tables and 5,000 relationships" {
  set_time_limit(2m)
  with_upgraded_server(:before_rules, inserts: [nearly_full_star], () => {
    columns = `{"columns":["id"]}`
    expect_one_place(("/tables/last", columns), ("/tables/extra", columns))

    (last, extra) = (
      freight.foreign_key("last", "t1", "t2", "id"),
      freight.foreign_key("extra", "t1", "t3", "id"),
    )
    expect_one_place(
      ("/relationships/last", definition_of(last)),
      ("/relationships/extra", definition_of(extra)),
    )

    expect relate(admin(), turned_around(extra)).status() == 200
  })
}

test "the catalog holds 100,000 choices" {
  set_time_limit(2m)
  choices: Sql = """
    insert into choice
    select 't' || a, 't' || b, array['r' || a, 'r' || b], '', 4999, 1, now()
    from generate_series(1, 101) a, generate_series(1, 998) b where a <> b
    limit 99999
    """

  // These go in before the rule that walks each choice, which would be slow.
  with_upgraded_server(:before_rules, inserts: [nearly_full_star, choices], () => {
    expect_one_place(
      ("/choices/t0/t1", confirming(`{"relationships":["r1"]}`)),
      ("/choices/t0/t2", `{"relationships":["r2"]}`),
    )
  })
}

test "the catalog holds 1,000 subjects" {
  subjects: Sql = """
    with subjects as (
      insert into subject (name, newest_relationship_id)
      select 's' || n, 1 from generate_series(1, 999) n
      returning id)
    insert into subject_step select id, 1, true, 1 from subjects
    """
  with_upgraded_server(:before_etags, inserts: [one_join, subjects], () => {
    steps = subject_json(["a.ab"])
    expect_one_place(("/subjects/last", steps), ("/subjects/extra", steps))
  })
}

test "a question's routes may have 20,000 steps in all, and no more" {
  set_time_limit(2m)

  // A chain from t0 to t501, whose first link has 20 relationships.
  chain: Sql = """
    with tables as (
      insert into warehouse_table
      select 't' || n, array(select 'k' || k from generate_series(0, 19) k) from generate_series(0, 501) n)
    insert into relationship (
      name, cardinality,
      from_table, from_columns, from_participation,
      to_table, to_columns, to_participation)
    select 'r' || n || '_' || k, 'one_to_one',
      't' || n, array['k' || k], 'required',
      't' || n + 1, array['k0'], 'required'
    from generate_series(0, 500) n, generate_series(0, 19) k where (n = 0 or k = 0)
    """
  with_upgraded_server(:before_rules, inserts: [chain], () => {
    expect ask(admin(), "t0.k0", ["t499.k0", "t501.k0"]).status() == 200
    expect is_refused(ask(admin(), "t0.k0", ["t500.k0", "t501.k0"]), 422, "plan_too_large")
  })
}

// ## Writes that outlast their token

// Each of these works on the freight catalog, once a route to regions is chosen and sales is saved.
fn every_write() -> List<(Str, Str, Str)> {
  [
    ("POST", "/accounts", `{"name":"spare","role":"admin"}`),
    ("POST", "/accounts/3/token", "\{}"),
    ("PUT", "/tables/pallets", `{"columns":["id"]}`),
    ("DELETE", "/tables/holidays", "\{}"),
    ("PUT", "/relationships/namesake", namesake),
    ("DELETE", "/relationships/driver", "\{}"),
    ("PUT", regions_choice, `{"relationships":["origin","location"]}`),
    ("DELETE", regions_choice, "\{}"),
    ("PUT", "/subjects/sales", `{"steps":[{"relationship":"origin","from":"shipments"}]}`),
    ("DELETE", "/subjects/sales", "\{}"),
  ]
}

test "a write is saved just if its token is still good once the request has arrived" {
  (method, path, body) = each(every_write())
  is_ended = each(true, false)
  with_server(() => {
    writer = add_account("eve", if path.starts_with("/accounts") { "admin" } else { "engineer" })
    _ = add_account("ann", "analyst")
    register_freight(writer)
    _ = writer.put(regions_choice, by_destination)
    _ = put_subject(writer, "sales", ["shipments.payer"])

    before = saved_rows()
    if is_ended {
      expect outlast_token(writer, method, path, body).status() == 401 and saved_rows() == before
    } else {
      expect writer.with_slow_body(1s).call(method, path, body).status() is 200 | 201 | 204
      expect saved_rows() != before
    }
  })
}

// ## A model of the catalog

// Each is a relationship's name, and its tables. They make up to three routes from t0 to t1.
table Edge    | parent: Int | child: Int {
  direct      | 0           | 1
  opposite    | 1           | 0
  first_half  | 0           | 2
  second_half | 1           | 2
  dead_end    | 3           | 2
}

fn Edge.relationship(self) -> Relationship {
  freight.foreign_key("{@name}", "t{@parent}", "t{@child}", "key")
}

// Each Bool says whether to send `confirm`. A subject has the steps of two ways, which may be one.
type Action =
  | put(Edge)
  | put_turned(Edge)
  | remove(Edge)
  | choose(Way, Bool)
  | withdraw
  | save_subject(Way, Way, Bool)
  | delete_subject

type Way = by_direct | by_opposite | by_halves
type Actions = List<Action> where it.size <= 24

fn Way.edges(self) -> List<Edge> {
  match self {
    :by_direct => [:direct]
    :by_opposite => [:opposite]
    :by_halves => [:first_half, :second_half]
  }
}

fn Way.names(self) -> List<Text> { @edges().map(edge => "{edge.name}") }

fn Way.steps(self) -> List<Text> {
  @edges().map(edge => "{if edge is :second_half { "t2" } else { "t0" }}.{edge.name}")
}

// `since_choice` and `since_subject` have the relationships that were added after each was
// confirmed.
type Model {
  edges: Set<Edge> = Set(),
  choice: Way? = none,
  since_choice: Set<Edge> = Set(),
  subject: Set<Way> = Set(),
  since_subject: Set<Edge> = Set(),
}

fn Model.ways(self) -> List<Way> {
  Way.all.filter(way => way.edges().all(edge => @edges.has(edge)))
}

// Returns the status that the server should give.
fn Model.apply(edit self, action: Action) -> Int {
  match action {
    :put(edge) | :put_turned(edge) => {
      if not @edges.has(edge) {
        @since_choice.add(edge)
        @since_subject.add(edge)
      }

      @edges.add(edge)
      200
    }
    :remove(edge) => {
      if @choice is some(way) and way.edges().has(edge) { return 409 }
      if @subject.any(way => way.edges().has(edge)) { return 409 }
      if not @edges.has(edge) { return 404 }
      @edges.swap_remove(edge)
      204
    }
    :choose(way, confirm) => {
      if not @ways().has(way) { return 422 }
      if confirm or @choice != way { @since_choice = Set() }
      @choice = way
      200
    }
    :withdraw => if @choice.take() is none { 404 } else { 204 }
    :save_subject(one, other, confirm) => {
      if not @ways().has(one) or not @ways().has(other) { return 422 }
      if confirm or @subject != Set.of([one, other]) { @since_subject = Set() }
      @subject = Set.of([one, other])
      200
    }
    :delete_subject => if replace(edit @subject, Set()).is_empty() { 404 } else { 204 }
  }
}

fn takes_any(ways: [Way], edges: Set<Edge>) -> Bool {
  ways.any(way => way.edges().any(edge => edges.has(edge)))
}

// Returns the decision from t0 to t1 among these ways, and the routes that are shown.
fn Model.target(self, ways: List<Way>) -> (Text, List<Way>) {
  if ways.size < 2 {
    return (if ways.is_empty() { "no_route" } else { "only_route" }, ways)
  }

  chosen = ways.first_where(way => @choice == way) else return ("undecided", ways)
  if takes_any(ways, @since_choice) { ("choice_outdated", ways) } else { ("chosen", [chosen]) }
}

fn Model.target_in_subject(self) -> (Text, List<Way>) {
  if takes_any(@ways(), @since_subject) { return ("subject_outdated", @ways()) }
  @target(@subject.keys())
}

fn save(path: Str, body: Str, confirm: Bool) -> Reply {
  admin().put(path, if confirm { confirming(body) } else { "{body}" })
}

fn send(action: Action) -> Reply {
  match action {
    :put(edge) => relate(admin(), edge.relationship())
    :put_turned(edge) => relate(admin(), turned_around(edge.relationship()))
    :remove(edge) => admin().delete("/relationships/{edge.name}")
    :choose(way, confirm) =>
      save("/choices/t0/t1", json.object().put("relationships", way.names()).finish(), confirm)
    :withdraw => admin().delete("/choices/t0/t1")
    :save_subject(one, other, confirm) => {
      steps = Set.of(one.steps() + other.steps()).keys()
      save("/subjects/s", subject_json(steps.map(step => step[..])), confirm)
    }
    :delete_subject => admin().delete("/subjects/s")
  }
}

fn t0_by_t1(subject: Name?) -> Reply { ask(admin(), "t0.id", ["t1.id"], subject) }

fn expect_target(reply: Reply, expected: (Text, List<Way>)) {
  (decision, ways) = expected
  expect reply.text_at("targets.0.decision") == decision
  expect routes_of(reply).sorted() == ways.map(way => json.encode(way.names())).sorted()
}

// Sends the choice and the subject back as they are, as a nightly script would.
fn expect_repeats_to_change_no_plan() {
  before = (t0_by_t1(none).body, t0_by_t1("s").body)
  for (path, member) in [("/choices/t0/t1", "relationships"), ("/subjects/s", "steps")] {
    current = admin().get(path)
    if current.status() == 404 { continue }
    expect admin().put(path, "\{\"{member}\":{current.json_at(member)}}").status() == 200
    expect (t0_by_t1(none).body, t0_by_t1("s").body) == before
  }
}

fn expect_agreement(actions: [Action]) {
  with_server(() => {
    for at in 0..4 { _ = put_table(admin(), "t{at}", ["id", "key"]) }

    var model = Model {}
    for action in actions {
      expect send(action).status() == model.apply(action)
      expect_target(t0_by_t1(none), model.target(model.ways()))
      if not model.subject.is_empty() { expect_target(t0_by_t1("s"), model.target_in_subject()) }
    }

    expect_repeats_to_change_no_plan()
  })
}

test "the server agrees with a plain model of choices and subjects" (
  first: Way,
  late: Edge?,
  actions: Actions,
) {
  set_time_limit(5m)
  var setup = Edge.all.map(edge => Action.put(edge)) + [:choose(first, false)]
  if late is some(edge) {
    setup.append([:save_subject(first, first, false), :remove(edge), :put(edge)])
  }

  expect_agreement(setup + actions)
}

test "saving a relationship again leaves a choice alone, and registering it afresh reopens it" {
  expect_agreement([
    :put(:direct),
    :put(:opposite),
    :choose(:by_direct, false),
    :put(:opposite),
    :put(:first_half),
    :remove(:opposite),
    :put(:opposite),
    :put(:second_half),
    :remove(:opposite),
    :choose(:by_direct, true),
  ])
}

// ## Every route, including those that are added later

fn set_up_team(name: Str) -> Customer {
  (eve, ann) =
    (add_account("{name} engineer", "engineer"), add_account("{name} analyst", "analyst"))
  register_freight(eve)
  _ = eve.put(regions_choice, by_destination)
  _ = ask(ann, "shipments.charge", ["regions.name"])

  // The tests copy requests that work, and wouldn't find these by themselves.
  var billing = freight.foreign_key("billing", "customers", "drivers", "id")
  billing.from.columns = ["id", "name"]
  billing.to.columns = ["id", "name"]
  expect relate(eve, billing).status() == 200
  expect eve.put(depots_choice, confirming(origin_alone)).status() == 200
  next = ann.get("/choices?limit=1").text_at("next")
  expect ann.get("/choices?after={next}").text_at("items.0.to_table") == "regions"
  expect eve.delete("/tables/holidays").status() == 204
  expect put_subject(eve, "sales", ["shipments.origin", "depots.location"]).status() == 200
  expect eve.put("/subjects/fleet", confirming(subject_json(["shipments.driver"]))).status() == 200
  after_fleet = ann.get("/subjects?limit=1").text_at("next")
  expect ann.get("/subjects?after={after_fleet}").text_at("items.0.name") == "sales"
  expect ask(ann, "shipments.charge", ["regions.name origin"], "sales").status() == 200
  expect eve.delete("/subjects/fleet").status() == 204
  expect eve.delete(depots_choice).status() == 204
  expect eve.delete("/relationships/invoice").status() == 204

  Customer {
    people: [eve, ann],
    staff: [admin()],
    staff_only: ["/accounts", "/accounts/*"],
    never_changes: [
      ([ann], "select * from warehouse_table"),
      ([ann], "select * from relationship"),
      ([ann], "select * from choice"),
      ([ann], "select * from subject"),
      ([ann], "select * from subject_step"),
      ([eve, ann], "select account::text from account"),
    ],
    refused: [(ann, "POST PUT PATCH DELETE /* except /plans")],
  }
}

test "no route lets an analyst change the catalog, or an engineer an account" {
  set_time_limit(5m)
  access_test.run(with_server, set_up_team, [:shared("/*")], read_rows: test_db.rows)
}

// A seed takes 10 to 30 s, so the 128 that a Seed parameter would try are too many for the gate.
test "no request breaks one of the database's rules, or gets a 500" {
  set_time_limit(5m)
  request_search.run(with_server, each(0, 1, 2), set_up_team)
}
