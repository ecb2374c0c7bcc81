// These tests run the real server beside an empty database, on a simulated network and clock.
import json
import random
import sql
import tasks
import server/access_test { Customer }
import server/request_search
import server/scenarios { Reply, TestClient, anonymous, kill, start, wait }
import server/test_db
import ./freight
import ./warehouse { Name, Relationship }
import ./scenes/helpers {
  add_account, add_key, admin, ask, charges_by, confirm_subject, confirming, definition_of, each_at,
  has_decision, is_refused, is_safe_with_no_warning, outlast_token, put_subject, put_table, relate,
  routes_of, saved_rows, steps_json, subject_json, turned_around, with_member,
}
import ./scenes/warehouses {
  by_destination, depots_choice, namesake, one_join, origin_alone, regions_choice, register_freight,
  register_outdated_depots, register_tables,
}

with main

// ## Plans

test "an analyst is warned that parcels repeat a shipment's charge" {
  with_server(() => {
    register_freight(admin())
    reply = ask(add_account("ann", "analyst"), "shipments.charge", ["parcels.kind"])
    expect reply.text_at("verdict") == "unsafe"
    expect reply.json_at("warnings")
      == `[{"kind":"rows_multiply","table":"parcels","relationships":["contents"],`
        + `"message":"A row of shipments may match several rows of parcels, `
        + `so a row of shipments may be counted several times."}]`
    expect reply.json_at("targets.0.routes.0.warnings") == reply.json_at("warnings")
    expect reply.json_at("targets.0.routes.0.counts_once") == "false"
    expect ask(anonymous(), "shipments.charge", ["parcels.kind"]).status() == 401
  })
}

test "a safe plan lists its joins, and where each field comes from" {
  with_server(() => {
    register_freight(admin())
    reply = ask(admin(), "parcels.weight", ["customers.name", "parcels.kind", "customers.id"])
    expect reply.text_at("verdict") == "safe" and reply.int_at("warnings.size") == 0
    expect reply.int_at("targets.size") == 2 and reply.int_at("query.joins.size") == 2
    expect [0, 1, 2].map(at => reply.text_at("query.by.{at}.alias")) == ["t2", "t0", "t2"]
    expect reply.json_at("query.joins.1")
      == `{"relationship":"payer",`
        + `"from":{"alias":"t1","table":"shipments","columns":["customer_id"]},`
        + `"to":{"alias":"t2","table":"customers","columns":["id"]},`
        + `"matches":"exactly_one","type":"inner"}`
  })
}

test "both routes to a region are shown, and neither is used" {
  with_server(() => {
    register_freight(admin())
    reply = charges_by(["regions.name"])
    expect reply.text_at("verdict") == "ambiguous" and not reply.body.contains(`"query"`)
    expect reply.json_at("targets.0.routes.0.relationships") == `["origin","location"]`
    expect reply.json_at("targets.0.routes.1.relationships") == `["destination","location"]`
    expect reply.json_at("targets.0.routes.1.tables") == `["shipments","depots","regions"]`
  })
}

test "a plan follows the catalog as it changes" {
  with_server(() => {
    register_freight(admin())
    expect charges_by(["customers.name"]).text_at("verdict") == "safe"

    var payer = freight.foreign_key("payer", "customers", "shipments", "customer_id")
    payer.to.participation = :optional
    _ = relate(admin(), payer)
    expect charges_by(["customers.name"]).text_at("verdict") == "unsafe"

    _ = admin().delete("/relationships/payer")
    expect charges_by(["customers.name"]).text_at("verdict") == "unreachable"
  })
}

test "a question's unknown table or column is pointed out" {
  with_server(() => {
    register_tables(admin())
    no_table = ask(admin(), "pallets.charge", [])
    expect is_refused(no_table, 422, "unknown_table") and no_table.text_at("field") == "measure"
    no_column = charges_by(["parcels.kind", "parcels.color"])
    expect is_refused(no_column, 422, "unknown_column") and no_column.text_at("field") == "by[1]"
  })
}

// ## Choices

test "an engineer's choice settles one direction, until it's changed or withdrawn" {
  with_server(() => {
    eve = add_account("eve", "engineer")
    register_freight(eve)
    chosen = eve.put(regions_choice, by_destination)
    expect chosen.int_at("chosen_by") == 2 and chosen.text_at("reason") == "Earned on delivery"

    kill()
    start([])
    expect eve.get("/choices").json_at("items") == "[{chosen.body}]"
    reply = charges_by(["regions.name"])
    expect reply.text_at("verdict") == "safe" and reply.text_at("targets.0.decision") == "chosen"
    expect reply.text_at("query.joins.0.relationship") == "destination"
    expect ask(eve, "regions.id", ["shipments.id"]).text_at("verdict") == "ambiguous"
    expect ask(eve, "parcels.weight", ["regions.name"]).text_at("verdict") == "ambiguous"

    expect eve.put(regions_choice, `{"relationships":["origin","location"]}`).status() == 200
    expect charges_by(["regions.name"]).text_at("query.joins.0.relationship") == "origin"

    expect eve.delete(regions_choice).status() == 204 and eve.get(regions_choice).status() == 404
    expect charges_by(["regions.name"]).text_at("verdict") == "ambiguous"
  })
}

test "a new route reopens a choice, though an older relationship was deleted" {
  with_server(() => {
    register_freight(admin())
    _ = admin().put(regions_choice, by_destination)
    expect admin().delete("/relationships/driver").status() == 204
    _ = relate(admin(), freight.foreign_key("home", "regions", "customers", "id"))

    reply = charges_by(["regions.name"])
    expect reply.text_at("verdict") == "ambiguous" and reply.int_at("targets.0.routes.size") == 3
    expect reply.text_at("warnings.1.kind") == "choice_outdated"

    _ = admin().put(regions_choice, confirming(by_destination))
    expect charges_by(["regions.name"]).text_at("verdict") == "safe"
  })
}

test "only a real route can be chosen, and its relationships then stay" {
  with_server(() => {
    register_freight(admin())
    expect is_refused(admin().put("/choices/shipments/depots", by_destination), 422, "not_a_route")
    to_itself = admin().put("/choices/depots/depots", `{"relationships":[]}`)
    expect is_refused(to_itself, 422, "not_a_route")
    expect admin().put("/choices/pallets/regions", by_destination).status() == 404

    _ = admin().put(regions_choice, by_destination)
    expect is_refused(admin().delete("/relationships/location"), 409, "in_use")
    expect admin().delete("/relationships/origin").status() == 204
    expect charges_by(["regions.name"]).text_at("targets.0.decision") == "only_route"
  })
}

fn choose_and_delete(chooser: TestClient) {
  _ = tasks.map_index(2, i => {
    if i == 0 { return chooser.put(regions_choice, by_destination) }
    admin().delete("/relationships/destination")
  })
}

test "if one engineer chooses a route as another deletes part of it, only one of them succeeds" {
  set_time_limit(5m)
  with_server(() => {
    eve = add_account("eve", "engineer")
    register_freight(eve)
    simulate(() => choose_and_delete(eve))
    choose_and_delete(eve)  // A fault may have stopped both, so they try again.

    statuses = (eve.get(regions_choice).status(), eve.get("/relationships/destination").status())
    expect statuses == (200, 200) or statuses == (404, 404)
    expect charges_by(["regions.name"]).text_at("verdict") == "safe"
  })
}

test "an analyst reads choices but can't make them" {
  with_server(() => {
    ann = add_account("ann", "analyst")
    register_freight(admin())
    expect ann.put(regions_choice, by_destination).status() == 403
    _ = admin().put(regions_choice, by_destination)
    expect ann.delete(regions_choice).status() == 403
    expect ann.get(regions_choice).json_at("relationships") == `["destination","location"]`
  })
}

// ## A warehouse with more routes than are listed

const crowd_parents: List<Text> = ["d1", "d2", "d3", "d4", "d5", "cities", "districts", "regions"]

// The table has a column for a key to each of those, such as depots_cities.
fn add_crowd_table(name: Str) {
  keys = crowd_parents.map(parent => "{name}_{parent}") + ["origin", "destination"]
  expect put_table(admin(), name, ["id", "name", "charge"] + keys).status() == 200
}

// Shared dimensions make 25 routes of three steps from shipments to regions, which all multiply
// rows. The one by the origin's depot is safe, and has four.
fn register_crowded_warehouse() {
  (facts, dimensions) = (["f1", "f2", "f3", "f4", "f5"], ["d1", "d2", "d3", "d4", "d5"])
  for name in ["shipments", "depots", "cities", "districts", "regions"] { add_crowd_table(name) }
  for name in facts { add_crowd_table(name) }
  for dimension in dimensions {
    add_crowd_table(dimension)
    add_key("shipments", "shipments_{dimension}", "{dimension}")
    for fact in facts { add_key("{fact}", "{fact}_{dimension}", "{dimension}") }
  }

  for fact in facts { add_key("{fact}", "{fact}_regions", "regions") }
  add_key("shipments", "origin", "depots")
  add_key("depots", "depots_cities", "cities")
  add_key("cities", "cities_districts", "districts")
  add_key("districts", "districts_regions", "regions")
}

// Checks that the list is full, and that from `first` on, it has routes by shared dimensions.
fn expect_crowd_from(reply: Reply, first: Int) {
  expect reply.int_at("targets.0.routes.size") == 20
  expect reply.json_at("targets.0.has_more_routes") == "true"
  for at in first..20 {
    expect reply.int_at("targets.0.routes.{at}.relationships.size") == 3
    expect reply.text_at("targets.0.routes.{at}.warnings.0.kind") == "rows_multiply"
  }
}

test "the only safe route is listed first, though 25 that multiply rows are shorter" {
  with_server(() => {
    register_crowded_warehouse()
    reply = charges_by(["regions.name"])
    expect has_decision(reply, "ambiguous", "undecided")
    expect reply.json_at("targets.0.routes.0.tables")
      == `["shipments","depots","cities","districts","regions"]`
    expect reply.json_at("targets.0.routes.0.counts_once") == "true"
    expect_crowd_from(reply, 1)

    kill()
    start([])
    expect charges_by(["regions.name"]).body == reply.body
  })
}

fn choose_origin() {
  by_origin = `{"relationships":["origin","depots_cities","cities_districts","districts_regions"]}`
  expect admin().put(regions_choice, confirming(by_origin)).status() == 200
  expect has_decision(charges_by(["regions.name"]), "safe", "chosen")
}

test "in a crowd, a destination reopens the choice of the origin, and a new fact table doesn't" {
  with_server(() => {
    register_crowded_warehouse()
    choose_origin()

    add_key("shipments", "destination", "depots")
    both_safe = charges_by(["regions.name"])
    expect has_decision(both_safe, "ambiguous", "choice_outdated")
    expect not both_safe.body.contains(`"query"`)
    expect [0, 1].map(at => both_safe.text_at("targets.0.routes.{at}.relationships.0")).sorted()
      == ["destination", "origin"]

    add_key("shipments", "destination", "depots", is_nullable: true)
    one_safe = charges_by(["regions.name"])
    expect has_decision(one_safe, "ambiguous", "choice_outdated")
    expect [0, 1].map(at => one_safe.text_at("targets.0.routes.{at}.relationships.0"))
      == ["origin", "destination"]
    expect one_safe.text_at("targets.0.routes.1.warnings.0.kind") == "rows_disappear"
    expect_crowd_from(one_safe, 2)

    choose_origin()
    add_crowd_table("returns")
    add_key("returns", "returns_d1", "d1")
    add_key("returns", "returns_districts", "districts")
    expect has_decision(charges_by(["regions.name"]), "safe", "chosen")
  })
}

// ## Keeping the rows that have no match

fn register_fleet() {
  columns: List<Text> = [
    "id", "name", "charge", "weight", "kind", "customer", "driver", "relief", "team", "employer",
    "shipment",
  ]
  for name in ["shipments", "customers", "drivers", "teams", "employers", "parcels"] {
    expect put_table(admin(), name, columns).status() == 200
  }

  add_key("shipments", "customer", "customers")
  add_key("shipments", "driver", "drivers", is_nullable: true)
  add_key("drivers", "team", "teams", is_nullable: true)
  add_key("parcels", "shipment", "shipments")
}

// Returns each join's relationship, type and matches.
fn joins_of(reply: Reply) -> List<Text> {
  List.filled_by(Size(reply.int_at("query.joins.size")), at => {
    ["relationship", "type", "matches"]
      .map(member => reply.text_at("query.joins.{at}.{member}"))
      .join(" ")
  })
}

const by_driver: Str =
  `{"measure":{"table":"shipments","column":"charge"},"by":[{"table":"drivers","column":"name"}]}`

test "charges with no driver are kept just if the analyst asks" {
  with_server(() => {
    register_fleet()
    kept = admin().post("/plans", with_member(by_driver, "keep_unmatched", "true"))
    expect is_safe_with_no_warning(kept) and joins_of(kept) == ["driver left zero_or_one"]
    expect each_at(kept, "targets.0.routes", "counts_once") == ["true"]
    expect each_at(kept, "targets.0.routes", "warnings") == ["[]"]

    for question in ["{by_driver}", with_member(by_driver, "keep_unmatched", "false")] {
      lost = admin().post("/plans", question)
      expect lost.text_at("verdict") == "unsafe" and joins_of(lost) == ["driver inner zero_or_one"]
      expect each_at(lost, "warnings", "kind") == [`"rows_disappear"`]
      expect each_at(lost, "targets.0.routes", "counts_once") == ["false"]
      expect each_at(lost, "targets.0.routes", "warnings") == [lost.json_at("warnings")]
    }
  })
}

test "keep_unmatched has to be true or false" {
  with_server(() => {
    register_fleet()
    for value in [`"yes"`, `"true"`, "1", "0", "null", "[]"] {
      expect admin().post("/plans", with_member(by_driver, "keep_unmatched", value)).status() == 400
    }
  })
}

test "only the joins that may have no match are left" {
  with_server(() => {
    register_fleet()
    (customer, driver) = ("customer inner exactly_one", "driver left zero_or_one")
    for (reply, joins) in [
      (charges_by(["customers.name", "drivers.name"], keep_unmatched: true), [customer, driver]),
      (charges_by(["drivers.name", "customers.name"], keep_unmatched: true), [driver, customer]),
      (
        ask(admin(), "parcels.weight", ["drivers.name"], keep_unmatched: true),
        ["shipment inner exactly_one", driver],
      ),
      (charges_by(["teams.name"], keep_unmatched: true), [driver, "team left zero_or_one"]),
    ] {
      expect is_safe_with_no_warning(reply) and joins_of(reply) == joins.map(join => "{join}")
    }
  })
}

test "a charge with no driver isn't lost at the driver's employer, though every driver has one" {
  with_server(() => {
    register_fleet()
    add_key("drivers", "employer", "employers")
    reply = charges_by(["employers.name"], keep_unmatched: true)
    expect is_safe_with_no_warning(reply)
    expect joins_of(reply) == ["driver left zero_or_one", "employer left exactly_one"]
  })
}

test "a left join can still repeat a charge" {
  with_server(() => {
    register_fleet()
    reply = charges_by(["parcels.kind"], keep_unmatched: true)
    expect reply.text_at("verdict") == "unsafe"
      and joins_of(reply) == ["shipment left zero_or_more"]
    expect each_at(reply, "warnings", "kind") == [`"rows_multiply"`]
    expect each_at(reply, "targets.0.routes", "counts_once") == ["false"]
    expect each_at(reply, "targets.0.routes", "warnings") == [reply.json_at("warnings")]
  })
}

test "two routes that keep every charge still need a choice, or a via for each" {
  with_server(() => {
    register_fleet()
    add_key("shipments", "relief", "drivers", is_nullable: true)
    open = charges_by(["drivers.name"], keep_unmatched: true)
    expect has_decision(open, "ambiguous", "undecided") and not open.body.contains(`"query"`)
    expect each_at(open, "targets.0.routes", "counts_once") == ["true", "true"]
    expect each_at(open, "targets.0.routes", "warnings") == ["[]", "[]"]

    expect admin().put("/choices/shipments/drivers", `{"relationships":["driver"]}`).status() == 200
    chosen = charges_by(["drivers.name"], keep_unmatched: true)
    expect has_decision(chosen, "safe", "chosen")
      and joins_of(chosen) == ["driver left zero_or_one"]

    expect put_subject(admin(), "crew", ["shipments.driver", "shipments.relief"]).status() == 200
    both = charges_by(["drivers.name driver", "drivers.name relief"], "crew", keep_unmatched: true)
    expect both.text_at("verdict") == "safe"
    expect joins_of(both) == ["driver left zero_or_one", "relief left zero_or_one"]
    expect each_at(both, "warnings", "kind") == [`"several_roles"`]
  })
}

// ## Confirming a choice or a subject

test "a repeated save confirms nothing, unless it says so" {
  with_server(() => {
    eve = add_account("eve", "engineer")
    register_outdated_depots()
    first = eve.get(depots_choice)
    wait(1h)

    reworded = eve.put(depots_choice, `{"relationships":["origin"],"reason":"Nightly"}`)
    expect put_subject(eve, "freight", ["shipments.origin"]).status() == 200
    expect has_decision(charges_by(["depots.id"]), "ambiguous", "choice_outdated")
    expect has_decision(charges_by(["depots.id"], "freight"), "ambiguous", "subject_outdated")
    expect reworded.body == first.body.replace(`"reason":""`, `"reason":"Nightly"`)
    expect eve.get(depots_choice).body == reworded.body
    for subject in [none, some(Name("freight"))] {
      expect charges_by(["depots.id"], subject)
        .text_at("warnings.1.message")
        .contains(`"confirm": true`)
    }

    confirmed = eve.put(depots_choice, confirming(origin_alone))
    expect confirmed.int_at("chosen_by") == 2
    expect confirmed.text_at("chosen_at") != first.text_at("chosen_at")
    expect has_decision(charges_by(["depots.id"]), "safe", "chosen")
    expect eve.put("/subjects/freight", confirming(subject_json(["shipments.origin"]))).status()
      == 200
    expect has_decision(charges_by(["depots.id"], "freight"), "safe", "only_route")
  })
}

test "confirm has to be true or false" {
  with_server(() => {
    register_outdated_depots()
    before = saved_rows()
    for (path, body) in [
      (depots_choice, "{origin_alone}"),
      ("/subjects/freight", subject_json(["shipments.origin"])),
    ] {
      for value in [`"yes"`, `"true"`, "1", "0", "null", "[]"] {
        expect admin().put(path, with_member(body, "confirm", value)).status() == 400
      }

      expect admin().put(path, with_member(body, "confirm", "false")).status() == 200
    }

    expect saved_rows() == before
  })
}

test "another route or another set of steps is confirmed as it's saved, and another order isn't" {
  with_server(() => {
    register_outdated_depots()
    _ = put_subject(admin(), "freight", ["shipments.origin", "shipments.destination"])
    add_key("shipments", "hub", "depots")
    reordered = ["shipments.destination", "shipments.origin"]
    expect put_subject(admin(), "freight", reordered).status() == 200
    expect admin().get("/subjects/freight").json_at("steps") == steps_json(reordered)
    expect has_decision(charges_by(["depots.id"], "freight"), "ambiguous", "subject_outdated")

    expect admin().put(depots_choice, `{"relationships":["destination"]}`).status() == 200
    expect put_subject(admin(), "freight", ["shipments.origin", "shipments.hub"]).status() == 200
    (open, in_freight) = (charges_by(["depots.id"]), charges_by(["depots.id"], "freight"))
    expect has_decision(open, "safe", "chosen") and routes_of(open) == [`["destination"]`]
    expect has_decision(in_freight, "ambiguous", "undecided") and routes_of(in_freight).size == 2
  })
}

// ## Direct routes that aren't listed

// shipped_on is chosen, and is sent's one step. 20 longer routes to dates are safe too, so they all
// rank before the newer delivered_on.
fn register_dates() {
  middles = List.filled_by(10, at => Name("m{at}"))
  columns: List<Text> = ["id", "charge", "shipped_on", "delivered_on"]
  _ = put_table(admin(), "shipments", columns + middles.map(name => "{name}"))
  _ = put_table(admin(), "dates", ["id"])
  add_key("shipments", "shipped_on", "dates")
  for middle in middles {
    _ = put_table(admin(), middle, ["id", "{middle}_opened", "{middle}_closed"])
    add_key("shipments", middle, middle)
    add_key(middle, "{middle}_opened", "dates")
    add_key(middle, "{middle}_closed", "dates")
  }

  expect admin().put(dates_choice, shipped_on).status() == 200
  expect put_subject(admin(), "sent", ["shipments.shipped_on"]).status() == 200
  add_key("shipments", "delivered_on", "dates", is_nullable: true)
}

const dates_choice: Str = "/choices/shipments/dates"
const shipped_on: Str = `{"relationships":["shipped_on"]}`

// Checks that the plan's last warning names delivered_on as unlisted, and that no other does.
fn expect_delivery_unlisted(reply: Reply) {
  last = reply.int_at("warnings.size") - 1
  expect each_at(reply, "warnings", "kind").count(kind => kind == `"route_unlisted"`) == 1
  expect reply.text_at("warnings.{last}.table") == "dates"
  expect reply.json_at("warnings.{last}.relationships") == `["delivered_on"]`
}

test "a newer direct key is named, though it ranks too low to outdate a choice or a subject" {
  with_server(() => {
    register_dates()
    for subject in [none, some(Name("sent"))] {
      for reply in [
        charges_by(["dates.id"], subject),
        charges_by(["dates.id"], subject, keep_unmatched: true),
      ] {
        expect reply.text_at("verdict") == "safe" and reply.int_at("warnings.size") == 1
        expect_delivery_unlisted(reply)
      }
    }

    expect is_safe_with_no_warning(charges_by(["dates.id shipped_on"], "sent"))
  })
}

test "a direct key goes unnamed only while a confirmed choice or subject rules it out" {
  with_server(() => {
    register_dates()
    expect admin().put(dates_choice, confirming(shipped_on)).status() == 200
    expect is_safe_with_no_warning(charges_by(["dates.id"]))
    expect_delivery_unlisted(charges_by(["dates.id"], "sent"))
    confirm_subject("sent")
    expect is_safe_with_no_warning(charges_by(["dates.id"], "sent"))

    expect admin().delete(dates_choice).status() == 204
    open = charges_by(["dates.id"])
    expect has_decision(open, "ambiguous", "undecided") and routes_of(open).size == 20
    expect not routes_of(open).has(`["delivered_on"]`)
    expect_delivery_unlisted(open)
  })
}

// ## Names in a path

// Returns a good body for each kind of thing that a PUT names.
fn named_kinds() -> List<(Str, Text)> {
  [
    ("tables", `{"columns":["id"]}`),
    ("relationships", "{namesake}"),
    ("subjects", subject_json(["shipments.origin"])),
  ]
}

fn gives_limit(reply: Reply) -> Bool {
  reply.status() == 400 and reply.text_at("error").contains("128")
}

test "a name of over 128 bytes is refused with the limit" {
  (kind, body) = each(named_kinds())
  with_server(() => {
    register_freight(admin())
    for name in ["x".repeat(129), "é".repeat(65)] {
      expect gives_limit(admin().put("/{kind}/{name.percent_encode()}", body))
    }

    expect admin().put("/{kind}/{"x".repeat(128)}", body).status() == 200
  })
}

// Returns a name of about 128 bytes, or of any size up to 400. A few have a part that's refused.
fn any_name(edit rng: random.Rng) -> Text {
  parts = ["x", "é", "€", "🚚", " ", "%", "?", `"`, ".", `\`, ";", "/", "\n"]
  kinds = if rng.below(4) == 0 { parts.size } else { parts.size - 4 }
  size = if rng.below(2) == 0 { 124 + rng.below(6) } else { 1 + rng.below(rng.below(400) + 1) }
  var name = ""
  while name.size < size { name.add(parts[rng.below(kinds)]) }
  name
}

test "a PUT saves any name that NOTES.md allows, and any other gets 400" {
  (kind, body) = each(named_kinds())
  var rng = random.new(1)
  with_server(() => {
    register_freight(admin())
    for name in [`..\x`, "x;."] + List.filled_by(100, _ => any_name(edit rng)) {
      path = "/{kind}/{name.percent_encode()}"
      reply = admin().put(path, body)
      has_dots = name.split_in(ascii_set(`\;`)).any(part => part == "." or part == "..")
      if has_dots or name.contains("/") or name.contains("\n") {
        expect is_refused(reply, 400, "odd_path")
      } else if name.size > 128 {
        expect gives_limit(reply) and admin().get(path).status() == 404
      } else {
        expect reply.status() == 200 and admin().get(path).text_at("name") == name
        expect admin().delete(path).status() == 204
      }
    }
  })
}

// ## A full catalog

// 999 tables, with keys from each of t1 to t998 to t0. Each of the first nine has a sixth key, so
// there are 4,999.
const nearly_full_star: Sql = """
  with tables as (
    insert into warehouse_table
    select 't' || n, array['id', 'k0', 'k1', 'k2', 'k3', 'k4', 'k5'] from generate_series(0, 998) n)
  insert into relationship (
    name, cardinality,
    from_table, from_columns, from_participation,
    to_table, to_columns, to_participation)
  select 'r' || n + 1, 'one_to_many',
    't0', array['id'], 'optional',
    't' || n % 998 + 1, array['k' || n / 998], 'required'
  from generate_series(0, 4998) n
  """

// Checks that one more fits and another doesn't, that the last can still be saved again, and that
// deleting it makes room.
fn expect_one_place(last: (Str, Str), extra: (Str, Str)) {
  expect admin().put(last.0, last.1).status() == 200
  expect is_refused(admin().put(extra.0, extra.1), 409, "catalog_full")
  expect admin().get(extra.0).status() == 404
  expect admin().put(last.0, last.1).status() == 200
  expect admin().delete(last.0).status() == 204
  expect admin().put(extra.0, extra.1).status() == 200
}

test "the catalog holds 1,000 tables and 5,000 relationships" {
  set_time_limit(2m)
  with_upgraded_server(:before_rules, inserts: [nearly_full_star], () => {
    columns = `{"columns":["id"]}`
    expect_one_place(("/tables/last", columns), ("/tables/extra", columns))

    (last, extra) = (
      freight.foreign_key("last", "t1", "t2", "id"),
      freight.foreign_key("extra", "t1", "t3", "id"),
    )
    expect_one_place(
      ("/relationships/last", definition_of(last)),
      ("/relationships/extra", definition_of(extra)),
    )

    expect relate(admin(), turned_around(extra)).status() == 200
  })
}

test "the catalog holds 100,000 choices" {
  set_time_limit(2m)
  choices: Sql = """
    insert into choice
    select 't' || a, 't' || b, array['r' || a, 'r' || b], '', 4999, 1, now()
    from generate_series(1, 101) a, generate_series(1, 998) b where a <> b
    limit 99999
    """

  // These go in before the rule that walks each choice, which would be slow.
  with_upgraded_server(:before_rules, inserts: [nearly_full_star, choices], () => {
    expect_one_place(
      ("/choices/t0/t1", confirming(`{"relationships":["r1"]}`)),
      ("/choices/t0/t2", `{"relationships":["r2"]}`),
    )
  })
}

test "the catalog holds 1,000 subjects" {
  subjects: Sql = """
    with subjects as (
      insert into subject (name, newest_relationship_id)
      select 's' || n, 1 from generate_series(1, 999) n
      returning id)
    insert into subject_step select id, 1, true, 1 from subjects
    """
  with_upgraded_server(:before_etags, inserts: [one_join, subjects], () => {
    steps = subject_json(["a.ab"])
    expect_one_place(("/subjects/last", steps), ("/subjects/extra", steps))
  })
}

test "a question's routes may have 20,000 steps in all, and no more" {
  set_time_limit(2m)

  // A chain from t0 to t501, whose first link has 20 relationships.
  chain: Sql = """
    with tables as (
      insert into warehouse_table
      select 't' || n, array(select 'k' || k from generate_series(0, 19) k) from generate_series(0, 501) n)
    insert into relationship (
      name, cardinality,
      from_table, from_columns, from_participation,
      to_table, to_columns, to_participation)
    select 'r' || n || '_' || k, 'one_to_one',
      't' || n, array['k' || k], 'required',
      't' || n + 1, array['k0'], 'required'
    from generate_series(0, 500) n, generate_series(0, 19) k where (n = 0 or k = 0)
    """
  with_upgraded_server(:before_rules, inserts: [chain], () => {
    expect ask(admin(), "t0.k0", ["t499.k0", "t501.k0"]).status() == 200
    expect is_refused(ask(admin(), "t0.k0", ["t500.k0", "t501.k0"]), 422, "plan_too_large")
  })
}

// ## Writes that outlast their token

// Each of these works on the freight catalog, once a route to regions is chosen and sales is saved.
fn every_write() -> List<(Str, Str, Str)> {
  [
    ("POST", "/accounts", `{"name":"spare","role":"admin"}`),
    ("POST", "/accounts/3/token", "\{}"),
    ("PUT", "/tables/pallets", `{"columns":["id"]}`),
    ("DELETE", "/tables/holidays", "\{}"),
    ("PUT", "/relationships/namesake", namesake),
    ("DELETE", "/relationships/driver", "\{}"),
    ("PUT", regions_choice, `{"relationships":["origin","location"]}`),
    ("DELETE", regions_choice, "\{}"),
    ("PUT", "/subjects/sales", `{"steps":[{"relationship":"origin","from":"shipments"}]}`),
    ("DELETE", "/subjects/sales", "\{}"),
  ]
}

test "a write is saved just if its token is still good once the request has arrived" {
  (method, path, body) = each(every_write())
  is_ended = each(true, false)
  with_server(() => {
    writer = add_account("eve", if path.starts_with("/accounts") { "admin" } else { "engineer" })
    _ = add_account("ann", "analyst")
    register_freight(writer)
    _ = writer.put(regions_choice, by_destination)
    _ = put_subject(writer, "sales", ["shipments.payer"])

    before = saved_rows()
    if is_ended {
      expect outlast_token(writer, method, path, body).status() == 401 and saved_rows() == before
    } else {
      expect writer.with_slow_body(1s).call(method, path, body).status() is 200 | 201 | 204
      expect saved_rows() != before
    }
  })
}

// ## A model of the catalog

// Each is a relationship's name, and its tables. They make up to three routes from t0 to t1.
table Edge    | parent: Int | child: Int {
  direct      | 0           | 1
  opposite    | 1           | 0
  first_half  | 0           | 2
  second_half | 1           | 2
  dead_end    | 3           | 2
}

fn Edge.relationship(self) -> Relationship {
  freight.foreign_key("{@name}", "t{@parent}", "t{@child}", "key")
}

// Each Bool says whether to send `confirm`. A subject has the steps of two ways, which may be one.
type Action =
  | put(Edge)
  | put_turned(Edge)
  | remove(Edge)
  | choose(Way, Bool)
  | withdraw
  | save_subject(Way, Way, Bool)
  | delete_subject

type Way = by_direct | by_opposite | by_halves
type Actions = List<Action> where it.size <= 24

fn Way.edges(self) -> List<Edge> {
  match self {
    :by_direct => [:direct]
    :by_opposite => [:opposite]
    :by_halves => [:first_half, :second_half]
  }
}

fn Way.names(self) -> List<Text> { @edges().map(edge => "{edge.name}") }

fn Way.steps(self) -> List<Text> {
  @edges().map(edge => "{if edge is :second_half { "t2" } else { "t0" }}.{edge.name}")
}

// `since_choice` and `since_subject` have the relationships that were added after each was
// confirmed.
type Model {
  edges: Set<Edge> = Set(),
  choice: Way? = none,
  since_choice: Set<Edge> = Set(),
  subject: Set<Way> = Set(),
  since_subject: Set<Edge> = Set(),
}

fn Model.ways(self) -> List<Way> {
  Way.all.filter(way => way.edges().all(edge => @edges.has(edge)))
}

// Returns the status that the server should give.
fn Model.apply(edit self, action: Action) -> Int {
  match action {
    :put(edge) | :put_turned(edge) => {
      if not @edges.has(edge) {
        @since_choice.add(edge)
        @since_subject.add(edge)
      }

      @edges.add(edge)
      200
    }
    :remove(edge) => {
      if @choice is some(way) and way.edges().has(edge) { return 409 }
      if @subject.any(way => way.edges().has(edge)) { return 409 }
      if not @edges.has(edge) { return 404 }
      @edges.swap_remove(edge)
      204
    }
    :choose(way, confirm) => {
      if not @ways().has(way) { return 422 }
      if confirm or @choice != way { @since_choice = Set() }
      @choice = way
      200
    }
    :withdraw => if @choice.take() is none { 404 } else { 204 }
    :save_subject(one, other, confirm) => {
      if not @ways().has(one) or not @ways().has(other) { return 422 }
      if confirm or @subject != Set.of([one, other]) { @since_subject = Set() }
      @subject = Set.of([one, other])
      200
    }
    :delete_subject => if replace(edit @subject, Set()).is_empty() { 404 } else { 204 }
  }
}

fn takes_any(ways: [Way], edges: Set<Edge>) -> Bool {
  ways.any(way => way.edges().any(edge => edges.has(edge)))
}

// Returns the decision from t0 to t1 among these ways, and the routes that are shown.
fn Model.target(self, ways: List<Way>) -> (Text, List<Way>) {
  if ways.size < 2 {
    return (if ways.is_empty() { "no_route" } else { "only_route" }, ways)
  }

  chosen = ways.first_where(way => @choice == way) else return ("undecided", ways)
  if takes_any(ways, @since_choice) { ("choice_outdated", ways) } else { ("chosen", [chosen]) }
}

fn Model.target_in_subject(self) -> (Text, List<Way>) {
  if takes_any(@ways(), @since_subject) { return ("subject_outdated", @ways()) }
  @target(@subject.keys())
}

fn save(path: Str, body: Str, confirm: Bool) -> Reply {
  admin().put(path, if confirm { confirming(body) } else { "{body}" })
}

fn send(action: Action) -> Reply {
  match action {
    :put(edge) => relate(admin(), edge.relationship())
    :put_turned(edge) => relate(admin(), turned_around(edge.relationship()))
    :remove(edge) => admin().delete("/relationships/{edge.name}")
    :choose(way, confirm) =>
      save("/choices/t0/t1", json.object().put("relationships", way.names()).finish(), confirm)
    :withdraw => admin().delete("/choices/t0/t1")
    :save_subject(one, other, confirm) => {
      steps = Set.of(one.steps() + other.steps()).keys()
      save("/subjects/s", subject_json(steps.map(step => step[..])), confirm)
    }
    :delete_subject => admin().delete("/subjects/s")
  }
}

fn t0_by_t1(subject: Name?) -> Reply { ask(admin(), "t0.id", ["t1.id"], subject) }

fn expect_target(reply: Reply, expected: (Text, List<Way>)) {
  (decision, ways) = expected
  expect reply.text_at("targets.0.decision") == decision
  expect routes_of(reply).sorted() == ways.map(way => json.encode(way.names())).sorted()
}

// Sends the choice and the subject back as they are, as a nightly script would.
fn expect_repeats_to_change_no_plan() {
  before = (t0_by_t1(none).body, t0_by_t1("s").body)
  for (path, member) in [("/choices/t0/t1", "relationships"), ("/subjects/s", "steps")] {
    current = admin().get(path)
    if current.status() == 404 { continue }
    expect admin().put(path, "\{\"{member}\":{current.json_at(member)}}").status() == 200
    expect (t0_by_t1(none).body, t0_by_t1("s").body) == before
  }
}

fn expect_agreement(actions: [Action]) {
  with_server(() => {
    for at in 0..4 { _ = put_table(admin(), "t{at}", ["id", "key"]) }

    var model = Model {}
    for action in actions {
      expect send(action).status() == model.apply(action)
      expect_target(t0_by_t1(none), model.target(model.ways()))
      if not model.subject.is_empty() { expect_target(t0_by_t1("s"), model.target_in_subject()) }
    }

    expect_repeats_to_change_no_plan()
  })
}

test "the server agrees with a plain model of choices and subjects" (
  first: Way,
  late: Edge?,
  actions: Actions,
) {
  set_time_limit(5m)
  var setup = Edge.all.map(edge => Action.put(edge)) + [:choose(first, false)]
  if late is some(edge) {
    setup.append([:save_subject(first, first, false), :remove(edge), :put(edge)])
  }

  expect_agreement(setup + actions)
}

test "saving a relationship again leaves a choice alone, and registering it afresh reopens it" {
  expect_agreement([
    :put(:direct),
    :put(:opposite),
    :choose(:by_direct, false),
    :put(:opposite),
    :put(:first_half),
    :remove(:opposite),
    :put(:opposite),
    :put(:second_half),
    :remove(:opposite),
    :choose(:by_direct, true),
  ])
}

// ## Every route, including those that are added later

fn set_up_team(name: Str) -> Customer {
  (eve, ann) =
    (add_account("{name} engineer", "engineer"), add_account("{name} analyst", "analyst"))
  register_freight(eve)
  _ = eve.put(regions_choice, by_destination)
  _ = ask(ann, "shipments.charge", ["regions.name"])

  // The tests copy requests that work, and wouldn't find these by themselves.
  var billing = freight.foreign_key("billing", "customers", "drivers", "id")
  billing.from.columns = ["id", "name"]
  billing.to.columns = ["id", "name"]
  expect relate(eve, billing).status() == 200
  expect eve.put(depots_choice, confirming(origin_alone)).status() == 200
  next = ann.get("/choices?limit=1").text_at("next")
  expect ann.get("/choices?after={next}").text_at("items.0.to_table") == "regions"
  expect eve.delete("/tables/holidays").status() == 204
  expect put_subject(eve, "sales", ["shipments.origin", "depots.location"]).status() == 200
  expect eve.put("/subjects/fleet", confirming(subject_json(["shipments.driver"]))).status() == 200
  after_fleet = ann.get("/subjects?limit=1").text_at("next")
  expect ann.get("/subjects?after={after_fleet}").text_at("items.0.name") == "sales"
  expect ask(ann, "shipments.charge", ["regions.name origin"], "sales").status() == 200
  expect eve.delete("/subjects/fleet").status() == 204
  expect eve.delete(depots_choice).status() == 204
  expect eve.delete("/relationships/invoice").status() == 204

  Customer {
    people: [eve, ann],
    staff: [admin()],
    staff_only: ["/accounts", "/accounts/*"],
    never_changes: [
      ([ann], "select * from warehouse_table"),
      ([ann], "select * from relationship"),
      ([ann], "select * from choice"),
      ([ann], "select * from subject"),
      ([ann], "select * from subject_step"),
      ([eve, ann], "select account::text from account"),
    ],
    refused: [(ann, "POST PUT PATCH DELETE /* except /plans")],
  }
}

test "no route lets an analyst change the catalog, or an engineer an account" {
  set_time_limit(5m)
  access_test.run(with_server, set_up_team, [:shared("/*")], read_rows: test_db.rows)
}

// A seed takes 10 to 30 s, so the 128 that a Seed parameter would try are too many for the gate.
test "no request breaks one of the database's rules, or gets a 500" {
  set_time_limit(5m)
  request_search.run(with_server, each(0, 1, 2), set_up_team)
}
