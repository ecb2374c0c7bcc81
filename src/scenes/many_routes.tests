// Warehouses with more routes than a plan lists.
import server/scenarios { Reply, kill, start }
import ../main { with_server }
import ../warehouse { Name }
import ./helpers {
  add_key, admin, charges_by, confirm_subject, confirming, each_at, has_decision,
  is_safe_with_no_warning, put_subject, put_table, routes_of,
}
import ./warehouses { regions_choice }

with main

// ## A crowd of short routes that multiply rows

const crowd_parents: List<Text> = ["d1", "d2", "d3", "d4", "d5", "cities", "districts", "regions"]

// The table has a column for a key to each of those, such as depots_cities.
fn add_crowd_table(name: Str) {
  keys = crowd_parents.map(parent => "{name}_{parent}") + ["origin", "destination"]
  expect put_table(admin(), name, ["id", "name", "charge"] + keys).status() == 200
}

// Shared dimensions make 25 routes of three steps from shipments to regions, which all multiply
// rows. The one by the origin's depot is safe, and has four.
fn register_crowded_warehouse() {
  (facts, dimensions) = (["f1", "f2", "f3", "f4", "f5"], ["d1", "d2", "d3", "d4", "d5"])
  for name in ["shipments", "depots", "cities", "districts", "regions"] { add_crowd_table(name) }
  for name in facts { add_crowd_table(name) }
  for dimension in dimensions {
    add_crowd_table(dimension)
    add_key("shipments", "shipments_{dimension}", "{dimension}")
    for fact in facts { add_key("{fact}", "{fact}_{dimension}", "{dimension}") }
  }

  for fact in facts { add_key("{fact}", "{fact}_regions", "regions") }
  add_key("shipments", "origin", "depots")
  add_key("depots", "depots_cities", "cities")
  add_key("cities", "cities_districts", "districts")
  add_key("districts", "districts_regions", "regions")
}

// Checks that the list is full, and that from `first` on, it has routes by shared dimensions.
fn expect_crowd_from(reply: Reply, first: Int) {
  expect reply.int_at("targets.0.routes.size") == 20
  expect reply.json_at("targets.0.has_more_routes") == "true"
  for at in first..20 {
    expect reply.int_at("targets.0.routes.{at}.relationships.size") == 3
    expect reply.text_at("targets.0.routes.{at}.warnings.0.kind") == "rows_multiply"
  }
}

test "the only safe route is listed first, though 25 that multiply rows are shorter" {
  with_server(() => {
    register_crowded_warehouse()
    reply = charges_by(["regions.name"])
    expect has_decision(reply, "ambiguous", "undecided")
    expect reply.json_at("targets.0.routes.0.tables")
      == `["shipments","depots","cities","districts","regions"]`
    expect reply.json_at("targets.0.routes.0.counts_once") == "true"
    expect_crowd_from(reply, 1)

    kill()
    start([])
    expect charges_by(["regions.name"]).body == reply.body
  })
}

fn choose_origin() {
  by_origin = `{"relationships":["origin","depots_cities","cities_districts","districts_regions"]}`
  expect admin().put(regions_choice, confirming(by_origin)).status() == 200
  expect has_decision(charges_by(["regions.name"]), "safe", "chosen")
}

test "in a crowd, a destination reopens the choice of the origin, and a new fact table doesn't" {
  with_server(() => {
    register_crowded_warehouse()
    choose_origin()

    add_key("shipments", "destination", "depots")
    both_safe = charges_by(["regions.name"])
    expect has_decision(both_safe, "ambiguous", "choice_outdated")
    expect not both_safe.body.contains(`"query"`)
    expect [0, 1].map(at => both_safe.text_at("targets.0.routes.{at}.relationships.0")).sorted()
      == ["destination", "origin"]

    add_key("shipments", "destination", "depots", is_nullable: true)
    one_safe = charges_by(["regions.name"])
    expect has_decision(one_safe, "ambiguous", "choice_outdated")
    expect [0, 1].map(at => one_safe.text_at("targets.0.routes.{at}.relationships.0"))
      == ["origin", "destination"]
    expect one_safe.text_at("targets.0.routes.1.warnings.0.kind") == "rows_disappear"
    expect_crowd_from(one_safe, 2)

    choose_origin()
    add_crowd_table("returns")
    add_key("returns", "returns_d1", "d1")
    add_key("returns", "returns_districts", "districts")
    expect has_decision(charges_by(["regions.name"]), "safe", "chosen")
  })
}

// ## Direct routes that aren't listed

const dates_choice: Str = "/choices/shipments/dates"

const shipped_on: Str = `{"relationships":["shipped_on"]}`

// shipped_on is chosen, and is sent's one step. 20 longer routes to dates are safe too, so they all
// rank before the newer delivered_on.
fn register_dates() {
  middles = List.filled_by(10, at => Name("m{at}"))
  columns: List<Text> = ["id", "charge", "shipped_on", "delivered_on"]
  _ = put_table(admin(), "shipments", columns + middles.map(name => "{name}"))
  _ = put_table(admin(), "dates", ["id"])
  add_key("shipments", "shipped_on", "dates")
  for middle in middles {
    _ = put_table(admin(), middle, ["id", "{middle}_opened", "{middle}_closed"])
    add_key("shipments", middle, middle)
    add_key(middle, "{middle}_opened", "dates")
    add_key(middle, "{middle}_closed", "dates")
  }

  expect admin().put(dates_choice, shipped_on).status() == 200
  expect put_subject(admin(), "sent", ["shipments.shipped_on"]).status() == 200
  add_key("shipments", "delivered_on", "dates", is_nullable: true)
}

// Checks that the plan's last warning names delivered_on as unlisted, and that no other does.
fn expect_delivery_unlisted(reply: Reply) {
  last = reply.int_at("warnings.size") - 1
  expect each_at(reply, "warnings", "kind").count(kind => kind == `"route_unlisted"`) == 1
  expect reply.text_at("warnings.{last}.table") == "dates"
  expect reply.json_at("warnings.{last}.relationships") == `["delivered_on"]`
}

test "a newer direct key is named, though it ranks too low to outdate a choice or a subject" {
  with_server(() => {
    register_dates()
    for subject in [none, some(Name("sent"))] {
      for reply in [
        charges_by(["dates.id"], subject),
        charges_by(["dates.id"], subject, keep_unmatched: true),
      ] {
        expect reply.text_at("verdict") == "safe" and reply.int_at("warnings.size") == 1
        expect_delivery_unlisted(reply)
      }
    }

    expect is_safe_with_no_warning(charges_by(["dates.id shipped_on"], "sent"))
  })
}

test "a direct key goes unnamed only while a confirmed choice or subject rules it out" {
  with_server(() => {
    register_dates()
    expect admin().put(dates_choice, confirming(shipped_on)).status() == 200
    expect is_safe_with_no_warning(charges_by(["dates.id"]))
    expect_delivery_unlisted(charges_by(["dates.id"], "sent"))
    confirm_subject("sent")
    expect is_safe_with_no_warning(charges_by(["dates.id"], "sent"))

    expect admin().delete(dates_choice).status() == 204
    open = charges_by(["dates.id"])
    expect has_decision(open, "ambiguous", "undecided") and routes_of(open).size == 20
    expect not routes_of(open).has(`["delivered_on"]`)
    expect_delivery_unlisted(open)
  })
}

test "a newer direct key outdates a choice just while its marks put it on the list" {
  with_server(() => {
    register_dates()
    first = charges_by(["dates.id"])
    expect has_decision(first, "safe", "chosen") and first.int_at("warnings.size") == 1
    expect_delivery_unlisted(first)

    add_key("shipments", "delivered_on", "dates")
    listed = charges_by(["dates.id"])
    expect has_decision(listed, "ambiguous", "choice_outdated")
    expect routes_of(listed)[..2] == [`["shipped_on"]`, `["delivered_on"]`]
    expect not each_at(listed, "warnings", "kind").has(`"route_unlisted"`)

    add_key("shipments", "delivered_on", "dates", is_nullable: true)
    expect charges_by(["dates.id"]).body == first.body
  })
}
