// Choosing among the routes from one table to another.
import json
import tasks
import server/scenarios { TestClient, kill, start, wait }
import ../main { with_server }
import ../freight
import ./helpers {
  add_account, admin, ask, charges_by, confirming, is_refused, relate, with_member,
}
import ./warehouses {
  by_destination, depots_choice, origin_alone, regions_choice, register_freight, register_origin,
}

with main

test "an engineer's choice settles one direction, until it's changed or withdrawn" {
  with_server(() => {
    eve = add_account("eve", "engineer")
    register_freight(eve)
    chosen = eve.put(regions_choice, by_destination)
    expect chosen.int_at("chosen_by") == 2 and chosen.text_at("reason") == "Earned on delivery"

    kill()
    start([])
    expect eve.get("/choices").json_at("items") == "[{chosen.body}]"
    reply = charges_by(["regions.name"])
    expect reply.text_at("verdict") == "safe" and reply.text_at("targets.0.decision") == "chosen"
    expect reply.text_at("query.joins.0.relationship") == "destination"
    expect ask(eve, "regions.id", ["shipments.id"]).text_at("verdict") == "ambiguous"
    expect ask(eve, "parcels.weight", ["regions.name"]).text_at("verdict") == "ambiguous"

    expect eve.put(regions_choice, `{"relationships":["origin","location"]}`).status() == 200
    expect charges_by(["regions.name"]).text_at("query.joins.0.relationship") == "origin"

    expect eve.delete(regions_choice).status() == 204 and eve.get(regions_choice).status() == 404
    expect charges_by(["regions.name"]).text_at("verdict") == "ambiguous"
  })
}

test "a new route reopens a choice, though an older relationship was deleted" {
  with_server(() => {
    register_freight(admin())
    _ = admin().put(regions_choice, by_destination)
    expect admin().delete("/relationships/driver").status() == 204
    _ = relate(admin(), freight.foreign_key("home", "regions", "customers", "id"))

    reply = charges_by(["regions.name"])
    expect reply.text_at("verdict") == "ambiguous" and reply.int_at("targets.0.routes.size") == 3
    expect reply.text_at("warnings.1.kind") == "choice_outdated"

    _ = admin().put(regions_choice, confirming(by_destination))
    expect charges_by(["regions.name"]).text_at("verdict") == "safe"
  })
}

test "only a real route can be chosen, and its relationships then stay" {
  with_server(() => {
    register_freight(admin())
    expect is_refused(admin().put("/choices/shipments/depots", by_destination), 422, "not_a_route")
    to_itself = admin().put("/choices/depots/depots", `{"relationships":[]}`)
    expect is_refused(to_itself, 422, "not_a_route")
    expect admin().put("/choices/pallets/regions", by_destination).status() == 404

    _ = admin().put(regions_choice, by_destination)
    expect is_refused(admin().delete("/relationships/location"), 409, "in_use")
    expect admin().delete("/relationships/origin").status() == 204
    expect charges_by(["regions.name"]).text_at("targets.0.decision") == "only_route"
  })
}

fn origin_because(reason: Str) -> Text { with_member(origin_alone, "reason", json.quote(reason)) }

test "a reason may have 2,000 bytes, and a repeat that has none clears it and nothing else" {
  with_server(() => {
    eve = add_account("eve", "engineer")
    register_origin()
    longest = "x".repeat(2_000)
    first = admin().put(depots_choice, origin_because(longest))
    expect first.status() == 200 and first.text_at("reason") == longest
    wait(1h)

    expect eve.put(depots_choice, origin_because(longest + "x")).status() == 400
    expect eve.get(depots_choice).body == first.body

    cleared = eve.put(depots_choice, origin_alone)
    expect cleared.status() == 200 and cleared.body == first.body.replace(longest, "")
    expect eve.get(depots_choice).body == cleared.body
  })
}

fn choose_and_delete(chooser: TestClient) {
  _ = tasks.map_index(2, i => {
    if i == 0 { return chooser.put(regions_choice, by_destination) }
    admin().delete("/relationships/destination")
  })
}

test "if one engineer chooses a route as another deletes part of it, only one of them succeeds" {
  set_time_limit(5m)
  with_server(() => {
    eve = add_account("eve", "engineer")
    register_freight(eve)
    simulate(() => choose_and_delete(eve))
    choose_and_delete(eve)  // A fault may have stopped both, so they try again.

    statuses = (eve.get(regions_choice).status(), eve.get("/relationships/destination").status())
    expect statuses == (200, 200) or statuses == (404, 404)
    expect charges_by(["regions.name"]).text_at("verdict") == "safe"
  })
}

test "an analyst reads choices but can't make them" {
  with_server(() => {
    ann = add_account("ann", "analyst")
    register_freight(admin())
    expect ann.put(regions_choice, by_destination).status() == 403
    _ = admin().put(regions_choice, by_destination)
    expect ann.delete(regions_choice).status() == 403
    expect ann.get(regions_choice).json_at("relationships") == `["destination","location"]`
  })
}
