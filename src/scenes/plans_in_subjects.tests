// Questions that name a subject.
import ../main { with_server }
import ./helpers {
  add_key, admin, ask, charges_by, confirm_subject, each_at, has_decision, is_refused, key_of,
  put_subject, relate, routes_of,
}
import ./warehouses { regions_choice, register_regional_warehouse, save_regional_steps }

with main

fn choose_customers_region() {
  chosen = admin().put(regions_choice, `{"relationships":["customer","customer_region"]}`)
  expect chosen.status() == 200
}

test "a subject leaves out the routes that no report would take" {
  with_server(() => {
    register_regional_warehouse()
    reply = charges_by(["customers.name"], "freight")
    expect has_decision(reply, "safe", "only_route")
    expect each_at(reply, "query.joins", "relationship") == [`"customer"`]

    open = charges_by(["customers.name"])
    expect has_decision(open, "ambiguous", "undecided") and routes_of(open).size == 3

    unknown = charges_by(["customers.name"], "nothing")
    expect is_refused(unknown, 422, "unknown_subject") and unknown.text_at("field") == "subject"
  })
}

test "an engineer chooses among a subject's routes, and a choice outside it is ignored" {
  with_server(() => {
    register_regional_warehouse()
    reply = charges_by(["regions.name"], "freight")
    expect has_decision(reply, "ambiguous", "undecided")
    expect each_at(reply, "targets.0.routes", "relationships.size") == ["2", "2", "2"]
    expect each_at(reply, "targets.0.routes", "counts_once") == ["true", "true", "true"]

    choose_customers_region()
    expect has_decision(charges_by(["regions.name"], "freight"), "safe", "chosen")

    by_depot = ["shipments.origin", "shipments.destination", "depots.depot_region"]
    _ = put_subject(admin(), "network", by_depot)
    ignored = charges_by(["regions.name"], "network")
    expect has_decision(ignored, "ambiguous", "undecided")
    expect routes_of(ignored) == [`["origin","depot_region"]`, `["destination","depot_region"]`]
  })
}

test "a subject's step goes one way, and is judged by its marks as they are now" {
  with_server(() => {
    register_regional_warehouse()
    blocked = charges_by(["parcels.kind"], "freight")
    expect has_decision(blocked, "unreachable", "no_route")
    expect each_at(blocked, "warnings", "message")
      == [`"The subject freight has no route from shipments to parcels."`]

    save_regional_steps("freight", ["shipments.shipment"])
    reply = charges_by(["parcels.kind"], "freight")
    expect has_decision(reply, "unsafe", "only_route")
    expect each_at(reply, "warnings", "kind") == [`"rows_multiply"`, `"rows_disappear"`]

    var shipment = key_of("parcels", "shipment", "shipments")
    shipment.cardinality = :one_to_one
    shipment.from.participation = :required
    expect relate(admin(), shipment).status() == 200
    expect has_decision(charges_by(["parcels.kind"], "freight"), "safe", "only_route")
  })
}

test "a newer route outdates a subject until it's confirmed, and leaves its choice standing" {
  with_server(() => {
    register_regional_warehouse()
    choose_customers_region()
    add_key("shipments", "payer", "customers")

    reply = charges_by(["customers.name"], "freight")
    expect has_decision(reply, "ambiguous", "subject_outdated")
    expect not reply.body.contains(`"query"`) and routes_of(reply).size == 4
    expect routes_of(reply)[..2] == [`["customer"]`, `["payer"]`]
    expect each_at(reply, "warnings", "kind") == [`"routes_differ"`, `"subject_outdated"`]
    expect reply.text_at("warnings.1.message")
      == "A route to customers has been registered since an engineer saved the subject freight. "
        + `To confirm the subject, save it again with "confirm": true.`

    // A choice doesn't confirm it, and a table that it can't reach stays out of reach.
    expect admin().put("/choices/shipments/customers", `{"relationships":["customer"]}`).status()
      == 200
    expect has_decision(charges_by(["customers.name"], "freight"), "ambiguous", "subject_outdated")
    expect has_decision(
      ask(admin(), "customers.id", ["depots.id"], "freight"),
      "unreachable",
      "no_route",
    )

    confirm_subject("freight")
    expect has_decision(charges_by(["customers.name"], "freight"), "safe", "only_route")
    expect has_decision(charges_by(["regions.name"], "freight"), "safe", "chosen")
    open = charges_by(["regions.name"])
    expect has_decision(open, "ambiguous", "choice_outdated") and routes_of(open).size == 4

    // Once the subject takes the newer route, the choice is in doubt there too.
    save_regional_steps("freight", ["shipments.payer"])
    expect has_decision(charges_by(["regions.name"], "freight"), "ambiguous", "choice_outdated")
  })
}

test "a new relationship outdates a subject, though one that it knew of was deleted" {
  with_server(() => {
    register_regional_warehouse()
    add_key("shipments", "payer", "customers")
    confirm_subject("freight")
    expect admin().delete("/relationships/payer").status() == 204
    add_key("shipments", "payer", "customers")
    expect has_decision(charges_by(["customers.name"], "freight"), "ambiguous", "subject_outdated")

    expect admin().delete("/relationships/payer").status() == 204
    expect has_decision(charges_by(["customers.name"], "freight"), "safe", "only_route")
  })
}

// ## Vias

const both_ends = ["regions.name origin", "regions.name destination", "depots.name origin"]

test "charges are broken down by origin and destination at once" {
  with_server(() => {
    register_regional_warehouse()
    choose_customers_region()
    reply = charges_by(both_ends, "freight")
    expect reply.text_at("verdict") == "safe"
    expect each_at(reply, "targets", "decision") == List.filled(3, `"only_route"`)
    expect each_at(reply, "targets", "via") == [`["origin"]`, `["destination"]`, `["origin"]`]
    expect each_at(reply, "warnings", "kind") == List.filled(2, `"several_roles"`)
    expect each_at(reply, "warnings", "table") == [`"depots"`, `"regions"`]

    expect each_at(reply, "query.joins", "relationship")
      == [`"origin"`, `"depot_region"`, `"destination"`, `"depot_region"`]
    expect each_at(reply, "query.joins", "from.alias") == [`"t0"`, `"t1"`, `"t0"`, `"t3"`]
    expect each_at(reply, "query.joins", "to.alias") == [`"t1"`, `"t2"`, `"t3"`, `"t4"`]
    expect each_at(reply, "query.by", "alias") == [`"t2"`, `"t4"`, `"t1"`]

    // A newer route that begins another way changes nothing.
    add_key("shipments", "payer", "customers")
    expect charges_by(both_ends, "freight").body == reply.body
    expect has_decision(charges_by(["customers.name customer"], "freight"), "safe", "only_route")
  })
}

test "a via may have several steps" {
  with_server(() => {
    register_regional_warehouse()
    reply = ask(admin(), "parcels.weight", ["regions.name shipment origin"], "freight")
    expect has_decision(reply, "safe", "only_route")
    expect each_at(reply, "query.joins", "relationship")
      == [`"shipment"`, `"origin"`, `"depot_region"`]
  })
}

test "fields share a target just if they have one table and one via, and an empty via is none" {
  with_server(() => {
    register_regional_warehouse()
    reply =
      charges_by(["customers.id customer", "customers.id", "customers.name customer"], "freight")
    expect reply.int_at("targets.size") == 2 and reply.int_at("query.joins.size") == 1
    expect reply.json_at("targets.0.via") == `["customer"]`
    expect not reply.json_at("targets.1").contains(`"via"`)
    expect each_at(reply, "query.by", "alias") == List.filled(3, `"t1"`)

    plain =
      `{"measure":{"table":"shipments","column":"id"},"by":[{"table":"depots","column":"id"}]}`
    expected = admin().post("/plans", plain).body
    expect admin().post("/plans", plain.replace("}]", `,"via":[]}]`)).body == expected
    expect admin().post("/plans", plain.replace("},", `,"via":["origin"]},`)).status() == 400
  })
}

test "a via has to follow a subject's steps, and can't go past its field's table" {
  with_server(() => {
    register_regional_warehouse()
    add_key("shipments", "payer", "customers")
    save_regional_steps("freight", ["shipments.shipment"])
    for wrong in [
      "customers.name payer",
      "regions.name origin customer_region",
      "regions.name depot_region",
      "regions.name unknown",
      "customers.name origin depot_region customer_region",
      "depots.name shipment shipment origin",
    ] {
      reply = charges_by(["customers.name", wrong], "freight")
      expect is_refused(reply, 422, "not_a_route") and reply.text_at("field") == "by[1]"
    }

    past = charges_by(["depots.name origin depot_region"], "freight")
    expect has_decision(past, "unreachable", "no_route")
    expect past.text_at("warnings.0.message")
      == "The subject freight has no route from shipments to depots that begins with origin, depot_region."
    expect has_decision(charges_by(["shipments.id origin"], "freight"), "unreachable", "no_route")

    expect is_refused(charges_by(both_ends), 422, "via_needs_subject")
    expect is_refused(charges_by(both_ends, "nothing"), 422, "unknown_subject")
  })
}
