// Questions, and the plans that answer them.
import server/scenarios { Reply, anonymous }
import ../main { with_server }
import ../freight
import ./helpers {
  add_account, add_key, admin, ask, charges_by, each_at, has_decision, is_refused,
  is_safe_with_no_warning, put_subject, put_table, relate, with_member,
}
import ./warehouses { register_freight, register_origin, register_tables }

with main

test "an analyst is warned that parcels repeat a shipment's charge" {
  with_server(() => {
    register_freight(admin())
    reply = ask(add_account("ann", "analyst"), "shipments.charge", ["parcels.kind"])
    expect reply.text_at("verdict") == "unsafe"
    expect reply.json_at("warnings")
      == `[{"kind":"rows_multiply","table":"parcels","relationships":["contents"],`
        + `"message":"A row of shipments may match several rows of parcels, `
        + `so a row of shipments may be counted several times."}]`
    expect reply.json_at("targets.0.routes.0.warnings") == reply.json_at("warnings")
    expect reply.json_at("targets.0.routes.0.counts_once") == "false"
    expect ask(anonymous(), "shipments.charge", ["parcels.kind"]).status() == 401
  })
}

test "a safe plan lists its joins, and where each field comes from" {
  with_server(() => {
    register_freight(admin())
    reply = ask(admin(), "parcels.weight", ["customers.name", "parcels.kind", "customers.id"])
    expect reply.text_at("verdict") == "safe" and reply.int_at("warnings.size") == 0
    expect reply.int_at("targets.size") == 2 and reply.int_at("query.joins.size") == 2
    expect [0, 1, 2].map(at => reply.text_at("query.by.{at}.alias")) == ["t2", "t0", "t2"]
    expect reply.json_at("query.joins.1")
      == `{"relationship":"payer",`
        + `"from":{"alias":"t1","table":"shipments","columns":["customer_id"]},`
        + `"to":{"alias":"t2","table":"customers","columns":["id"]},`
        + `"matches":"exactly_one","type":"inner"}`
  })
}

test "both routes to a region are shown, and neither is used" {
  with_server(() => {
    register_freight(admin())
    reply = charges_by(["regions.name"])
    expect reply.text_at("verdict") == "ambiguous" and not reply.body.contains(`"query"`)
    expect reply.json_at("targets.0.routes.0.relationships") == `["origin","location"]`
    expect reply.json_at("targets.0.routes.1.relationships") == `["destination","location"]`
    expect reply.json_at("targets.0.routes.1.tables") == `["shipments","depots","regions"]`
  })
}

test "a plan follows the catalog as it changes" {
  with_server(() => {
    register_freight(admin())
    expect charges_by(["customers.name"]).text_at("verdict") == "safe"

    var payer = freight.foreign_key("payer", "customers", "shipments", "customer_id")
    payer.to.participation = :optional
    _ = relate(admin(), payer)
    expect charges_by(["customers.name"]).text_at("verdict") == "unsafe"

    _ = admin().delete("/relationships/payer")
    expect charges_by(["customers.name"]).text_at("verdict") == "unreachable"
  })
}

test "a question's unknown table or column is pointed out" {
  with_server(() => {
    register_tables(admin())
    no_table = ask(admin(), "pallets.charge", [])
    expect is_refused(no_table, 422, "unknown_table") and no_table.text_at("field") == "measure"
    no_column = charges_by(["parcels.kind", "parcels.color"])
    expect is_refused(no_column, 422, "unknown_column") and no_column.text_at("field") == "by[1]"
  })
}

test "the case of a table's or a column's name matters" {
  with_server(() => {
    register_origin()
    expect is_refused(charges_by(["Depots.id"]), 422, "unknown_table")
    expect is_refused(charges_by(["depots.ID"]), 422, "unknown_column")

    expect put_table(admin(), "Depots", ["id"]).status() == 200
    expect charges_by(["Depots.id"]).text_at("verdict") == "unreachable"
    expect charges_by(["depots.id"]).text_at("verdict") == "safe"
  })
}

// ## Keeping the rows that have no match

fn register_fleet() {
  columns: List<Text> = [
    "id", "name", "charge", "weight", "kind", "customer", "driver", "relief", "team", "employer",
    "shipment",
  ]
  for name in ["shipments", "customers", "drivers", "teams", "employers", "parcels"] {
    expect put_table(admin(), name, columns).status() == 200
  }

  add_key("shipments", "customer", "customers")
  add_key("shipments", "driver", "drivers", is_nullable: true)
  add_key("drivers", "team", "teams", is_nullable: true)
  add_key("parcels", "shipment", "shipments")
}

// Returns each join's relationship, type and matches.
fn joins_of(reply: Reply) -> List<Text> {
  List.filled_by(Size(reply.int_at("query.joins.size")), at => {
    ["relationship", "type", "matches"]
      .map(member => reply.text_at("query.joins.{at}.{member}"))
      .join(" ")
  })
}

const by_driver: Str =
  `{"measure":{"table":"shipments","column":"charge"},"by":[{"table":"drivers","column":"name"}]}`

test "charges with no driver are kept just if the analyst asks" {
  with_server(() => {
    register_fleet()
    kept = admin().post("/plans", with_member(by_driver, "keep_unmatched", "true"))
    expect is_safe_with_no_warning(kept) and joins_of(kept) == ["driver left zero_or_one"]
    expect each_at(kept, "targets.0.routes", "counts_once") == ["true"]
    expect each_at(kept, "targets.0.routes", "warnings") == ["[]"]

    for question in ["{by_driver}", with_member(by_driver, "keep_unmatched", "false")] {
      lost = admin().post("/plans", question)
      expect lost.text_at("verdict") == "unsafe" and joins_of(lost) == ["driver inner zero_or_one"]
      expect each_at(lost, "warnings", "kind") == [`"rows_disappear"`]
      expect each_at(lost, "targets.0.routes", "counts_once") == ["false"]
      expect each_at(lost, "targets.0.routes", "warnings") == [lost.json_at("warnings")]
    }
  })
}

test "keep_unmatched has to be true or false" {
  with_server(() => {
    register_fleet()
    for value in [`"yes"`, `"true"`, "1", "0", "null", "[]"] {
      expect admin().post("/plans", with_member(by_driver, "keep_unmatched", value)).status() == 400
    }
  })
}

test "only the joins that may have no match are left" {
  with_server(() => {
    register_fleet()
    (customer, driver) = ("customer inner exactly_one", "driver left zero_or_one")
    for (reply, joins) in [
      (charges_by(["customers.name", "drivers.name"], keep_unmatched: true), [customer, driver]),
      (charges_by(["drivers.name", "customers.name"], keep_unmatched: true), [driver, customer]),
      (
        ask(admin(), "parcels.weight", ["drivers.name"], keep_unmatched: true),
        ["shipment inner exactly_one", driver],
      ),
      (charges_by(["teams.name"], keep_unmatched: true), [driver, "team left zero_or_one"]),
    ] {
      expect is_safe_with_no_warning(reply) and joins_of(reply) == joins.map(join => "{join}")
    }
  })
}

test "a charge with no driver isn't lost at the driver's employer, though every driver has one" {
  with_server(() => {
    register_fleet()
    add_key("drivers", "employer", "employers")
    reply = charges_by(["employers.name"], keep_unmatched: true)
    expect is_safe_with_no_warning(reply)
    expect joins_of(reply) == ["driver left zero_or_one", "employer left exactly_one"]
  })
}

test "a left join can still repeat a charge" {
  with_server(() => {
    register_fleet()
    reply = charges_by(["parcels.kind"], keep_unmatched: true)
    expect reply.text_at("verdict") == "unsafe"
      and joins_of(reply) == ["shipment left zero_or_more"]
    expect each_at(reply, "warnings", "kind") == [`"rows_multiply"`]
    expect each_at(reply, "targets.0.routes", "counts_once") == ["false"]
    expect each_at(reply, "targets.0.routes", "warnings") == [reply.json_at("warnings")]
  })
}

test "two routes that keep every charge still need a choice, or a via for each" {
  with_server(() => {
    register_fleet()
    add_key("shipments", "relief", "drivers", is_nullable: true)
    open = charges_by(["drivers.name"], keep_unmatched: true)
    expect has_decision(open, "ambiguous", "undecided") and not open.body.contains(`"query"`)
    expect each_at(open, "targets.0.routes", "counts_once") == ["true", "true"]
    expect each_at(open, "targets.0.routes", "warnings") == ["[]", "[]"]

    expect admin().put("/choices/shipments/drivers", `{"relationships":["driver"]}`).status() == 200
    chosen = charges_by(["drivers.name"], keep_unmatched: true)
    expect has_decision(chosen, "safe", "chosen")
      and joins_of(chosen) == ["driver left zero_or_one"]

    expect put_subject(admin(), "crew", ["shipments.driver", "shipments.relief"]).status() == 200
    both = charges_by(["drivers.name driver", "drivers.name relief"], "crew", keep_unmatched: true)
    expect both.text_at("verdict") == "safe"
    expect joins_of(both) == ["driver left zero_or_one", "relief left zero_or_one"]
    expect each_at(both, "warnings", "kind") == [`"several_roles"`]
  })
}
