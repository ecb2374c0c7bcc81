// Registering relationships, and saving them again.
import json
import random
import sql
import tasks
import server/scenarios { Reply, TestClient }
import ../main { with_server, with_upgraded_server }
import ../freight
import ../warehouse { Cardinality, End, KeyColumns, Name, Participation, Relationship }
import ./helpers {
  add_account, add_key, admin, ask, charges_by, each_at, has_decision, is_refused, put_subject,
  put_table, relate, steps_json, turned_around,
}
import ./warehouses { register_tables }

with main

test "a relationship is registered and marked again, but keeps its keys" {
  with_server(() => {
    eve = add_account("eve", "engineer")
    register_tables(eve)
    var contents = freight.contents()
    expect relate(eve, contents).body == json.encode(contents)
    expect eve.get("/relationships/contents").body == json.encode(contents)

    contents.cardinality = :one_to_one
    contents.from.participation = :optional
    expect relate(eve, contents).status() == 200

    var moved = copy contents
    moved.to.columns = ["kind"]
    expect is_refused(relate(eve, moved), 409, "keys_differ")
    expect eve.get("/relationships").json_at("items") == json.encode([contents])

    expect eve.delete("/relationships/contents").status() == 204
    expect eve.get("/relationships/contents").status() == 404
  })
}

test "a relationship pairs up registered columns of two tables, and has every mark" {
  with_server(() => {
    register_tables(admin())
    for (child, column, status, code) in [
      ("pallets", "shipment_id", 422, "unknown_table"),
      ("parcels", "missing", 422, "unknown_column"),
      ("shipments", "origin_id", 400, "self_relationship"),
    ] {
      reply = relate(admin(), freight.foreign_key("r", "shipments", child, column))
      expect is_refused(reply, status, code)
    }

    var uneven = freight.contents()
    uneven.to.columns = ["shipment_id", "kind"]
    expect is_refused(relate(admin(), uneven), 400, "key_mismatch")

    unmarked = `{"cardinality":"one_to_many","from":{"table":"shipments","columns":["id"]},`
      + `"to":{"table":"parcels","columns":["shipment_id"]}}`
    expect admin().put("/relationships/r", unmarked).status() == 400
    expect admin().get("/relationships").int_at("items.size") == 0
  })
}

test "a table or a column stays while a relationship joins on it" {
  with_server(() => {
    register_tables(admin())
    _ = relate(admin(), freight.contents())
    for name in ["shipments", "parcels"] {
      expect is_refused(admin().delete("/tables/{name}"), 409, "in_use")
      expect is_refused(put_table(admin(), name, ["other"]), 409, "in_use")
    }

    expect put_table(admin(), "parcels", ["shipment_id"]).status() == 200
  })
}

test "if one engineer joins on a column as another drops it, only one of them succeeds" {
  with_server(() => {
    eve = add_account("eve", "engineer")
    register_tables(eve)
    statuses = tasks.map_index(2, i => {
      if i == 0 { return relate(eve, freight.contents()).status() }
      put_table(admin(), "parcels", ["kind"]).status()
    })

    expect statuses == [200, 409] or statuses == [422, 200]
  })
}

test "an analyst reads relationships but can't change them" {
  with_server(() => {
    ann = add_account("ann", "analyst")
    register_tables(admin())
    expect relate(ann, freight.contents()).status() == 403
    _ = relate(admin(), freight.contents())
    expect ann.delete("/relationships/contents").status() == 403
    expect ann.get("/relationships/contents").status() == 200
  })
}

// ## One join under two names

fn register_parcel_tables() {
  expect put_table(admin(), "shipments", ["carrier", "number"]).status() == 200
  expect put_table(admin(), "parcels", ["carrier", "shipment_number"]).status() == 200
}

fn end_of(name: Name, columns: KeyColumns) -> End {
  End { table: name, columns, participation: :required }
}

fn to_parcels(name: Name, from: KeyColumns, to: KeyColumns) -> Relationship {
  Relationship {
    name,
    cardinality: :one_to_many,
    from: end_of("shipments", from),
    to: end_of("parcels", to),
  }
}

fn by_carrier(name: Name) -> Relationship {
  to_parcels(name, ["carrier", "number"], ["carrier", "shipment_number"])
}

fn again() -> Relationship {
  Relationship {
    name: "again",
    cardinality: :one_to_one,
    from: end_of("parcels", ["shipment_number", "carrier"]),
    to: end_of("shipments", ["number", "carrier"]),
  }
}

fn is_duplicate_of(reply: Reply, name: Str) -> Bool {
  is_refused(reply, 409, "duplicate_relationship") and reply.text_at("error").contains(name)
}

test "a join can't be registered under another name, until the first is deleted" {
  with_server(() => {
    register_parcel_tables()
    var contents = by_carrier("contents")
    expect relate(admin(), contents).status() == 200
    expect is_duplicate_of(relate(admin(), again()), "contents")
    expect admin().get("/relationships/again").status() == 404

    contents.from.participation = :optional
    expect relate(admin(), contents).status() == 200
    expect admin().delete("/relationships/contents").status() == 204
    expect relate(admin(), again()).status() == 200
  })
}

test "the refusal gives the registered name just as it was written" {
  name: Name = `é "{name}" \`
  with_server(() => {
    register_parcel_tables()
    expect relate(admin(), by_carrier(name)).status() == 200
    expect relate(admin(), again()).text_at("error")
      == "{name} already joins these tables on these columns"
  })
}

test "other pairs of columns are another join, though they share some" {
  with_server(() => {
    register_parcel_tables()
    for relationship in [
      by_carrier("contents"),
      to_parcels("fewer", ["number"], ["shipment_number"]),
      to_parcels("crossed", ["carrier", "number"], ["shipment_number", "carrier"]),
    ] {
      expect relate(admin(), relationship).status() == 200
    }
  })
}

// The last two names have to survive Postgres's syntax for arrays.
const shared_columns: List<Name> = ["id", "NULL", `a "b", {c}`]

fn any_end(edit rng: random.Rng, name: Name, size: Size) -> End {
  var columns = copy shared_columns
  rng.shuffle(edit columns)
  End { table: name, columns: copy columns[..size], participation: Participation.all[rng.below(2)] }
}

fn any_relationship(edit rng: random.Rng, name: Name) -> Relationship {
  var names: List<Name> = ["a", "b", "c"]
  rng.shuffle(edit names)
  size = 1 + rng.below(shared_columns.size)
  Relationship {
    name,
    cardinality: Cardinality.all[rng.below(2)],
    from: any_end(edit rng, names[0], size),
    to: any_end(edit rng, names[1], size),
  }
}

// Returns the join's conditions as they'd be written in SQL, in a fixed order.
fn conditions_of(relationship: Relationship) -> List<Text> {
  (from, to) = (relationship.from, relationship.to)
  List
    .filled_by(from.columns.size, at => {
      ["{from.table}.{from.columns[at]}", "{to.table}.{to.columns[at]}"].sorted().join(" = ")
    })
    .sorted()
}

test "a new relationship is refused just if a registered one has the same conditions" {
  var rng = random.new(each(1, 2, 3))
  with_server(() => {
    for name in ["a", "b", "c"] {
      _ = put_table(admin(), name, shared_columns.map(column => "{column}"))
    }

    var registered = Map<List<Text>, Name>()
    for at in 0..80 {
      relationship = any_relationship(edit rng, "r{at.zero_pad(2)}")
      reply = relate(admin(), relationship)
      if registered.get(conditions_of(relationship)) is some(name) {
        expect is_duplicate_of(reply, name)
      } else {
        expect reply.status() == 200
        registered[conditions_of(relationship)] = relationship.name
      }
    }

    expect admin().get("/relationships").int_at("items.size") == registered.size
  })
}

fn register_both(eve: TestClient) -> List<Reply> {
  tasks.map_index(2, i => if i == 0 {
    relate(eve, by_carrier("contents"))
  } else {
    relate(admin(), again())
  })
}

test "if two engineers register one join at once, only one of them succeeds" {
  set_time_limit(5m)
  with_server(() => {
    eve = add_account("eve", "engineer")
    register_parcel_tables()
    simulate(() => { _ = register_both(eve) })
    replies = register_both(eve)  // A fault may have stopped both, so they try again.

    expect admin().get("/relationships").int_at("items.size") == 1
    expect (replies[0].status() == 200 and is_duplicate_of(replies[1], "contents"))
      or (replies[1].status() == 200 and is_duplicate_of(replies[0], "again"))
  })
}

test "a catalog that already has twins opens, and they can be marked again or deleted" {
  twins: Sql = """
    with tables as (
      insert into warehouse_table
      values ('shipments', array['carrier', 'number']), ('parcels', array['carrier', 'shipment_number']))
    insert into relationship (
      name, cardinality,
      from_table, from_columns, from_participation,
      to_table, to_columns, to_participation)
    select name, 'one_to_one',
      'shipments', array['carrier', 'number'], 'required',
      'parcels', array['carrier', 'shipment_number'], 'required'
    from unnest(array['contents', 'twin']) name
    """
  with_upgraded_server(:before_twin_rule, inserts: [twins], () => {
    expect ask(admin(), "shipments.number", ["parcels.carrier"]).int_at("targets.0.routes.size")
      == 2
    expect is_duplicate_of(relate(admin(), again()), "contents")
    for name in ["contents", "twin"] {
      expect relate(admin(), by_carrier("{name}")).status() == 200
      expect admin().get("/relationships/{name}").text_at("cardinality") == "one_to_many"
      expect relate(admin(), turned_around(by_carrier("{name}"))).status() == 200
    }

    expect admin().delete("/relationships/contents").status() == 204
    expect is_duplicate_of(relate(admin(), by_carrier("contents")), "twin")
  })
}

// ## Turning a relationship around

test "once an invoice covers several shipments, bill is turned around and its totals are unsafe" {
  with_server(() => {
    _ = put_table(admin(), "shipments", ["id", "charge", "invoice_id"])
    _ = put_table(admin(), "invoices", ["id", "total"])
    (shipments, invoices) = (end_of("shipments", ["invoice_id"]), end_of("invoices", ["id"]))
    first = Relationship { name: "bill", cardinality: :one_to_one, from: shipments, to: invoices }
    expect relate(admin(), first).status() == 200
    expect admin().put("/choices/invoices/shipments", `{"relationships":["bill"]}`).status() == 200
    expect put_subject(admin(), "billing", ["invoices.bill"]).status() == 200

    turned = Relationship { name: "bill", cardinality: :one_to_many, from: invoices, to: shipments }
    expect relate(admin(), turned).status() == 200
    expect admin().get("/relationships/bill").body == json.encode(turned)
    for subject in [none, some(Name("billing"))] {
      totals = ask(admin(), "invoices.total", ["shipments.id"], subject)
      expect has_decision(totals, "unsafe", "only_route")
      expect each_at(totals, "warnings", "kind") == [`"rows_multiply"`]
    }

    expect charges_by(["invoices.id"]).text_at("verdict") == "safe"
    expect charges_by(["invoices.id"], "billing").text_at("verdict") == "unreachable"
    expect admin().get("/subjects/billing").json_at("steps") == steps_json(["invoices.bill"])
  })
}

test "a relationship's pairs of columns can be put in another order, but not paired another way" {
  with_server(() => {
    register_parcel_tables()
    expect relate(admin(), by_carrier("contents")).status() == 200

    reordered = to_parcels("contents", ["number", "carrier"], ["shipment_number", "carrier"])
    expect relate(admin(), reordered).status() == 200
    crossed = to_parcels("contents", ["carrier", "number"], ["shipment_number", "carrier"])
    expect is_refused(relate(admin(), crossed), 409, "keys_differ")
    expect admin().get("/relationships/contents").body == json.encode(reordered)
    reply = ask(admin(), "shipments.number", ["parcels.carrier"])
    expect reply.json_at("query.joins.0.from.columns") == `["number","carrier"]`
    expect reply.json_at("query.joins.0.to.columns") == `["shipment_number","carrier"]`
  })
}

// Returns the same join with any marks, either way around, and with its pairs in any order.
fn restated(edit rng: random.Rng, relationship: Relationship) -> Relationship {
  var order = List.filled_by(relationship.from.columns.size, at => at)
  rng.shuffle(edit order)
  var ends = [relationship.from, relationship.to].map(end => End {
    table: end.table,
    columns: order.map(at => end.columns[at]),
    participation: Participation.all[rng.below(2)],
  })

  rng.shuffle(edit ends)
  cardinality = Cardinality.all[rng.below(2)]
  Relationship { name: relationship.name, cardinality, from: ends[0], to: ends[1] }
}

// Checks that a plan from `near` is settled on the relationship, and has its columns and its marks.
fn expect_planned(saved: Relationship, near: End, far: End, subject: Name?) {
  reply = ask(admin(), "{near.table}.id", ["{far.table}.id"], subject)
  expect reply.text_at("targets.0.decision")
    == if subject is none { "chosen" } else { "only_route" }
  expect reply.text_at("query.joins.0.relationship") == saved.name
  expect reply.json_at("query.joins.0.from.columns") == json.encode(near.columns)
  expect reply.json_at("query.joins.0.to.columns") == json.encode(far.columns)

  kinds = each_at(reply, "warnings", "kind")
  expect kinds.has(`"rows_multiply"`) == (saved.cardinality is :one_to_many and near == saved.from)
  expect kinds.has(`"rows_disappear"`) == (near.participation is :optional)
}

test "a relationship is saved again just if it has the same conditions, and nothing else moves" {
  var rng = random.new(each(1, 2, 3, 4))
  with_server(() => {
    for name in ["a", "b", "c"] {
      _ = put_table(admin(), name, shared_columns.map(column => "{column}") + ["spare"])
    }

    // With a second route, the choices and subjects would be outdated if r became newer.
    var saved = any_relationship(edit rng, "r")
    (one, other) = (saved.from.table, saved.to.table)
    expect relate(admin(), saved).status() == 200
    add_key(one, "spare", other)
    for (from, to) in [(one, other), (other, one)] {
      expect admin().put("/choices/{from}/{to}", `{"relationships":["r"]}`).status() == 200
      expect put_subject(admin(), from, ["{from}.r"]).status() == 200
    }

    expect put_subject(admin(), "both", ["{one}.r", "{one}.spare", "{other}.r"]).status() == 200
    paths = ["/choices", "/subjects/{one}", "/subjects/{other}", "/subjects/both"]
    before = paths.map(path => admin().get(path).body)

    for _ in 0..20 {
      wanted = if rng.below(2) == 0 {
        restated(edit rng, saved)
      } else {
        any_relationship(edit rng, "r")
      }

      reply = relate(admin(), wanted)
      if conditions_of(wanted) == conditions_of(saved) {
        expect reply.status() == 200
        saved = wanted
      } else {
        expect is_refused(reply, 409, "keys_differ")
      }

      expect admin().get("/relationships/r").body == json.encode(saved)
      expect paths.map(path => admin().get(path).body) == before
      for (near, far) in [(saved.from, saved.to), (saved.to, saved.from)] {
        expect_planned(saved, near, far, none)
        expect_planned(saved, near, far, near.table)
      }
    }
  })
}

test "a step that's saved as its relationship is turned around leaves the table that it names" {
  set_time_limit(5m)
  with_server(() => {
    eve = add_account("eve", "engineer")
    register_parcel_tables()
    _ = relate(admin(), by_carrier("contents"))
    turned = turned_around(by_carrier("contents"))
    simulate(() => {
      _ = tasks.map_index(2, i => {
        if i == 0 { relate(admin(), turned) } else { put_subject(eve, "s", ["parcels.contents"]) }
      })
    })

    // A fault may have stopped either of them.
    expect relate(admin(), turned).status() == 200
    subject = eve.get("/subjects/s")
    expect subject.status() == 404 or subject.json_at("steps") == steps_json(["parcels.contents"])
  })
}
