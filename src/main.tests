// The tests that try every route. scenes/ has the rest of those that run the server, by topic.
import server/access_test { Customer }
import server/request_search
import server/test_db
import ./freight
import ./scenes/helpers {
  add_account, admin, ask, confirming, outlast_token, put_subject, relate, saved_rows, subject_json,
}
import ./scenes/warehouses {
  by_destination, depots_choice, namesake, origin_alone, regions_choice, register_freight,
}

with main

// ## Writes that outlast their token

// Each of these works on the freight catalog, once a route to regions is chosen and sales is saved.
fn every_write() -> List<(Str, Str, Str)> {
  [
    ("POST", "/accounts", `{"name":"spare","role":"admin"}`),
    ("POST", "/accounts/3/token", "\{}"),
    ("PUT", "/tables/pallets", `{"columns":["id"]}`),
    ("DELETE", "/tables/holidays", "\{}"),
    ("PUT", "/relationships/namesake", namesake),
    ("DELETE", "/relationships/driver", "\{}"),
    ("PUT", regions_choice, `{"relationships":["origin","location"]}`),
    ("DELETE", regions_choice, "\{}"),
    ("PUT", "/subjects/sales", `{"steps":[{"relationship":"origin","from":"shipments"}]}`),
    ("DELETE", "/subjects/sales", "\{}"),
  ]
}

test "a write is saved just if its token is still good once the request has arrived" {
  (method, path, body) = each(every_write())
  is_ended = each(true, false)
  with_server(() => {
    writer = add_account("eve", if path.starts_with("/accounts") { "admin" } else { "engineer" })
    _ = add_account("ann", "analyst")
    register_freight(writer)
    _ = writer.put(regions_choice, by_destination)
    _ = put_subject(writer, "sales", ["shipments.payer"])

    before = saved_rows()
    if is_ended {
      expect outlast_token(writer, method, path, body).status() == 401 and saved_rows() == before
    } else {
      expect writer.with_slow_body(1s).call(method, path, body).status() is 200 | 201 | 204
      expect saved_rows() != before
    }
  })
}

// ## Every route, including those that are added later

fn set_up_team(name: Str) -> Customer {
  (eve, ann) =
    (add_account("{name} engineer", "engineer"), add_account("{name} analyst", "analyst"))
  register_freight(eve)
  _ = eve.put(regions_choice, by_destination)
  _ = ask(ann, "shipments.charge", ["regions.name"])

  // The tests copy requests that work, and wouldn't find these by themselves.
  var billing = freight.foreign_key("billing", "customers", "drivers", "id")
  billing.from.columns = ["id", "name"]
  billing.to.columns = ["id", "name"]
  expect relate(eve, billing).status() == 200
  expect eve.put(depots_choice, confirming(origin_alone)).status() == 200
  next = ann.get("/choices?limit=1").text_at("next")
  expect ann.get("/choices?after={next}").text_at("items.0.to_table") == "regions"
  expect eve.delete("/tables/holidays").status() == 204
  expect put_subject(eve, "sales", ["shipments.origin", "depots.location"]).status() == 200
  expect eve.put("/subjects/fleet", confirming(subject_json(["shipments.driver"]))).status() == 200
  after_fleet = ann.get("/subjects?limit=1").text_at("next")
  expect ann.get("/subjects?after={after_fleet}").text_at("items.0.name") == "sales"
  expect ask(ann, "shipments.charge", ["regions.name origin"], "sales").status() == 200
  expect eve.delete("/subjects/fleet").status() == 204
  expect eve.delete(depots_choice).status() == 204
  expect eve.delete("/relationships/invoice").status() == 204

  Customer {
    people: [eve, ann],
    staff: [admin()],
    staff_only: ["/accounts", "/accounts/*"],
    never_changes: [
      ([ann], "select * from warehouse_table"),
      ([ann], "select * from relationship"),
      ([ann], "select * from choice"),
      ([ann], "select * from subject"),
      ([ann], "select * from subject_step"),
      ([eve, ann], "select account::text from account"),
    ],
    refused: [(ann, "POST PUT PATCH DELETE /* except /plans")],
  }
}

test "no route lets an analyst change the catalog, or an engineer an account" {
  set_time_limit(5m)
  access_test.run(with_server, set_up_team, [:shared("/*")], read_rows: test_db.rows)
}

// A seed takes 10 to 30 s, so the 128 that a Seed parameter would try are too many for the gate.
test "no request breaks one of the database's rules, or gets a 500" {
  set_time_limit(5m)
  request_search.run(with_server, each(0, 1, 2), set_up_team)
}
