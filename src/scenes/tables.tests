// Registering tables.
import server/scenarios { kill, start }
import ../main { with_server }
import ./helpers { add_account, admin, put_table }

with main

test "a table is registered, replaced and deleted, and outlasts a restart" {
  with_server(() => {
    eve = add_account("eve", "engineer")
    expect put_table(eve, "ops.shipments", ["id"]).status() == 200
    expect put_table(eve, "ops.shipments", ["id", "charge"]).status() == 200

    kill()
    start([])
    expected = `{"name":"ops.shipments","columns":["id","charge"]}`
    expect eve.get("/tables/ops.shipments").body == expected
    expect eve.get("/tables").json_at("items") == "[{expected}]"

    expect eve.delete("/tables/ops.shipments").status() == 204
    expect eve.delete("/tables/ops.shipments").status() == 404
    expect eve.get("/tables/ops.shipments").status() == 404
  })
}

test "a table needs columns with different, plain names" {
  with_server(() => {
    bad: List<List<Text>> = [[], ["id", "id"], [""], ["a\nb"], ["x".repeat(129)]]
    for columns in bad {
      expect put_table(admin(), "shipments", columns).status() == 400
    }

    expect admin().get("/tables").int_at("items.size") == 0
  })
}

test "an analyst reads tables but can't change them" {
  with_server(() => {
    ann = add_account("ann", "analyst")
    _ = put_table(admin(), "shipments", ["id"])
    expect put_table(ann, "shipments", ["other"]).status() == 403
    expect ann.delete("/tables/shipments").status() == 403
    expect ann.get("/tables/shipments").json_at("columns") == `["id"]`
  })
}
