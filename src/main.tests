// These tests run the real server beside an empty database, on a simulated network and clock.
import json
import keys { FakeKeys }
import server/db { Schema }
import server/scenarios { Reply, TestClient, anonymous, as_user, kill, start }
import server/test_db

with scenarios

const admin_token: Str = "the admin's token for tests"

// The test database accepts any client, so its password is empty.
with Keys, KeyChecks =
  FakeKeys.with_keys([("DATABASE_URL", "".bytes), ("ADMIN_TOKEN", admin_token.bytes)])

fn with_server(scene: fn()) { test_db.run(main, database.Migrations.steps, scene) }

fn is_refused(reply: Reply, status: Int, code: Str) -> Bool {
  reply.status() == status and reply.text_at("code") == code
}

// ## Accounts

fn with_token(name: Str, token: Str) -> TestClient {
  as_user(name).with_header("authorization", "Bearer {token}")
}

fn admin() -> TestClient { with_token("admin", admin_token) }

fn add_account(name: Str, role: Str) -> TestClient {
  body = json.object().text("name", name).text("role", role).finish()
  id = admin().post("/accounts", body).int_at("id")
  with_token(name, admin().post("/accounts/{id}/token", "").text_at("token"))
}

test "only an admin hands out accounts and tokens, and a new token ends the last one" {
  with_server(() => {
    eve = add_account("eve", "engineer")
    expect eve.get("/tables").status() == 200 and anonymous().get("/tables").status() == 401
    expect eve.post("/accounts", `{"name":"mal","role":"admin"}`).status() == 403
    expect eve.post("/accounts/1/token", "").status() == 403
    expect is_refused(admin().post("/accounts", `{"name":"eve","role":"admin"}`), 409, "name_taken")
    expect admin().post("/accounts/2/token", "").status() == 201
    expect eve.get("/tables").status() == 401
  })
}

// ## Tables

fn put_table(client: TestClient, name: Str, columns: List<Text>) -> Reply {
  client.put("/tables/{name}", json.object().put("columns", columns).finish())
}

test "a table is registered, replaced and deleted, and outlasts a restart" {
  with_server(() => {
    eve = add_account("eve", "engineer")
    expect put_table(eve, "ops.shipments", ["id"]).status() == 200
    expect put_table(eve, "ops.shipments", ["id", "charge"]).status() == 200

    kill()
    start([])
    expected = `{"name":"ops.shipments","columns":["id","charge"]}`
    expect eve.get("/tables/ops.shipments").body == expected
    expect eve.get("/tables").json_at("items") == "[{expected}]"

    expect eve.delete("/tables/ops.shipments").status() == 204
    expect eve.delete("/tables/ops.shipments").status() == 404
    expect eve.get("/tables/ops.shipments").status() == 404
  })
}

test "a table needs columns with different, plain names" {
  with_server(() => {
    bad: List<List<Text>> = [[], ["id", "id"], [""], ["a\nb"], ["x".repeat(129)]]
    for columns in bad {
      expect put_table(admin(), "shipments", columns).status() == 400
    }

    expect admin().get("/tables").int_at("items.size") == 0
  })
}

test "an analyst reads tables but can't change them" {
  with_server(() => {
    ann = add_account("ann", "analyst")
    _ = put_table(admin(), "shipments", ["id"])
    expect put_table(ann, "shipments", ["other"]).status() == 403
    expect ann.delete("/tables/shipments").status() == 403
    expect ann.get("/tables/shipments").json_at("columns") == `["id"]`
  })
}
