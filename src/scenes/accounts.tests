// Accounts, and their tokens.
import json
import sql
import server/scenarios { TestClient, anonymous }
import ../access { Role }
import ../main { with_server, with_upgraded_server }
import ./helpers { add_account, admin, is_refused, outlast_token, with_token }

with main

test "only an admin hands out accounts and tokens, and a new token ends the last one" {
  with_server(() => {
    eve = add_account("eve", "engineer")
    expect eve.get("/tables").status() == 200 and anonymous().get("/tables").status() == 401
    expect eve.post("/accounts", `{"name":"mal","role":"admin"}`).status() == 403
    expect eve.post("/accounts/1/token", "").status() == 403
    expect is_refused(admin().post("/accounts", `{"name":"eve","role":"admin"}`), 409, "name_taken")
    expect admin().post("/accounts/2/token", "").status() == 201
    expect eve.get("/tables").status() == 401
  })
}

test "only an admin lists the accounts, with no token or hash" {
  with_server(() => {
    (ann, eve) = (add_account("ann", "analyst"), add_account("eve", "engineer"))
    reply = admin().get("/accounts")
    expect reply.status() == 200
    expect reply.json_at("items")
      == `[{"id":1,"name":"admin","role":"admin"},{"id":2,"name":"ann","role":"analyst"},`
        + `{"id":3,"name":"eve","role":"engineer"}]`
    expect ann.get("/accounts").status() == 403 and eve.get("/accounts").status() == 403
    expect anonymous().get("/accounts").status() == 401
  })
}

// Returns the id and the name of each account, reading `limit` at a time.
fn listed_accounts(client: TestClient, limit: Int) -> List<(Int, Text)> {
  var listed = List<(Int, Text)>(), after = ""
  loop {
    reply = client.get("/accounts?limit={limit}&after={after}")
    expect reply.status() == 200 and reply.int_at("items.size") <= limit
    page = json.parse(reply.body)
    for item in page.at("items").items() {
      listed.push((item.at("id").int(), item.at("name").text()))
    }

    after = page.at("next").opt_text() else return listed
  }
}

test "any admin can end any account's token, knowing only its name" {
  limit = each(1, 5, 100)
  with_server(() => {
    // Their names run against their ids, which pass 9.
    names = List.filled_by(12, at => "leaver {99 - at}")
    leavers = List.filled_by(names.size, at => add_account(names[at], Role.all[at % 3].name))
    heir = add_account("heir", "admin")

    listed = listed_accounts(heir, limit)
    expect listed.map(((_, name)) => name) == ["admin"] + names + ["heir"]
    for at, leaver in leavers {
      expect leaver.get("/tables").status() == 200
      expect heir.post("/accounts/{listed[at + 1].0}/token", "").status() == 201
      expect leaver.get("/tables").status() == 401
    }
  })
}

test "the first admin gets no new token, since that couldn't end ADMIN_TOKEN" {
  with_server(() => {
    expect is_refused(admin().post("/accounts/1/token", ""), 409, "token_is_a_setting")
    expect admin().get("/tables").status() == 200
  })
}

test "an upgrade ends a token that was stored for the first admin, and no other" {
  stored: Sql = """
    with first as (update account set token_hash = sha256('first') where id = 1)
    insert into account (name, role, token_hash) values ('second', 'admin', sha256('second'))
    """
  with_upgraded_server(:before_admin_token_rule, inserts: [stored], () => {
    expect with_token("first", "first").get("/tables").status() == 401
    expect with_token("second", "second").get("/tables").status() == 200
  })
}

test "an admin whose token is ended can't get another by a request that's under way" {
  with_server(() => {
    mal = add_account("mal", "admin")
    expect outlast_token(mal, "POST", "/accounts/2/token", "\{}").status() == 401
  })
}
