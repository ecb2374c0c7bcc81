// How the scenes call the server, and read its replies. main.fakes starts it.
import json
import tasks
import server/scenarios { Reply, TestClient, as_user, wait }
import server/test_db
import ../main { admin_token }
import ../answer { ByField, Field, Question }
import ../freight
import ../warehouse { Name, Relationship }

// ## Callers

pub fn with_token(name: Str, token: Str) -> TestClient {
  as_user(name).with_header("authorization", "Bearer {token}")
}

pub fn admin() -> TestClient { with_token("admin", admin_token) }

pub fn add_account(name: Str, role: Str) -> TestClient {
  body = json.object().text("name", name).text("role", role).finish()
  id = admin().post("/accounts", body).int_at("id")
  with_token(name, admin().post("/accounts/{id}/token", "").text_at("token"))
}

// Returns the reply to a request whose body is still arriving when account 2 gets a new token.
pub fn outlast_token(client: TestClient, method: Str, path: Str, body: Str) -> Reply {
  replies = tasks.map_index(2, i => {
    if i == 0 { return client.with_slow_body(1s).call(method, path, body) }
    wait(500ms)
    admin().post("/accounts/2/token", "")
  })

  expect with_token("heir", replies[1].text_at("token")).get("/tables").status() == 200
  replies[0]
}

// ## Replies and rows

pub fn is_refused(reply: Reply, status: Int, code: Str) -> Bool {
  reply.status() == status and reply.text_at("code") == code
}

pub fn has_decision(reply: Reply, verdict: Str, decision: Str) -> Bool {
  reply.text_at("verdict") == verdict and reply.text_at("targets.0.decision") == decision
}

// Returns one member of each item of a list in the reply, as JSON.
pub fn each_at(reply: Reply, list: Str, member: Str) -> List<Text> {
  List.filled_by(Size(reply.int_at("{list}.size")), at => reply.json_at("{list}.{at}.{member}"))
}

pub fn routes_of(reply: Reply) -> List<Text> { each_at(reply, "targets.0.routes", "relationships") }

pub fn is_safe_with_no_warning(reply: Reply) -> Bool {
  reply.text_at("verdict") == "safe" and reply.json_at("warnings") == "[]"
}

// Returns all that's saved, apart from account 2, whose token `outlast_token` replaces.
pub fn saved_rows() -> List<List<Text?>> {
  test_db.rows("""
    select account::text from account where id <> 2
    union all select warehouse_table::text from warehouse_table
    union all select relationship::text from relationship
    union all select choice::text from choice
    union all select subject::text from subject
    union all select subject_step::text from subject_step
    order by 1
    """)
}

// ## Bodies

// Adds a member to a JSON object. Its value is given as JSON.
pub fn with_member(body: Str, name: Str, value: Str) -> Text { "\{\"{name}\":{value},{body[1..]}" }

pub fn confirming(body: Str) -> Text { with_member(body, "confirm", "true") }

// ## Tables and relationships

pub fn put_table(client: TestClient, name: Str, columns: List<Text>) -> Reply {
  client.put("/tables/{name}", json.object().put("columns", columns).finish())
}

pub fn definition_of(relationship: Relationship) -> Text {
  json.encode(relationship).replace("\"name\":{json.quote(relationship.name)},", "")
}

pub fn relate(client: TestClient, relationship: Relationship) -> Reply {
  client.put("/relationships/{relationship.name.percent_encode()}", definition_of(relationship))
}

// Returns a foreign key to the parent's id, from the child's column that has the key's name.
pub fn key_of(child: Name, name: Name, parent: Name) -> Relationship {
  freight.foreign_key(name, parent, child, name)
}

// Registers that key, or marks it again.
pub fn add_key(child: Name, name: Name, parent: Name, is_nullable: Bool = false) {
  var key = key_of(child, name, parent)
  if is_nullable { key.to.participation = :optional }
  expect relate(admin(), key).status() == 200
}

pub fn turned_around(relationship: Relationship) -> Relationship {
  Relationship { ..relationship, from: relationship.to, to: relationship.from }
}

// ## Questions

fn field_of(path: Str) -> Field {
  (name, column) = path.cut('.')
  Field { table: "{name}", column: "{column else panic("write table.column")}" }
}

// Reads "table.column", and then any via, with a space before each of its names.
fn by_field_of(text: Str) -> ByField {
  words = text.words().list()
  field = field_of(words[0])
  ByField { table: field.table, column: field.column, via: words[1..].map(word => Name("{word}")) }
}

pub fn ask(
  client: TestClient,
  measure: Str,
  fields: [Str],
  subject: Name? = none,
  keep_unmatched: Bool = false,
) -> Reply {
  question = Question {
    measure: field_of(measure),
    by: fields.map(text => by_field_of(text)),
    subject,
    keep_unmatched,
  }

  client.post("/plans", json.encode(question))
}

pub fn charges_by(fields: [Str], subject: Name? = none, keep_unmatched: Bool = false) -> Reply {
  ask(admin(), "shipments.charge", fields, subject, keep_unmatched)
}

// ## Subjects

// Each step is written as "table.relationship".
pub fn steps_json(steps: [Str]) -> Text {
  objects = steps.map(step => {
    field = field_of(step)
    json.object().text("relationship", field.column).text("from", field.table).finish()
  })

  "[{objects.join(",")}]"
}

pub fn subject_json(steps: [Str]) -> Text { "\{\"steps\":{steps_json(steps)}}" }

pub fn put_subject(client: TestClient, name: Str, steps: [Str]) -> Reply {
  client.put("/subjects/{name}", subject_json(steps))
}

pub fn confirm_subject(name: Str) {
  steps = admin().get("/subjects/{name}").json_at("steps")
  expect admin().put("/subjects/{name}", confirming("\{\"steps\":{steps}}")).status() == 200
}
