// The limits on names, the catalog and questions.
import random
import sql
import server/scenarios { Reply }
import ../main { with_server, with_upgraded_server }
import ../freight
import ./helpers {
  admin, ask, confirming, definition_of, is_refused, relate, subject_json, turned_around,
  with_member,
}
import ./warehouses { namesake, one_join, register_freight, register_origin }

with main

// ## Names in a path

// Returns a good body for each kind of thing that a PUT names.
fn named_kinds() -> List<(Str, Text)> {
  [
    ("tables", `{"columns":["id"]}`),
    ("relationships", "{namesake}"),
    ("subjects", subject_json(["shipments.origin"])),
  ]
}

fn gives_limit(reply: Reply) -> Bool {
  reply.status() == 400
    and reply.text_at("error").ends_with(" must have 1 to 128 bytes, with no control character")
}

test "a name of over 128 bytes is refused with the limit" {
  (kind, body) = each(named_kinds())
  with_server(() => {
    register_freight(admin())
    for name in ["x".repeat(129), "é".repeat(65)] {
      expect gives_limit(admin().put("/{kind}/{name.percent_encode()}", body))
    }

    expect admin().put("/{kind}/{"x".repeat(128)}", body).status() == 200
  })
}

// Returns a name of about 128 bytes, or of any size up to 400. A few have a part that's refused.
fn any_name(edit rng: random.Rng) -> Text {
  parts = ["x", "é", "€", "🚚", " ", "%", "?", `"`, ".", `\`, ";", "/", "\n"]
  kinds = if rng.below(4) == 0 { parts.size } else { parts.size - 4 }
  size = if rng.below(2) == 0 { 124 + rng.below(6) } else { 1 + rng.below(rng.below(400) + 1) }
  var name = ""
  while name.size < size { name.add(parts[rng.below(kinds)]) }
  name
}

test "a PUT saves any name that NOTES.md allows, and any other gets 400" {
  (kind, body) = each(named_kinds())
  var rng = random.new(1)
  with_server(() => {
    register_freight(admin())
    for name in [`..\x`, "x;."] + List.filled_by(100, _ => any_name(edit rng)) {
      path = "/{kind}/{name.percent_encode()}"
      reply = admin().put(path, body)
      has_dots = name.split_in(ascii_set(`\;`)).any(part => part == "." or part == "..")
      if has_dots or name.contains("/") or name.contains("\n") {
        expect is_refused(reply, 400, "odd_path")
      } else if name.size > 128 {
        expect gives_limit(reply) and admin().get(path).status() == 404
      } else {
        expect reply.status() == 200 and admin().get(path).text_at("name") == name
        expect admin().delete(path).status() == 204
      }
    }
  })
}

// ## A full catalog

// 999 tables, with keys from each of t1 to t998 to t0. Each of the first nine has a sixth key, so
// there are 4,999.
const nearly_full_star: Sql = """
  with tables as (
    insert into warehouse_table
    select 't' || n, array['id', 'k0', 'k1', 'k2', 'k3', 'k4', 'k5'] from generate_series(0, 998) n)
  insert into relationship (
    name, cardinality,
    from_table, from_columns, from_participation,
    to_table, to_columns, to_participation)
  select 'r' || n + 1, 'one_to_many',
    't0', array['id'], 'optional',
    't' || n % 998 + 1, array['k' || n / 998], 'required'
  from generate_series(0, 4998) n
  """

// Checks that one more fits and another doesn't, that the last can still be saved again, and that
// deleting it makes room.
fn expect_one_place(limit: Str, last: (Str, Str), extra: (Str, Str)) {
  expect admin().put(last.0, last.1).status() == 200
  refusal = admin().put(extra.0, extra.1)
  expect is_refused(refusal, 409, "catalog_full")
  expect refusal.text_at("error") == "the catalog holds at most {limit}"
  expect admin().get(extra.0).status() == 404
  expect admin().put(last.0, last.1).status() == 200
  expect admin().delete(last.0).status() == 204
  expect admin().put(extra.0, extra.1).status() == 200
}

test "the catalog holds 1,000 tables and 5,000 relationships" {
  set_time_limit(2m)
  with_upgraded_server(:before_rules, inserts: [nearly_full_star], () => {
    columns = `{"columns":["id"]}`
    expect_one_place("1000 tables", ("/tables/last", columns), ("/tables/extra", columns))

    (last, extra) = (
      freight.foreign_key("last", "t1", "t2", "id"),
      freight.foreign_key("extra", "t1", "t3", "id"),
    )
    expect_one_place(
      "5000 relationships",
      ("/relationships/last", definition_of(last)),
      ("/relationships/extra", definition_of(extra)),
    )

    expect relate(admin(), turned_around(extra)).status() == 200
  })
}

test "the catalog holds 100,000 choices" {
  set_time_limit(2m)
  choices: Sql = """
    insert into choice
    select 't' || a, 't' || b, array['r' || a, 'r' || b], '', 4999, 1, now()
    from generate_series(1, 101) a, generate_series(1, 998) b where a <> b
    limit 99999
    """

  // These go in before the rule that walks each choice, which would be slow.
  with_upgraded_server(:before_rules, inserts: [nearly_full_star, choices], () => {
    expect_one_place(
      "100000 choices",
      ("/choices/t0/t1", confirming(`{"relationships":["r1"]}`)),
      ("/choices/t0/t2", `{"relationships":["r2"]}`),
    )
  })
}

test "the catalog holds 1,000 subjects" {
  subjects: Sql = """
    with subjects as (
      insert into subject (name, newest_relationship_id)
      select 's' || n, 1 from generate_series(1, 999) n
      returning id)
    insert into subject_step select id, 1, true, 1 from subjects
    """
  with_upgraded_server(:before_etags, inserts: [one_join, subjects], () => {
    steps = subject_json(["a.ab"])
    expect_one_place("1000 subjects", ("/subjects/last", steps), ("/subjects/extra", steps))
  })
}

// ## A large question

// This is written out, since a Question can't hold too many fields.
fn repeated_field(count: Size) -> Text {
  fields = List<Str>.filled(count, `{"table":"depots","column":"id"}`).join(",")
  with_member(`{"measure":{"table":"shipments","column":"charge"}}`, "by", "[{fields}]")
}

test "a question may have 50 fields, and no more, even if they're all the same" {
  with_server(() => {
    register_origin()
    reply = admin().post("/plans", repeated_field(50))
    expect reply.text_at("verdict") == "safe" and reply.int_at("targets.size") == 1
    expect reply.int_at("query.joins.size") == 1 and reply.int_at("query.by.size") == 50
    expect admin().post("/plans", repeated_field(51)).status() == 400
  })
}

test "a question's routes may have 20,000 steps in all, and no more" {
  set_time_limit(2m)

  // A chain from t0 to t501, whose first link has 20 relationships.
  chain: Sql = """
    with tables as (
      insert into warehouse_table
      select 't' || n, array(select 'k' || k from generate_series(0, 19) k) from generate_series(0, 501) n)
    insert into relationship (
      name, cardinality,
      from_table, from_columns, from_participation,
      to_table, to_columns, to_participation)
    select 'r' || n || '_' || k, 'one_to_one',
      't' || n, array['k' || k], 'required',
      't' || n + 1, array['k0'], 'required'
    from generate_series(0, 500) n, generate_series(0, 19) k where (n = 0 or k = 0)
    """
  with_upgraded_server(:before_rules, inserts: [chain], () => {
    expect ask(admin(), "t0.k0", ["t499.k0", "t501.k0"]).status() == 200
    expect is_refused(ask(admin(), "t0.k0", ["t500.k0", "t501.k0"]), 422, "plan_too_large")
  })
}
