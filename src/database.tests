// The database has to refuse what an endpoint would send if it left out one of its checks.
import error
import fake_net
import sql
import server/db { Schema }
import server/test_db

with fake_net.Network = test_db.network(),
  Net = fake_net.FakeNet {},
  test_db.TestDb = test_db.new(Migrations.steps)

// a ══< b ──< c >── d, with a choice from a to d.
const catalog: Sql = """
  with tables as (
    insert into warehouse_table
    select name, array['id', 'key', 'spare'] from unnest(array['a', 'b', 'c', 'd', 'e']) name),
  relationships as (
    insert into relationship (
      name, cardinality,
      from_table, from_columns, from_participation,
      to_table, to_columns, to_participation)
    select name, 'one_to_many', parent, array['id'], 'optional', child, array[key], 'required'
    from (values
      ('ab', 'a', 'b', 'key'), ('ab2', 'a', 'b', 'spare'),
      ('bc', 'b', 'c', 'key'), ('dc', 'd', 'c', 'key')) link (name, parent, child, key))
  insert into choice values ('a', 'd', array['ab', 'bc', 'dc'], '', 4, 1, now())
  """

// Runs each statement in a transaction of its own, after `catalog`, and returns how each ended.
fn outcomes(statements: [Sql]) -> List<Text> {
  test_db.connect(connection => with db.Pool = db.new_pool(), db.Db = connection {
    db.transaction(tx => tx.execute(db.unchecked(catalog)))
    statements.map(statement => {
      db.transaction(tx => tx.execute(db.unchecked(statement))) catch error.Error(e) {
        return "{e.reason}".replace("it broke the rule ", "")
      }

      "saved"
    })
  })
}

fn expect_all(expected: Str, statements: [Sql]) {
  expect outcomes(statements) == List.filled(statements.size, "{expected}")
}

test "a relationship's key columns stay registered, at both ends" {
  expect_all("key_columns_stay", [
    "update warehouse_table set columns = array['key'] where name = 'a'",
    "update warehouse_table set columns = array['id'] where name = 'c'",
  ])
}

test "a new relationship's key columns have to be registered, at both ends" {
  expect_all("new_keys_are_registered", [
    """
      insert into relationship values (
        9, 'ae', 'one_to_one', 'a', array['id', 'x'], 'required', 'e', array['id', 'key'], 'required')
      """,
    """
      insert into relationship values (
        9, 'ae', 'one_to_one', 'a', array['id', 'key'], 'required', 'e', array['id', 'x'], 'required')
      """,
  ])
}

test "a join can't be added twice, either way around or with its pairs in another order" {
  statements: List<Sql> = [
    """
      insert into relationship values (
        7, 'ae', 'one_to_many', 'a', array['id', 'key'], 'optional', 'e', array['key', 'spare'], 'required')
      """,
    """
      insert into relationship values (
        8, 'ae2', 'one_to_one', 'a', array['key', 'id'], 'required', 'e', array['spare', 'key'], 'optional')
      """,
    """
      insert into relationship values (
        9, 'ea', 'one_to_many', 'e', array['spare', 'key'], 'optional', 'a', array['key', 'id'], 'required')
      """,
  ]
  expect outcomes(statements) == ["saved", "new_join_has_no_twin", "new_join_has_no_twin"]
}

test "a chosen route's relationships stay" {
  expect_all("chosen_relationship_stays", [
    "delete from relationship where name = 'ab'",
    "delete from relationship where name = 'dc'",
  ])
}

test "a subject's step needs its relationship, and can't be repeated" {
  statements: List<Sql> = [
    "insert into subject values (1, 'sales', 4)",
    "insert into subject_step select 1, id, true, 1 from relationship where name = 'ab2'",
    "insert into subject_step select 1, id, true, 2 from relationship where name = 'ab2'",
    "insert into subject_step values (1, 99, true, 2)",
    "delete from relationship where name = 'ab2'",
  ]
  broken_link = "a link to another record doesn't allow this change"
  expect outcomes(statements) == ["saved", "saved", "it already exists", broken_link, broken_link]
}

test "a relationship keeps its age, its name and its keys" {
  expect_all("join_stays_the_same", [
    "update relationship set id = 0 where name = 'ab2'",
    "update relationship set name = 'other' where name = 'ab'",
    "update relationship set from_table = 'e' where name = 'ab'",
    "update relationship set to_table = 'e' where name = 'ab'",
    "update relationship set from_columns = array['spare'] where name = 'ab'",
    "update relationship set to_columns = array['spare'] where name = 'ab'",
    "update relationship set from_table = 'b', to_table = 'a' where name = 'ab'",
    "update relationship set from_columns = to_columns, to_columns = from_columns where name = 'ab'",
    """
      update relationship set from_columns = array['id', 'id'], to_columns = array['spare', 'key']
      where name = 'ab'
      """,
  ])
}

test "a new choice has to be a route" {
  expect_all("new_choice_is_a_route", [
    "insert into choice values ('a', 'b', array['unknown'], '', 4, 1, now())",
    "insert into choice values ('a', 'b', array['ab', 'unknown'], '', 4, 1, now())",
    "insert into choice values ('a', 'b', array[]::text[], '', 4, 1, now())",
    "insert into choice values ('a', 'b', array['ab', 'bc'], '', 4, 1, now())",
    "insert into choice values ('a', 'b', array['ab', 'ab2', 'ab'], '', 4, 1, now())",
    "insert into choice values ('a', 'c', array['ab'], '', 4, 1, now())",
    "insert into choice values ('a', 'c', array['bc', 'ab'], '', 4, 1, now())",
  ])
}

test "a changed choice has to be a route" {
  expect_all("changed_choice_is_a_route", [
    "update choice set relationships = array['ab', 'dc']",
    "update choice set to_table = 'c'",
  ])
}

test "the writes that keep the rules are saved" {
  expect_all("saved", [
    "update warehouse_table set columns = array['id'] where name = 'a'",
    "update relationship set cardinality = 'one_to_one', to_participation = 'optional'",
    "insert into choice values ('d', 'b', array['dc', 'bc'], '', 4, 1, now())",
    "update choice set relationships = array['ab2', 'bc', 'dc'] where from_table = 'a'",
    """
      update relationship set
        from_table = to_table, from_columns = to_columns, to_table = from_table, to_columns = from_columns
      """,
    "delete from relationship where name = 'ab'",
  ])
}
