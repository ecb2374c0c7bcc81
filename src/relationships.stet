// The endpoints by which engineers register relationships between tables.
import error
import json { Json }
import sql { Row }
import server/db { Page, Tx }
import server/http
import server/owned
import server/verbs { Verbs }
import ./access { Analyst, Engineer, Identity }
import ./network { Network }
import ./refusals
import ./tables
import ./warehouse { Cardinality, End, KeyColumns, Name, Participation, Relationship, checked_name }

const max_relationships = 5_000

pub fn add_routes(edit router: http.Router<Identity>) {
  router.read("GET /relationships", list_relationships)
  router.query("GET /relationships/:name", show_relationship)
  router.change("PUT /relationships/:name", put_relationship)
  router.change("DELETE /relationships/:name", delete_relationship)
}

data Stored is Row {
  id: Int,
  name: Name,
  cardinality: Cardinality,
  from_table: Name,
  from_columns: KeyColumns,
  from_participation: Participation,
  to_table: Name,
  to_columns: KeyColumns,
  to_participation: Participation,
}

fn Stored.relationship(self) -> Relationship {
  Relationship {
    name: @name,
    cardinality: @cardinality,
    from: End { table: @from_table, columns: @from_columns, participation: @from_participation },
    to: End { table: @to_table, columns: @to_columns, participation: @to_participation },
  }
}

fn find(edit tx: Tx, analyst: Analyst, name: Str) -> Relationship? {
  rows = access.readable_relationships(analyst)
  tx.one<Stored>("select * from {rows} where name = {name}").map(stored => stored.relationship())
}

// `ids` has the id of each of the network's relationships, in the same order.
pub data Loaded { network: Network, ids: List<Int> }

pub fn load(edit tx: Tx, analyst: Analyst) -> Loaded {
  names = tx.all<Name>("select name from {access.readable_tables(analyst)} order by name")
  rows = tx.all<Stored>("select * from {access.readable_relationships(analyst)} order by id")
  Loaded {
    network: Network(names, rows.map(stored => stored.relationship())),
    ids: rows.map(stored => stored.id),
  }
}

fn list_relationships(analyst: Analyst, paging: owned.Wanted<100>) -> Page<Relationship> {
  page = db.page<Stored>(access.readable_relationships(analyst), "name", paging.page())
  Page { items: page.items.map(stored => stored.relationship()), next: page.next }
}

fn show_relationship(analyst: Analyst, edit tx: Tx, name: Name) -> Relationship {
  error.found(find(edit tx, analyst, name))
}

// No mark has a default, since a guess could make an unsafe plan look safe.
data Definition is Json { cardinality: Cardinality, from: End, to: End }

fn put_relationship(
  engineer: Engineer,
  edit tx: Tx,
  name: Str,
  definition: Definition,
) -> Relationship {
  Definition { cardinality, from, to } = definition
  wanted = Relationship { name: checked_name(name), cardinality, from, to }
  check_ends(edit tx, engineer.caller, from, to)

  match find(edit tx, engineer.caller, name) {
    some(current) => restate(edit tx, engineer, current, wanted)
    none => add(edit tx, engineer, wanted)
  }

  wanted
}

fn check_ends(edit tx: Tx, analyst: Analyst, from: End, to: End) {
  error.check(
    from.table != to.table,
    "no route repeats a table, so register its second role as a table with another name",
    code: "self_relationship",
  )
  error.check(
    from.columns.size == to.columns.size,
    "both ends need the same number of columns",
    code: "key_mismatch",
  )
  tables.check_registered(edit tx, analyst, from.table, from.columns, field: "from")
  tables.check_registered(edit tx, analyst, to.table, to.columns, field: "to")
}

// Returns the name of a relationship that has these ends, with their pairs of columns in any order.
fn find_join(edit tx: Tx, analyst: Analyst, from: End, to: End) -> Name? {
  tx.one<Name>("""
    select name from {access.readable_relationships(analyst)}
    where from_table = {from.table} and to_table = {to.table}
      and jsonb_object(from_columns, to_columns)
        = jsonb_object({from.columns}::text[], {to.columns}::text[])
    order by id limit 1
    """)
}

fn add(edit tx: Tx, engineer: Engineer, new: Relationship) {
  twin = find_join(edit tx, engineer.caller, new.from, new.to)
    else find_join(edit tx, engineer.caller, new.to, new.from)
  if twin is some(name) {
    fail error.with_sentence(
      error.conflict(code: "duplicate_relationship"),
      `{name} already joins these tables on these columns`,
      [("name", name)],
    )
  }

  // This count also keeps ids in the order of saving, which is how a choice or a subject knows
  // what's newer. It reads every row, so of two adds that overlap, one is run again and draws a new
  // id. Keep it even if the limit goes. The lookups above may have that effect too, but only by how
  // Postgres happens to run them, so test/late_relationship.py can pass without it.
  rows = access.writable_relationships(engineer)
  refusals.check_room(edit tx, rows.read_only(), max_relationships, "relationships")

  tx.execute("""
    insert into {rows} (
      name, cardinality,
      from_table, from_columns, from_participation,
      to_table, to_columns, to_participation)
    values (
      {new.name}, {new.cardinality},
      {new.from.table}, {new.from.columns}::text[], {new.from.participation},
      {new.to.table}, {new.to.columns}::text[], {new.to.participation})
    """)
}

// The join stays the same, or a route that an engineer chose would come to mean something else. If
// its ends are swapped, the database turns its subjects' steps to match.
fn restate(edit tx: Tx, engineer: Engineer, current: Relationship, wanted: Relationship) {
  if not current.has_same_keys(wanted) {
    fail error.conflict(
      "that name joins other tables or columns, so delete it first",
      code: "keys_differ",
    )
  }

  tx.must_change("""
    update {access.writable_relationships(engineer)}
    set cardinality = {wanted.cardinality},
      from_table = {wanted.from.table},
      from_columns = {wanted.from.columns}::text[],
      from_participation = {wanted.from.participation},
      to_table = {wanted.to.table},
      to_columns = {wanted.to.columns}::text[],
      to_participation = {wanted.to.participation}
    where name = {wanted.name}
    """)
}

fn delete_relationship(engineer: Engineer, edit tx: Tx, name: Name) {
  choices = access.readable_choices(engineer.caller)
  if tx.one<Int>("select 1 from {choices} where {name} = any(relationships) limit 1") is not none {
    fail error.conflict("a chosen route uses this relationship", code: "in_use")
  }

  rows = access.writable_relationships(engineer)
  step = tx.one<Int>("""
    select 1 from {access.readable_subject_steps(engineer.caller)}
    where relationship_id = (select relationship.id from {rows} where relationship.name = {name})
    limit 1
    """)
  if step is not none {
    fail error.conflict("a subject has this relationship", code: "in_use")
  }

  tx.must_change("delete from {rows} where name = {name}")
}
