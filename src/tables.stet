// The endpoints by which engineers register the warehouse's tables.
import error
import json { Json }
import server/db { Page, Tx }
import server/http
import server/owned
import server/verbs { Verbs }
import ./access { Analyst, Engineer, Identity }
import ./refusals
import ./warehouse { Columns, Name, Table, checked_name }

const max_tables = 1_000

pub fn add_routes(edit router: http.Router<Identity>) {
  router.read("GET /tables", list_tables)
  router.query("GET /tables/:name", show_table)
  router.change("PUT /tables/:name", put_table)
  router.change("DELETE /tables/:name", delete_table)
}

fn find(edit tx: Tx, analyst: Analyst, name: Str) -> Table? {
  tx.one<Table>("select * from {access.readable_tables(analyst)} where name = {name}")
}

// Fails with 422 unless the table is registered with these columns. `field` is the part of the
// request that names them.
pub fn check_registered(edit tx: Tx, analyst: Analyst, name: Str, columns: [Name], field: Str) {
  registered = find(edit tx, analyst, name)
    else fail refusals.bad_field(field, "names an unknown table", code: "unknown_table")

  if not registered.has_columns(columns) {
    fail refusals.bad_field(field, "names an unknown column", code: "unknown_column")
  }
}

// Returns the table's columns that some relationship joins on.
fn key_columns(edit tx: Tx, analyst: Analyst, name: Str) -> List<Name> {
  relationships = access.readable_relationships(analyst)
  tx.all<Name>("""
    select unnest(from_columns) from {relationships} where from_table = {name}
    union select unnest(to_columns) from {relationships} where to_table = {name}
    """)
}

fn list_tables(analyst: Analyst, paging: owned.Wanted<100>) -> Page<Table> {
  db.page<Table>(access.readable_tables(analyst), "name", paging.page())
}

fn show_table(analyst: Analyst, edit tx: Tx, name: Name) -> Table {
  error.found(find(edit tx, analyst, name))
}

data Definition is Json { columns: Columns }

fn put_table(engineer: Engineer, edit tx: Tx, name: Str, definition: Definition) -> Table {
  wanted = Table { name: checked_name(name), columns: definition.columns }
  rows = access.writable_tables(engineer)
  refusals.check_room(edit tx, rows.read_only().where("name <> {name}"), max_tables, "tables")
  if not wanted.has_columns(key_columns(edit tx, engineer.caller, name)) {
    fail error.conflict("a relationship joins on a column that this leaves out", code: "in_use")
  }

  tx.execute("""
    insert into {rows} (name, columns) values ({name}, {definition.columns}::text[])
    on conflict (name) do update set columns = excluded.columns
    """)
  wanted
}

fn delete_table(engineer: Engineer, edit tx: Tx, name: Name) {
  if not key_columns(edit tx, engineer.caller, name).is_empty() {
    fail error.conflict("a relationship joins this table", code: "in_use")
  }

  tx.must_change("delete from {access.writable_tables(engineer)} where name = {name}")
}
