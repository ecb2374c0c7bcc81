// The routes by which engineers register the warehouse's tables.
import error
import json { Json }
import server/db { Page, Tx }
import server/http
import server/owned
import server/row
import server/verbs { Verbs }
import ./access { Analyst, Engineer }
import ./warehouse { Columns, Name, Table }

const max_tables = 1_000

pub fn add_routes(edit router: http.Router<Text>) {
  router.read("GET /tables", list_tables)
  router.query("GET /tables/:name", show_table)
  router.change("PUT /tables/:name", put_table)
  router.change("DELETE /tables/:name", delete_table)
}

pub fn find(edit tx: Tx, analyst: Analyst, name: Str) -> Table? {
  tx.one<Table>("select * from {access.readable_tables(analyst)} where name = {name}")
}

fn list_tables(analyst: Analyst, paging: owned.Wanted<100>) -> Page<Table> {
  db.page<Table>(access.readable_tables(analyst), "name", paging.page())
}

fn show_table(analyst: Analyst, edit tx: Tx, name: Name) -> Table {
  error.found(find(edit tx, analyst, name))
}

data Definition is Json { columns: Columns }

fn put_table(engineer: Engineer, edit tx: Tx, name: Name, definition: Definition) -> Table {
  rows = access.writable_tables(engineer)
  others = row.required(tx.one<Int>("select count(*) from {rows} where name <> {name}"))
  if others >= max_tables {
    fail error.conflict("the catalog holds at most {max_tables} tables", code: "catalog_full")
  }

  tx.execute("""
    insert into {rows} (name, columns) values ({name}, {definition.columns}::text[])
    on conflict (name) do update set columns = excluded.columns
    """)
  Table { name, columns: definition.columns }
}

fn delete_table(engineer: Engineer, edit tx: Tx, name: Name) {
  tx.must_change("delete from {access.writable_tables(engineer)} where name = {name}")
}
