// The tables. `stet test` checks every statement in the program against them.
import server/db

pub type Migrations {}

// At startup the server runs any of these that it hasn't run before. To change a table, add a step
// at the end, and never edit one that has run. For a rule that spans rows, such as a total, add a
// step from server/db_rules (`stet doc SQL-RULES.checked`).
pub Migrations is db.Schema {
  steps = [
    // Another app has another id, so neither starts on the other's database. Only change it if you
    // copy this project to begin a new app.
    db.app_id("c7f5a31b025867f1"),
    db.step(
      "create_account",
      """
        create table account (
          id bigserial primary key,
          name text not null unique,
          role text not null,
          token_hash bytea unique);
        insert into account (name, role) values ('admin', 'admin')
        """,
    ),
    db.step(
      "create_warehouse_table",
      "create table warehouse_table (name text primary key, columns text[] not null)",
    ),
    db.step(
      "create_relationship",
      """
        create table relationship (
          id bigserial primary key,
          name text not null unique,
          cardinality text not null,
          from_table text not null references warehouse_table,
          from_columns text[] not null,
          from_participation text not null,
          to_table text not null references warehouse_table,
          to_columns text[] not null,
          to_participation text not null,
          constraint joins_two_tables check (from_table <> to_table),
          constraint keys_pair_up check (cardinality(from_columns) = cardinality(to_columns)));
        create index relationship_by_from_table on relationship (from_table);
        create index relationship_by_to_table on relationship (to_table)
        """,
    ),
    db.step(
      "create_choice",
      """
        create table choice (
          from_table text not null references warehouse_table,
          to_table text not null references warehouse_table,
          relationships text[] not null,
          reason text not null,
          newest_relationship_id bigint not null,
          chosen_by bigint not null references account,
          chosen_at timestamptz not null,
          primary key (from_table, to_table))
        """,
    ),
  ]
}
