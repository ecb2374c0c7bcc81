// The tables. `stet test` checks every statement in the program against them.
import server/db
import server/db_rules

pub type Migrations {}

// Walks the choice's relationships from its first table. That has to take all of them, repeat no
// table, and end at its last. This is part of two steps that have run, so never edit it.
const choice_is_a_route: Literal = """
  exists (
    with recursive walk (taken, here) as (
      select 0, new.from_table
      union all
      select walk.taken + 1, case when r.from_table = walk.here then r.to_table else r.from_table end
      from walk join relationship r on r.name = new.relationships[walk.taken + 1]
      where walk.here in (r.from_table, r.to_table))
    select 1 from walk
    having count(distinct walk.here) = cardinality(new.relationships) + 1
      and bool_or(walk.here = new.to_table and walk.taken = cardinality(new.relationships)))
  """

// At startup the server runs any of these that it hasn't run before. To change a table, add a step
// at the end, and never edit one that has run. For a rule that spans rows, such as a total, add a
// step from server/db_rules (`stet doc SQL-RULES.checked`).
pub Migrations is db.Schema {
  steps = [
    // Another app has another id, so neither starts on the other's database. Only change it if you
    // copy this project to begin a new app.
    db.app_id("c7f5a31b025867f1"),
    db.step(
      "create_account",
      """
        create table account (
          id bigserial primary key,
          name text not null unique,
          role text not null,
          token_hash bytea unique);
        insert into account (name, role) values ('admin', 'admin')
        """,
    ),
    db.step(
      "create_warehouse_table",
      "create table warehouse_table (name text primary key, columns text[] not null)",
    ),
    db.step(
      "create_relationship",
      """
        create table relationship (
          id bigserial primary key,
          name text not null unique,
          cardinality text not null,
          from_table text not null references warehouse_table,
          from_columns text[] not null,
          from_participation text not null,
          to_table text not null references warehouse_table,
          to_columns text[] not null,
          to_participation text not null,
          constraint joins_two_tables check (from_table <> to_table),
          constraint keys_pair_up check (cardinality(from_columns) = cardinality(to_columns)));
        create index relationship_by_from_table on relationship (from_table);
        create index relationship_by_to_table on relationship (to_table)
        """,
    ),
    db.step(
      "create_choice",
      """
        create table choice (
          from_table text not null references warehouse_table,
          to_table text not null references warehouse_table,
          relationships text[] not null,
          reason text not null,
          newest_relationship_id bigint not null,
          chosen_by bigint not null references account,
          chosen_at timestamptz not null,
          primary key (from_table, to_table))
        """,
    ),

    // The handlers refuse what would break these rules, and say why. So a broken one is a bug in an
    // endpoint, which gets a 500 and saves nothing. Each is about one kind of write, since with
    // `always`, saving a relationship would read all of its tables' keys, and every choice.
    db_rules.on_insert(
      "new_keys_are_registered",
      "relationship",
      """
        new.from_columns <@ (select columns from warehouse_table where name = new.from_table)
          and new.to_columns <@ (select columns from warehouse_table where name = new.to_table)
        """,
    ),
    db_rules.on_update(
      "key_columns_stay",
      "warehouse_table",
      """
        not exists (
          select unnest(from_columns) from relationship where from_table = new.name
          union select unnest(to_columns) from relationship where to_table = new.name
          except select unnest(new.columns))
        """,
    ),
    db_rules.on_insert("new_choice_is_a_route", "choice", choice_is_a_route),
    db_rules.on_update("changed_choice_is_a_route", "choice", choice_is_a_route),
    db_rules.on_delete(
      "chosen_relationship_stays",
      "relationship",
      "not exists (select 1 from choice where old.name = any(choice.relationships))",
    ),
    db_rules.on_update(
      "only_marks_change",
      "relationship",
      """
        (new.id, new.name, new.from_table, new.from_columns, new.to_table, new.to_columns)
          = (old.id, old.name, old.from_table, old.from_columns, old.to_table, old.to_columns)
        """,
    ),

    // The first admin's one token is ADMIN_TOKEN, so changing that setting ends all access as them.
    db.step(
      "first_admin_has_no_stored_token",
      """
        update account set token_hash = null where id = 1;
        alter table account add constraint first_admin_has_no_stored_token
          check (id <> 1 or token_hash is null)
        """,
    ),

    // A jsonb object compares the pairs of columns in any order. This isn't a unique index, since
    // a catalog may have twins from before the rule.
    db_rules.on_insert(
      "new_join_has_no_twin",
      "relationship",
      """
        not exists (
          select 1 from relationship
          where from_table = new.from_table and to_table = new.to_table and id <> new.id
            and jsonb_object(from_columns, to_columns) = jsonb_object(new.from_columns, new.to_columns))
        and not exists (
          select 1 from relationship
          where from_table = new.to_table and to_table = new.from_table
            and jsonb_object(from_columns, to_columns) = jsonb_object(new.to_columns, new.from_columns))
        """,
    ),

    // A step has a direction in place of a table, so it can only leave an end of its relationship.
    db.step(
      "create_subject",
      """
        create table subject (
          id bigserial primary key,
          name text not null unique,
          newest_relationship_id bigint not null);
        create table subject_step (
          subject_id bigint not null references subject on delete cascade,
          relationship_id bigint not null references relationship,
          is_forward boolean not null,
          place bigint not null,
          primary key (subject_id, relationship_id, is_forward));
        create index subject_step_by_relationship on subject_step (relationship_id)
        """,
    ),

    // When a relationship is turned around, each of its steps still leaves the same table. A
    // subject may have it both ways, so the key is only checked once the statement has turned both.
    db.step(
      "steps_turn_with_their_relationship",
      """
        alter table subject_step
          drop constraint subject_step_pkey,
          add constraint subject_step_pkey
            primary key (subject_id, relationship_id, is_forward) deferrable;
        create function turn_steps() returns trigger language plpgsql as $$
          begin
            update subject_step set is_forward = not is_forward where relationship_id = new.id;
            return null;
          end $$;
        create trigger turn_steps after update on relationship
          for each row when (new.from_table <> old.from_table) execute function turn_steps()
        """,
    ),
    db_rules.on_update(
      "join_stays_the_same",
      "relationship",
      """
        (new.id, new.name, cardinality(new.from_columns))
            = (old.id, old.name, cardinality(old.from_columns))
          and (new.from_table, new.to_table, jsonb_object(new.from_columns, new.to_columns)) in (
            (old.from_table, old.to_table, jsonb_object(old.from_columns, old.to_columns)),
            (old.to_table, old.from_table, jsonb_object(old.to_columns, old.from_columns)))
        """,
    ),
    db_rules.drop("only_marks_change"),
    db.step(
      "add_subject_revision",
      "alter table subject add column revision bigint not null default 0",
    ),
  ]
}
