// The endpoints by which engineers choose among the routes from one table to another.
import error
import json { Json }
import sql { Row }
import server/db { Page, Tx }
import server/http
import server/owned
import server/row
import server/verbs { Verbs }
import ./access { Analyst, Engineer, Identity }
import ./confirming
import ./planner { Choice }
import ./refusals
import ./relationships { Loaded }
import ./warehouse { Name }

const max_choices = 100_000

pub fn add_routes(edit router: http.Router<Identity>) {
  router.read("GET /choices", list_choices)
  router.read("GET /choices/:from/:to", show_choice)
  router.change("PUT /choices/:from/:to", put_choice)
  router.change("DELETE /choices/:from/:to", delete_choice)
}

data Chosen is Row { to_table: Name, relationships: List<Name>, newest_relationship_id: Int }

// Returns the choices from one table to any of these.
pub fn load(edit tx: Tx, analyst: Analyst, loaded: Loaded, from: Name, to: [Name]) -> List<Choice> {
  rows = tx.all<Chosen>("""
    select to_table, relationships, newest_relationship_id from {access.readable_choices(analyst)}
    where from_table = {from} and to_table = any({to})
    """)

  rows.map(chosen => Choice {
    to: chosen.to_table,
    relationships: chosen.relationships,
    confirmed: confirming.confirmation_at(chosen.newest_relationship_id, loaded.ids),
  })
}

data Stored is Json, Row {
  from_table: Name,
  to_table: Name,
  relationships: List<Name>,
  reason: Text,
  chosen_by: Int,
  chosen_at: Moment,
}

fn list_choices(analyst: Analyst, paging: owned.Wanted<100>) -> Page<Stored> {
  db.page<Stored>(access.readable_choices(analyst), "from_table, to_table", paging.page())
}

fn show_choice(analyst: Analyst, from: Name, to: Name) -> Stored {
  rows = access.readable_choices(analyst)
  error.found(db.one<Stored>("select * from {rows} where from_table = {from} and to_table = {to}"))
}

type Reason = Text where it.size <= 2_000
data Definition is Json { relationships: List<Name>, reason: Reason = "", confirm: Bool = false }

fn put_choice(engineer: Engineer, edit tx: Tx, from: Name, to: Name, new: Definition) -> Stored {
  check_route(edit tx, engineer.caller, from, new.relationships, to)

  // A script may send the same route again, with nobody having looked at the newer ones.
  rows = access.writable_choices(engineer)
  if not new.confirm {
    repeated = tx.execute_one<Stored>("""
      update {rows} set reason = {new.reason}
      where from_table = {from} and to_table = {to} and relationships = {new.relationships}::text[]
      returning *
      """)
    if repeated is some(stored) { return stored }
  }

  others = rows.read_only().where("from_table <> {from} or to_table <> {to}")
  refusals.check_room(edit tx, others, max_choices, "choices")

  newest_id = confirming.newest_id(edit tx, engineer.caller)
  row.required(tx.execute_one<Stored>("""
    insert into {rows} (
      from_table, to_table, relationships, reason, newest_relationship_id, chosen_by, chosen_at)
    values (
      {from}, {to}, {new.relationships}::text[], {new.reason}, {newest_id},
      {access.account_id(engineer)}, now())
    on conflict (from_table, to_table) do update set
      relationships = excluded.relationships,
      reason = excluded.reason,
      newest_relationship_id = excluded.newest_relationship_id,
      chosen_by = excluded.chosen_by,
      chosen_at = excluded.chosen_at
    returning *
    """))
}

fn check_route(edit tx: Tx, analyst: Analyst, from: Name, names: [Name], to: Name) {
  network = relationships.load(edit tx, analyst).network
  (start, goal) = (error.found(network.tables.find(from)), error.found(network.tables.find(to)))
  if start == goal or network.route_by(start, names, goal) is none {
    fail error.new(
      422,
      "give registered relationships that lead from the one table to the other, and repeat no table",
      code: "not_a_route",
    )
  }
}

fn delete_choice(engineer: Engineer, edit tx: Tx, from: Name, to: Name) {
  rows = access.writable_choices(engineer)
  tx.must_change("delete from {rows} where from_table = {from} and to_table = {to}")
}
