// The endpoints by which engineers choose among the routes from one table to another.
import error
import json { Json }
import sql { Row }
import server/db { Page, Tx }
import server/http
import server/owned
import server/row
import server/verbs { Verbs }
import ./access { Analyst, Engineer, Identity }
import ./confirming
import ./network { Network }
import ./planner { Choice }
import ./refusals
import ./relationships { Loaded }
import ./warehouse { Name }

const max_choices = 100_000

pub fn add_routes(edit router: http.Router<Identity>) {
  router.read("GET /choices", list_choices)
  router.read("GET /choices/:from/:to", show_choice)
  router.change("PUT /choices/:from/:to", put_choice)
  router.change("DELETE /choices/:from/:to", delete_choice)
}

data Chosen is Row { to_table: Name, relationships: List<Name>, newest_relationship_id: Int }

// Returns the choices from one table to any of these.
pub fn load(edit tx: Tx, analyst: Analyst, loaded: Loaded, from: Name, to: [Name]) -> List<Choice> {
  rows = tx.all<Chosen>("""
    select to_table, relationships, newest_relationship_id from {access.readable_choices(analyst)}
    where from_table = {from} and to_table = any({to})
    """)

  rows.map(chosen => Choice {
    to: chosen.to_table,
    relationships: chosen.relationships,
    confirmed: confirming.confirmation_at(chosen.newest_relationship_id, loaded.ids),
  })
}

data Stored is Json, Row {
  from_table: Name,
  to_table: Name,
  relationships: List<Name>,
  reason: Text,
  chosen_by: Int,
  chosen_at: Moment,
}

fn find(edit tx: Tx, analyst: Analyst, from: Name, to: Name) -> Stored? {
  rows = access.readable_choices(analyst)
  tx.one<Stored>("select * from {rows} where from_table = {from} and to_table = {to}")
}

fn list_choices(analyst: Analyst, paging: owned.Wanted<100>) -> Page<Stored> {
  db.page<Stored>(access.readable_choices(analyst), "from_table, to_table", paging.page())
}

fn show_choice(analyst: Analyst, from: Name, to: Name) -> Stored {
  rows = access.readable_choices(analyst)
  error.found(db.one<Stored>("select * from {rows} where from_table = {from} and to_table = {to}"))
}

type Reason = Text where it.size <= 2_000
data Definition is Json { relationships: List<Name>, reason: Reason = "", confirm: Bool = false }

fn put_choice(engineer: Engineer, edit tx: Tx, from: Name, to: Name, new: Definition) -> Stored {
  // A saved choice is always a route, so a repeat needs no check.
  current = find(edit tx, engineer.caller, from, to)
  if current is some(saved)
      and confirming.is_repeat(saved.relationships, new.relationships, new.confirm) {
    return save_reason(edit tx, engineer, saved, new.reason)
  }

  loaded = relationships.load(edit tx, engineer.caller)
  check_route(loaded.network, from, new.relationships, to)
  if current is none {
    refusals.check_room(edit tx, access.readable_choices(engineer.caller), max_choices, "choices")
  }

  newest_id = loaded.ids.last() else panic("the route has a relationship")
  row.required(tx.execute_one<Stored>("""
    insert into {access.writable_choices(engineer)} (
      from_table, to_table, relationships, reason, newest_relationship_id, chosen_by, chosen_at)
    values (
      {from}, {to}, {new.relationships}::text[], {new.reason}, {newest_id},
      {access.account_id(engineer)}, now())
    on conflict (from_table, to_table) do update set
      relationships = excluded.relationships,
      reason = excluded.reason,
      newest_relationship_id = excluded.newest_relationship_id,
      chosen_by = excluded.chosen_by,
      chosen_at = excluded.chosen_at
    returning *
    """))
}

fn save_reason(edit tx: Tx, engineer: Engineer, current: Stored, reason: Reason) -> Stored {
  tx.must_change("""
    update {access.writable_choices(engineer)} set reason = {reason}
    where from_table = {current.from_table} and to_table = {current.to_table}
    """)
  Stored { ..current, reason }
}

fn check_route(network: Network, from: Name, names: [Name], to: Name) {
  (start, goal) = (error.found(network.tables.find(from)), error.found(network.tables.find(to)))
  if start == goal or network.route_by(start, names, goal) is none {
    fail error.new(
      422,
      "give registered relationships that lead from the one table to the other, and repeat no table",
      code: "not_a_route",
    )
  }
}

fn delete_choice(engineer: Engineer, edit tx: Tx, from: Name, to: Name) {
  rows = access.writable_choices(engineer)
  tx.must_change("delete from {rows} where from_table = {from} and to_table = {to}")
}
