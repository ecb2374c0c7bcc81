// The warehouses that scenes in several files begin with.
import sql
import server/scenarios { TestClient }
import ../freight
import ./helpers { add_key, admin, put_subject, put_table, relate }

// ## Freight

pub fn register_tables(client: TestClient) {
  for each in freight.tables() {
    expect put_table(client, each.name, each.columns.map(name => "{name}")).status() == 200
  }
}

// Registers the warehouse that's drawn in freight.tests.
pub fn register_freight(client: TestClient) {
  register_tables(client)
  for relationship in freight.relationships() {
    expect relate(client, relationship).status() == 200
  }
}

pub const regions_choice: Str = "/choices/shipments/regions"

pub const by_destination: Str =
  `{"relationships":["destination","location"],"reason":"Earned on delivery"}`

pub const namesake: Str = """
  \{"cardinality":"one_to_one",
  "from":\{"table":"drivers","columns":["name"],"participation":"optional"},
  "to":\{"table":"holidays","columns":["name"],"participation":"optional"}}
  """

// ## Three routes to regions

const regional_steps: List<Text> = [
  "shipments.origin", "shipments.destination", "shipments.customer", "depots.depot_region",
  "customers.customer_region", "parcels.shipment",
]

pub fn save_regional_steps(subject: Str, more_steps: [Str] = []) {
  steps = regional_steps.map(step => step[..]) + more_steps
  expect put_subject(admin(), subject, steps).status() == 200
}

// This isn't the warehouse in freight.tests. Its customers have regions too, so three routes lead
// there. The subject freight follows each key from the child to the parent.
//
//     regions ──< depots    ══< shipments (origin and destination)
//     regions ──< customers ──< shipments ──< parcels
pub fn register_regional_warehouse() {
  columns: List<Text> = [
    "id", "name", "charge", "weight", "kind", "origin", "destination", "customer", "payer",
    "depot_region", "customer_region", "shipment",
  ]
  for name in ["shipments", "depots", "customers", "regions", "parcels"] {
    expect put_table(admin(), name, columns).status() == 200
  }

  add_key("shipments", "origin", "depots")
  add_key("shipments", "destination", "depots")
  add_key("shipments", "customer", "customers")
  add_key("depots", "depot_region", "regions")
  add_key("customers", "customer_region", "regions")
  add_key("parcels", "shipment", "shipments")
  save_regional_steps("freight")
}

// ## Shipments and their depots

pub const depots_choice: Str = "/choices/shipments/depots"

pub const origin_alone: Str = `{"relationships":["origin"]}`

// origin is the only key, and there are columns for two more.
pub fn register_origin() {
  _ = put_table(admin(), "shipments", ["id", "charge", "origin", "destination", "hub"])
  _ = put_table(admin(), "depots", ["id"])
  add_key("shipments", "origin", "depots")
}

// origin is chosen, and is freight's one step. destination is newer than both.
pub fn register_outdated_depots() {
  register_origin()
  expect admin().put(depots_choice, origin_alone).status() == 200
  expect put_subject(admin(), "freight", ["shipments.origin"]).status() == 200
  add_key("shipments", "destination", "depots")
}

// ## Rows for an old schema

pub const one_join: Sql = """
  with tables as (insert into warehouse_table values ('a', array['id']), ('b', array['id']))
  insert into relationship
  values (1, 'ab', 'one_to_one', 'a', array['id'], 'required', 'b', array['id'], 'required')
  """
