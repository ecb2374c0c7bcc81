// A small freight warehouse for the tests.
//
//     customers ──< shipments ──< parcels        regions ──< depots ══< shipments (twice)
//     drivers   ──< shipments ─── invoices       holidays (joined to nothing)
import ./network { Network }
import ./warehouse { End, Name, Relationship, Table }

pub fn tables() -> List<Table> {
  [
    Table { name: "customers", columns: ["id", "name"] },
    Table { name: "depots", columns: ["id", "name", "region_id"] },
    Table { name: "drivers", columns: ["id", "name"] },
    Table { name: "holidays", columns: ["name"] },
    Table { name: "invoices", columns: ["shipment_id", "status"] },
    Table { name: "parcels", columns: ["shipment_id", "kind", "weight"] },
    Table { name: "regions", columns: ["id", "name"] },
    Table {
      name: "shipments",
      columns: ["id", "charge", "customer_id", "driver_id", "origin_id", "destination_id"],
    },
  ]
}

// A usual foreign key: every child has a parent, and a parent has any number of children.
pub fn foreign_key(name: Name, parent: Name, child: Name, column: Name) -> Relationship {
  Relationship {
    name,
    cardinality: :one_to_many,
    from: End { table: parent, columns: ["id"], participation: :optional },
    to: End { table: child, columns: [column], participation: :required },
  }
}

pub fn contents() -> Relationship {
  var relationship = foreign_key("contents", "shipments", "parcels", "shipment_id")
  relationship.from.participation = :required
  relationship
}

pub fn relationships() -> List<Relationship> {
  var driver = foreign_key("driver", "drivers", "shipments", "driver_id")
  driver.to.participation = :optional
  var invoice = foreign_key("invoice", "shipments", "invoices", "shipment_id")
  invoice.cardinality = :one_to_one

  [
    contents(),
    driver,
    invoice,
    foreign_key("payer", "customers", "shipments", "customer_id"),
    foreign_key("origin", "depots", "shipments", "origin_id"),
    foreign_key("destination", "depots", "shipments", "destination_id"),
    foreign_key("location", "regions", "depots", "region_id"),
  ]
}

pub fn whole_network() -> Network { Network(tables().map(each => each.name), relationships()) }

pub fn position(name: Str) -> Size {
  tables().find_where(each => each.name == name) else panic("no such table")
}
