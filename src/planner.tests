import ./freight { position }
import ./samples { network_of_pairs }

fn plan_charges_by(targets: [Str]) -> Plan {
  plan(freight.whole_network(), position("shipments"), targets.map(name => position(name)))
}

test "charges are safe by customer, and not by parcel, driver or invoice" {
  expect plan_charges_by(["customers"]).outcome is :safe(_)
  expect plan_charges_by(["customers", each("parcels", "drivers", "invoices")]).outcome
    is :unsafe(_)
}

test "a total, or a field of the measure's own table, needs no join" {
  expect plan_charges_by([]).outcome is :safe(total) and total.joins.is_empty()
  expect plan_charges_by(["shipments"]).outcome is :safe(own) and own.joins.is_empty()
}

test "two routes make a plan ambiguous, though each counts rows once" {
  planned = plan_charges_by(["customers", "regions"])
  expect planned.outcome is :ambiguous
  expect planned.legs.map(leg => (leg.decision, leg.routes.size))
    == [(:only_route, 1), (:undecided, 2)]
}

test "one table with no route makes a plan unreachable, and the other routes are still shown" {
  planned = plan_charges_by(["regions", "holidays"])
  expect planned.outcome is :unreachable
  expect planned.legs.map(leg => (leg.decision, leg.routes.size))
    == [(:undecided, 2), (:no_route, 0)]
}

test "the longest routes to one table fit in a plan, and those to two don't" {
  chain = List.filled_by(999, at => (Int(at), at + 1))
  network = network_of_pairs(1_000, chain + chain)
  expect plan(network, 0, [999]).legs[0].has_more
  expect plan(network, 0, [999, 998]) fails TooLarge {}
}
