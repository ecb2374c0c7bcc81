import ./freight { position }
import ./samples { Link, Position, goals, network_of, network_of_pairs }

fn summary(network: Network, from: Size, targets: [Size]) -> List<Text> {
  of_plan(network, planner.plan(network, from, goals(targets)))
    .map(warning => "{warning.kind.name} at {warning.table}: {warning.relationships.join(" ")}")
}

fn freight_summary(from: Str, targets: [Str]) -> List<Text> {
  summary(freight.whole_network(), position(from), targets.map(name => position(name)))
}

test "each hazard is named once, though two routes share it" {
  expect freight_summary("customers", ["parcels", "drivers"]) == [
    "rows_multiply at shipments: payer",
    "rows_disappear at shipments: payer",
    "rows_multiply at parcels: contents",
    "rows_disappear at drivers: driver",
  ]
}

test "routes are said to differ where they part, and not where they start" {
  expect freight_summary("parcels", ["regions"])
    == ["routes_differ at shipments: origin destination"]
  expect summary(network_of_pairs(3, [(0, 1), (0, 1), (1, 2), (1, 2)]), 0, [2]).sorted()
    == ["routes_differ at t0: r0 r1", "routes_differ at t1: r2 r3"]
}

expect freight_summary("parcels", ["holidays"]) == ["no_route at holidays: "]

test "a plan has a warning unless it's safe" (
  links: List<Link>,
  from: Position,
  targets: [Position; 2],
  keep_unmatched: Bool,
) {
  network = network_of(links)
  plan =
    planner.plan(network, from, goals([targets[0], targets[1]]), keep_unmatched: keep_unmatched)
  expect of_plan(network, plan).is_empty() == (plan.outcome is :safe(_))
}

test "a table that two choices reach in different ways is pointed out" {
  network = freight.whole_network()
  (depots, regions, known_count) =
    (position("depots"), position("regions"), network.relationships.size)
  plan = planner.plan(network, position("shipments"), goals([depots, regions]), [
    planner.Choice { to: "depots", relationships: ["origin"], known_count },
    planner.Choice { to: "regions", relationships: ["destination", "location"], known_count },
  ])

  expect plan.outcome is :safe(_)
  expect of_plan(network, plan) is [warning]
    and warning.kind == :several_roles
    and warning.table == "depots"
    and warning.relationships == ["origin", "destination"]
}
