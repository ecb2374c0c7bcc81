import ./freight { position }
import ./samples { crowded_network, every_route, expect_best, network_of_pairs, relationships_of }

fn plan_charges_by(targets: [Str], choices: [Choice] = []) -> Plan {
  plan(freight.whole_network(), position("shipments"), targets.map(name => position(name)), choices)
}

test "charges are safe by customer, and not by parcel, driver or invoice" {
  expect plan_charges_by(["customers"]).outcome is :safe(_)
  expect plan_charges_by(["customers", each("parcels", "drivers", "invoices")]).outcome
    is :unsafe(_)
}

test "a total, or a field of the measure's own table, needs no join" {
  expect plan_charges_by([]).outcome is :safe(total) and total.joins.is_empty()
  expect plan_charges_by(["shipments"]).outcome is :safe(own) and own.joins.is_empty()
}

test "two routes make a plan ambiguous, though each counts rows once" {
  planned = plan_charges_by(["customers", "regions"])
  expect planned.outcome is :ambiguous
  expect planned.legs.map(leg => (leg.decision, leg.routes.size))
    == [(:only_route, 1), (:undecided, 2)]
}

test "one table with no route makes a plan unreachable, and the other routes are still shown" {
  planned = plan_charges_by(["regions", "holidays"])
  expect planned.outcome is :unreachable
  expect planned.legs.map(leg => (leg.decision, leg.routes.size))
    == [(:undecided, 2), (:no_route, 0)]
}

test "the longest routes to one table fit in a plan, and those to two don't" {
  chain = List.filled_by(999, at => (Int(at), at + 1))
  network = network_of_pairs(1_000, chain + chain)
  expect plan(network, 0, [999]).legs[0].has_more
  expect plan(network, 0, [999, 998]) fails TooLarge {}
}

fn by_destination() -> Choice {
  Choice {
    to: "regions",
    relationships: ["destination", "location"],
    known_count: freight.relationships().size,
  }
}

test "a choice settles its own table, and no other" {
  expect plan_charges_by(["regions"], [by_destination()]).outcome is :safe(_)
  expect plan_charges_by(["regions", "depots"], [by_destination()]).legs.map(leg => leg.decision)
    == [:chosen, :undecided]
}

test "choosing a route doesn't make it safe" {
  network = network_of_pairs(2, [(1, 0), (0, 1)])
  choice = Choice { to: "t1", relationships: ["r1"], known_count: 2 }
  expect plan(network, 0, [1], [choice]).outcome is :unsafe(_)
}

test "a newer relationship outdates a choice only if it makes a new route" {
  choice = Choice { to: "t1", relationships: ["r1"], known_count: 2 }
  dead_end = network_of_pairs(3, [(0, 1), (0, 1), (0, 2)])
  expect plan(dead_end, 0, [1], [choice]).legs[0].decision == :chosen

  detour = plan(network_of_pairs(3, [(0, 1), (0, 1), (0, 2), (2, 1)]), 0, [1], [choice])
  expect detour.outcome is :ambiguous
  expect detour.legs[0].decision == :choice_outdated and detour.legs[0].routes.size == 3
}

test "a route can be chosen though it's not among those shown" {
  network = network_of_pairs(2, List.filled(30, (0, 1)))
  leg = plan(
    network,
    0,
    [1],
    [Choice { to: "t1", relationships: ["r29"], known_count: 30 }],
  ).legs[0]
  expect leg.decision == :chosen and leg.routes[0][0].relationship == 29
}

// The last of 25 routes from t0 to t1 by way of t2 is chosen, and then `newer` is registered.
fn leg_of_crowded_choice(newer: [(Int, Int)]) -> Leg {
  network = network_of_pairs(5, List.filled(25, (0, 2)) + [(2, 1)] + newer)
  choice = Choice { to: "t1", relationships: ["r24", "r25"], known_count: 26 }
  plan(network, 0, [1], [choice]).legs[0]
}

test "among more routes than are shown, a newer one reopens a choice if it would be shown" {
  shortcut = leg_of_crowded_choice([(0, 1)])
  expect shortcut.decision == :choice_outdated and shortcut.has_more and shortcut.routes.size == 20
  expect relationships_of(shortcut.routes)[0] == [26]

  // Half of the routes take this one, and they're as short as the rest.
  other_ending = leg_of_crowded_choice([(2, 1)])
  expect other_ending.decision == :choice_outdated and other_ending.has_more
}

test "a choice stands if 20 older routes would be shown before a newer one" {
  detour: List<(Int, Int)> = [(0, 3), (3, 4), (4, 1)]
  for newer in [detour, [(0, 2)], [(0, 3)]] {
    leg = leg_of_crowded_choice(newer)
    expect leg.decision == :chosen and relationships_of(leg.routes) == [[24, 25]]
  }
}

test "a newer route reopens a choice as the twentieth, and not as the twenty-first" {
  for (known_count, expected) in [(19, Decision.choice_outdated), (20, :chosen)] {
    network = network_of_pairs(3, List.filled(known_count, (0, 1)) + [(0, 2), (2, 1)])
    choice = Choice { to: "t1", relationships: ["r0"], known_count }
    expect plan(network, 0, [1], [choice]).legs[0].decision == expected
  }
}

test "the 20 best routes are listed, and a choice is outdated just if one of them is newer" (
  seed: u64,
) {
  network = crowded_network(seed)
  routes = every_route(network, 0, 1)
  open = plan(network, 0, [1]).legs[0]
  expect_best(network, 0, 1, open.routes, 20)
  expect open.has_more == (routes.size > 20)
  if routes.size < 2 { return }

  // Each route is chosen in turn, as soon as it's registered.
  for route in routes {
    known_count = Size((route.max() else panic("the tables differ")) + 1)
    relationships = route.map(at => network.relationships[at].name)
    leg = plan(network, 0, [1], [Choice { to: "t1", relationships, known_count }]).legs[0]
    if open.routes.any(listed => listed.any(step => step.relationship >= known_count)) {
      expect leg == Leg { ..open, decision: :choice_outdated }
    } else {
      expect leg.decision == :chosen and relationships_of(leg.routes) == [route]
    }
  }
}

test "a newer candidate outdates a subject as the twentieth, and not as the twenty-first" {
  for (known_count, expected) in [(19, Decision.subject_outdated), (20, :only_route)] {
    network = network_of_pairs(3, List.filled(known_count, (0, 1)) + [(0, 2), (2, 1)])
    subject = Subject { name: "s", steps: Set.of([network.exits[0][0]]), known_count }
    expect plan(network, 0, [1], [], subject).legs[0].decision == expected
  }
}
