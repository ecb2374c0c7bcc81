import random
import ./freight { position }
import ./planner { Choice, Decision, Goal }
import ./samples { Link, Position, after, goals, network_of, network_of_pairs, relationships_of }
import ./scope { Subject }

fn summary(network: Network, from: Size, tables: [Size]) -> List<Text> {
  of_plan(network, planner.plan(Context { network, from }, goals(tables)))
    .map(warning => "{warning.kind.name} at {warning.table}: {warning.relationships.join(" ")}")
}

fn freight_summary(from: Str, tables: [Str]) -> List<Text> {
  summary(freight.whole_network(), position(from), tables.map(name => position(name)))
}

test "each hazard is named once, though two routes share it" {
  expect freight_summary("customers", ["parcels", "drivers"]) == [
    "rows_multiply at shipments: payer",
    "rows_disappear at shipments: payer",
    "rows_multiply at parcels: contents",
    "rows_disappear at drivers: driver",
  ]
}

test "routes are said to differ where they part, and not where they start" {
  expect freight_summary("parcels", ["regions"])
    == ["routes_differ at shipments: origin destination"]
  expect summary(network_of_pairs(3, [(0, 1), (0, 1), (1, 2), (1, 2)]), 0, [2]).sorted()
    == ["routes_differ at t0: r0 r1", "routes_differ at t1: r2 r3"]
}

expect freight_summary("parcels", ["holidays"]) == ["no_route at holidays: "]

test "a plan has a warning unless it's safe" (
  links: List<Link>,
  from: Position,
  tables: [Position; 2],
  keep_unmatched: Bool,
) {
  network = network_of(links)
  plan = planner.plan(Context { network, from }, goals([tables[0], tables[1]]), keep_unmatched)
  expect of_plan(network, plan).is_empty() == (plan.outcome is :safe(_))
}

test "a table that two choices reach in different ways is pointed out" {
  network = freight.whole_network()
  confirmed = after(network.relationships.size)
  choices = [
    Choice { to: "depots", relationships: ["origin"], confirmed },
    Choice { to: "regions", relationships: ["destination", "location"], confirmed },
  ]

  context = Context { network, from: position("shipments"), choices }
  plan = planner.plan(context, goals([position("depots"), position("regions")]))
  expect plan.outcome is :safe(_)
  expect of_plan(network, plan) is [warning]
    and warning.kind == :several_roles
    and warning.table == "depots"
    and warning.relationships == ["origin", "destination"]
}

// ## A plain model of unlisted routes

// Asks for t1 and t2 among 36 keys between three tables, with a subject and choices of any age.
// Checks the warnings, and returns the decision of each target that has one.
fn checked_unlisted(seed: u64) -> List<Decision> {
  var rng = random.new(seed)
  pairs = List.filled_by(36, _ => {
    parent = Int(rng.below(3))
    (parent, (parent + 1 + rng.below(2)) % 3)
  })

  network = network_of_pairs(3, pairs)
  (subject_age, twelfths) = (28 + rng.below(9), 1 + rng.below(12))
  steps = network.exits
    .flat_map(exits => exits)
    .filter(step => step.relationship < subject_age and rng.below(12) < twelfths)
  subject: Subject? = if rng.below(2) == 0 {
    Subject { name: "s", steps: Set.of(steps), confirmed: after(subject_age) }
  } else {
    none
  }

  choices = network.exits[0].first_items(rng.below(4)).map(step => Choice {
    to: network.tables[step.to],
    relationships: [network.name_of(step)],
    confirmed: after(max(step.relationship + 1, 28 + rng.below(9))),
  })

  by_via = Goal { to: 1, via: copy network.exits[0].first_items(1) }
  context = Context { network, from: 0, choices, subject }
  plan = planner.plan(context, goals([1, 2]) + [by_via], keep_unmatched: rng.below(2) == 0)

  var expected = List<(Name, List<Name>)>(), decisions = List<Decision>()
  for leg in plan.legs[..2] {
    name = network.tables[leg.to]
    var missing = List<Name>()
    for at, pair in pairs {
      if pair != (0, leg.to) and pair != (leg.to, 0) { continue }
      if leg.decision is :no_route or relationships_of(leg.routes).has([at]) { continue }
      choice = choices.first_where(each => each.to == name)
      if leg.decision is :chosen and choice is some(made) and at < made.confirmed.known_count {
        continue
      }

      is_a_step = steps.any(step => step.relationship == at and step.from == 0)
      if subject is not none and at < subject_age and not is_a_step { continue }
      missing.push("r{at}")
    }

    if not missing.is_empty() {
      expected.push((name, missing))
      decisions.push(leg.decision)
    }
  }

  found = of_plan(network, plan).filter(warning => warning.kind is :route_unlisted)
  expect found.map(warning => (warning.table, warning.relationships)) == expected
  decisions
}

test "a target's one warning names just the direct routes that are left, oldest first" (seed: u64) {
  _ = checked_unlisted(seed)
}

test "the samples have an unlisted route under every decision that can have one" {
  decisions = List.filled_by(2_000, seed => checked_unlisted(u64(seed))).flat_map(sample => sample)
  expect Decision.all.filter(decision => not decisions.has(decision)) == [:no_route]
}
