import random
import ./freight { position }
import ./samples {
  after, crowded_network, every_route, expect_best, expect_best_of, goals, network_of_pairs,
  relationships_of,
}

fn plan_charges_by(tables: [Str], choices: [Choice] = []) -> Plan {
  plan(
    Context { network: freight.whole_network(), from: position("shipments"), choices },
    goals(tables.map(name => position(name))),
  )
}

test "charges are safe by customer, and not by parcel, driver or invoice" {
  expect plan_charges_by(["customers"]).outcome is :safe(_)
  expect plan_charges_by(["customers", each("parcels", "drivers", "invoices")]).outcome
    is :unsafe(_)
}

test "a total, or a field of the measure's own table, needs no join" {
  expect plan_charges_by([]).outcome is :safe(total) and total.joins.is_empty()
  expect plan_charges_by(["shipments"]).outcome is :safe(own) and own.joins.is_empty()
}

test "two routes make a plan ambiguous, though each counts rows once" {
  planned = plan_charges_by(["customers", "regions"])
  expect planned.outcome is :ambiguous
  expect planned.legs.map(leg => (leg.decision, leg.routes.size))
    == [(:only_route, 1), (:undecided, 2)]
}

test "one table with no route makes a plan unreachable, and the other routes are still shown" {
  planned = plan_charges_by(["regions", "holidays"])
  expect planned.outcome is :unreachable
  expect planned.legs.map(leg => (leg.decision, leg.routes.size))
    == [(:undecided, 2), (:no_route, 0)]
}

test "the longest routes to one table fit in a plan, and those to two don't" {
  chain = List.filled_by(999, at => (Int(at), at + 1))
  network = network_of_pairs(1_000, chain + chain)
  (context, keep_unmatched) = (Context { network, from: 0 }, each(false, true))
  expect plan(context, goals([999]), keep_unmatched).legs[0].has_more
  expect plan(context, goals([999, 998]), keep_unmatched) fails TooLarge {}
}

fn leg_to_t1(network: Network, choices: [Choice] = [], subject: Subject? = none) -> Leg {
  plan(Context { network, from: 0, choices, subject }, goals([1])).legs[0]
}

fn by_destination() -> Choice {
  Choice {
    to: "regions",
    relationships: ["destination", "location"],
    confirmed: after(freight.relationships().size),
  }
}

test "a choice settles its own table, and no other" {
  expect plan_charges_by(["regions"], [by_destination()]).outcome is :safe(_)
  expect plan_charges_by(["regions", "depots"], [by_destination()]).legs.map(leg => leg.decision)
    == [:chosen, :undecided]
}

test "choosing a route doesn't make it safe" {
  network = network_of_pairs(2, [(1, 0), (0, 1)])
  choice = Choice { to: "t1", relationships: ["r1"], confirmed: after(2) }
  expect plan(Context { network, from: 0, choices: [choice] }, goals([1])).outcome is :unsafe(_)
}

test "a newer relationship outdates a choice only if it makes a new route" {
  choice = Choice { to: "t1", relationships: ["r1"], confirmed: after(2) }
  dead_end = network_of_pairs(3, [(0, 1), (0, 1), (0, 2)])
  expect leg_to_t1(dead_end, [choice]).decision == :chosen

  network = network_of_pairs(3, [(0, 1), (0, 1), (0, 2), (2, 1)])
  detour = plan(Context { network, from: 0, choices: [choice] }, goals([1]))
  expect detour.outcome is :ambiguous
  expect detour.legs[0].decision == :choice_outdated and detour.legs[0].routes.size == 3
}

test "a route can be chosen though it's not among those shown" {
  network = network_of_pairs(2, List.filled(30, (0, 1)))
  leg = leg_to_t1(network, [Choice { to: "t1", relationships: ["r29"], confirmed: after(30) }])
  expect leg.decision == :chosen and leg.routes[0][0].relationship == 29
}

// The last of 25 routes from t0 to t1 by way of t2 is chosen, and then `newer` is registered.
fn leg_of_crowded_choice(newer: [(Int, Int)]) -> Leg {
  network = network_of_pairs(5, List.filled(25, (0, 2)) + [(2, 1)] + newer)
  choice = Choice { to: "t1", relationships: ["r24", "r25"], confirmed: after(26) }
  leg_to_t1(network, [choice])
}

test "among more routes than are shown, a newer one reopens a choice if it would be shown" {
  shortcut = leg_of_crowded_choice([(0, 1)])
  expect shortcut.decision == :choice_outdated and shortcut.has_more and shortcut.routes.size == 20
  expect relationships_of(shortcut.routes)[0] == [26]

  // Half of the routes take this one, and they're as short as the rest.
  other_ending = leg_of_crowded_choice([(2, 1)])
  expect other_ending.decision == :choice_outdated and other_ending.has_more
}

test "a choice stands if 20 older routes would be shown before a newer one" {
  detour: List<(Int, Int)> = [(0, 3), (3, 4), (4, 1)]
  for newer in [detour, [(0, 2)], [(0, 3)]] {
    leg = leg_of_crowded_choice(newer)
    expect leg.decision == :chosen and relationships_of(leg.routes) == [[24, 25]]
  }
}

test "a newer route reopens a choice as the twentieth, and not as the twenty-first" {
  for (known_count, expected) in [(19, Decision.choice_outdated), (20, :chosen)] {
    network = network_of_pairs(3, List.filled(known_count, (0, 1)) + [(0, 2), (2, 1)])
    choice = Choice { to: "t1", relationships: ["r0"], confirmed: after(known_count) }
    expect leg_to_t1(network, [choice]).decision == expected
  }
}

test "the 20 best routes are listed, and a choice is outdated just if one of them is newer" (
  seed: u64,
) {
  network = crowded_network(seed)
  routes = every_route(network, 0, 1)
  open = leg_to_t1(network)
  expect_best(network, 0, 1, open.routes, 20)
  expect open.has_more == (routes.size > 20)
  expect plan(Context { network, from: 0 }, goals([1]), keep_unmatched: true).legs == [open]
  if routes.size < 2 { return }

  // Each route is chosen in turn, as soon as it's registered.
  for route in routes {
    known_count = Size((route.max() else panic("the tables differ")) + 1)
    relationships = route.map(at => network.relationships[at].name)
    leg = leg_to_t1(network, [Choice { to: "t1", relationships, confirmed: after(known_count) }])
    if open.routes.any(listed => listed.any(step => step.relationship >= known_count)) {
      expect leg == Leg { ..open, decision: :choice_outdated }
    } else {
      expect leg.decision == :chosen and relationships_of(leg.routes) == [route]
    }
  }
}

test "a newer candidate outdates a subject as the twentieth, and not as the twenty-first" {
  for (known_count, expected) in [(19, Decision.subject_outdated), (20, :only_route)] {
    network = network_of_pairs(3, List.filled(known_count, (0, 1)) + [(0, 2), (2, 1)])
    subject = Subject {
      name: "s",
      steps: Set.of([network.exits[0][0]]),
      confirmed: after(known_count),
    }

    expect leg_to_t1(network, [], subject).decision == expected
  }
}

// ## A plain model of subjects

// Returns the steps of a route that `every_route` found.
fn steps_of(network: Network, route: [Int]) -> Route {
  var steps = Route(), here: Size = 0
  for at in route {
    step = network.exits[here].first_where(exit => exit.relationship == at) else panic("a route")
    steps.push(step)
    here = step.to
  }

  steps
}

// Returns the leg from t0 to the goal, once it's been checked against README.md's three rules.
fn checked_leg(network: Network, subject: Subject, goal: Goal, choice: Choice?) -> Leg {
  via = relationships_of([goal.via])[0]
  candidates = every_route(network, 0, goal.to).filter(route => route.first_items(via.size) == via)
  allowed =
    candidates.filter(route => steps_of(network, route).all(step => subject.steps.has(step)))
  chosen = allowed.first_where(route => {
    choice is some(made) and made.relationships == route.map(at => network.relationships[at].name)
  })

  // Routes may tie for the last place, so these lists are the planner's, checked by their ranks.
  best = plan(Context { network, from: 0 }, [goal]).legs[0].routes
  expect_best_of(network, 0, candidates, best, 20)
  current = Subject { ..subject, confirmed: after(network.relationships.size) }
  best_allowed = plan(Context { network, from: 0, subject: current }, [goal]).legs[0].routes
  expect_best_of(network, 0, allowed, best_allowed, 20)

  (decision, routes, count) = if allowed.is_empty() {
    (Decision.no_route, best_allowed, 0)
  } else if newest_in(best) >= subject.confirmed.known_count {
    (Decision.subject_outdated, best, candidates.size)
  } else if allowed.size == 1 {
    (Decision.only_route, best_allowed, 1)
  } else if chosen is some(route) and choice is some(made) {
    if newest_in(best_allowed) >= made.confirmed.known_count {
      (Decision.choice_outdated, best_allowed, allowed.size)
    } else {
      (Decision.chosen, List.filled(1, steps_of(network, route)), 1)
    }
  } else {
    (Decision.undecided, best_allowed, allowed.size)
  }

  choices: List<Choice> = if choice is some(made) { [made] } else { [] }
  context = Context { network, from: 0, choices, subject }
  leg = plan(context, [goal]).legs[0]

  // warnings.tests has the model of unlisted routes.
  expect leg == Leg { ..leg, to: goal.to, via: goal.via, decision, routes, has_more: count > 20 }
  expect plan(context, [goal], keep_unmatched: true).legs == [leg]
  leg
}

fn newest_in(routes: [Route]) -> Int {
  relationships_of(routes).flat_map(route => route).max() else -1
}

// Asks for every table, by each beginning of one route, in a subject of any age and any steps.
fn sample_legs(seed: u64) -> List<Leg> {
  network = crowded_network(seed)
  var rng = random.new(seed +% 1)
  (known_count, sixths) = (11 + rng.below(4), 3 + rng.below(4))
  steps = network.exits
    .flat_map(exits => exits)
    .filter(step => step.relationship < known_count and rng.below(6) < sixths)
  subject = Subject { name: "s", steps: Set.of(steps), confirmed: after(known_count) }
  path = steps_of(network, rng.choice(every_route(network, 0, 1)) else [])

  var legs = List<Leg>()
  for to in 0..network.tables.size {
    choice = rng.choice(every_route(network, 0, to)).map(route => Choice {
      to: network.tables[to],
      relationships: route.map(at => network.relationships[at].name),
      confirmed: after(max(Size((route.max() else 0) + 1), 10 + rng.below(5))),
    })

    for size in 0..=path.size {
      legs.push(checked_leg(network, subject, Goal { to, via: copy path[..size] }, choice))
    }
  }

  legs
}

test "a target in a subject is decided as the plain model says" (seed: u64) {
  _ = sample_legs(seed)
}

test "the model's samples reach every decision, with a via and without, and some full lists" {
  legs = List.filled_by(300, seed => sample_legs(u64(seed))).flat_map(sample => sample)
  for decision in Decision.all {
    expect legs.any(leg => leg.decision == decision and leg.via.is_empty())
    expect legs.any(leg => leg.decision == decision and not leg.via.is_empty())
  }

  expect legs.any(leg => leg.has_more and not leg.via.is_empty())
}

test "routes that begin with a via which multiplies rows go by length alone" {
  network = network_of_pairs(4, [(0, 1), (3, 1), (2, 3), (1, 2)])
  leg = plan(Context { network, from: 0 }, [Goal { to: 2, via: [network.exits[0][0]] }]).legs[0]
  expect relationships_of(leg.routes) == [[0, 3], [0, 1, 2]]
}
