import ./freight { position }
import ./samples { network_of_pairs }

fn matches_between(from: Str, to: Str) -> Matches {
  network = freight.whole_network()
  step = network.exits[position(from)].first_where(step => step.to == position(to))
  matches_of(network, step else panic("no such relationship"))
}

test "a join's effect depends on its marks and its direction" {
  expect matches_between("shipments", "parcels") == :one_or_more
  expect matches_between("parcels", "shipments") == :exactly_one
  expect matches_between("shipments", "customers") == :exactly_one
  expect matches_between("customers", "shipments") == :zero_or_more
  expect matches_between("shipments", "drivers") == :zero_or_one
  expect matches_between("shipments", "invoices") == :zero_or_one
  expect matches_between("invoices", "shipments") == :exactly_one
}

test "routes that begin alike share their joins" {
  exits = network_of_pairs(4, [(0, 1), (1, 2), (1, 3)]).exits
  routes: List<Route> = [[exits[0][0], exits[1][1]], [exits[0][0], exits[1][2]], [exits[0][0]], []]
  tree = JoinTree(0, routes)
  expect tree.joins.map(join => (join.source, join.step.to)) == [(0, 1), (1, 2), (1, 3)]
  expect routes.map(route => tree.alias_of(route)) == [2, 3, 1, 0]
}

test "routes that have parted stay apart, even where they use the same relationship" {
  exits = network_of_pairs(3, [(0, 1), (0, 1), (1, 2)]).exits
  routes: List<Route> = [[exits[0][0], exits[1][2]], [exits[0][1], exits[1][2]]]
  tree = JoinTree(0, routes)
  expect tree.joins.map(join => (join.source, join.step.to)) == [(0, 1), (1, 2), (0, 1), (3, 2)]
  expect routes.map(route => tree.alias_of(route)) == [2, 4]
}
