import ./freight { position }
import ./samples { network_of_pairs }
import ./warehouse { Name }

fn matches_between(from: Str, to: Str) -> Matches {
  network = freight.whole_network()
  step = network.exits[position(from)].first_where(step => step.to == position(to))
  matches_of(network, step else panic("no such relationship"))
}

test "a join's effect depends on its marks and its direction" {
  expect matches_between("shipments", "parcels") == :one_or_more
  expect matches_between("parcels", "shipments") == :exactly_one
  expect matches_between("shipments", "customers") == :exactly_one
  expect matches_between("customers", "shipments") == :zero_or_more
  expect matches_between("shipments", "drivers") == :zero_or_one
  expect matches_between("shipments", "invoices") == :zero_or_one
  expect matches_between("invoices", "shipments") == :exactly_one
}

test "routes that begin alike share their joins" {
  network = network_of_pairs(4, [(0, 1), (1, 2), (1, 3)])
  exits = network.exits
  routes: List<Route> = [[exits[0][0], exits[1][1]], [exits[0][0], exits[1][2]], [exits[0][0]], []]
  tree = JoinTree(network, 0, routes, keep_unmatched: each(false, true))
  expect tree.joins.map(join => (join.source, join.step.to)) == [(0, 1), (1, 2), (1, 3)]
  expect routes.map(route => tree.alias_of(route)) == [2, 3, 1, 0]
}

test "routes that have parted stay apart, even where they use the same relationship" {
  network = network_of_pairs(3, [(0, 1), (0, 1), (1, 2)])
  exits = network.exits
  routes: List<Route> = [[exits[0][0], exits[1][2]], [exits[0][1], exits[1][2]]]
  tree = JoinTree(network, 0, routes, keep_unmatched: each(false, true))
  expect tree.joins.map(join => (join.source, join.step.to)) == [(0, 1), (1, 2), (0, 1), (3, 2)]
  expect routes.map(route => tree.alias_of(route)) == [2, 4]
}

test "to keep unmatched rows, a join is left if it's optional or builds on a left join" {
  // Every join is required but r1, by which a row of t1 may have no row of t2.
  network = network_of_pairs(6, [(1, 0), (1, 2), (3, 2), (4, 3), (5, 1)])
  named: List<List<Name>> = [["r0", "r1", "r2", "r3"], ["r0", "r4"]]
  routes = named.map(names => network.path_by(0, names) else panic("a path"))
  expect JoinTree(network, 0, routes, keep_unmatched: true).joins.map(join => join.type)
    == [:inner, :left, :left, :left, :inner]
  expect JoinTree(network, 0, routes, keep_unmatched: false).joins.map(join => join.type)
    == List.filled(5, JoinType.inner)
}
