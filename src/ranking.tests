import ./samples {
  Link, Position, crowded_network, every_route, expect_best, network_of, network_of_pairs,
  relationships_of,
}

fn expect_best_routes(network: Network, from: Size, to: Size) {
  limits: List<u16> = [0, 1, 2, 3, 5, 20, 1_000]
  for limit in limits {
    found = best_routes(network, Scope {}, from, to, limit)
    expect_best(network, from, to, found.routes, limit)
    expect found.has_more == (every_route(network, from, to).size > limit)
  }
}

test "agrees with ranking every route" (links: List<Link>, from: Position, to: Position) {
  expect_best_routes(network_of(links), from, to)
}

test "agrees with ranking every route, where there are many" (seed: u64) {
  expect_best_routes(crowded_network(seed), 0, 1)
}

test "routes that tie aren't sorted by the order of registering" {
  chain = network_of_pairs(4, [(0, 1), (0, 1), (1, 2), (1, 2), (2, 3), (2, 3)])
  listed = relationships_of(best_routes(chain, Scope {}, 0, 3, 20).routes)
  expect listed.find([1, 2, 4]) is some(sooner) and listed[sooner..].has([0, 3, 5])
}
