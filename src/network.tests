import ./samples { Link, Position, every_route, network_of, network_of_pairs }

test "every route can be named" (links: List<Link>, from: Position, to: Position) {
  network = network_of(links)
  for route in every_route(network, from, to) {
    expect network.route_by(from, route.map(at => network.relationships[at].name), to) is not none
  }
}

test "names that stop short, skip a table, come back to one or are unknown aren't a route" {
  network = network_of_pairs(3, [(0, 1), (0, 1), (1, 2), (1, 2)])
  wrong: List<List<Name>> = [
    [],
    ["r0"],
    ["r2"],
    ["r0", "r1", "r0", "r2"],
    ["r0", "r2", "r3", "r2"],
    ["r0", "x"],
  ]
  for names in wrong { expect network.route_by(0, names, 2) is none }
}
