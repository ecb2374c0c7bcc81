import ./network { Network }
import ./samples { Link, Position, every_route, network_of, network_of_pairs, relationships_of }
import ./scope { Scope }

fn find_any_routes(network: Network, from: Size, to: Size, limit: u16) -> Found {
  find_routes(Graph(network, Scope {}, :multiplication), from, to, limit)
}

fn expect_shortest_routes(network: Network, from: Size, to: Size, limit: u16) {
  expected = every_route(network, from, to)
  found = find_any_routes(network, from, to, limit)
  routes = relationships_of(found.routes)

  expect found.has_more == (expected.size > limit)
  expect routes.all(route => expected.has(route)) and Set.of(routes).size == routes.size
  expect routes.map(route => route.size)
    == expected.map(route => route.size).sorted().first_items(limit)
}

test "agrees with a plain search" (links: List<Link>, from: Position, to: Position) {
  limits: List<u16> = [1, 2, 3, 20, 1_000]
  for limit in limits { expect_shortest_routes(network_of(links), from, to, limit) }
}

fn every_pair(count: Int) -> List<(Int, Int)> {
  var pairs = List<(Int, Int)>()
  for a in 0..count {
    for b in 0..a { pairs.push((a, b)) }
  }

  pairs
}

test "agrees with a plain search on every way of linking five tables" {
  pairs = every_pair(5)
  for mask in 0..(1 << pairs.size) {
    var chosen = List<(Int, Int)>()
    for bit, pair in pairs {
      if ((mask >> bit) & 1) == 1 { chosen.push(pair) }
    }

    network = network_of_pairs(5, chosen)
    expect_shortest_routes(network, 0, 4, 3)
    expect_shortest_routes(network, 0, 4, 16)
  }
}

test "a table reaches itself only by the empty route" {
  found = find_any_routes(network_of_pairs(3, every_pair(3)), 1, 1, 20)
  expect found == Found { routes: [[]], has_more: false }
}

test "a dense cluster that leads nowhere isn't explored" {
  found = find_any_routes(network_of_pairs(41, every_pair(40) + [(0, 40)]), 0, 40, 20)
  expect found.routes.size == 1 and not found.has_more
}

test "countless routes of one length don't slow the search" {
  chain = List.filled_by(99, at => (Int(at), at + 1))
  found = find_any_routes(network_of_pairs(100, chain + chain), 0, 99, 20)
  expect found.routes.size == 20 and found.has_more
}
