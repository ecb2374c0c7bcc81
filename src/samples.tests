// Generated warehouses, and a slow, plain search to compare the real one with.
import random
import ./freight
import ./network { Confirmation, Network, Route }
import ./planner { Goal }
import ./warehouse { Cardinality, Name, Participation }

pub const table_count = 6
pub type Position = Int where 0 <= it < table_count

pub data Link {
  from: Position,
  to: Position,
  cardinality: Cardinality,
  from_participation: Participation,
  to_participation: Participation,
}

fn table_names(count: Size) -> List<Name> { List<Name>.filled_by(count, at => "t{at}") }

// The service refuses a link from a table to itself. Past 14 links, the plain search is too slow.
pub fn network_of(links: [Link]) -> Network {
  kept = links.filter(link => link.from != link.to)
  relationships = List.filled_by(min(kept.size, 14), at => {
    link = kept[at]
    var relationship = freight.foreign_key("r{at}", "t{link.from}", "t{link.to}", "key")
    relationship.cardinality = link.cardinality
    relationship.from.participation = link.from_participation
    relationship.to.participation = link.to_participation
    relationship
  })

  Network(table_names(table_count), relationships)
}

// Returns 14 links with any marks. Two of its tables usually have over 20 routes between them.
pub fn crowded_network(seed: u64) -> Network {
  var rng = random.new(seed), links = List<Link>()
  while links.count(link => link.from != link.to) < 14 {
    links.push(Link {
      from: rng.below(table_count),
      to: rng.below(table_count),
      cardinality: Cardinality.all[rng.below(2)],
      from_participation: Participation.all[rng.below(2)],
      to_participation: Participation.all[rng.below(2)],
    })
  }

  network_of(links)
}

// Each pair is a parent and its child.
pub fn network_of_pairs(count: Size, pairs: [(Int, Int)]) -> Network {
  relationships = List.filled_by(pairs.size, at => {
    freight.foreign_key("r{at}", "t{pairs[at].0}", "t{pairs[at].1}", "key")
  })

  Network(table_names(count), relationships)
}

pub fn goals(tables: [Size]) -> List<Goal> { tables.map(to => Goal { to }) }

// Returns a confirmation that came after this many relationships.
pub fn after(known_count: Size) -> Confirmation { Confirmation { known_count } }

pub fn relationships_of(routes: [Route]) -> List<List<Int>> {
  routes.map(route => route.map(step => Int(step.relationship)))
}

// Returns every route, as the positions of its relationships.
pub fn every_route(network: Network, from: Size, to: Size) -> List<List<Int>> {
  routes_avoiding(network, network.tables[from], network.tables[to], [])
}

// Returns the group and the length of a route that `every_route` found.
pub fn rank_of(network: Network, from: Size, route: [Int]) -> (Int, Int) {
  var here = network.tables[from], group = 1
  for at in route {
    relationship = network.relationships[at]
    is_forward = relationship.from.table == here
    near = if is_forward { relationship.from } else { relationship.to }
    if near.participation is :optional { group = max(group, 2) }
    if is_forward and relationship.cardinality is :one_to_many { group = 3 }
    here = if is_forward { relationship.to.table } else { relationship.from.table }
  }

  (group, route.size)
}

// Checks `routes` against the first `limit` of all the routes, in order of rank.
pub fn expect_best(network: Network, from: Size, to: Size, routes: [Route], limit: Size) {
  expect_best_of(network, from, every_route(network, from, to), routes, limit)
}

pub fn expect_best_of(
  network: Network,
  from: Size,
  expected: [List<Int>],
  routes: [Route],
  limit: Size,
) {
  listed = relationships_of(routes)
  expect listed.all(route => expected.has(route)) and Set.of(listed).size == listed.size
  expect listed.map(route => rank_of(network, from, route))
    == expected.map(route => rank_of(network, from, route)).sorted().first_items(limit)
}

fn routes_avoiding(network: Network, here: Name, goal: Name, seen: [Name]) -> List<List<Int>> {
  if seen.has(here) { return [] }
  if here == goal { return [[]] }

  var routes = List<List<Int>>()
  for at, relationship in network.relationships {
    (a, b) = (relationship.from.table, relationship.to.table)
    next = if a == here { b } else if b == here { a } else { continue }
    for rest in routes_avoiding(network, next, goal, seen + [here]) { routes.push([at] + rest) }
  }

  routes
}
