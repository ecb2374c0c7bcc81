// Generated warehouses, and a slow, plain search to compare the real one with.
import ./freight
import ./network { Network, Route }
import ./warehouse { Cardinality, Name, Participation }

pub const table_count = 6
pub type Position = Int where 0 <= it < table_count

pub data Link {
  from: Position,
  to: Position,
  cardinality: Cardinality,
  from_participation: Participation,
  to_participation: Participation,
}

fn table_names(count: Size) -> List<Name> { List<Name>.filled_by(count, at => "t{at}") }

// The service refuses a link from a table to itself. Past 14 links, the plain search is too slow.
pub fn network_of(links: [Link]) -> Network {
  kept = links.filter(link => link.from != link.to)
  relationships = List.filled_by(min(kept.size, 14), at => {
    link = kept[at]
    var relationship = freight.foreign_key("r{at}", "t{link.from}", "t{link.to}", "key")
    relationship.cardinality = link.cardinality
    relationship.from.participation = link.from_participation
    relationship.to.participation = link.to_participation
    relationship
  })

  Network(table_names(table_count), relationships)
}

// Each pair is a parent and its child.
pub fn network_of_pairs(count: Size, pairs: [(Int, Int)]) -> Network {
  relationships = List.filled_by(pairs.size, at => {
    freight.foreign_key("r{at}", "t{pairs[at].0}", "t{pairs[at].1}", "key")
  })

  Network(table_names(count), relationships)
}

pub fn relationships_of(routes: [Route]) -> List<List<Int>> {
  routes.map(route => route.map(step => Int(step.relationship)))
}

// Returns every route, as the positions of its relationships.
pub fn every_route(network: Network, from: Size, to: Size) -> List<List<Int>> {
  routes_avoiding(network, network.tables[from], network.tables[to], [])
}

fn routes_avoiding(network: Network, here: Name, goal: Name, seen: [Name]) -> List<List<Int>> {
  if seen.has(here) { return [] }
  if here == goal { return [[]] }

  var routes = List<List<Int>>()
  for at, relationship in network.relationships {
    (a, b) = (relationship.from.table, relationship.to.table)
    next = if a == here { b } else if b == here { a } else { continue }
    for rest in routes_avoiding(network, next, goal, seen + [here]) { routes.push([at] + rest) }
  }

  routes
}
