// The warehouse as a graph, and what counts as a route through it. Tables and relationships are
// known by their positions in the Network's lists.
import ./warehouse { End, Name, Relationship }

// Forward is from a relationship's `from` end to its `to` end.
pub type Direction = forward | backward

// One relationship, followed from one table to another.
pub data Step { relationship: Size, direction: Direction, from: Size, to: Size }

pub type Route = List<Step>

pub type Network {
  pub readonly tables: List<Name>,
  pub readonly relationships: List<Relationship>,  // oldest first
  pub readonly exits: List<List<Step>>,            // for each table, the steps that leave it
}

// Every table that a relationship names has to be among `tables`.
pub fn Network.new(take tables: List<Name>, take relationships: List<Relationship>) -> Network {
  var exits = List.filled(tables.size, List<Step>())
  for at, relationship in relationships {
    from = tables.find(relationship.from.table) else panic("a relationship's tables are registered")
    to = tables.find(relationship.to.table) else panic("a relationship's tables are registered")
    exits[from].push(Step { relationship: at, direction: :forward, from, to })
    exits[to].push(Step { relationship: at, direction: :backward, from: to, to: from })
  }

  Network { tables, relationships, exits }
}

// Returns the table that `steps` lead to, if they begin at `from`.
pub fn last_table(from: Size, steps: [Step]) -> Size {
  if steps.last() is some(step) { step.to } else { from }
}
