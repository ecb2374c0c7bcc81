// The warehouse as a graph, and what counts as a route through it. Tables and relationships are
// known by their positions in the Network's lists.
import ./warehouse { End, Name, Relationship }

// Forward is from a relationship's `from` end to its `to` end.
pub type Direction = forward | backward

// One relationship, followed from one table to another.
pub data Step { relationship: Size, direction: Direction, from: Size, to: Size }

pub type Route = List<Step>

pub type Network {
  pub readonly tables: List<Name>,
  pub readonly relationships: List<Relationship>,  // oldest first
  pub readonly exits: List<List<Step>>,            // for each table, its steps out, oldest first
}
  claim @exits.size == @tables.size
  claim every at, steps in @exits {
    every step in steps { step.from == at and follows(step, @tables, @relationships) }
  }
  claim every step: Step {
    if follows(step, @tables, @relationships) { @exits[step.from].has(step) }
  }
  claim every steps in @exits { steps.all_distinct(step => step) }

// Says that the step goes from one end of one of these relationships to its other end.
pub spec fn follows(step: Step, tables: [Name], relationships: [Relationship]) -> Bool {
  relationship = relationships.get(step.relationship) else return false
  (from, to) = if step.direction is :forward { (step.from, step.to) } else { (step.to, step.from) }
  from < tables.size
    and to < tables.size
    and tables.find(relationship.from.table) == from
    and tables.find(relationship.to.table) == to
}

pub spec fn Network.is_registered(self, step: Step) -> Bool {
  follows(step, @tables, @relationships)
}

// Says that each step starts where the last one ended.
pub spec fn is_chain(from: Size, steps: [Step]) -> Bool {
  every i in 0..steps.size {
    steps[i].from == if i == 0 { from } else { steps[i - 1].to }
  }
}

pub spec fn repeats_no_table(from: Size, steps: [Step]) -> Bool {
  (every step in steps { step.to != from }) and every j in 0..steps.size {
    every i in 0..j { steps[i].to != steps[j].to }
  }
}

// Says that the steps are a chain of registered relationships, which visits no table twice.
pub spec fn Network.is_path(self, from: Size, steps: [Step]) -> Bool {
  is_chain(from, steps)
    and repeats_no_table(from, steps)
    and every step in steps { @is_registered(step) }
}

pub spec fn Network.is_route(self, from: Size, steps: [Step], to: Size) -> Bool {
  @is_path(from, steps) and to == if steps.size == 0 { from } else { steps[steps.size - 1].to }
}

pub proof fn Network.path_is_short(self, from: Size, steps: [Step]) {
  require @is_path(from, steps)
  claim steps.size <= @tables.size

  pigeonhole_in_range(steps, step => step.to, 0, @tables.size)
}

// Every table that a relationship names has to be among `tables`.
pub fn Network.new(take tables: List<Name>, take relationships: List<Relationship>) -> Network {
  // The other claims speak of the network, so one that lost a relationship would hide its routes.
  claim result.tables == old tables and result.relationships == old relationships

  positions = positions_by_name(tables)
  var exits = List.filled(tables.size, List<Step>())
  for at, relationship in relationships {
    invariant every step: Step {
      if follows(step, tables, relationships) and step.relationship < at {
        exits[step.from].has(step)
      }
    }

    invariant every steps in exits {
      steps.all_distinct(step => step) and every step in steps { step.relationship < at }
    }

    from =
      positions.get(relationship.from.table) else panic("a relationship's tables are registered")
    to = positions.get(relationship.to.table) else panic("a relationship's tables are registered")
    exits[from].push(Step { relationship: at, direction: :forward, from, to })
    exits[to].push(Step { relationship: at, direction: :backward, from: to, to: from })
  }

  Network { tables, relationships, exits }
}

fn positions_by_name(names: [Name]) -> Map<Name, Size> {
  claim every name: Name { result.get(name) == names.find(name) }

  var positions = Map<Name, Size>()
  for at, name in names {
    if not positions.has(name) { positions[name] = at }
  }

  positions
}

pub fn Network.position_of(self, name: Name) -> Size {
  @tables.find(name) else panic("the caller has checked that the table is registered")
}

pub fn Network.name_of(self, step: Step) -> Name { @relationships[step.relationship].name }

// Returns the route that takes these relationships in order, or none if they aren't a route.
pub fn Network.route_by(self, from: Size, names: [Name], to: Size) -> Route? {
  claim if result is some(route) { @is_route(from, route, to) and @is_named(route, names) }

  route = try @path_by(from, names)
  if last_table(from, route) == to { route } else { none }
}

// Does the same, wherever they lead.
pub fn Network.path_by(self, from: Size, names: [Name]) -> Route? {
  claim if result is some(path) { @is_path(from, path) and @is_named(path, names) }

  var path = Route()
  for name in names {
    step = try @exits[last_table(from, path)].first_where(exit => @name_of(exit) == name)
    if step.to == from or path.any(earlier => earlier.to == step.to) { return none }
    path.push(step)
  }

  path
}

pub fn Network.names_of(self, route: [Step]) -> List<Name> {
  claim @is_named(route, result)

  route.map(step => @name_of(step))
}

pub spec fn Network.is_named(self, route: [Step], names: [Name]) -> Bool {
  route.size == names.size
    and every at, step in route { @relationships.get(step.relationship)?.name == names[at] }
}

// Returns the table that `steps` lead to, if they begin at `from`.
fn last_table(from: Size, steps: [Step]) -> Size {
  if steps.last() is some(step) { step.to } else { from }
}

// When an engineer last confirmed a choice or a subject. The network's first `known_count`
// relationships were registered by then, and the rest are newer.
pub data Confirmation { known_count: Size }

pub fn Step.is_newer_than(self, confirmed: Confirmation) -> Bool {
  @relationship >= confirmed.known_count
}

pub fn Network.has_any_newer_than(self, confirmed: Confirmation) -> Bool {
  @relationships.size > confirmed.known_count
}
