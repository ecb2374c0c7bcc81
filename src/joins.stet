// What a join does to the rows that go into it, and how several routes become one list of joins.
import ./network { Network, Route, Step, is_chain }
import ./warehouse { End }

// How many rows a join finds for each row that goes into it.
pub table Matches | may_multiply: Bool | may_disappear: Bool {
  exactly_one     | false              | false
  zero_or_one     | false              | true
  one_or_more     | true               | false
  zero_or_more    | true               | true
}

// Returns the end of its relationship that a step leaves, and the end that it reaches.
pub fn ends_of(network: Network, step: Step) -> (read End, read End) {
  relationship = network.relationships[step.relationship]
  match step.direction {
    :forward => (relationship.from, relationship.to)
    :backward => (relationship.to, relationship.from)
  }
}

// Says that the marks let a row which takes this step find several rows.
pub spec fn allows_several(network: Network, step: Step) -> Bool {
  relationship = network.relationships.get(step.relationship) else return false
  relationship.cardinality is :one_to_many and step.direction is :forward
}

// Says that the marks let a row which takes this step find none.
pub spec fn allows_none(network: Network, step: Step) -> Bool {
  relationship = network.relationships.get(step.relationship) else return false
  match step.direction {
    :forward => relationship.from.participation is :optional
    :backward => relationship.to.participation is :optional
  }
}

// Says that a row which takes this step may be lost.
pub spec fn allows_loss(network: Network, step: Step, keep_unmatched: Bool) -> Bool {
  allows_none(network, step) and not keep_unmatched
}

pub spec fn allows_only_one(network: Network, route: [Step], keep_unmatched: Bool) -> Bool {
  every step in route {
    not allows_several(network, step) and not allows_loss(network, step, keep_unmatched)
  }
}

pub fn matches_of(network: Network, step: Step) -> Matches {
  claim (result is :one_or_more | :zero_or_more) == allows_several(network, step)
  claim (result is :zero_or_one | :zero_or_more) == allows_none(network, step)

  (near, _) = ends_of(network, step)
  is_to_many = step.direction is :forward
    and network.relationships[step.relationship].cardinality is :one_to_many
  match near.participation {
    :required => if is_to_many { :one_or_more } else { :exactly_one }
    :optional => if is_to_many { :zero_or_more } else { :zero_or_one }
  }
}

pub fn Matches.loses_rows(self, keep_unmatched: Bool) -> Bool {
  @may_disappear and not keep_unmatched
}

pub fn counts_once(network: Network, route: [Step], keep_unmatched: Bool) -> Bool {
  claim result == allows_only_one(network, route, keep_unmatched)

  route.all(step => {
    matches = matches_of(network, step)
    not matches.may_multiply and not matches.loses_rows(keep_unmatched)
  })
}

// One use of a table in a query. The measured table is 0, and the join at position n adds n + 1.
pub type Alias = Size

// If a row finds no match, an inner join drops it, and a left join keeps it with the new alias
// blank.
pub type JoinType = inner | left

pub data Join { source: Alias, step: Step, type: JoinType }

fn Join.takes(self, source: Alias, step: Step) -> Bool { @source == source and @step == step }

// Says that a row may find no match in this join. Either the marks allow that, or a left join may
// have left the join's source blank, and a blank key matches nothing.
pub spec fn may_miss(network: Network, joins: [Join], join: Join) -> Bool {
  allows_none(network, join.step)
    or (joins.get(join.source - 1) is some(earlier) and earlier.type is :left)
}

// Says that the left joins are just those that are needed to keep unmatched rows, if any are kept.
pub spec fn has_needed_types(network: Network, joins: [Join], keep_unmatched: Bool) -> Bool {
  every join in joins {
    (join.type is :left) == (keep_unmatched and may_miss(network, joins, join))
  }
}

// The joins of one query, each after the one that it builds on.
pub type JoinTree { pub readonly root: Size, pub readonly joins: List<Join> = [] }
  claim every at, join in @joins {
    join.source <= at
      and join.step.from == if join.source == 0 { @root } else { @joins[join.source - 1].step.to }
  }

// Says that the joins from the measured table to this alias are exactly the route's steps.
pub spec fn is_end_of(joins: [Join], alias: Int, route: [Step]) -> Bool {
  last = route.last() else return alias == 0
  joins.get(alias - 1) is some(join)
    and join.step == last
    and is_end_of(joins, join.source, route[..route.size - 1])
}

// Routes that begin alike share those joins. Repeating one would multiply its rows again.
pub fn JoinTree.new(
  network: Network,
  root: Size,
  routes: [Route],
  keep_unmatched: Bool,
) -> JoinTree {
  proved require every route in routes { is_chain(root, route) }
  claim result.root == root and result.joins.all_distinct(join => (join.source, join.step))
  claim has_needed_types(network, result.joins, keep_unmatched)
  claim every join in result.joins {
    any route in routes { route.has(join.step) }
  }

  claim every route in routes {
    every step in route {
      any join in result.joins { join.step == step }
    }
  }

  var joins = List<Join>()
  for route in routes {
    var source: Alias = 0
    for step in route {
      invariant source <= joins.size and every at, join in joins { join.source <= at }

      at = joins.find_where(join => join.takes(source, step)) else joins.size
      if at == joins.size {
        may_be_blank = source > 0 and joins[source - 1].type is :left
        is_left = keep_unmatched and (may_be_blank or matches_of(network, step).may_disappear)
        joins.push(Join { source, step, type: if is_left { :left } else { :inner } })
      }

      source = at + 1
    }
  }

  JoinTree { root, joins }
}

// Returns the alias at the end of one of the routes that the tree was made from.
pub fn JoinTree.alias_of(self, route: [Step]) -> Alias {
  claim is_end_of(@joins, result, route)

  var source: Alias = 0
  for step in route {
    at = @joins.find_where(join => join.takes(source, step))
      else panic("the tree has all of the route")
    source = at + 1
  }

  source
}
