// What "safe" means for real rows. None of this runs: it describes any data that the warehouse
// could hold, and what inner joins make of that data, so that the planner's claims can speak of it.
import ./joins { Join, JoinTree, matches_of }
import ./network { Network, Step }
import ./warehouse { Name, Relationship }

pub data Row { table: Name, id: Int }

// Two rows whose keys are equal, in the relationship at this position.
pub data Pair { relationship: Size, from: Row, to: Row }

pub data Contents { rows: List<Row>, pairs: List<Pair> }

// Says that the data is as the engineers have marked it.
pub spec fn Contents.obeys(self, relationships: [Relationship]) -> Bool {
  (every pair in @pairs {
    relationships.get(pair.relationship) is some(relationship)
      and @rows.has(pair.from)
      and pair.from.table == relationship.from.table
      and @rows.has(pair.to)
      and pair.to.table == relationship.to.table
  })
    and every at, relationship in relationships {
      every row in @rows { @obeys_marks(at, relationship, row) }
    }
}

spec fn Contents.obeys_marks(self, at: Int, relationship: Relationship, row: Row) -> Bool {
  (children, parents) = (@children(at, row).size, @parents(at, row).size)
  (from, to) = (relationship.from, relationship.to)
  parents <= 1
    and (if relationship.cardinality is :one_to_one { children <= 1 })
    and (if row.table == from.table and from.participation is :required { children >= 1 })
    and (if row.table == to.table and to.participation is :required { parents >= 1 })
}

spec fn Contents.children(self, relationship: Int, row: Row) -> [Row] {
  @pairs.filter(pair => pair.relationship == relationship and pair.from == row).map(pair => pair.to)
}

spec fn Contents.parents(self, relationship: Int, row: Row) -> [Row] {
  @pairs.filter(pair => pair.relationship == relationship and pair.to == row).map(pair => pair.from)
}

// Returns the rows that a join by this step finds for `row`.
pub spec fn Contents.partners(self, step: Step, row: Row) -> [Row] {
  match step.direction {
    :forward => @children(step.relationship, row)
    :backward => @parents(step.relationship, row)
  }
}

// Returns the lines of a query's result that come from one measured row, so a sum counts that row
// once for each. A line has a row for each alias.
pub spec fn Contents.lines(self, measured: Row, joins: [Join]) -> [List<Row>] {
  join = joins.last() else return [[measured]]
  @lines(measured, joins[..joins.size - 1]).flat_map(line => @extended(line, join))
}

spec fn Contents.extended(self, line: [Row], join: Join) -> [List<Row>] {
  source = line.get(join.source) else return []
  @partners(join.step, source).map(partner => line + [partner])
}

// Says that the joins count each measured row exactly once, in any data that obeys the marks.
pub spec fn is_harmless(network: Network, tree: JoinTree) -> Bool {
  every contents: Contents {
    every row in contents.rows {
      if contents.obeys(network.relationships) and network.tables.get(tree.root) == row.table {
        contents.lines(row, tree.joins).size == 1
      }
    }
  }
}

pub proof fn single_matches_are_harmless(network: Network, tree: JoinTree) {
  require has_single_matches(network, tree)
  claim is_harmless(network, tree)

  prove every contents: Contents {
    every row in contents.rows {
      if contents.obeys(network.relationships) and network.tables.get(tree.root) == row.table {
        contents.lines(row, tree.joins).size == 1
      }
    }
  } by {
    stays_one_line(network, tree, contents, row, tree.joins.size)
  }
}

pub spec fn has_single_matches(network: Network, tree: JoinTree) -> Bool {
  every join in tree.joins {
    network.is_registered(join.step) and matches_of(network, join.step) is :exactly_one
  }
}

// After any number of the joins there's one line, and each of its rows is in its alias's table.
proof fn stays_one_line(
  network: Network,
  tree: JoinTree,
  contents: Contents,
  row: Row,
  count: Int,
) {
  require has_single_matches(network, tree), contents.obeys(network.relationships)
  require contents.rows.has(row), network.tables.get(tree.root) == row.table
  require 0 <= count <= tree.joins.size
  claim contents.lines(row, tree.joins[..count]) is [line]
    and line.size == count + 1
    and every alias in 0..line.size {
      contents.rows.has(line[alias])
        and network.tables.get(if alias == 0 { tree.root } else { tree.joins[alias - 1].step.to })
          == line[alias].table
    }

  if count > 0 {
    stays_one_line(network, tree, contents, row, count - 1)
    join = tree.joins[count - 1]
    line = contents.lines(row, tree.joins[..count - 1])[0]
    has_one_partner(network, contents, join.step, line[join.source])
  }
}

proof fn has_one_partner(network: Network, contents: Contents, step: Step, row: Row) {
  require network.is_registered(step), matches_of(network, step) is :exactly_one
  require contents.obeys(network.relationships)
  require contents.rows.has(row), network.tables.get(step.from) == row.table
  claim contents.partners(step, row) is [partner]
    and contents.rows.has(partner)
    and network.tables.get(step.to) == partner.table
}

// The model can show the harm: a shipment with two parcels obeys its marks, and is counted twice.
pub proof fn two_parcels_double_a_charge(relationship: Relationship) {
  require relationship.cardinality is :one_to_many, relationship.from.table != relationship.to.table

  spec shipment = Row { table: relationship.from.table, id: 1 }
  spec box = Row { table: relationship.to.table, id: 1 }
  spec crate = Row { table: relationship.to.table, id: 2 }
  spec contents = Contents {
    rows: [shipment, box, crate],
    pairs: [
      Pair { relationship: 0, from: shipment, to: box },
      Pair { relationship: 0, from: shipment, to: crate },
    ],
  }

  spec join = Join {
    source: 0,
    step: Step { relationship: 0, direction: :forward, from: 0, to: 1 },
    type: :inner,
  }

  claim contents.obeys([relationship]) and contents.lines(shipment, [join]).size == 2
}
