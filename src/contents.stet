// What "safe" means for real rows. None of this runs: it describes any data that the warehouse
// could hold, and what joins make of that data, so that the planner's claims can speak of it.
import ./joins { Join, JoinTree, allows_none, allows_several, may_miss }
import ./network { Network, Step }
import ./warehouse { Name, Relationship }

pub data Row { table: Name, id: Int }

// Two rows whose keys are equal, in the relationship at this position.
pub data Pair { relationship: Size, from: Row, to: Row }

pub data Contents { rows: List<Row>, pairs: List<Pair> }

// Says that the data is as the engineers have marked it.
pub spec fn Contents.obeys(self, relationships: [Relationship]) -> Bool {
  (every pair in @pairs {
    relationships.get(pair.relationship) is some(relationship)
      and @rows.has(pair.from)
      and pair.from.table == relationship.from.table
      and @rows.has(pair.to)
      and pair.to.table == relationship.to.table
  })
    and every at, relationship in relationships {
      every row in @rows { @obeys_marks(at, relationship, row) }
    }
}

spec fn Contents.obeys_marks(self, at: Int, relationship: Relationship, row: Row) -> Bool {
  (children, parents) = (@children(at, row).size, @parents(at, row).size)
  (from, to) = (relationship.from, relationship.to)
  parents <= 1
    and (if relationship.cardinality is :one_to_one { children <= 1 })
    and (if row.table == from.table and from.participation is :required { children >= 1 })
    and (if row.table == to.table and to.participation is :required { parents >= 1 })
}

spec fn Contents.children(self, relationship: Int, row: Row) -> [Row] {
  @pairs.filter(pair => pair.relationship == relationship and pair.from == row).map(pair => pair.to)
}

spec fn Contents.parents(self, relationship: Int, row: Row) -> [Row] {
  @pairs.filter(pair => pair.relationship == relationship and pair.to == row).map(pair => pair.from)
}

// Returns the rows that a join by this step finds for `row`.
pub spec fn Contents.partners(self, step: Step, row: Row) -> [Row] {
  match step.direction {
    :forward => @children(step.relationship, row)
    :backward => @parents(step.relationship, row)
  }
}

// Returns the lines of a query's result that come from one measured row, so a sum counts that row
// once for each. A line has a row for each alias, or none where a left join found no match.
pub spec fn Contents.lines(self, measured: Row, joins: [Join]) -> [List<Row?>] {
  join = joins.last() else return [[some(measured)]]
  @lines(measured, joins[..joins.size - 1]).flat_map(line => @extended(line, join))
}

spec fn Contents.extended(self, line: [Row?], join: Join) -> [List<Row?>] {
  source = line.get(join.source) else return []
  if source is some(row) and @partners(join.step, row).size > 0 {
    return @partners(join.step, row).map(partner => line + [some(partner)])
  }

  // Either the row has no partner, or it's blank, and then its key matches nothing.
  if join.type is :left { [line + [none]] } else { [] }
}

// Says that the joins count each measured row exactly once, in any data that obeys the marks.
pub spec fn is_harmless(network: Network, tree: JoinTree) -> Bool {
  every contents: Contents {
    every row in contents.rows {
      if contents.obeys(network.relationships) and network.tables.get(tree.root) == row.table {
        contents.lines(row, tree.joins).size == 1
      }
    }
  }
}

// Says that they count each at least once.
pub spec fn loses_no_row(network: Network, tree: JoinTree) -> Bool {
  every contents: Contents {
    every row in contents.rows {
      if contents.obeys(network.relationships) and network.tables.get(tree.root) == row.table {
        contents.lines(row, tree.joins).size >= 1
      }
    }
  }
}

// Says that each join is registered, and is left if it may find no match.
pub spec fn is_left_where_needed(network: Network, tree: JoinTree) -> Bool {
  every join in tree.joins {
    network.is_registered(join.step)
      and (join.type is :left or not may_miss(network, tree.joins, join))
  }
}

pub spec fn multiplies(network: Network, tree: JoinTree) -> Bool {
  any join in tree.joins { allows_several(network, join.step) }
}

pub proof fn rows_are_kept(network: Network, tree: JoinTree) {
  require is_left_where_needed(network, tree)
  claim loses_no_row(network, tree)
  claim multiplies(network, tree) or is_harmless(network, tree)

  prove every contents: Contents {
    every row in contents.rows {
      if contents.obeys(network.relationships) and network.tables.get(tree.root) == row.table {
        contents.lines(row, tree.joins).size >= 1
          and (multiplies(network, tree) or contents.lines(row, tree.joins).size == 1)
      }
    }
  } by {
    keeps_a_line(network, tree, contents, row, tree.joins.size)
  }
}

// Says that each of the line's rows is in its alias's table, and only a left join's alias is blank.
spec fn fits(network: Network, tree: JoinTree, contents: Contents, line: [Row?]) -> Bool {
  line.size <= tree.joins.size + 1 and every alias in 0..line.size {
    match line[alias] {
      some(row) => contents.rows.has(row)
        and network.tables.get(if alias == 0 { tree.root } else { tree.joins[alias - 1].step.to })
          == row.table
      none => alias > 0 and tree.joins[alias - 1].type is :left
    }
  }
}

// After any number of the joins there's a line that fits, and no other unless some join multiplies.
proof fn keeps_a_line(network: Network, tree: JoinTree, contents: Contents, row: Row, count: Int) {
  require is_left_where_needed(network, tree), contents.obeys(network.relationships)
  require contents.rows.has(row), network.tables.get(tree.root) == row.table
  require 0 <= count <= tree.joins.size
  claim contents.lines(row, tree.joins[..count]) is [line, ..]
    and line.size == count + 1
    and fits(network, tree, contents, line)
  claim multiplies(network, tree) or contents.lines(row, tree.joins[..count]).size == 1

  if count > 0 {
    keeps_a_line(network, tree, contents, row, count - 1)
    (before, join) = (contents.lines(row, tree.joins[..count - 1]), tree.joins[count - 1])
    line_goes_on(network, tree, contents, before[0], count - 1)
    first_line_leads(contents, before, join)
  }
}

proof fn first_line_leads(contents: Contents, lines: [List<Row?>], join: Join) {
  require lines.size > 0
  claim lines.flat_map(line => contents.extended(line, join))
    == contents.extended(lines[0], join)
      + lines[1..].flat_map(line => contents.extended(line, join))
}

proof fn line_goes_on(network: Network, tree: JoinTree, contents: Contents, line: [Row?], at: Int) {
  require is_left_where_needed(network, tree), contents.obeys(network.relationships)
  require 0 <= at < tree.joins.size, line.size == at + 1, fits(network, tree, contents, line)
  claim contents.extended(line, tree.joins[at]) is [longer, ..]
    and longer.size == at + 2
    and fits(network, tree, contents, longer)
  claim multiplies(network, tree) or contents.extended(line, tree.joins[at]).size == 1

  join = tree.joins[at]
  if line[join.source] is some(row) { partners_are_as_marked(network, contents, join.step, row) }
}

proof fn partners_are_as_marked(network: Network, contents: Contents, step: Step, row: Row) {
  require network.is_registered(step), contents.obeys(network.relationships)
  require contents.rows.has(row), network.tables.get(step.from) == row.table
  claim allows_none(network, step) or contents.partners(step, row).size >= 1
  claim allows_several(network, step) or contents.partners(step, row).size <= 1
  claim every partner in contents.partners(step, row) {
    contents.rows.has(partner) and network.tables.get(step.to) == partner.table
  }
}

// The model can show the harm: a shipment with two parcels obeys its marks, and is counted twice.
pub proof fn two_parcels_double_a_charge(relationship: Relationship) {
  require relationship.cardinality is :one_to_many, relationship.from.table != relationship.to.table

  spec shipment = Row { table: relationship.from.table, id: 1 }
  spec box = Row { table: relationship.to.table, id: 1 }
  spec crate = Row { table: relationship.to.table, id: 2 }
  spec contents = Contents {
    rows: [shipment, box, crate],
    pairs: [
      Pair { relationship: 0, from: shipment, to: box },
      Pair { relationship: 0, from: shipment, to: crate },
    ],
  }

  spec join = Join {
    source: 0,
    step: Step { relationship: 0, direction: :forward, from: 0, to: 1 },
    type: :inner,
  }

  claim contents.obeys([relationship]) and contents.lines(shipment, [join]).size == 2
}

// It can show a loss too: an inner join drops the line that a left join kept, whatever its marks.
pub proof fn inner_join_loses_a_blank(
  contents: Contents,
  shipment: Row,
  driver: Step,
  employer: Step,
) {
  require contents.partners(driver, shipment).size == 0

  spec left = Join { source: 0, step: driver, type: :left }
  spec inner = Join { source: 1, step: employer, type: :inner }
  claim contents.lines(shipment, [left]).size == 1
  claim contents.lines(shipment, [left, inner]).size == 0
}
