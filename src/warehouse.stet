// What engineers say about the warehouse.
import json { Json }
import sql { Row }

// The name of a table, a column or a relationship. Names are compared exactly.
pub type Name = Text where is_name(it), "must have 1 to 128 bytes, with no control character"

fn is_name(text: Str) -> Bool {
  1 <= text.size <= 128 and text.bytes.all(byte => byte >= ' ' and byte != 127)
}

pub type Columns = List<Name>
  where 1 <= it.size <= 2_000 and has_no_repeats(it), "must have 1 to 2000 different names"

pub fn has_no_repeats(names: [Name]) -> Bool { Set.of(names).size == names.size }

pub data Table { name: Name, columns: Columns }
pub Table is Json
pub Table is Row

// One row at a relationship's `from` end matches this many at its `to` end, at most.
pub type Cardinality = one_to_one | one_to_many
pub Cardinality is Row

// Whether every row at one end of a relationship has a match at the other.
pub type Participation = required | optional
pub Participation is Row

pub type KeyColumns = List<Name>
  where 1 <= it.size <= 8 and has_no_repeats(it), "must have 1 to 8 different names"

pub data End { table: Name, columns: KeyColumns, participation: Participation }

// The ends' columns are compared in order, the first with the first.
pub data Relationship { name: Name, cardinality: Cardinality, from: End, to: End }
pub Relationship is Json

pub fn Table.has_columns(self, names: [Name]) -> Bool { names.all(name => @columns.has(name)) }

// Returns true if the two match the same rows, however they're marked.
pub fn Relationship.has_same_keys(self, other: Relationship) -> Bool {
  @from.has_same_key(other.from) and @to.has_same_key(other.to)
}

fn End.has_same_key(self, other: End) -> Bool {
  @table == other.table and @columns == other.columns
}
