// What engineers say about the warehouse.
import error
import json { Json }
import sql { Row }

// The name of a table, a column, a relationship or a subject. Names are compared exactly.
pub type Name = Text where is_name(it), "must have 1 to 128 bytes, with no control character"

fn is_name(text: Str) -> Bool {
  1 <= text.size <= 128 and text.bytes.all(byte => byte >= ' ' and byte != 127)
}

// A PUT reads its path's name with this, since a parameter that isn't a Name would get 404. It's
// read as one in a body is, so that it's refused with the sentence on its type.
pub fn checked_name(text: Str) -> Name {
  json.decode<Name>(json.quote(text)) catch e {
    fail error.with_field(error.bad_request(e.reason_as_sentence()), "name")
  }
}

pub type Columns = List<Name>
  where 1 <= it.size <= 2_000 and has_no_repeats(it), "must have 1 to 2000 different names"

pub fn has_no_repeats(names: [Name]) -> Bool { Set.of(names).size == names.size }

pub data Table { name: Name, columns: Columns }
pub Table is Json
pub Table is Row

// One row at a relationship's `from` end matches this many at its `to` end, at most.
pub type Cardinality = one_to_one | one_to_many
pub Cardinality is Row

// Whether every row at one end of a relationship has a match at the other.
pub type Participation = required | optional
pub Participation is Row

pub type KeyColumns = List<Name>
  where 1 <= it.size <= 8 and has_no_repeats(it), "must have 1 to 8 different names"

pub data End { table: Name, columns: KeyColumns, participation: Participation }

// The ends' columns are compared in order, the first with the first.
pub data Relationship { name: Name, cardinality: Cardinality, from: End, to: End }
pub Relationship is Json

pub fn Table.has_columns(self, names: [Name]) -> Bool { names.all(name => @columns.has(name)) }

// Returns true if the two match the same rows, however they're marked, whichever end is `from`, and
// with their pairs of columns in any order.
pub fn Relationship.has_same_keys(self, other: Relationship) -> Bool {
  conditions(@from, @to) == conditions(other.from, other.to)
    or conditions(@from, @to) == conditions(other.to, other.from)
}

// Returns the two tables, and the pairs of their columns that have to be equal.
fn conditions(near: End, far: End) -> (Name, Name, Set<(Name, Name)>) {
  pairs = List.filled_by(near.columns.size, at => (near.columns[at], far.columns[at]))
  (near.table, far.table, Set.of(pairs))
}
