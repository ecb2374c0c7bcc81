// What engineers say about the warehouse.
import json { Json }
import sql { Row }

// The name of a table, a column or a relationship. Names are compared exactly.
pub type Name = Text where is_name(it), "must have 1 to 128 bytes, with no control character"

fn is_name(text: Str) -> Bool {
  1 <= text.size <= 128 and text.bytes.all(byte => byte >= ' ' and byte != 127)
}

pub type Columns = List<Name>
  where 1 <= it.size <= 2_000 and has_no_repeats(it), "must have 1 to 2000 different names"

pub fn has_no_repeats(names: [Name]) -> Bool { Set.of(names).size == names.size }

pub data Table { name: Name, columns: Columns }
pub Table is Json
pub Table is Row
