// Which saves confirm a choice or a subject, and how the database records that.
//
// Its row has a `newest_relationship_id`, and a relationship is newer just if its id is higher.
// That needs ids to be in the order of saving, which `relationships.add` sees to.
import server/db { Tx }
import ./access { Analyst }
import ./network { Confirmation }

// Every save confirms, except one that repeats what's saved and doesn't ask to. A script may send
// that, with nobody having looked at the newer routes.
pub fn is_repeat<T: Equal>(saved: T, wanted: T, confirm: Bool) -> Bool {
  saved == wanted and not confirm
}

// Returns the id that a save which confirms has to store, for one that hasn't loaded them all.
pub fn newest_id(edit tx: Tx, analyst: Analyst) -> Int {
  tx.one<Int>("select id from {access.readable_relationships(analyst)} order by id desc limit 1")
    else panic("a choice or a subject has a relationship")
}

// Converts a stored id for the planner, given the ids of the network's relationships in order. The
// planner goes by their positions, which can't be stored, since they shift when one is deleted.
pub fn confirmation_at(stored_id: Int, ids: [Int]) -> Confirmation {
  Confirmation { known_count: ids.partition_point(id => id <= stored_id) }
}

test "a confirmation knows of the relationships up to its id, even if that one has been deleted" {
  expect [1, 2, 4, 5, 9].map(id => confirmation_at(id, [2, 3, 5]).known_count) == [0, 1, 2, 3, 3]
}
