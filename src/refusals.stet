// The refusals that several endpoints give.
import error
import sql
import server/db { Tx }
import server/row

// Returns a 422, for a part of the request that's well formed but doesn't fit the catalog.
pub fn bad_field(field: Str, take reason: error.Sentence, code: error.Sentence) -> error.Error {
  error.with_field(error.new(422, reason, code), field)
}

// Fails with 409 unless there's room for one more beside these rows. It has to count them all, in
// this transaction, since `relationships.add` relies on that to keep its ids in order.
pub fn check_room<T: sql.Named>(edit tx: Tx, rows: sql.Rows<T>, limit: Int, things: Literal) {
  if row.required(tx.one<Int>("select count(*) from {rows}")) >= limit {
    fail error.conflict("the catalog holds at most {limit} {things}", code: "catalog_full")
  }
}
