// Starts the real server for a test, beside a database of its own, on a simulated network and
// clock. Such a test is a scene, and its file says `with main`.
import keys { FakeKeys }
import sql
import server/db { Schema }
import server/scenarios
import server/test_db

with scenarios

pub const admin_token: Str = "the admin's token for tests"

// The test database accepts any client, so its password is empty.
with Keys, KeyChecks =
  FakeKeys.with_keys([("DATABASE_URL", "".bytes), ("ADMIN_TOKEN", admin_token.bytes)])

pub fn with_server(scene: fn()) { test_db.run(main, database.Migrations.steps, scene) }

// A schema that the database once had, and how many of the migrations had run.
pub table OldSchema       | step_count: Size {
  before_rules            | 5   // up to create_choice, so rows go in quickly
  before_admin_token_rule | 11  // up to only_marks_change
  before_twin_rule        | 12  // up to first_admin_has_no_stored_token
  before_etags            | 14  // up to create_subject
}

// Starts the server on a database that has this schema and these rows, which it then migrates.
pub fn with_upgraded_server(from: OldSchema, inserts: [Sql], scene: fn()) {
  test_db.run(main, database.Migrations.steps[..from.step_count], inserts: inserts, scene)
}
