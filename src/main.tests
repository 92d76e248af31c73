// Runs the real server beside an empty database, on a simulated network and clock. The tests that
// do so are in scenes/, with a file for each subject.
import keys { FakeKeys }
import sql
import server/db { Schema }
import server/test_db

pub const admin_token: Str = "the admin's token for tests"

// The test database accepts any client, so its password is empty.
pub fn test_keys() -> FakeKeys {
  FakeKeys.with_keys([("DATABASE_URL", "".bytes), ("ADMIN_TOKEN", admin_token.bytes)])
}

// The database begins with the rows that `inserts` add.
pub fn with_server(inserts: [Sql] = [], scene: fn()) {
  test_db.run(main, database.Migrations.steps, inserts: inserts, scene)
}
