// Starts the real server for the tests in scenes/, beside a database of its own, on a simulated
// network and clock.
import keys { FakeKeys }
import sql
import server/db { Schema }
import server/test_db

pub const consultant_token: Str = "the consultant's token for tests"

// The test database accepts any client, so its password is empty.
pub fn fake_keys() -> FakeKeys {
  FakeKeys.with_keys([("DATABASE_URL", "".bytes), ("CONSULTANT_TOKEN", consultant_token.bytes)])
}

pub fn with_server(scene: fn()) { test_db.run(main, database.Migrations.steps, scene) }

// The database has had only its first migrations, and then these inserts.
pub fn with_older_database(
  migrations: Size,
  inserts: [sql.Sql],
  autostart: Bool = true,
  scene: fn(),
) {
  steps = database.Migrations.steps[..migrations]
  test_db.run(main, steps, autostart: autostart, inserts: inserts, scene)
}
