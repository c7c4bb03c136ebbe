// Starts the real server for the tests in src/scenes, each time beside a new database.
import sql
import server/db { Schema }
import server/scenarios { TestClient }
import server/test_db
import ./client { add_flag, add_team }

// To test an upgrade, give the number of `migrations` that the database has had, and its rows.
pub fn with_server(
  settings: [Str] = [],
  migrations: Int = database.Migrations.steps.size,
  inserts: [Sql] = [],
  scene: fn(),
) {
  steps = database.Migrations.steps[..migrations]
  test_db.run(main, steps, settings: settings, inserts: inserts, scene)
}

// Starts with those two teams, and with flag 1 on the edition "bad".
pub fn with_os_and_web(scene: fn(TestClient, TestClient)) {
  with_server(() => {
    expect add_flag(["bad"]) == 1
    scene(add_team("os"), add_team("web"))
  })
}
