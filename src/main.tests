// These tests run the real server beside an empty database, on a simulated network and clock.
import keys { FakeKeys }
import server/db { Schema }
import server/scenarios { anonymous }
import server/test_db
import ./client { add_team, admin, admin_token }

with scenarios

// The test database accepts any client, so its password is empty.
with Keys, KeyChecks =
  FakeKeys.with_keys([("DATABASE_URL", "".bytes), ("ADMIN_TOKEN", admin_token.bytes)])

fn with_server(scene: fn()) { test_db.run(main, database.Migrations.steps, scene) }

// ## Accounts

test "only maintainers hand out tokens, and a new token ends the last one" {
  with_server(() => {
    web = add_team("web")
    expect web.get("/accounts").text_at("items.1.name") == "web"
    expect anonymous().get("/accounts").status() == 401
    expect web.post("/accounts", `{"name":"mine","role":"maintainer"}`).status() == 403
    expect admin().post("/accounts", `{"name":"web","role":"team"}`).status() == 409
    expect web.post("/accounts/2/token", "").status() == 403
    expect admin().post("/accounts/2/token", "").status() == 201
    expect web.get("/accounts").status() == 401
  })
}
