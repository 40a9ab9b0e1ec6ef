// These scenes run the real server beside an empty database, on a simulated network and clock.
import keys { FakeKeys }
import server/db { Schema }
import server/scenarios { TestClient, anonymous, as_user }
import server/test_db

with scenarios

const admin_token: Str = "the registrar's token for tests"

with Keys, KeyChecks =
  FakeKeys.with_keys([("DATABASE_URL", "".bytes), ("ADMIN_TOKEN", admin_token.bytes)])

fn with_server(scene: fn()) { test_db.run(main, database.Migrations.steps, scene) }

fn registrar() -> TestClient {
  as_user("registrar").with_header("authorization", "Bearer {admin_token}")
}

test "the registrar adds accounts" {
  with_server(() => {
    ann = `{"name":"Ann","role":"student"}`
    expect anonymous().post("/accounts", ann).status() == 401
    expect registrar().post("/accounts", ann).int_at("id") == 2
    expect registrar().post("/accounts", `{"name":" ","role":"student"}`).status() == 400
    expect registrar().post("/accounts", `{"name":"Bo","role":"dean"}`).status() == 400
  })
}
