// Starts the real server for the tests in scenes/, beside a database of its own, on a simulated
// network and clock.
import json
import keys { FakeKeys }
import sql
import server/db { Schema }
import server/scenarios { TestClient, as_user }
import server/test_db

const admin_token: Str = "the admin's token for tests"

// The test database accepts any client, so its password is empty.
pub fn test_keys() -> FakeKeys {
  FakeKeys.with_keys([("DATABASE_URL", "".bytes), ("ADMIN_TOKEN", admin_token.bytes)])
}

pub fn with_server(scene: fn()) { test_db.run(main, database.Migrations.steps, scene) }

// Starts the server on a database that has had just that many migrations, and then these inserts.
pub fn with_upgraded_server(migrations: Size, inserts: [Sql], scene: fn()) {
  test_db.run(main, database.Migrations.steps[..migrations], inserts: inserts, scene)
}

pub fn with_token(name: Str, token: Str) -> TestClient {
  as_user(name).with_header("authorization", "Bearer {token}")
}

pub fn admin() -> TestClient { with_token("admin", admin_token) }

pub fn add_member(name: Str, role: Str) -> TestClient {
  id = admin()
    .post("/accounts", json.object().put("name", name).put("role", role).finish())
    .int_at("id")
  with_token(name, admin().post("/accounts/{id}/token", "").text_at("token"))
}

// Starts the server with two accounts: Dora, a dispatcher, is 2, and Cora, a coordinator, is 3.
pub fn with_staff(scene: fn(TestClient, TestClient)) {
  with_server(() => scene(add_member("Dora", "dispatcher"), add_member("Cora", "coordinator")))
}
