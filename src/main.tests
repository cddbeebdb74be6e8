// These tests run the real server beside an empty database, on a simulated network and clock.
import json
import keys { FakeKeys }
import server/db { Schema }
import server/scenarios { TestClient, anonymous, as_user }
import server/test_db

with scenarios

const admin_token: Str = "the admin's token for tests"

// The test database accepts any client, so its password is empty.
with Keys, KeyChecks =
  FakeKeys.with_keys([("DATABASE_URL", "".bytes), ("ADMIN_TOKEN", admin_token.bytes)])

fn with_server(scene: fn()) { test_db.run(main, database.Migrations.steps, scene) }

fn with_token(name: Str, token: Str) -> TestClient {
  as_user(name).with_header("authorization", "Bearer {token}")
}

fn admin() -> TestClient { with_token("admin", admin_token) }

fn add_member(name: Str, role: Str) -> TestClient {
  id = admin()
    .post("/accounts", json.object().put("name", name).put("role", role).finish())
    .int_at("id")
  with_token(name, admin().post("/accounts/{id}/token", "").text_at("token"))
}

// Starts the server with two accounts: Dora, a dispatcher, is 2, and Cora, a coordinator, is 3.
fn with_staff(scene: fn(TestClient, TestClient)) {
  with_server(() => scene(add_member("Dora", "dispatcher"), add_member("Cora", "coordinator")))
}

// ## Accounts

test "an admin adds accounts, and a stranger can't" {
  with_server(() => {
    body = `{"name":"Dora","role":"dispatcher"}`
    expect admin().post("/accounts", body).int_at("id") == 2
    expect admin().post("/accounts", `{"name":" ","role":"dispatcher"}`).status() == 400
    expect anonymous().post("/accounts", body).status() == 401
  })
}

test "only an admin hands out tokens, and a new token ends the last one" {
  with_staff((dora, cora) => {
    expect dora.get("/members").int_at("items.size") == 2
    expect admin().get("/members").status() == 403
    expect cora.post("/accounts/2/token", "").status() == 403
    expect admin().post("/accounts/2/token", "").status() == 201
    expect dora.get("/members").status() == 401
  })
}
