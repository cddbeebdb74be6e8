// Accounts, their tokens, and which role may use each route.
import keys
import server/scenarios { TestClient, anonymous }
import ../main { admin, test_keys, with_server, with_staff, with_token }

with scenarios
with Keys, keys.KeyChecks = test_keys()

// ## Accounts

test "an admin adds accounts, and a stranger can't" {
  with_server(() => {
    body = `{"name":"Dora","role":"dispatcher"}`
    expect admin().post("/accounts", body).int_at("id") == 2
    expect admin().post("/accounts", `{"name":" ","role":"dispatcher"}`).status() == 400
    expect anonymous().post("/accounts", body).status() == 401
  })
}

test "only an admin hands out tokens, and a new token ends the last one" {
  with_staff((dora, cora) => {
    expect dora.get("/members").int_at("items.size") == 2
    expect admin().get("/members").status() == 403
    expect cora.post("/accounts/2/token", "").status() == 403
    expect admin().post("/accounts/2/token", "").status() == 201
    expect dora.get("/members").status() == 401
  })
}

test "a token that's asked for twice with one key is made twice, and only the second works" {
  with_staff((_, _) => {
    maker = admin().with_header("idempotency-key", "a")
    tokens = [1, 2].map(_ => maker.post("/accounts/2/token", "").text_at("token"))
    expect tokens[0] != tokens[1]
    expect tokens.map(token => with_token("Dora", token).get("/incidents").status()) == [401, 200]
  })
}

test "the first admin signs in with ADMIN_TOKEN, and with the last token for account 1" {
  with_server(() => {
    made = [1, 2].map(_ => admin().post("/accounts/1/token", "").text_at("token"))
    (first, second) = (with_token("first", made[0]), with_token("second", made[1]))
    body = `{"name":"Dora","role":"dispatcher"}`
    expect [first, second, admin()].map(client => client.post("/accounts", body).status())
      == [401, 201, 201]
    expect second.get("/incidents").status() == 403
  })
}

// ## Who may do what

test "each route is only for its roles" {
  with_staff((dora, cora) => {
    for_members = [
      "GET /members",
      "GET /teams",
      "GET /incidents",
      "GET /incidents/1",
      "GET /incidents/1/log",
      "POST /calls",
      "PATCH /calls/1",
      "GET /calls/1/corrections",
      "POST /calls/1/people",
      "PATCH /descriptions/1",
      "PUT /descriptions/1/status",
      "POST /incidents/1/log",
      "POST /incidents/1/deployments",
      "POST /deployments/1/return",
      "POST /deployments/1/move",
      "POST /incidents/1/tasks",
      "POST /tasks/1/answer",
      "POST /tasks/1/move",
    ]
    for_coordinators = [
      "POST /incidents/1/merge",
      "POST /incidents/1/separate",
      "PUT /incidents/1/leader",
      "PUT /incidents/1/urgency",
      "POST /incidents/1/close",
      "POST /incidents/1/reopen",
      "PUT /calls/1/caller",
      "POST /matches",
      "DELETE /matches/1",
      "POST /teams",
    ]
    for_admins = ["POST /accounts", "POST /accounts/9/token"]
    for route in for_members {
      expect admitted(route, [dora, cora, admin()]) == ["Dora", "Cora"]
    }

    for route in for_coordinators { expect admitted(route, [dora, cora, admin()]) == ["Cora"] }
    for route in for_admins { expect admitted(route, [dora, cora, admin()]) == ["admin"] }
  })
}

// Returns the names of those who aren't forbidden. Strangers never get in.
fn admitted(route: Str, clients: [TestClient]) -> List<Text> {
  [method, path] = route.words().list() else panic("a route is a method and a path")
  for stranger in [anonymous(), with_token("forger", "made up")] {
    expect stranger.call(method, path, "").status() == 401
  }

  clients
    .filter(client => client.call(method, path, "").status() != 403)
    .map(client => copy client.name)
}
