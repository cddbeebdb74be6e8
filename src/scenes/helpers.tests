// What several files of scenes share. A helper that only one file needs stays in that file.
import json { Json }
import server/scenarios { Reply, TestClient }

// ## Requests
// Those that return nothing expect the request to succeed.

// Returns a JSON object with more fields, which are written as in `"east":1,"north":2`.
fn with_fields(object: Str, fields: Str) -> Text {
  if fields.is_empty() { object } else { "{object.trim_suffix("}")},{fields}}" }
}

data Listed is Json { name: Text?, details: Text }

data UsualCall is Json {
  relation: Text = "witness",
  summary: Text = "A fall",
  place: Text,
  urgency: Text,
  people: List<Listed>?,
}

// Records a call, with any other `fields`. `people` has each person's details, and `named` is the
// name that they're given.
pub fn call(
  client: TestClient,
  fields: Str = "",
  people: [Str] = [],
  named: Str? = none,
  place: Str = "Piz Palü",
  urgency: Str = "medium",
) -> Reply {
  listed = people.map(details => Listed { name: named, details })
  usual = UsualCall { place, urgency, people: if listed.is_empty() { none } else { listed } }
  client.post("/calls", with_fields(json.encode(usual), fields))
}

pub fn note(client: TestClient, id: Int, text: Str) {
  expect client.post("/incidents/{id}/log", json.object().put("text", text).finish()).status()
    == 201
}

pub fn set_status(client: TestClient, description_id: Int, status: Str) -> Reply {
  client.put("/descriptions/{description_id}/status", json.object().put("status", status).finish())
}

pub fn merge(client: TestClient, id: Int, other_id: Int, leader_id: Int = 3) -> Reply {
  body = json.object().put("incident_id", other_id).put("leader_id", leader_id).finish()
  client.post("/incidents/{id}/merge", body)
}

pub fn separate(client: TestClient, id: Int, call_ids: [Int], leader_id: Int = 2) -> Reply {
  body = json.object().put("call_ids", call_ids).put("leader_id", leader_id).finish()
  client.post("/incidents/{id}/separate", body)
}

pub fn set_urgency(client: TestClient, id: Int, urgency: Str) {
  body = json.object().put("urgency", urgency).finish()
  expect client.put("/incidents/{id}/urgency", body).status() == 204
}

pub fn confirm(client: TestClient, first_id: Int, second_id: Int) -> Reply {
  client.post(
    "/matches",
    json.object().put("first_id", first_id).put("second_id", second_id).finish(),
  )
}

pub fn withdraw(cora: TestClient, match_id: Int) {
  expect cora.delete("/matches/{match_id}").status() == 204
}

pub fn add_team(cora: TestClient, name: Str) -> Reply {
  cora.post("/teams", json.object().put("name", name).finish())
}

pub fn deploy(client: TestClient, id: Int, team_id: Int) -> Reply {
  client.post("/incidents/{id}/deployments", json.object().put("team_id", team_id).finish())
}

pub fn add_task(client: TestClient, id: Int, text: Str) -> Reply {
  client.post("/incidents/{id}/tasks", json.object().put("text", text).finish())
}

pub fn answer(client: TestClient, task_id: Int, text: Str) -> Reply {
  client.post("/tasks/{task_id}/answer", json.object().put("text", text).finish())
}

// `what` is a path such as "/deployments/1".
pub fn move(client: TestClient, what: Str, call_id: Int) -> Reply {
  client.post("{what}/move", json.object().put("call_id", call_id).finish())
}

pub fn close(client: TestClient, id: Int) -> Reply { client.post("/incidents/{id}/close", "") }

// Returns a correction's body, with these fields and a reason.
fn with_reason(fields: Str) -> Text { with_fields(`{"reason":"Misheard"}`, fields) }

pub fn correct_call(client: TestClient, id: Int, fields: Str) -> Reply {
  client.patch("/calls/{id}", with_reason(fields))
}

pub fn correct_description(client: TestClient, id: Int, fields: Str) -> Reply {
  client.patch("/descriptions/{id}", with_reason(fields))
}

pub fn correct_caller(client: TestClient, id: Int, fields: Str = "") -> Reply {
  client.put("/calls/{id}/caller", with_reason(fields))
}

pub const hut_phone: Str = `"phone":"081 842 00 00"`

// Leaves a call with no number, and a caller of its own.
pub const a_stranger: Str = `"phone":null,"same_caller_as":null`

// ## Reading what the server shows

pub fn is_refused(reply: Reply, code: Str) -> Bool {
  reply.status() == 409 and reply.text_at("code") == code
}

// Returns one field of each item in one of a reply's lists.
pub fn each_of(reply: Reply, list: Str, field: Str) -> List<Text> {
  List.filled_by(reply.int_at("{list}.size"), at => reply.text_at("{list}.{at}.{field}"))
}

// Returns how many people there are at least and at most, and how many may be missing.
pub fn headcount(client: TestClient, id: Int) -> List<Int> {
  shown = client.get("/incidents/{id}")
  ["at_least", "at_most", "missing_at_most"].map(name => shown.int_at("headcount.{name}"))
}

// Returns the status of each of an incident's people.
pub fn statuses_in(client: TestClient, id: Int) -> List<Text> {
  each_of(client.get("/incidents/{id}"), "people", "status")
}

pub fn urgency_of(client: TestClient, id: Int) -> Text {
  client.get("/incidents/{id}").text_at("urgency")
}

// Returns the lines of an incident's log, oldest first.
pub fn lines_in(client: TestClient, id: Int) -> List<Text> {
  each_of(client.get("/incidents/{id}"), "log.items", "text").reversed()
}

pub fn newest_line(client: TestClient, id: Int) -> Text {
  client.get("/incidents/{id}").text_at("log.items.0.text")
}

// Returns an incident's deployments and its tasks, as JSON.
pub fn teams_and_tasks(client: TestClient, id: Int) -> List<Text> {
  shown = client.get("/incidents/{id}")
  [shown.json_at("deployments"), shown.json_at("tasks")]
}

// Returns each suggestion as its incident's number and its reasons.
pub fn suggested(client: TestClient, id: Int) -> List<Text> {
  shown = client.get("/incidents/{id}")
  List.filled_by(shown.int_at("suggestions.size"), at => {
    reasons = shown.json_at("suggestions.{at}.reasons").replace(`"`, "")
    "{shown.int_at("suggestions.{at}.incident_id")} {reasons}"
  })
}

// Returns the caller of each of the first calls, having checked that its descriptions agree.
pub fn callers_of(client: TestClient, count: Size) -> List<Int> {
  List.filled_by(count, at => {
    shown = json.parse(client.get("/incidents/{at + 1}").body)
    found = shown.at("calls").items().first_where(one => one.at("id").as_int() == at + 1)
    caller_id = (found else panic("its incident shows it")).at("caller_id").int()
    for person in shown.at("people").items() {
      for one in person.at("descriptions").items() {
        if one.at("call_id").int() == at + 1 { expect one.at("caller_id").int() == caller_id }
      }
    }

    caller_id
  }) catch e {
    panic("the view has another shape: {e}")
  }
}

// Returns the number that a call shows, or none.
pub fn phone_of(client: TestClient, call_id: Int) -> Text? {
  shown = client.get("/incidents/{call_id}")
  at = each_of(shown, "calls", "id").find("{call_id}") else panic("its incident shows it")
  if not shown.json_at("calls.{at}").contains(`"phone":`) { return none }
  shown.text_at("calls.{at}.phone")
}

pub fn corrections_of(client: TestClient, call_id: Int) -> Reply {
  client.get("/calls/{call_id}/corrections")
}

// Returns each change in one of a call's corrections, as its field and its two values in JSON.
pub fn changes_in(client: TestClient, call_id: Int, at: Int = 0) -> List<Text> {
  listed = corrections_of(client, call_id)
  List.filled_by(listed.int_at("items.{at}.changes.size"), index => {
    path = "items.{at}.changes.{index}"
    "{listed.text_at("{path}.field")} {listed.json_at("{path}.from")} {listed.json_at("{path}.to")}"
  })
}

// ## Incidents to start from

// Incident 1 then has a witness's descriptions 1 and 2, a warden's 3 and a relative's 4.
pub fn merge_three_calls(dora: TestClient, cora: TestClient) {
  _ = call(dora, people: ["red jacket", "blue helmet"])
  _ = call(dora, people: ["a guest in red"])
  _ = call(dora, people: ["my son"])
  for id in [2, 3] { expect merge(cora, 1, id).status() == 200 }
}

// Incident 1 then has that many calls, each from its own caller, with one description of its
// number.
pub fn merge_callers(dora: TestClient, cora: TestClient, count: Size) {
  for _ in 0..count { _ = call(dora, people: ["someone"]) }
  for id in 2..=count { expect merge(cora, 1, id).status() == 200 }
}
