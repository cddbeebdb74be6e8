// These tests run the real server beside an empty database, on a simulated network and clock.
import json { Json }
import keys { FakeKeys }
import random
import sql
import tasks
import server/db { Schema }
import server/scenarios {
  PeerResponse, Reply, TestClient, anonymous, as_user, becomes_true, set_peer, silence_connections,
  wait,
}
import server/test_db
import ./model { Model, Step }
import ./people
import ./scenes/helpers {
  a_stranger, add_task, add_team, answer, call, callers_of, changes_in, close, confirm,
  correct_call, correct_caller, correct_description, corrections_of, deploy, each_of, headcount,
  hut_phone, is_refused, lines_in, merge, merge_callers, merge_three_calls, move, newest_line, note,
  phone_of, separate, set_status, set_urgency, statuses_in, suggested, teams_and_tasks, urgency_of,
  withdraw,
}
import ./spelling

with scenarios
with Keys, KeyChecks = test_keys()

const admin_token: Str = "the admin's token for tests"

// The test database accepts any client, so its password is empty.
pub fn test_keys() -> FakeKeys {
  FakeKeys.with_keys([("DATABASE_URL", "".bytes), ("ADMIN_TOKEN", admin_token.bytes)])
}

pub fn with_server(scene: fn()) { test_db.run(main, database.Migrations.steps, scene) }

pub fn with_token(name: Str, token: Str) -> TestClient {
  as_user(name).with_header("authorization", "Bearer {token}")
}

pub fn admin() -> TestClient { with_token("admin", admin_token) }

pub fn add_member(name: Str, role: Str) -> TestClient {
  id = admin()
    .post("/accounts", json.object().put("name", name).put("role", role).finish())
    .int_at("id")
  with_token(name, admin().post("/accounts/{id}/token", "").text_at("token"))
}

// Starts the server with two accounts: Dora, a dispatcher, is 2, and Cora, a coordinator, is 3.
pub fn with_staff(scene: fn(TestClient, TestClient)) {
  with_server(() => scene(add_member("Dora", "dispatcher"), add_member("Cora", "coordinator")))
}

// ## The health check

// Whether /healthz answers with this status within ten seconds, counting the time that it takes.
fn health_becomes(status: Int) -> Bool {
  began = Clock.monotonic()
  becomes_true(10s, () => anonymous().get("/healthz").status() == status)
    and Clock.monotonic() - began <= 10s
}

test "the health check fails while the database is down, and passes once it's back" {
  with_staff((dora, _) => {
    expect anonymous().get("/healthz").status() == 200
    set_peer("sql", :down)
    expect health_becomes(503)
    set_peer("sql", :ok)
    expect health_becomes(200) and call(dora).status() == 201
  })
}

test "the health check follows the database, however it fails and for however long" {
  set_time_limit(2m)
  (fault, outage) = (each(PeerResponse.down, :stall, :drop, :slow(1m)), each(0s, 30s))
  with_staff((dora, _) => {
    for _ in 0..2 {
      // These leave connections open.
      expect tasks.map_index(8, _ => dora.get("/incidents").status()).all(status => status == 200)
      expect anonymous().get("/healthz").status() == 200

      set_peer("sql", fault)
      expect health_becomes(503)
      expect not becomes_true(outage, () => anonymous().get("/healthz").status() != 503)
      set_peer("sql", :ok)
      expect health_becomes(200) and call(dora).status() == 201
    }
  })
}

test "the health check passes after a failover, though the pool's connections are dead" {
  with_staff((dora, _) => {
    expect tasks.map_index(32, _ => dora.get("/incidents").status()).all(status => status == 200)
    silence_connections("sql")
    wait(each(0s, 5s))

    // A monitor may not ask again for a while, so it's the first answer that counts.
    began = Clock.monotonic()
    expect anonymous().get("/healthz").status() == 200 and Clock.monotonic() - began <= 5s
    expect call(dora).status() == 201
  })
}

// ## The database's own rules

// Sends the statements as one transaction, as another program might. Returns "saved", the name of
// the rule that refused them, or the reason for any other refusal.
fn outcome(statements: [Sql]) -> Text {
  with db.Pool = db.new_pool(), db.Db = test_db.of_scene() {
    db.transaction(tx => {
      for statement in statements { tx.execute(db.unchecked(statement)) }
    }) catch e {
      return "{e}".trim_prefix("it broke the rule ")
    }
  }

  "saved"
}

test "the database refuses a write that would break a rule, whoever sends it" {
  with_staff((dora, cora) => {
    _ = call(dora, people: ["red", "blue"])
    _ = [call(dora), call(dora), add_team(cora, "Samedan")]
    _ = [deploy(dora, 2, 1), add_task(dora, 3, "Ring back")]
    expect outcome(["update incident set leader_id = 3"]) == "saved"
    expect outcome(["update incident set leader_id = null"]) == "it failed"
    expect outcome(["update description set person_id = 1"]) == "it already exists"
    expect outcome(["insert into deployment (call_id, team_id, is_back) values (1, 1, false)"])
      == "it already exists"
    for id in 1..=3 {
      expect outcome(["update incident set is_closed = true where id = {id}"])
        == "closed_with_nothing_left"
    }

    expect outcome(["delete from incident"]) == "a link to another record doesn't allow this change"
    expect outcome(["delete from description"]) == "description_is_kept"
    expect outcome(["delete from deployment"]) == "deployment_is_kept"
    expect outcome(["delete from task"]) == "task_is_kept"
    expect outcome(["delete from log_line"]) == "log_line_is_kept"
    expect outcome(["update log_line set text = ''"]) == "log_line_is_final"
  })
}

test "the database lets a description, a deployment or a task change only as the routes may" {
  with_staff((dora, cora) => {
    _ = [call(dora, people: ["red"]), call(dora, `"same_caller_as":1`)]
    _ = [add_team(cora, "Samedan"), add_team(cora, "Pontresina")]
    _ = [deploy(dora, 1, 1), add_task(dora, 1, "Ring back")]
    expect outcome(["update description set call_id = 2"]) == "description_stays_in_its_call"
    expect outcome(["update description set name = 'Urs'"]) == "a value is invalid"
    expect outcome(["update description set details = 'blue'"]) == "a value is invalid"
    expect outcome(["update description set status = 'Missing'"]) == "a value is invalid"
    for status in people.Status.all {
      expect outcome(["update description set status = {status}"]) == "saved"
    }

    team_rule: Str = "deployment_only_moves_or_returns"
    expect outcome(["update deployment set call_id = 2, is_back = true"]) == team_rule
    expect outcome(["update deployment set call_id = 2"]) == "saved"
    expect outcome(["update deployment set id = 2"]) == team_rule
    expect outcome(["update deployment set team_id = 2"]) == team_rule
    expect outcome(["update deployment set is_back = true"]) == "saved"
    expect outcome(["update deployment set is_back = false"]) == team_rule
    expect outcome(["update deployment set call_id = 1"]) == team_rule

    task_rule: Str = "task_only_moves_or_is_answered"
    expect outcome(["update task set call_id = 2, answer = 'Moved'"]) == task_rule
    expect outcome(["update task set call_id = 2"]) == "saved"
    expect outcome(["update task set id = 2"]) == task_rule
    expect outcome(["update task set text = 'Nothing'"]) == task_rule
    expect outcome(["update task set answer = 'Yes'"]) == "saved"
    expect outcome(["update task set answer = 'No'"]) == task_rule
    expect outcome(["update task set answer = null"]) == task_rule
    expect outcome(["update task set call_id = 1"]) == task_rule
  })
}

test "the database refuses to edit or delete a correction" {
  with_staff((dora, _) => {
    _ = [call(dora), correct_call(dora, 1, `"place":"Val Roseg"`)]
    expect outcome(["update correction set reason = 'None'"]) == "correction_is_final"
    expect outcome(["delete from correction"]) == "correction_is_kept"
  })
}

test "the database lets a description's words change only as its latest correction says" {
  with_staff((dora, _) => {
    _ = call(dora, people: ["red", "red"])
    _ = [
      correct_description(dora, 1, `"details":"blue"`),
      correct_description(dora, 1, `"details":"red"`),
    ]
    refused: Str = "a value is invalid"
    reword: Sql = "update description set details = 'blue' where id = 1"
    expect outcome([reword]) == refused

    changes: Str = `[{"field":"details","from":"red","to":"blue"}]`
    record: Sql = """
      insert into correction (call_id, description_id, author_id, reason, changes)
      values (1, 1, 2, 'By hand', {changes}::text::jsonb)
      """
    expect outcome([record, "update description set details = 'green' where id = 1"]) == refused
    expect outcome([record, "update description set details = 'blue' where id = 2"]) == refused
    expect outcome([record, reword, "update description set name = 'Urs' where id = 1"]) == refused
    expect outcome([record, reword]) == "saved"
  })
}

fn insert_match(first_id: Int, second_id: Int) -> Sql {
  "insert into confirmed_match (first_id, second_id, confirmed_by) values ({first_id}, {second_id}, 3)"
}

test "the database counts descriptions as one just when matches in their incident link them" {
  with_staff((dora, cora) => {
    merge_three_calls(dora, cora)
    _ = call(dora, people: ["someone elsewhere"])
    unlinked: Str = "person_is_linked_by_matches"
    expect outcome(["update description set person_id = 1 where id = 3"]) == unlinked
    expect outcome([insert_match(1, 3)]) == "match_is_one_person"
    expect outcome([insert_match(1, 5), "update description set person_id = 1 where id = 5"])
      == "match_is_one_person"

    // Here there are enough matches, but none of them leads to description 1.
    join: Sql = "update description set person_id = 1 where id in (3, 4)"
    expect outcome([join, insert_match(3, 4), insert_match(4, 3)]) == unlinked

    // A chain is followed in both directions, and can't lose a link or be cut by a separation.
    expect outcome([join, insert_match(4, 1), insert_match(4, 3)]) == "saved"
    expect outcome(["delete from confirmed_match where second_id = {each(1, 3)}"]) == unlinked
    expect outcome(["update description set person_id = 3 where id = 3"]) == "match_is_one_person"
    expect outcome(["update call set incident_id = 4 where id = {each(2, 3)}"])
      == "match_is_one_person"
    expect headcount(dora, 1) == [2, 2, 2]
  })
}

test "the database refuses to part descriptions and leave a status that was set for both" {
  with_staff((dora, cora) => {
    merge_callers(dora, cora, 2)
    _ = [confirm(cora, 1, 2), set_status(dora, 1, "safe"), close(cora, 1)]
    parting: List<Sql> = ["delete from confirmed_match", "update description set person_id = id"]
    expect outcome(parting) == "status_is_one_persons"

    _ = cora.post("/incidents/1/reopen", "")
    lapse: Sql = "update description set status = 'missing', set_with = '\{}'"
    expect outcome(parting + ["{lapse} where id = {each(1, 2)}"]) == "status_is_one_persons"
    expect outcome(parting + [lapse]) == "saved"
  })
}

test "the database lets nothing unaccounted for into a closed incident" {
  with_staff((dora, cora) => {
    // Incident 1 is closed over two descriptions of one person, and the next three are open.
    _ = [
      call(dora, people: ["red jacket"]),
      call(dora, people: ["my son"]),
      call(dora, people: ["lost"]),
    ]
    _ = [call(dora), call(dora), add_team(cora, "Samedan"), add_team(cora, "Pontresina")]
    _ = [deploy(dora, 4, 1), add_task(dora, 5, "Ring back")]
    _ = [merge(cora, 1, 2), set_status(dora, 1, "safe"), confirm(cora, 1, 2)]
    expect close(cora, 1).status() == 204

    left: Str = "closed_with_nothing_left"
    describe: Sql = "insert into description (id, call_id, caller_id, person_id, details, status)"
    expect outcome(["{describe} values (9, 2, 2, 9, 'another', 'missing')"]) == left
    expect outcome(["insert into deployment (call_id, team_id, is_back) values (2, 2, false)"])
      == left
    expect outcome(["insert into task (call_id, text) values (2, 'More')"]) == left
    expect outcome(["update deployment set call_id = 2"]) == left
    expect outcome(["update task set call_id = 2"]) == left
    expect outcome(["update description set status = 'missing'"]) == left
    expect outcome(["delete from confirmed_match", "update description set person_id = id"]) == left
    for id in 3..=5 {
      expect outcome(["update call set incident_id = 1 where id = {id}"]) == left
    }

    // Nor can someone who is missing be passed off as the one who was found.
    expect outcome([
      "update call set incident_id = 1 where id = 3",
      "update description set person_id = 1 where id = 3",
    ]) == "person_is_linked_by_matches"

    expect outcome(["{describe} values (9, 2, 2, 9, 'another', 'safe')"]) == "saved"
  })
}

// ## Data from an earlier build

// Starts the server on a database that has only had the migrations up to `check_statuses`. Each of
// the calls in it has a stored phone number and place's key, and one person with a name's key.
fn with_old_calls(calls: [(Text, Text, Text)], scene: fn(TestClient)) {
  var inserts: List<Sql> = ["insert into account (name, role) values ('Curdin', 'coordinator')"]
  for at, (phone, place_key, name_key) in calls {
    id = at + 1
    inserts.push("insert into incident (id, leader_id) values ({id}, 2)")
    inserts.push("""
      insert into call (incident_id, caller_id, phone, relation, place, place_key, radius,
        happened_at, received_at, reported_urgency, urgency, summary, recorded_by)
      values ({id}, {id}, {phone}, 'witness', '', {place_key}, 0, now(), now(), 'low', 'low', '', 1)
      """)
    inserts.push("""
      insert into description (call_id, caller_id, person_id, name_key, details, status)
      values ({id}, {id}, {id}, {name_key}, '', 'missing')
      """)
  }

  test_db.run(main, database.Migrations.steps[..24], inserts: inserts, () => {
    scene(add_member("Dora", "dispatcher"))
  })
}

test "a caller is still known by a number that an earlier build spelled otherwise" {
  // Each is as it was typed, and as it was stored.
  numbers = [
    ("79 123 45 67", "791234567"),
    ("41 078 123 45 67", "410781234567"),
    ("+0041 77 123 45 67", "+0041771234567"),
    ("+49 0171 1234567", "+4901711234567"),
    ("44 20 1234 5678", "442012345678"),
    ("+39 0471 123456", "+390471123456"),
    ("076 123 45 67", "+41761234567"),
    ("1414", "1414"),
  ]
  with_old_calls(numbers.map(((_, stored)) => (stored, " hut ", "urs")), dora => {
    for at, (typed, _) in numbers {
      expect call(dora, "\"phone\":\"{typed}\"").int_at("incident.calls.0.caller_id") == at + 1
    }
  })
}

test "a name or a place is still found by a key that an earlier build made" {
  // Each is as it was typed, and then its stored keys as a place and as a name.
  words = [
    ("Rueegg Urs", " ruegg urs ", "ruegg urs"),
    ("Château-d'Œx", " chateau d œx ", "chateau d œx"),
    ("Łukasz Søren", " łukasz søren ", "søren łukasz"),
    ("Col dʼ Hérens", " col dʼ herens ", "col dʼ herens"),
    ("Piz Palü", " piz palu ", "palu piz"),
  ]
  with_old_calls(words.map(((_, place_key, name_key)) => ("1414", place_key, name_key)), dora => {
    for at, (typed, _, _) in words {
      id = call(dora, people: ["red"], named: typed, place: typed).int_at("call_id")
      expect suggested(dora, id) == ["{at + 1} [same_place,same_name,close_in_time]"]
    }
  })
}

test "a place that an earlier build stored is found in one that's written as a single word" {
  with_old_calls([("1414", " eiger ", "urs")], dora => {
    _ = call(dora, place: "Eigernordwand")
    expect suggested(dora, 1) == ["2 [same_place,close_in_time]"]
    expect suggested(dora, 2) == ["1 [same_place,close_in_time]"]
  })
}

test "a stored place gets the letters that a new one would" {
  places = [
    "Grau Egg", "Au e Eeklo", "Eeklo", "Alp", "A-l-p", "Au Ei", "P. 297", "Уфа", "Омск", "?",
  ]
  keys: List<(Text, Text, Text)> =
    places.map(place => ("1414", spelling.place_key(place) else "", "urs"))
  with_old_calls(keys, _ => {
    expect test_db.rows("select place_letters from call order by id").map(row => row[0])
      == places.map(place => spelling.place_letters(place))
  })
}

// Starts the server on a database that has had that many migrations, by default those before
// `set_statuses_together`. Incident 1 has a call and a description for each stored status and
// person's id. A match links each to its person's first.
fn with_old_people(stored: [(Text, Int)], steps: Size = 27, scene: fn(TestClient, TestClient)) {
  var inserts: List<Sql> = ["insert into incident (id, leader_id) values (1, 1)"]
  inserts.push("""
    with stored as (
      select * from unnest({stored.map(one => one.0)}::text[], {stored.map(one => one.1)}::bigint[])
        with ordinality as stored (status, person_id, id)
    ), calls as (
      insert into call (id, incident_id, caller_id, relation, place, radius, happened_at,
        received_at, reported_urgency, urgency, summary, recorded_by)
      select id, 1, id, 'witness', '', 0, now(), now(), 'low', 'low', 'A fall', 1 from stored
    ), descriptions as (
      insert into description (id, call_id, caller_id, person_id, details, status)
      select id, id, id, person_id, '', status from stored
    )
    insert into confirmed_match (first_id, second_id, confirmed_by)
    select person_id, id, 1 from stored where id <> person_id order by id
    """)
  test_db.run(main, database.Migrations.steps[..steps], inserts: inserts, () => {
    (dora, cora) = (add_member("Dora", "dispatcher"), add_member("Cora", "coordinator"))
    expect cora.put("/incidents/1/leader", `{"leader_id":3}`).status() == 204
    scene(dora, cora)
  })
}

test "a status that an earlier build stored counts as set for all of its person's descriptions" {
  stored: List<(Text, Int)> = [
    ("missing", 1),
    ("evacuated", 1),
    ("safe", 3),
    ("missing", 4),
    ("missing", 4),
  ]
  with_old_people(stored, (dora, cora) => {
    expect statuses_in(dora, 1) == ["evacuated", "safe", "missing"]

    // It isn't set for one that's matched after the upgrade.
    withdraw(cora, confirm(cora, 2, 4).int_at("id"))
    expect statuses_in(dora, 1) == ["evacuated", "safe", "missing"]
    withdraw(cora, 1)
    expect statuses_in(dora, 1) == ["missing", "missing", "safe", "missing"]
  })
}

test "a matched person who was stored as not involved stays so until that's changed or lapses" {
  with_old_people([("not_involved", 1), ("missing", 1), ("missing", 3)], (dora, cora) => {
    expect statuses_in(dora, 1) == ["not_involved", "missing"]
    expect headcount(dora, 1) == [1, 1, 1]
    expect is_refused(confirm(cora, 3, each(1, 2)), "not_involved")
    expect is_refused(set_status(dora, 1, "not_involved"), "is_matched")

    if each(true, false) {
      withdraw(cora, 1)
      expect statuses_in(dora, 1) == ["missing", "missing", "missing"]
    } else {
      expect set_status(dora, 2, "safe").status() == 204
      expect statuses_in(dora, 1) == ["safe", "missing"]
    }
  })
}

// The number of migrations that came before `create_correction`.
const before_corrections = 29

test "a call that an earlier build stored is corrected, and its corrections outlast a separation" {
  with_old_people([("missing", 1), ("missing", 2)], steps: before_corrections, (dora, cora) => {
    for summary in ["A slide", "An avalanche"] {
      expect correct_call(dora, 2, "\"summary\":\"{summary}\"").status() == 204
    }

    expect separate(cora, 1, [2]).status() == 200
    expect [0, 1].map(at => changes_in(dora, 2, at))
      == [[`summary "A fall" "A slide"`], [`summary "A slide" "An avalanche"`]]
    expect [1, 2].map(id => corrections_of(dora, id).int_at("items.size")) == [0, 2]
    for id in [1, 2] {
      expect each_of(dora.get("/incidents/{id}"), "log.items", "kind")
        == ["separation", "correction", "correction", "leader"]
    }

    expect merge(cora, 1, 2).status() == 200
    expect each_of(dora.get("/incidents/1"), "calls", "correction_count") == ["0", "2"]
    expect correct_description(dora, 2, `"name":"Urs"`).status() == 204
    expect correct_caller(cora, 1, `"same_caller_as":2`).status() == 204
    expect callers_of(dora, 2) == [1, 1]
  })
}

// The number of migrations that came before `deployment_only_moves_or_returns`.
const before_moves = 36

test "a team and a task that an earlier build stored are moved" {
  inserts: List<Sql> = [
    "insert into account (name, role) values ('Curdin', 'coordinator')",
    "insert into incident (id, leader_id) values (1, 2), (2, 2)",
    """
      insert into call (id, incident_id, caller_id, relation, place, radius, happened_at,
        received_at, reported_urgency, urgency, summary, recorded_by)
      select id, id, id, 'witness', '', 0, now(), now(), 'low', 'low', 'A fall', 2 from incident
      """,
    "insert into team (name) values ('Rega')",
    "insert into deployment (call_id, team_id, is_back) values (1, 1, false)",
    "insert into task (call_id, text) values (1, 'Ring back')",
  ]
  test_db.run(main, database.Migrations.steps[..before_moves], inserts: inserts, () => {
    dora = add_member("Dora", "dispatcher")
    for what in ["/deployments/1", "/tasks/1"] { expect move(dora, what, 2).status() == 204 }
    expect answer(dora, 1, "Done").status() == 204
    expect teams_and_tasks(dora, 1) == ["[]", "[]"]
    expect teams_and_tasks(dora, 2) == [
      `[{"id":1,"call_id":2,"team_id":1,"name":"Rega","is_back":false}]`,
      `[{"id":1,"call_id":2,"text":"Ring back","answer":"Done"}]`,
    ]
  })
}

// The number of migrations that came before `join_callers_by_phone`.
const before_joining = 40

// A stored call has one description, of the same number. Those of one person are in one incident,
// and are each matched with the first. If that one is safe, their incident is closed.
data OldCall { phone: Text?, caller_id: Int, person_id: Int, is_safe: Bool = false }

fn with_old_callers(
  stored: [OldCall],
  steps: Size = before_joining,
  scene: fn(TestClient, TestClient),
) {
  insert: Sql = """
    with stored as (
      select * from unnest(
        {stored.map(one => one.phone else "")}::text[], {stored.map(one => one.caller_id)}::bigint[],
        {stored.map(one => one.person_id)}::bigint[], {stored.map(one => one.is_safe)}::boolean[])
      with ordinality as stored (phone, caller_id, person_id, is_safe, id)
    ), incidents as (
      insert into incident (id, leader_id, is_closed)
      select id, 2, is_safe from stored where id = person_id
    ), calls as (
      insert into call (incident_id, caller_id, phone, relation, place, radius, happened_at,
        received_at, reported_urgency, urgency, summary, recorded_by)
      select person_id, caller_id, nullif(phone, ''), 'witness', '', 0, now(), now(), 'low', 'low', '', 2
      from stored order by id
    ), descriptions as (
      insert into description (call_id, caller_id, person_id, details, status)
      select id, caller_id, person_id, '', case when is_safe and id = person_id then 'safe' else 'missing' end
      from stored order by id
    )
    insert into confirmed_match (first_id, second_id, confirmed_by)
    select person_id, id, 2 from stored where id <> person_id order by id
    """
  inserts: List<Sql> = ["insert into account (name, role) values ('Curdin', 'coordinator')", insert]
  test_db.run(main, database.Migrations.steps[..steps], inserts: inserts, () => {
    scene(add_member("Dora", "dispatcher"), add_member("Cora", "coordinator"))
  })
}

const old_phone: Text = "+41791234567"

test "after an upgrade, a number that was stored in two spellings has one caller" {
  stored = [
    OldCall { phone: old_phone, caller_id: 1, person_id: 1 },
    OldCall { phone: "791234567", caller_id: 2, person_id: 2 },
  ]
  with_old_callers(stored, steps: 24, (dora, _) => {
    _ = call(dora, `"phone":"079 123 45 67"`)
    expect callers_of(dora, 3) == [1, 1, 1]
  })
}

// Returns four calls of one caller's, as they were once an earlier upgrade had respelled the
// second.
fn one_caller_as_two(last_person_id: Int) -> List<OldCall> {
  [
    OldCall { phone: old_phone, caller_id: 1, person_id: 1 },
    OldCall { phone: old_phone, caller_id: 2, person_id: 2 },
    OldCall { phone: none, caller_id: 2, person_id: 3 },
    OldCall { phone: old_phone, caller_id: 2, person_id: last_person_id },
  ]
}

test "callers whom an earlier upgrade left with one number become one, with all their calls" {
  with_old_callers(one_caller_as_two(4), (dora, cora) => {
    expect callers_of(dora, 4) == [1, 1, 1, 1]
    for id in 1..=4 { expect corrections_of(dora, id).int_at("items.size") == 0 }
    expect merge(cora, 1, 4).status() == 200 and headcount(dora, 1) == [2, 2, 2]
    expect is_refused(confirm(cora, 1, 4), "same_caller")
    expect call(dora, `"phone":"079 123 45 67","same_caller_as":1`).status() == 201
  })
}

test "callers with one number stay as stored if their people were matched" {
  with_old_callers(one_caller_as_two(1), (dora, cora) => {
    expect callers_of(dora, 4) == [1, 2, 2, 2]
    expect each_of(dora.get("/incidents/1"), "people.0.descriptions", "id") == ["1", "4"]
    withdraw(cora, 1)
    expect callers_of(dora, 4) == [1, 2, 2, 2]

    // Now a coordinator can join them.
    expect correct_caller(cora, 1, `"same_caller_as":2`).status() == 204
    expect callers_of(dora, 4) == [1, 1, 1, 1] and phone_of(dora, 1) == old_phone
  })
}

test "in a group that was left apart, a new call goes to the latest caller with its number" {
  stored = [1, 2].map(caller_id => OldCall { phone: old_phone, caller_id, person_id: 1 })
  with_old_callers(stored, (dora, _) => {
    expect callers_of(dora, 2) == [1, 2] and [1, 2].all(id => phone_of(dora, id) == old_phone)
    phone = "\"phone\":\"{old_phone}\""
    expect is_refused(call(dora, phone + `,"same_caller_as":1`), "another_caller")
    expect call(dora, phone).int_at("incident.calls.0.caller_id") == 2
  })
}

test "a coordinator joins a group that was left apart, by clearing numbers and sending them again" {
  stored = [
    OldCall { phone: old_phone, caller_id: 1, person_id: 1 },
    OldCall { phone: old_phone, caller_id: 2, person_id: 1 },
    OldCall { phone: old_phone, caller_id: 2, person_id: 3 },
  ]
  with_old_callers(stored, (dora, cora) => {
    joining: Str = `"phone":null,"same_caller_as":1`
    expect is_refused(correct_caller(cora, 2, joining), "same_caller")
    withdraw(cora, 1)
    expect is_refused(correct_caller(cora, 2, `"same_caller_as":1`), "another_caller")
    for fields in [copy joining, "\"phone\":\"{old_phone}\""] {
      for id in [2, 3] { expect correct_caller(cora, id, fields).status() == 204 }
    }

    expect callers_of(dora, 3) == [1, 1, 1] and [2, 3].all(id => phone_of(dora, id) == old_phone)
  })
}

test "a coordinator joins a caller whose stored number isn't recognized when it's typed in full" {
  (stored, full) = each(
    ("+41612345678", "+33612345678"),
    ("+310612345678", "+31612345678"),
    ("4237912346", "+4237912346"),
    ("+39471123456", "+390471123456"),
  )
  with_old_callers(
    [1, 2].map(id => OldCall { phone: stored, caller_id: 1, person_id: id }),
    (dora, cora) => {
      phone = "\"phone\":\"{full}\""
      _ = call(dora, phone)
      expect callers_of(dora, 3) == [1, 1, 3]

      // A number that isn't sent stays as it's stored, even one that would be refused today.
      expect is_refused(correct_caller(cora, 1), "unchanged")
      for id in [1, 2] {
        expect correct_caller(cora, id, phone + `,"same_caller_as":3`).status() == 204
      }

      expect callers_of(dora, 3) == [1, 1, 1] and phone_of(dora, 1) == full
    },
  )
}

// Draws calls that may share a number, a caller or a person, in any way that the database allows.
fn any_old_calls(edit rng: random.Rng) -> List<OldCall> {
  var calls = List<OldCall>()
  for id in 1..=12 {
    phone: Text? = if rng.below(4) > 0 { "+4179123456{rng.below(7)}" } else { none }
    var new = OldCall { phone, caller_id: id, person_id: id, is_safe: rng.below(3) == 0 }
    if rng.below(3) == 0 and rng.choice(calls) is some(other) { new.caller_id = other.caller_id }
    if rng.below(3) == 0
        and rng.choice(calls) is some(other)
        and not calls.any(
          one => one.person_id == other.person_id and one.caller_id == new.caller_id
        ) {
      new.person_id = other.person_id
    }

    calls.push(new)
  }

  calls
}

// Returns all the calls that shared numbers and callers lead to from this one, in order.
fn linked_with(stored: [OldCall], start: OldCall) -> List<OldCall> {
  var group: List<OldCall> = [start]
  for _ in stored {
    group = stored.filter(one => group.any(other => {
      one.caller_id == other.caller_id or (one.phone is not none and one.phone == other.phone)
    }))
  }

  group
}

test "an upgrade makes linked callers one unless they share a person, and changes no more" (
  seed: u32,
) {
  set_time_limit(2m)
  var rng = random.new(seed)
  stored = any_old_calls(edit rng)
  callers = stored.map(one => {
    group = linked_with(stored, one)
    shares_a_person = Set.of(group.map(other => other.person_id)).size < group.size
    if shares_a_person { one.caller_id } else { group[0].caller_id }
  })

  with_old_callers(stored, (dora, _) => {
    expect callers_of(dora, stored.size) == callers
    for at, one in stored {
      id = at + 1
      expect phone_of(dora, id) == one.phone and corrections_of(dora, id).int_at("items.size") == 0
      if one.person_id != id { continue }

      shown = dora.get("/incidents/{id}")
      described = stored.count(other => other.person_id == id)
      expect shown.int_at("matches.size") == described - 1 and shown.int_at("log.items.size") == 0
      expect each_of(shown, "people", "status") == [if one.is_safe { "safe" } else { "missing" }]
      expect shown.json_at("is_closed") == "{one.is_safe}"
    }
  })
}

// ## A model

// Takes random steps on the server and in the model, and compares the two after each. Returns the
// kinds of step that were allowed, and the codes of the refusals.
fn run_night(seed: Int, length: Size) -> (Set<Step>, Set<Text>) {
  steps = Step.all.flat_map(step => List.filled(step.weight, step))
  var rng = random.new(seed), expected = Model.new(), allowed = Set<Step>()
  with_staff((dora, cora) => {
    members = [
      model.Member { id: 2, client: dora },
      model.Member { id: 3, client: cora },
      model.Member { id: 4, client: add_member("Curdin", "coordinator") },
    ]
    for id in model.team_ids { expect add_team(cora, "Team {id}").int_at("id") == id }
    var taken = 0
    while taken < length {
      step = steps[rng.below(steps.size)]
      by = members[if step.is_for_coordinators { 1 + rng.below(2) } else { rng.below(3) }]
      match expected.take_step(by, step, edit rng) {
        :done => allowed.add(step)
        :refused => {}
        :skipped => continue
      }

      taken += 1
      expected.compare(dora, edit rng)
    }

    expected.compare_whole_logs(dora)
    expected.compare_corrections(dora)
  })

  (allowed, expected.refusals_seen)
}

test "the server agrees with the model through three long nights" {
  set_time_limit(5m)
  var refusals = Set<Text>()
  for seed in 1..=3 {
    (allowed, refused) = run_night(seed, 460)
    expect Step.all.filter(step => not allowed.has(step)) == []
    refusals.add_all(refused)
  }

  for code in [
    "same_caller", "is_matched", "not_involved", "closed", "person_missing", "team_is_out",
    "task_unanswered", "another_caller", "unchanged", "already_back", "already_answered", "400",
    "403",
  ] {
    expect refusals.has(code)
  }
}

// Each night has other calls, and so other suggestions.
test "the server agrees with the model through a short night" (seed: u32) {
  set_time_limit(2m)
  _ = run_night(seed, 24)
}
