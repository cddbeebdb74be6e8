// What the server makes of data that an earlier build stored.
import keys
import random
import sql
import server/scenarios { TestClient }
import server/test_db
import ../main { add_member, test_keys, with_upgraded_server }
import ../spelling
import ./helpers {
  answer, call, callers_of, changes_in, confirm, correct_call, correct_caller, correct_description,
  corrections_of, each_of, headcount, is_refused, merge, move, phone_of, separate, set_status,
  statuses_in, suggested, teams_and_tasks, withdraw,
}

with scenarios
with Keys, keys.KeyChecks = test_keys()

// Starts the server on a database that has only had the migrations up to `check_statuses`. Each of
// the calls in it has a stored phone number and place's key, and one person with a name's key.
fn with_old_calls(calls: [(Text, Text, Text)], scene: fn(TestClient)) {
  var inserts: List<Sql> = ["insert into account (name, role) values ('Curdin', 'coordinator')"]
  for at, (phone, place_key, name_key) in calls {
    id = at + 1
    inserts.push("insert into incident (id, leader_id) values ({id}, 2)")
    inserts.push("""
      insert into call (incident_id, caller_id, phone, relation, place, place_key, radius,
        happened_at, received_at, reported_urgency, urgency, summary, recorded_by)
      values ({id}, {id}, {phone}, 'witness', '', {place_key}, 0, now(), now(), 'low', 'low', '', 1)
      """)
    inserts.push("""
      insert into description (call_id, caller_id, person_id, name_key, details, status)
      values ({id}, {id}, {id}, {name_key}, '', 'missing')
      """)
  }

  with_upgraded_server(24, inserts, () => { scene(add_member("Dora", "dispatcher")) })
}

test "a caller is still known by a number that an earlier build spelled otherwise" {
  // Each is as it was typed, and as it was stored.
  numbers = [
    ("79 123 45 67", "791234567"),
    ("41 078 123 45 67", "410781234567"),
    ("+0041 77 123 45 67", "+0041771234567"),
    ("+49 0171 1234567", "+4901711234567"),
    ("44 20 1234 5678", "442012345678"),
    ("+39 0471 123456", "+390471123456"),
    ("076 123 45 67", "+41761234567"),
    ("1414", "1414"),
  ]
  with_old_calls(numbers.map(((_, stored)) => (stored, " hut ", "urs")), dora => {
    for at, (typed, _) in numbers {
      expect call(dora, "\"phone\":\"{typed}\"").int_at("incident.calls.0.caller_id") == at + 1
    }
  })
}

test "a name or a place is still found by a key that an earlier build made" {
  // Each is as it was typed, and then its stored keys as a place and as a name.
  words = [
    ("Rueegg Urs", " ruegg urs ", "ruegg urs"),
    ("Château-d'Œx", " chateau d œx ", "chateau d œx"),
    ("Łukasz Søren", " łukasz søren ", "søren łukasz"),
    ("Col dʼ Hérens", " col dʼ herens ", "col dʼ herens"),
    ("Piz Palü", " piz palu ", "palu piz"),
  ]
  with_old_calls(words.map(((_, place_key, name_key)) => ("1414", place_key, name_key)), dora => {
    for at, (typed, _, _) in words {
      id = call(dora, people: ["red"], named: typed, place: typed).int_at("call_id")
      expect suggested(dora, id) == ["{at + 1} [same_place,same_name,close_in_time]"]
    }
  })
}

test "a place that an earlier build stored is found in one that's written as a single word" {
  with_old_calls([("1414", " eiger ", "urs")], dora => {
    _ = call(dora, place: "Eigernordwand")
    expect suggested(dora, 1) == ["2 [same_place,close_in_time]"]
    expect suggested(dora, 2) == ["1 [same_place,close_in_time]"]
  })
}

test "a stored place gets the letters that a new one would" {
  places = [
    "Grau Egg", "Au e Eeklo", "Eeklo", "Alp", "A-l-p", "Au Ei", "P. 297", "Уфа", "Омск", "?",
  ]
  keys: List<(Text, Text, Text)> =
    places.map(place => ("1414", spelling.place_key(place) else "", "urs"))
  with_old_calls(keys, _ => {
    expect test_db.rows("select place_letters from call order by id").map(row => row[0])
      == places.map(place => spelling.place_letters(place))
  })
}

// Starts the server on a database that has had that many migrations, by default those before
// `set_statuses_together`. Incident 1 has a call and a description for each stored status and
// person's id. A match links each to its person's first.
fn with_old_people(stored: [(Text, Int)], steps: Size = 27, scene: fn(TestClient, TestClient)) {
  var inserts: List<Sql> = ["insert into incident (id, leader_id) values (1, 1)"]
  inserts.push("""
    with stored as (
      select * from unnest({stored.map(one => one.0)}::text[], {stored.map(one => one.1)}::bigint[])
        with ordinality as stored (status, person_id, id)
    ), calls as (
      insert into call (id, incident_id, caller_id, relation, place, radius, happened_at,
        received_at, reported_urgency, urgency, summary, recorded_by)
      select id, 1, id, 'witness', '', 0, now(), now(), 'low', 'low', 'A fall', 1 from stored
    ), descriptions as (
      insert into description (id, call_id, caller_id, person_id, details, status)
      select id, id, id, person_id, '', status from stored
    )
    insert into confirmed_match (first_id, second_id, confirmed_by)
    select person_id, id, 1 from stored where id <> person_id order by id
    """)
  with_upgraded_server(steps, inserts, () => {
    (dora, cora) = (add_member("Dora", "dispatcher"), add_member("Cora", "coordinator"))
    expect cora.put("/incidents/1/leader", `{"leader_id":3}`).status() == 204
    scene(dora, cora)
  })
}

test "a status that an earlier build stored counts as set for all of its person's descriptions" {
  stored: List<(Text, Int)> = [
    ("missing", 1),
    ("evacuated", 1),
    ("safe", 3),
    ("missing", 4),
    ("missing", 4),
  ]
  with_old_people(stored, (dora, cora) => {
    expect statuses_in(dora, 1) == ["evacuated", "safe", "missing"]

    // It isn't set for one that's matched after the upgrade.
    withdraw(cora, confirm(cora, 2, 4).int_at("id"))
    expect statuses_in(dora, 1) == ["evacuated", "safe", "missing"]
    withdraw(cora, 1)
    expect statuses_in(dora, 1) == ["missing", "missing", "safe", "missing"]
  })
}

test "a matched person who was stored as not involved stays so until that's changed or lapses" {
  with_old_people([("not_involved", 1), ("missing", 1), ("missing", 3)], (dora, cora) => {
    expect statuses_in(dora, 1) == ["not_involved", "missing"]
    expect headcount(dora, 1) == [1, 1, 1]
    expect is_refused(confirm(cora, 3, each(1, 2)), "not_involved")
    expect is_refused(set_status(dora, 1, "not_involved"), "is_matched")

    if each(true, false) {
      withdraw(cora, 1)
      expect statuses_in(dora, 1) == ["missing", "missing", "missing"]
    } else {
      expect set_status(dora, 2, "safe").status() == 204
      expect statuses_in(dora, 1) == ["safe", "missing"]
    }
  })
}

// The number of migrations that came before `create_correction`.
const before_corrections = 29

test "a call that an earlier build stored is corrected, and its corrections outlast a separation" {
  with_old_people([("missing", 1), ("missing", 2)], steps: before_corrections, (dora, cora) => {
    for summary in ["A slide", "An avalanche"] {
      expect correct_call(dora, 2, "\"summary\":\"{summary}\"").status() == 204
    }

    expect separate(cora, 1, [2]).status() == 200
    expect [0, 1].map(at => changes_in(dora, 2, at))
      == [[`summary "A fall" "A slide"`], [`summary "A slide" "An avalanche"`]]
    expect [1, 2].map(id => corrections_of(dora, id).int_at("items.size")) == [0, 2]
    for id in [1, 2] {
      expect each_of(dora.get("/incidents/{id}"), "log.items", "kind")
        == ["separation", "correction", "correction", "leader"]
    }

    expect merge(cora, 1, 2).status() == 200
    expect each_of(dora.get("/incidents/1"), "calls", "correction_count") == ["0", "2"]
    expect correct_description(dora, 2, `"name":"Urs"`).status() == 204
    expect correct_caller(cora, 1, `"same_caller_as":2`).status() == 204
    expect callers_of(dora, 2) == [1, 1]
  })
}

// The number of migrations that came before `deployment_only_moves_or_returns`.
const before_moves = 36

test "a team and a task that an earlier build stored are moved" {
  inserts: List<Sql> = [
    "insert into account (name, role) values ('Curdin', 'coordinator')",
    "insert into incident (id, leader_id) values (1, 2), (2, 2)",
    """
      insert into call (id, incident_id, caller_id, relation, place, radius, happened_at,
        received_at, reported_urgency, urgency, summary, recorded_by)
      select id, id, id, 'witness', '', 0, now(), now(), 'low', 'low', 'A fall', 2 from incident
      """,
    "insert into team (name) values ('Rega')",
    "insert into deployment (call_id, team_id, is_back) values (1, 1, false)",
    "insert into task (call_id, text) values (1, 'Ring back')",
  ]
  with_upgraded_server(before_moves, inserts, () => {
    dora = add_member("Dora", "dispatcher")
    for what in ["/deployments/1", "/tasks/1"] { expect move(dora, what, 2).status() == 204 }
    expect answer(dora, 1, "Done").status() == 204
    expect teams_and_tasks(dora, 1) == ["[]", "[]"]
    expect teams_and_tasks(dora, 2) == [
      `[{"id":1,"call_id":2,"team_id":1,"name":"Rega","is_back":false}]`,
      `[{"id":1,"call_id":2,"text":"Ring back","answer":"Done"}]`,
    ]
  })
}

// The number of migrations that came before `join_callers_by_phone`.
const before_joining = 40

// A stored call has one description, of the same number. Those of one person are in one incident,
// and are each matched with the first. If that one is safe, their incident is closed.
data OldCall { phone: Text?, caller_id: Int, person_id: Int, is_safe: Bool = false }

fn with_old_callers(
  stored: [OldCall],
  steps: Size = before_joining,
  scene: fn(TestClient, TestClient),
) {
  insert: Sql = """
    with stored as (
      select * from unnest(
        {stored.map(one => one.phone else "")}::text[], {stored.map(one => one.caller_id)}::bigint[],
        {stored.map(one => one.person_id)}::bigint[], {stored.map(one => one.is_safe)}::boolean[])
      with ordinality as stored (phone, caller_id, person_id, is_safe, id)
    ), incidents as (
      insert into incident (id, leader_id, is_closed)
      select id, 2, is_safe from stored where id = person_id
    ), calls as (
      insert into call (incident_id, caller_id, phone, relation, place, radius, happened_at,
        received_at, reported_urgency, urgency, summary, recorded_by)
      select person_id, caller_id, nullif(phone, ''), 'witness', '', 0, now(), now(), 'low', 'low', '', 2
      from stored order by id
    ), descriptions as (
      insert into description (call_id, caller_id, person_id, details, status)
      select id, caller_id, person_id, '', case when is_safe and id = person_id then 'safe' else 'missing' end
      from stored order by id
    )
    insert into confirmed_match (first_id, second_id, confirmed_by)
    select person_id, id, 2 from stored where id <> person_id order by id
    """
  inserts: List<Sql> = ["insert into account (name, role) values ('Curdin', 'coordinator')", insert]
  with_upgraded_server(steps, inserts, () => {
    scene(add_member("Dora", "dispatcher"), add_member("Cora", "coordinator"))
  })
}

const old_phone: Text = "+41791234567"

test "after an upgrade, a number that was stored in two spellings has one caller" {
  stored = [
    OldCall { phone: old_phone, caller_id: 1, person_id: 1 },
    OldCall { phone: "791234567", caller_id: 2, person_id: 2 },
  ]
  with_old_callers(stored, steps: 24, (dora, _) => {
    _ = call(dora, `"phone":"079 123 45 67"`)
    expect callers_of(dora, 3) == [1, 1, 1]
  })
}

// Returns four calls of one caller's, as they were once an earlier upgrade had respelled the
// second.
fn one_caller_as_two(last_person_id: Int) -> List<OldCall> {
  [
    OldCall { phone: old_phone, caller_id: 1, person_id: 1 },
    OldCall { phone: old_phone, caller_id: 2, person_id: 2 },
    OldCall { phone: none, caller_id: 2, person_id: 3 },
    OldCall { phone: old_phone, caller_id: 2, person_id: last_person_id },
  ]
}

test "callers whom an earlier upgrade left with one number become one, with all their calls" {
  with_old_callers(one_caller_as_two(4), (dora, cora) => {
    expect callers_of(dora, 4) == [1, 1, 1, 1]
    for id in 1..=4 { expect corrections_of(dora, id).int_at("items.size") == 0 }
    expect merge(cora, 1, 4).status() == 200 and headcount(dora, 1) == [2, 2, 2]
    expect is_refused(confirm(cora, 1, 4), "same_caller")
    expect call(dora, `"phone":"079 123 45 67","same_caller_as":1`).status() == 201
  })
}

test "callers with one number stay as stored if their people were matched" {
  with_old_callers(one_caller_as_two(1), (dora, cora) => {
    expect callers_of(dora, 4) == [1, 2, 2, 2]
    expect each_of(dora.get("/incidents/1"), "people.0.descriptions", "id") == ["1", "4"]
    withdraw(cora, 1)
    expect callers_of(dora, 4) == [1, 2, 2, 2]

    // Now a coordinator can join them.
    expect correct_caller(cora, 1, `"same_caller_as":2`).status() == 204
    expect callers_of(dora, 4) == [1, 1, 1, 1] and phone_of(dora, 1) == old_phone
  })
}

test "in a group that was left apart, a new call goes to the latest caller with its number" {
  stored = [1, 2].map(caller_id => OldCall { phone: old_phone, caller_id, person_id: 1 })
  with_old_callers(stored, (dora, _) => {
    expect callers_of(dora, 2) == [1, 2] and [1, 2].all(id => phone_of(dora, id) == old_phone)
    phone = "\"phone\":\"{old_phone}\""
    expect is_refused(call(dora, phone + `,"same_caller_as":1`), "another_caller")
    expect call(dora, phone).int_at("incident.calls.0.caller_id") == 2
  })
}

test "a coordinator joins a group that was left apart, by clearing numbers and sending them again" {
  stored = [
    OldCall { phone: old_phone, caller_id: 1, person_id: 1 },
    OldCall { phone: old_phone, caller_id: 2, person_id: 1 },
    OldCall { phone: old_phone, caller_id: 2, person_id: 3 },
  ]
  with_old_callers(stored, (dora, cora) => {
    joining: Str = `"phone":null,"same_caller_as":1`
    expect is_refused(correct_caller(cora, 2, joining), "same_caller")
    withdraw(cora, 1)
    expect is_refused(correct_caller(cora, 2, `"same_caller_as":1`), "another_caller")
    for fields in [copy joining, "\"phone\":\"{old_phone}\""] {
      for id in [2, 3] { expect correct_caller(cora, id, fields).status() == 204 }
    }

    expect callers_of(dora, 3) == [1, 1, 1] and [2, 3].all(id => phone_of(dora, id) == old_phone)
  })
}

test "a coordinator joins a caller whose stored number isn't recognized when it's typed in full" {
  (stored, full) = each(
    ("+41612345678", "+33612345678"),
    ("+310612345678", "+31612345678"),
    ("4237912346", "+4237912346"),
    ("+39471123456", "+390471123456"),
  )
  with_old_callers(
    [1, 2].map(id => OldCall { phone: stored, caller_id: 1, person_id: id }),
    (dora, cora) => {
      phone = "\"phone\":\"{full}\""
      _ = call(dora, phone)
      expect callers_of(dora, 3) == [1, 1, 3]

      // A number that isn't sent stays as it's stored, even one that would be refused today.
      expect is_refused(correct_caller(cora, 1), "unchanged")
      for id in [1, 2] {
        expect correct_caller(cora, id, phone + `,"same_caller_as":3`).status() == 204
      }

      expect callers_of(dora, 3) == [1, 1, 1] and phone_of(dora, 1) == full
    },
  )
}

// Draws calls that may share a number, a caller or a person, in any way that the database allows.
fn any_old_calls(edit rng: random.Rng) -> List<OldCall> {
  var calls = List<OldCall>()
  for id in 1..=12 {
    phone: Text? = if rng.below(4) > 0 { "+4179123456{rng.below(7)}" } else { none }
    var new = OldCall { phone, caller_id: id, person_id: id, is_safe: rng.below(3) == 0 }
    if rng.below(3) == 0 and rng.choice(calls) is some(other) { new.caller_id = other.caller_id }
    if rng.below(3) == 0
        and rng.choice(calls) is some(other)
        and not calls.any(
          one => one.person_id == other.person_id and one.caller_id == new.caller_id
        ) {
      new.person_id = other.person_id
    }

    calls.push(new)
  }

  calls
}

// Returns all the calls that shared numbers and callers lead to from this one, in order.
fn linked_with(stored: [OldCall], start: OldCall) -> List<OldCall> {
  var group: List<OldCall> = [start]
  for _ in stored {
    group = stored.filter(one => group.any(other => {
      one.caller_id == other.caller_id or (one.phone is not none and one.phone == other.phone)
    }))
  }

  group
}

test "an upgrade makes linked callers one unless they share a person, and changes no more" (
  seed: u32,
) {
  set_time_limit(2m)
  var rng = random.new(seed)
  stored = any_old_calls(edit rng)
  callers = stored.map(one => {
    group = linked_with(stored, one)
    shares_a_person = Set.of(group.map(other => other.person_id)).size < group.size
    if shares_a_person { one.caller_id } else { group[0].caller_id }
  })

  with_old_callers(stored, (dora, _) => {
    expect callers_of(dora, stored.size) == callers
    for at, one in stored {
      id = at + 1
      expect phone_of(dora, id) == one.phone and corrections_of(dora, id).int_at("items.size") == 0
      if one.person_id != id { continue }

      shown = dora.get("/incidents/{id}")
      described = stored.count(other => other.person_id == id)
      expect shown.int_at("matches.size") == described - 1 and shown.int_at("log.items.size") == 0
      expect each_of(shown, "people", "status") == [if one.is_safe { "safe" } else { "missing" }]
      expect shown.json_at("is_closed") == "{one.is_safe}"
    }
  })
}
