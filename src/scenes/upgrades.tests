// What the server makes of data that an earlier build stored.
import json
import keys
import random
import sql
import server/scenarios { TestClient }
import server/test_db
import ../main { add_member, test_keys, with_upgraded_server }
import ../spelling
import ./helpers {
  answer, call, callers_of, changes_in, confirm, correct_call, correct_caller, correct_description,
  corrections_of, each_of, headcount, is_refused, merge, move, phone_of, separate, set_status,
  statuses_in, suggested, teams_and_tasks, withdraw,
}

with scenarios
with Keys, keys.KeyChecks = test_keys()

// The points that a database is upgraded from, and how many migrations it has had by then.
table Stage              | migrations: Size {
  before_respelling      | 24  // `respell_phones` is next
  before_shared_statuses | 27  // `set_statuses_together`
  before_corrections     | 29  // `create_correction`
  before_moves           | 36  // `deployment_only_moves_or_returns`
  before_joining         | 40  // `join_callers_by_phone`
}

// A stored call, with one description that has the same number. Calls are numbered from 1, and each
// is its own caller, person and incident unless it says otherwise.
data OldCall is json.Json {
  phone: Text? = none,
  place_key: Text? = none,
  name_key: Text? = none,
  status: Text = "missing",
  caller_id: Int? = none,
  person_id: Int? = none,    // the description that it's matched with, and whose incident it's in
  incident_id: Int? = none,  // for a call that's in another incident than its person's first
  is_closed: Bool = false,   // only read from an incident's first call
  team_out: Text? = none,
  task: Text? = none,
}

// This is one statement, since the database's rules only hold once all of the rows are there.
fn insert_calls(calls: [OldCall]) -> Sql {
  """
    with stored as (
      select id, phone, place_key, name_key, status, is_closed, team_out, task,
        coalesce(caller_id, id) as caller_id, coalesce(person_id, id) as person_id,
        coalesce(incident_id, person_id, id) as incident_id
      from json_array_elements({json.encode(calls)}::text::json) with ordinality as given (fields, id),
        json_to_record(fields) as (
          phone text, place_key text, name_key text, status text, caller_id bigint, person_id bigint,
          incident_id bigint, is_closed boolean, team_out text, task text)
    ), incidents as (
      insert into incident (id, leader_id, is_closed)
      select id, 2, is_closed from stored where id = incident_id
    ), calls as (
      insert into call (incident_id, caller_id, phone, relation, place, place_key, radius,
        happened_at, received_at, reported_urgency, urgency, summary, recorded_by)
      select incident_id, caller_id, phone, 'witness', '', place_key, 0,
        now(), now(), 'low', 'low', 'A fall', 2
      from stored order by id
    ), descriptions as (
      insert into description (call_id, caller_id, person_id, name_key, details, status)
      select id, caller_id, person_id, name_key, '', status from stored order by id
    ), matches as (
      insert into confirmed_match (first_id, second_id, confirmed_by)
      select person_id, id, 2 from stored where id <> person_id order by id
    ), teams as (
      insert into team (name) select team_out from stored where team_out is not null returning *
    ), deployments as (
      insert into deployment (call_id, team_id, is_back)
      select stored.id, teams.id, false from stored join teams on teams.name = team_out
    )
    insert into task (call_id, text) select id, task from stored where task is not null
    """
}

// Starts the server on these calls. Curdin, who is account 2, recorded them and leads their
// incidents. The scene gets Dora and Cora, as from `with_staff`, but they're 3 and 4.
fn with_old_calls(stage: Stage, calls: [OldCall], scene: fn(TestClient, TestClient)) {
  add_curdin: Sql = "insert into account (name, role) values ('Curdin', 'coordinator')"
  with_upgraded_server(stage.migrations, [add_curdin, insert_calls(calls)], () => {
    scene(add_member("Dora", "dispatcher"), add_member("Cora", "coordinator"))
  })
}

// ## Spellings

test "a caller is still known by a number that an earlier build spelled otherwise" {
  // Each is as it was typed, and as it was stored.
  numbers = [
    ("79 123 45 67", "791234567"),
    ("41 078 123 45 67", "410781234567"),
    ("+0041 77 123 45 67", "+0041771234567"),
    ("+49 0171 1234567", "+4901711234567"),
    ("44 20 1234 5678", "442012345678"),
    ("+39 0471 123456", "+390471123456"),
    ("076 123 45 67", "+41761234567"),
    ("1414", "1414"),
  ]
  with_old_calls(:before_respelling, numbers.map(((_, phone)) => OldCall { phone }), (dora, _) => {
    for at, (typed, _) in numbers {
      expect call(dora, "\"phone\":\"{typed}\"").int_at("incident.calls.0.caller_id") == at + 1
    }
  })
}

test "a name or a place is still found by a key that an earlier build made" {
  // Each is as it was typed, and then its stored keys as a place and as a name.
  words = [
    ("Rueegg Urs", " ruegg urs ", "ruegg urs"),
    ("Château-d'Œx", " chateau d œx ", "chateau d œx"),
    ("Łukasz Søren", " łukasz søren ", "søren łukasz"),
    ("Col dʼ Hérens", " col dʼ herens ", "col dʼ herens"),
    ("Piz Palü", " piz palu ", "palu piz"),
  ]
  stored = words.map(((_, place_key, name_key)) => OldCall { place_key, name_key })
  with_old_calls(:before_respelling, stored, (dora, _) => {
    for at, (typed, _, _) in words {
      id = call(dora, people: ["red"], named: typed, place: typed).int_at("call_id")
      expect suggested(dora, id) == ["{at + 1} [same_place,same_name,close_in_time]"]
    }
  })
}

test "a place that an earlier build stored is found in one that's written as a single word" {
  with_old_calls(:before_respelling, [OldCall { place_key: " eiger " }], (dora, _) => {
    _ = call(dora, place: "Eigernordwand")
    expect suggested(dora, 1) == ["2 [same_place,close_in_time]"]
    expect suggested(dora, 2) == ["1 [same_place,close_in_time]"]
  })
}

test "a stored place gets the letters that a new one would" {
  places = [
    "Grau Egg", "Au e Eeklo", "Eeklo", "Alp", "A-l-p", "Au Ei", "P. 297", "Уфа", "Омск", "?",
  ]
  stored = places.map(place => OldCall { place_key: spelling.place_key(place) else "" })
  with_old_calls(:before_respelling, stored, (_, _) => {
    expect test_db.rows("select place_letters from call order by id").map(row => row[0])
      == places.map(place => spelling.substring_key(place))
  })
}

// ## Statuses

test "a status that an earlier build stored counts as set for all of its person's descriptions" {
  stored = [
    OldCall {},
    OldCall { person_id: 1, status: "evacuated" },
    OldCall { incident_id: 1, status: "safe" },
    OldCall { incident_id: 1 },
    OldCall { incident_id: 1, person_id: 4 },
  ]
  with_old_calls(:before_shared_statuses, stored, (dora, cora) => {
    expect statuses_in(dora, 1) == ["evacuated", "safe", "missing"]

    // It isn't set for one that's matched after the upgrade.
    withdraw(cora, confirm(cora, 2, 4).int_at("id"))
    expect statuses_in(dora, 1) == ["evacuated", "safe", "missing"]
    withdraw(cora, 1)
    expect statuses_in(dora, 1) == ["missing", "missing", "safe", "missing"]
  })
}

test "a matched person who was stored as not involved stays so until that's changed or lapses" {
  stored = [
    OldCall { status: "not_involved" },
    OldCall { person_id: 1 },
    OldCall { incident_id: 1 },
  ]
  with_old_calls(:before_shared_statuses, stored, (dora, cora) => {
    expect statuses_in(dora, 1) == ["not_involved", "missing"]
    expect headcount(dora, 1) == [1, 1, 1]
    expect is_refused(confirm(cora, 3, each(1, 2)), "not_involved")
    expect is_refused(set_status(dora, 1, "not_involved"), "is_matched")

    if each(true, false) {
      withdraw(cora, 1)
      expect statuses_in(dora, 1) == ["missing", "missing", "missing"]
    } else {
      expect set_status(dora, 2, "safe").status() == 204
      expect statuses_in(dora, 1) == ["safe", "missing"]
    }
  })
}

// ## Corrections and moves

test "a call that an earlier build stored is corrected, and its corrections outlast a separation" {
  with_old_calls(:before_corrections, [OldCall {}, OldCall { incident_id: 1 }], (dora, cora) => {
    expect cora.put("/incidents/1/leader", `{"leader_id":4}`).status() == 204
    for summary in ["A slide", "An avalanche"] {
      expect correct_call(dora, 2, "\"summary\":\"{summary}\"").status() == 204
    }

    expect separate(cora, 1, [2]).status() == 200
    expect [0, 1].map(at => changes_in(dora, 2, at))
      == [[`summary "A fall" "A slide"`], [`summary "A slide" "An avalanche"`]]
    expect [1, 2].map(id => corrections_of(dora, id).int_at("items.size")) == [0, 2]
    for id in [1, 2] {
      expect each_of(dora.get("/incidents/{id}"), "log.items", "kind")
        == ["separation", "correction", "correction", "leader"]
    }

    expect merge(cora, 1, 2).status() == 200
    expect each_of(dora.get("/incidents/1"), "calls", "correction_count") == ["0", "2"]
    expect correct_description(dora, 2, `"name":"Urs"`).status() == 204
    expect correct_caller(cora, 1, `"same_caller_as":2`).status() == 204
    expect callers_of(dora, 2) == [1, 1]
  })
}

test "a team and a task that an earlier build stored are moved" {
  stored = [OldCall { team_out: "Rega", task: "Ring back" }, OldCall {}]
  with_old_calls(:before_moves, stored, (dora, _) => {
    for what in ["/deployments/1", "/tasks/1"] { expect move(dora, what, 2).status() == 204 }
    expect answer(dora, 1, "Done").status() == 204
    expect teams_and_tasks(dora, 1) == ["[]", "[]"]
    expect teams_and_tasks(dora, 2) == [
      `[{"id":1,"call_id":2,"team_id":1,"name":"Rega","is_back":false}]`,
      `[{"id":1,"call_id":2,"text":"Ring back","answer":"Done"}]`,
    ]
  })
}

// ## Callers

const old_phone: Text = "+41791234567"

test "after an upgrade, a number that was stored in two spellings has one caller" {
  stored = [OldCall { phone: old_phone }, OldCall { phone: "791234567" }]
  with_old_calls(:before_respelling, stored, (dora, _) => {
    _ = call(dora, `"phone":"079 123 45 67"`)
    expect callers_of(dora, 3) == [1, 1, 1]
  })
}

// Returns four calls of one caller's, as they were once an earlier upgrade had respelled the
// second.
fn one_caller_as_two(last_person_id: Int) -> List<OldCall> {
  [
    OldCall { phone: old_phone },
    OldCall { phone: old_phone },
    OldCall { caller_id: 2 },
    OldCall { phone: old_phone, caller_id: 2, person_id: last_person_id },
  ]
}

test "callers whom an earlier upgrade left with one number become one, with all their calls" {
  with_old_calls(:before_joining, one_caller_as_two(4), (dora, cora) => {
    expect callers_of(dora, 4) == [1, 1, 1, 1]
    for id in 1..=4 { expect corrections_of(dora, id).int_at("items.size") == 0 }
    expect merge(cora, 1, 4).status() == 200 and headcount(dora, 1) == [2, 2, 2]
    expect is_refused(confirm(cora, 1, 4), "same_caller")
    expect call(dora, `"phone":"079 123 45 67","same_caller_as":1`).status() == 201
  })
}

test "callers with one number stay as stored if their people were matched" {
  with_old_calls(:before_joining, one_caller_as_two(1), (dora, cora) => {
    expect callers_of(dora, 4) == [1, 2, 2, 2]
    expect each_of(dora.get("/incidents/1"), "people.0.descriptions", "id") == ["1", "4"]
    withdraw(cora, 1)
    expect callers_of(dora, 4) == [1, 2, 2, 2]

    // Now a coordinator can join them.
    expect correct_caller(cora, 1, `"same_caller_as":2`).status() == 204
    expect callers_of(dora, 4) == [1, 1, 1, 1] and phone_of(dora, 1) == old_phone
  })
}

test "in a group that was left apart, a new call goes to the latest caller with its number" {
  stored = [OldCall { phone: old_phone }, OldCall { phone: old_phone, person_id: 1 }]
  with_old_calls(:before_joining, stored, (dora, _) => {
    expect callers_of(dora, 2) == [1, 2] and [1, 2].all(id => phone_of(dora, id) == old_phone)
    phone = "\"phone\":\"{old_phone}\""
    expect is_refused(call(dora, phone + `,"same_caller_as":1`), "another_caller")
    expect call(dora, phone).int_at("incident.calls.0.caller_id") == 2
  })
}

test "a coordinator joins a group that was left apart, by clearing numbers and sending them again" {
  stored = [
    OldCall { phone: old_phone },
    OldCall { phone: old_phone, person_id: 1 },
    OldCall { phone: old_phone, caller_id: 2 },
  ]
  with_old_calls(:before_joining, stored, (dora, cora) => {
    joining: Str = `"phone":null,"same_caller_as":1`
    expect is_refused(correct_caller(cora, 2, joining), "same_caller")
    withdraw(cora, 1)
    expect is_refused(correct_caller(cora, 2, `"same_caller_as":1`), "another_caller")
    for fields in [copy joining, "\"phone\":\"{old_phone}\""] {
      for id in [2, 3] { expect correct_caller(cora, id, fields).status() == 204 }
    }

    expect callers_of(dora, 3) == [1, 1, 1] and [2, 3].all(id => phone_of(dora, id) == old_phone)
  })
}

test "a coordinator joins a caller whose stored number isn't recognized when it's typed in full" {
  (stored, full) = each(
    ("+41612345678", "+33612345678"),
    ("+310612345678", "+31612345678"),
    ("4237912346", "+4237912346"),
    ("+39471123456", "+390471123456"),
  )
  calls = List.filled(2, OldCall { phone: stored, caller_id: 1 })
  with_old_calls(:before_joining, calls, (dora, cora) => {
    phone = "\"phone\":\"{full}\""
    _ = call(dora, phone)
    expect callers_of(dora, 3) == [1, 1, 3]

    // A number that isn't sent stays as it's stored, even one that would be refused today.
    expect is_refused(correct_caller(cora, 1), "unchanged")
    for id in [1, 2] {
      expect correct_caller(cora, id, phone + `,"same_caller_as":3`).status() == 204
    }

    expect callers_of(dora, 3) == [1, 1, 1] and phone_of(dora, 1) == full
  })
}

// Draws calls that may share a number, a caller or a person, in any way that the database allows.
fn any_old_calls(edit rng: random.Rng) -> List<OldCall> {
  var calls = List<OldCall>()
  for id in 1..=12 {
    phone: Text? = if rng.below(4) > 0 { "+4179123456{rng.below(7)}" } else { none }
    var new = OldCall { phone, caller_id: id, person_id: id, is_closed: rng.below(3) == 0 }
    if rng.below(3) == 0 and rng.choice(calls) is some(other) { new.caller_id = other.caller_id }
    if rng.below(3) == 0
        and rng.choice(calls) is some(other)
        and not calls.any(
          one => one.person_id == other.person_id and one.caller_id == new.caller_id
        ) {
      new.person_id = other.person_id
    }

    if new.is_closed and new.person_id == id { new.status = "safe" }
    calls.push(new)
  }

  calls
}

// Returns all the calls that shared numbers and callers lead to from this one, in order.
fn linked_with(stored: [OldCall], start: OldCall) -> List<OldCall> {
  var group: List<OldCall> = [start]
  for _ in stored {
    group = stored.filter(one => group.any(other => {
      one.caller_id == other.caller_id or (one.phone is not none and one.phone == other.phone)
    }))
  }

  group
}

test "an upgrade makes linked callers one unless they share a person, and changes no more" (
  seed: u32,
) {
  set_time_limit(2m)
  var rng = random.new(seed)
  stored = any_old_calls(edit rng)
  callers = stored.map(one => {
    group = linked_with(stored, one)
    shares_a_person = Set.of(group.map(other => other.person_id)).size < group.size
    (if shares_a_person { one } else { group[0] }).caller_id else panic("each is drawn with one")
  })

  with_old_calls(:before_joining, stored, (dora, _) => {
    expect callers_of(dora, stored.size) == callers
    for at, one in stored {
      id = at + 1
      expect phone_of(dora, id) == one.phone and corrections_of(dora, id).int_at("items.size") == 0
      if one.person_id != id { continue }

      shown = dora.get("/incidents/{id}")
      described = stored.count(other => other.person_id == id)
      expect shown.int_at("matches.size") == described - 1 and shown.int_at("log.items.size") == 0
      expect each_of(shown, "people", "status") == [one.status]
      expect shown.json_at("is_closed") == "{one.is_closed}"
    }
  })
}
