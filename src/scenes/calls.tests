// Recording a call, and what the incident that it opens then shows.
import keys
import server/scenarios
import ../main { test_keys, with_staff }
import ./helpers { call, close, each_of, headcount, is_refused, merge, note, set_status }

with scenarios
with Keys, keys.KeyChecks = test_keys()

// ## Calls

test "a call opens an incident, led by whoever recorded it" {
  with_staff((dora, cora) => {
    recorded =
      call(dora, `"east":2793000,"north":1139000,"happened_at":"2027-03-01T08:30:00+01:00"`)
    expect recorded.status() == 201 and recorded.int_at("call_id") == 1

    shown = cora.get("/incidents/1")
    expect shown.json_at("calls") == recorded.json_at("incident.calls")
    expect shown.text_at("leader.name") == "Dora" and shown.text_at("urgency") == "medium"
    expect shown.text_at("calls.0.place") == "Piz Palü" and shown.int_at("calls.0.east") == 2793000
    expect shown.text_at("calls.0.happened_at").starts_with("2027-03-01T07:30:00")
    expect shown.is_time_near("calls.0.received_at", 0s)
    expect cora.get("/incidents/2").status() == 404
  })
}

test "a call that makes no sense is refused" {
  with_staff((dora, _) => {
    for fields in [
      `"east":2793000`,
      `"east":1139000,"north":2793000`,
      `"phone":"unknown"`,
      `"same_caller_as":99`,
      `"received_at":"2027-03-02T09:00:00Z"`,
      `"happened_at":"2027-03-01T10:00:00Z"`,
    ] {
      expect call(dora, fields).status() == 400
    }

    expect call(dora, `"phone":"unknown"`).body
      == `{"error":"phone: isn't a phone number","field":"phone"}`

    // An accident may be any time in the past.
    expect call(dora, `"happened_at":"0000-01-01T00:00:00Z"`).int_at("call_id") == 1
  })
}

test "a call's times may be five minutes ahead, and no more" {
  with_staff((dora, _) => {
    now = Clock.now()
    expect call(dora, "\"received_at\":\"{now + 5m + 5s}\"").status() == 400
    expect call(dora, "\"received_at\":\"{now + 5m}\"").status() == 201

    received = `"received_at":"2027-03-01T08:00:00Z"`
    expect call(dora, received + `,"happened_at":"2027-03-01T08:05:01Z"`).status() == 400
    expect call(dora, received + `,"happened_at":"2027-03-01T08:05:00Z"`).status() == 201
  })
}

test "a call is taken up to each limit, and refused past it" {
  with_staff((dora, _) => {
    expect call(dora, people: ["someone"; 200]).int_at("incident.headcount.at_least") == 200
    expect call(dora, people: ["someone"; 201]).status() == 400
    expect call(dora, place: "ü".repeat(200)).status() == 201
    expect call(dora, place: "ü".repeat(201)).status() == 400
    expect call(dora, people: ["ü".repeat(2_000)]).status() == 201
    expect call(dora, people: ["ü".repeat(2_001)]).status() == 400

    // Postgres can't store this character.
    expect call(dora, place: "a\u{0}b").status() == 400

    body = `{"relation":"witness","summary":"A fall","place":"Here","urgency":"low"}`
    expect dora.post("/calls", body.pad_end(65_536)).status() == 201
    expect dora.post("/calls", body.pad_end(65_537)).status() == 413
    expect dora.get("/incidents").int_at("items.size") == 4
  })
}

test "a caller who rings again is known by their number, or by the dispatcher's word" {
  with_staff((dora, _) => {
    callers = [
      `"phone":"079 123 45 67"`,
      `"phone":"+41791234567"`,
      `"phone":"078 000 00 00","same_caller_as":2`,
      `"phone":"0780000000"`,
      `"phone":"077 000 00 00"`,
      "",
      "",
    ].map(fields => call(dora, fields).int_at("incident.calls.0.caller_id"))
    expect callers == [1, 1, 1, 1, 5, 6, 7]
    expect is_refused(call(dora, `"phone":"077 000 00 00","same_caller_as":1`), "another_caller")
  })
}

// ## The log

test "an incident's log has its own lines, newest first" {
  with_staff((dora, cora) => {
    _ = [call(dora), call(dora)]
    note(cora, 1, "Fog is coming in")
    expect each_of(dora.get("/incidents/1"), "log.items", "text")
      == ["Fog is coming in", "Call 1, Piz Palü: A fall"]
    expect each_of(dora.get("/incidents/2"), "log.items", "kind") == ["call"]

    newest = dora.get("/incidents/1/log?limit=1")
    expect newest.int_at("items.0.author_id") == 3
    expect each_of(dora.get("/incidents/1/log?after={newest.text_at("next")}"), "items", "kind")
      == ["call"]
  })
}

// ## People

test "a described person is missing until someone accounts for them" {
  with_staff((dora, _) => {
    id = call(dora, people: ["red jacket", "blue helmet"]).int_at("call_id")
    expect dora.post("/calls/{id}/people", `{"name":"Urs","details":"a child"}`).int_at("id") == 3
    expect headcount(dora, id) == [3, 3, 3]

    expect set_status(dora, 2, "evacuated").status() == 204
    shown = dora.get("/incidents/{id}")
    expect each_of(shown, "people", "status") == ["missing", "evacuated", "missing"]
    expect shown.text_at("people.2.descriptions.0.name") == "Urs"
    expect shown.text_at("log.items.0.text") == "Description 2: evacuated"
    expect headcount(dora, id) == [3, 3, 2]
    expect set_status(dora, 4, "safe").status() == 404
  })
}

// ## The list

test "the list has the open incidents, most urgent first" {
  with_staff((dora, cora) => {
    for urgency in ["low", "high", "critical", "medium", "high"] {
      _ = call(dora, urgency: urgency)
    }

    _ = [merge(cora, 1, 3), close(cora, 4)]

    first = dora.get("/incidents?limit=2")
    expect each_of(first, "items", "urgency") == ["critical", "high"]
    expect first.json_at("items.0.call_ids") == "[1,3]" and first.int_at("items.1.id") == 5
    expect each_of(dora.get("/incidents?after={first.text_at("next")}"), "items", "id") == ["2"]
    expect each_of(dora.get("/incidents?is_closed=true"), "items", "id") == ["4"]
  })
}
