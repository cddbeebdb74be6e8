// Correcting what a call reported, or a description's words.
import json
import keys
import server/scenarios { TestClient }
import ../main { test_keys, with_staff }
import ./helpers {
  call, changes_in, close, confirm, correct_call, correct_description, corrections_of, each_of,
  is_refused, merge, merge_callers, newest_line, separate, set_status, set_urgency, statuses_in,
  suggested, urgency_of, withdraw,
}

with scenarios
with Keys, keys.KeyChecks = test_keys()

// ## Correcting a call

test "once two swapped digits are corrected, the right incident is suggested" {
  with_staff((dora, _) => {
    _ = call(dora, `"east":2793000,"north":1139000`)
    _ = call(dora, `"east":2739000,"north":1140000`, place: "Val Bodengo")
    expect suggested(dora, 1).is_empty() and suggested(dora, 2).is_empty()

    expect correct_call(dora, 2, `"east":2793000,"north":1140000,"place":"Vadret Pers"`).status()
      == 204
    expect suggested(dora, 1) == ["2 [nearby,close_in_time]"]
    expect suggested(dora, 2) == ["1 [nearby,close_in_time]"]
    expect dora.get("/incidents/{each(1, 2)}").int_at("suggestions.0.distance") == 1_000
    expect each_of(dora.get("/incidents"), "items", "place") == ["Vadret Pers", "Piz Palü"]
    expect changes_in(dora, 2) == [`place "Val Bodengo" "Vadret Pers"`, "east 2739000 2793000"]
    expect each_of(dora.get("/incidents/2"), "log.items", "kind") == ["correction", "call"]
    expect each_of(dora.get("/incidents/2"), "log.items", "text") == [
      `Call 2 corrected: place from "Val Bodengo" to "Vadret Pers"; east from 2739000 to 2793000.`
        + " Reason: Misheard",
      "Call 2, Val Bodengo: A fall",
    ]

    expect correct_call(dora, 2, `"east":null,"north":null`).status() == 204
    expect suggested(dora, 1).is_empty() and suggested(dora, 2).is_empty()
    expect changes_in(dora, 2, 1) == ["east 2793000 null", "north 1140000 null"]
    expect [1, 2].map(id => dora.get("/incidents/{id}").int_at("calls.0.correction_count"))
      == [0, 2]
  })
}

test "a cleared position keeps its radius, and a repeat with the same key is one correction" {
  with_staff((dora, _) => {
    _ = call(dora, `"east":2793000,"north":1139000,"radius":500`)
    cleared = `"east":null,"north":null`
    corrector = dora.with_header("idempotency-key", "a")
    for _ in 0..2 { expect correct_call(corrector, 1, cleared).status() == 204 }

    shown = dora.get("/incidents/1")
    for field in [`"east"`, `"north"`] { expect not shown.json_at("calls.0").contains(field) }
    expect shown.int_at("calls.0.radius") == 500 and shown.int_at("calls.0.correction_count") == 1
    expect each_of(shown, "log.items", "kind") == ["correction", "call"]
    expect is_refused(correct_call(dora, 1, cleared), "unchanged")
  })
}

test "a corrected place is suggested by its new name, and no longer by its old one" {
  with_staff((dora, _) => {
    _ = [call(dora), call(dora, place: "Val Roseg"), call(dora, place: "Val Roseg")]
    _ = correct_call(dora, 3, each(`"place":"below PIZ-PALUE"`, `"place":"Pizpalügletscher"`))
    expect suggested(dora, 3) == ["1 [same_place,close_in_time]"]
  })
}

test "a correction that makes no sense or changes nothing is refused, and leaves no trace" {
  with_staff((dora, cora) => {
    _ = call(dora, `"east":2793000,"north":1139000,"received_at":"2027-03-01T07:00:00Z"`)
    before = dora.get("/incidents/1").body
    for fields in [
      `"east":null`,
      `"east":1139000`,
      `"happened_at":"2027-03-01T08:00:00Z"`,
      `"received_at":"2027-03-01T06:00:00Z"`,
      `"received_at":"2027-03-02T07:00:00Z"`,
      `"phone":"079 123 45 67"`,
      `"place":" "`,
      `"place":"a\u0000b"`,
    ] {
      expect correct_call(dora, 1, fields).status() == 400
    }

    for field in [
      "place", "radius", "happened_at", "received_at", "summary", "relation", "urgency",
    ] {
      expect correct_call(dora, 1, "\"{field}\":null").status() == 400
    }

    expect dora.patch("/calls/1", `{"place":"Val Roseg"}`).status() == 400
    for reason in ["", "ü".repeat(2_001)] {
      body = json.object().put("place", "Val Roseg").put("reason", reason).finish()
      expect dora.patch("/calls/1", body).status() == 400
    }

    for fields in [
      "",
      `"place":"Piz Palü"`,
      `"caller_name":null`,
      `"received_at":"2027-03-01T08:00:00+01:00"`,
    ] {
      expect is_refused(correct_call(dora, 1, fields), "unchanged")
    }

    expect correct_call(dora, 2, `"place":"Val Roseg"`).status() == 404
    expect corrections_of(dora, 2).status() == 404
    expect dora.get("/incidents/1").body == before

    _ = close(cora, 1)
    for place in ["Piz Palü", "Val Roseg"] {
      expect is_refused(correct_call(dora, 1, "\"place\":\"{place}\""), "closed")
    }

    expect corrections_of(dora, 1).int_at("items.size") == 0
    expect each_of(dora.get("/incidents/1"), "log.items", "kind") == ["closing", "call"]
  })
}

test "a correction keeps a field's old value just as the view showed it" {
  (field, value) = each(
    ("place", `"the \"Nose\"\n\\"`),
    ("east", "2793001"),
    ("north", "1139001"),
    ("radius", "500"),
    ("happened_at", `"0000-01-01T00:00:00.000Z"`),
    ("received_at", `"2027-03-01T09:01:00.123456Z"`),
    ("summary", `"null"`),
    ("relation", `"hut_warden"`),
    ("caller_name", `"Ürs 🏔"`),
  )
  with_staff((dora, cora) => {
    first = call(dora, `"east":2793000,"north":1139000,"caller_name":"Urs"`)
    was = first.json_at("incident.calls.0.{field}")
    expect is_refused(correct_call(cora, 1, "\"{field}\":{was}"), "unchanged")
    expect correct_call(cora, 1, "\"{field}\":{value}").status() == 204
    expect dora.get("/incidents/1").json_at("calls.0.{field}") == value
    expect changes_in(dora, 1) == ["{field} {was} {value}"]

    expect correct_call(cora, 1, "\"{field}\":{was}").status() == 204
    expect dora.get("/incidents/1").json_at("calls")
      == first.json_at("incident.calls").replace(`"correction_count":0`, `"correction_count":2`)
  })
}

test "a call's corrections are listed oldest first, with who made each, when and why" {
  with_staff((dora, cora) => {
    _ = [call(dora), correct_call(dora, 1, `"caller_name":"Urs \"Ursli\""`)]
    expect newest_line(dora, 1)
      == `Call 1 corrected: caller_name from none to "Urs "Ursli"". Reason: Misheard`
    _ = cora.patch("/calls/1", `{"caller_name":null,"reason":"That was the climber"}`)

    first = dora.get("/calls/1/corrections?limit=1")
    expect each_of(first, "items", "author_id") == ["2"] and first.is_time_near("items.0.at", 0s)
    rest = cora.get("/calls/1/corrections?after={first.text_at("next")}")
    expect each_of(rest, "items", "reason") == ["That was the climber"]
    expect rest.int_at("items.0.id") == 2 and rest.int_at("items.0.author_id") == 3
    expect rest.json_at("items.0.changes")
      == `[{"field":"caller_name","from":"Urs \"Ursli\"","to":null}]`
  })
}

fn correct_urgency(client: TestClient, call_id: Int, urgency: Str) {
  expect correct_call(client, call_id, "\"urgency\":\"{urgency}\"").status() == 204
}

test "a corrected urgency raises its incident, never lowers it, and counts in a separation" {
  with_staff((dora, cora) => {
    _ = [call(dora, urgency: "medium"), call(dora, urgency: "low"), merge(cora, 1, 2)]
    correct_urgency(dora, 2, "critical")
    expect urgency_of(dora, 1) == "critical"
    correct_urgency(dora, 2, "high")
    expect urgency_of(dora, 1) == "critical"
    expect changes_in(dora, 2, 1) == [`urgency "critical" "high"`]

    set_urgency(cora, 1, "low")
    correct_urgency(dora, 1, "low")
    expect urgency_of(dora, 1) == "low"
    correct_urgency(dora, 1, "medium")
    expect urgency_of(dora, 1) == "medium"

    expect separate(cora, 1, [2]).status() == 200
    expect urgency_of(dora, 1) == "medium" and urgency_of(dora, 2) == "high"
  })
}

test "a correction that doesn't raise the report leaves a coordinator's lowering alone" {
  with_staff((dora, cora) => {
    _ = call(dora, urgency: "critical")
    set_urgency(cora, 1, "low")
    fields = each(`"radius":9`, `"radius":9,"urgency":"critical"`, `"urgency":"high"`)
    expect correct_call(dora, 1, fields).status() == 204 and urgency_of(dora, 1) == "low"
  })
}

// ## Correcting a description

test "a name that comes later is suggested, and once it's matched only a coordinator corrects it" {
  with_staff((dora, cora) => {
    _ = call(dora, people: ["my son"], named: "Urs Müller", place: "Engadin")
    _ = call(dora, people: ["a climber"])
    expect correct_description(dora, 2, `"name":"Mueller, Urs"`).status() == 204
    expect suggested(dora, 1) == ["2 [same_name,close_in_time]"]
    expect suggested(dora, 2) == ["1 [same_name,close_in_time]"]
    expect corrections_of(dora, 2).int_at("items.0.description_id") == 2
    expect changes_in(dora, 2) == [`name null "Mueller, Urs"`]
    expect newest_line(dora, 2)
      == `Description 2 corrected: name from none to "Mueller, Urs". Reason: Misheard`

    _ = [merge(cora, 1, 2), confirm(cora, 1, 2), set_status(dora, 1, "safe")]
    id = each(1, 2)
    expect correct_description(dora, id, `"details":"in red"`).status() == 403
    expect correct_description(cora, id, `"details":"in red"`).status() == 204
    expect statuses_in(dora, 1) == ["safe"]

    shown = dora.get("/incidents/1")
    expect each_of(shown, "people.0.descriptions", "details")[id - 1] == "in red"
    expect each_of(shown, "people.0.descriptions", "name") == ["Urs Müller", "Mueller, Urs"]

    // The status is still one that was set for both.
    withdraw(cora, 1)
    expect statuses_in(dora, 1) == ["missing", "missing"]
    expect correct_description(dora, id, `"details":"in blue"`).status() == 204
  })
}

test "a name that's cleared or replaced is no longer suggested" {
  with_staff((dora, _) => {
    for place in ["A", "B"] { _ = call(dora, people: ["red"], named: "Urs", place: place) }

    name = each("null", `"Zoé"`)
    expect correct_description(dora, 2, "\"name\":{name},\"details\":\"blue\"").status() == 204
    expect suggested(dora, 1).is_empty()
    expect changes_in(dora, 2) == ["name \"Urs\" {name}", `details "red" "blue"`]
  })
}

test "a description's correction is refused as a call's is, and leaves no trace" {
  with_staff((dora, cora) => {
    merge_callers(dora, cora, 3)
    _ = [confirm(cora, 2, 3), set_status(dora, 1, "safe"), set_status(dora, 2, "safe")]
    before = dora.get("/incidents/1").body
    for fields in [`"details":null`, `"name":""`, `"name":"a\u0000b"`, `"status":"safe"`] {
      expect correct_description(dora, 1, fields).status() == 400
    }

    expect dora.patch("/descriptions/1", `{"name":"Urs"}`).status() == 400
    expect correct_description(dora, 4, `"name":"Urs"`).status() == 404
    expect is_refused(correct_description(dora, 1, `"name":null,"details":"someone"`), "unchanged")
    expect dora.get("/incidents/1").body == before

    _ = close(cora, 1)
    for fields in ["", `"name":"Urs"`] {
      expect is_refused(correct_description(dora, 1, fields), "closed")
      expect correct_description(dora, 2, fields).status() == 403
    }
  })
}
