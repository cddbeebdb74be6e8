// Merging incidents, and separating them again.
import keys
import server/scenarios
import ../main { admin, test_keys, with_staff }
import ./helpers {
  call, confirm, each_of, headcount, is_refused, merge, merge_three_calls, note, separate,
  set_status, set_urgency,
}

with scenarios
with Keys, keys.KeyChecks = test_keys()

// ## Merging

test "a merged incident has the higher urgency, one leader, everyone and the whole log" {
  with_staff((dora, cora) => {
    _ = call(dora, people: ["red jacket", "blue helmet"], urgency: "low")
    _ = call(dora, people: ["my son"], urgency: "critical")
    note(dora, 1, "Fog")
    expect merge(cora, 2, 1).int_at("id") == 1

    shown = dora.get("/incidents/1")
    expect shown.text_at("urgency") == "critical" and shown.text_at("leader.name") == "Cora"
    expect each_of(shown, "log.items", "kind") == ["merge", "note", "call", "call"]
    expect headcount(dora, 1) == [2, 3, 3]

    // Someone who still has the other number reaches the same incident.
    expect dora.get("/incidents/2").body == shown.body
  })
}

test "a merge needs a coordinator, two incidents and a leader" {
  with_staff((dora, cora) => {
    _ = [call(dora), call(dora)]
    expect merge(dora, 1, 2).status() == 403 and merge(admin(), 1, 2).status() == 403
    expect merge(cora, 1, 3).status() == 404
    expect merge(cora, 1, 2, leader_id: each(1, 99)).status() == 400
    expect is_refused(merge(cora, 1, 1), "already_merged")
    expect merge(cora, 1, 2).status() == 200
    expect is_refused(merge(cora, 2, 1), "already_merged")
  })
}

test "a coordinator changes the leader and the urgency" {
  with_staff((dora, cora) => {
    _ = call(dora)
    expect cora.put("/incidents/1/leader", `{"leader_id":3}`).status() == 204
    set_urgency(cora, 1, "low")

    shown = dora.get("/incidents/1")
    expect shown.int_at("leader.id") == 3 and shown.text_at("urgency") == "low"
    expect shown.text_at("calls.0.reported_urgency") == "medium"
  })
}

// ## Separating

test "after a wrong merge is undone, the person who wasn't found is missing again" {
  with_staff((dora, cora) => {
    merge_three_calls(dora, cora)
    _ = [set_status(dora, 1, "evacuated"), confirm(cora, 1, 3), confirm(cora, 3, 4)]
    expect separate(cora, 1, [3]).body == `{"remaining_id":1,"separated_id":3}`
    expect headcount(dora, 1) == [2, 2, 1] and headcount(dora, 3) == [1, 1, 1]
    expect dora.get("/incidents/1").int_at("leader.id") == 3
    expect dora.get("/incidents/3").int_at("leader.id") == 2

    // The match that crossed doesn't come back by itself.
    expect merge(cora, 1, 3).status() == 200 and headcount(dora, 1) == [2, 3, 2]
  })
}

test "both sides keep the log from the time that they were one" {
  with_staff((dora, cora) => {
    _ = [call(dora), call(dora), merge(cora, 1, 2)]
    note(dora, 1, "together")
    expect separate(cora, 1, [1]).body == `{"remaining_id":2,"separated_id":1}`
    note(dora, 2, "apart")

    together: List<Text> = ["separation", "note", "merge", "call"]
    expect each_of(dora.get("/incidents/1"), "log.items", "kind") == together
    expect each_of(dora.get("/incidents/2"), "log.items", "kind")[1..] == together

    _ = merge(cora, 1, 2)
    expect each_of(dora.get("/incidents/1"), "log.items", "text").count(text => text == "together")
      == 1
  })
}

test "a separated call is as urgent as it was reported, even if the whole was calmed down" {
  with_staff((dora, cora) => {
    _ = [call(dora, urgency: "low"), call(dora, urgency: "critical"), merge(cora, 1, 2)]
    set_urgency(cora, 1, "medium")
    expect separate(cora, 1, [2]).status() == 200
    expect [1, 2].map(id => dora.get("/incidents/{id}").text_at("urgency"))
      == ["medium", "critical"]
  })
}

test "a separation needs a coordinator, and some of the incident's calls on each side" {
  with_staff((dora, cora) => {
    _ = [call(dora), call(dora), call(dora), merge(cora, 1, 2)]
    expect separate(dora, 1, [2]).status() == 403
    expect is_refused(separate(cora, 1, [2, 3]), "not_in_incident")
    expect is_refused(separate(cora, 1, []), "nothing_to_separate")
    expect is_refused(separate(cora, 1, [2, 1]), "nothing_to_separate")
    expect separate(cora, 1, [2, 2]).status() == 200
  })
}
