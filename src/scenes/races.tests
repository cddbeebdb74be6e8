// Requests that come at the same time, or are retried through failures.
import keys
import tasks
import server/scenarios { Reply, TestClient }
import ../main { test_keys, with_staff }
import ./helpers {
  a_stranger, add_task, add_team, call, changes_in, close, confirm, correct_call, correct_caller,
  correct_description, deploy, each_of, headcount, hut_phone, is_refused, lines_in, merge,
  merge_callers, merge_three_calls, move, newest_line, separate, set_status, statuses_in,
}

with scenarios
with Keys, keys.KeyChecks = test_keys()

// Sends that many requests at the same time. The test is run again for several orders of their
// steps.
fn replies_at_once(count: Size, send: concurrent fn(Int) -> Reply) -> List<Reply> {
  simulate(only: [], () => tasks.map_index(count, i => send(i)))
}

// The same, but it returns just the statuses.
fn at_once(count: Size, send: concurrent fn(Int) -> Reply) -> List<Int> {
  replies_at_once(count, send).map(reply => reply.status())
}

// Sends two different requests at the same time, and returns their statuses.
fn race(first: concurrent fn() -> Reply, second: concurrent fn() -> Reply) -> List<Int> {
  at_once(2, i => if i == 0 { first() } else { second() })
}

test "of two matches at once that would join one caller's two people, only one is confirmed" {
  with_staff((dora, cora) => {
    merge_three_calls(dora, cora)
    statuses = at_once(2, i => confirm(cora, i + 1, 3))
    expect statuses.sorted() == [201, 409] and headcount(dora, 1) == [2, 3, 3]
  })
}

test "of a false alarm and a match at the same time, only one is taken" {
  with_staff((dora, cora) => {
    merge_callers(dora, cora, 2)
    statuses = race(() => set_status(dora, 1, "not_involved"), () => confirm(cora, 1, 2))
    expect statuses == [204, 409] or statuses == [409, 201]
    expect is_refused(close(cora, 1), "person_missing")
  })
}

test "a status that's set as a match is withdrawn never counts for both" {
  with_staff((dora, cora) => {
    merge_callers(dora, cora, 2)
    _ = confirm(cora, 1, 2)
    expect race(() => set_status(dora, 1, "safe"), () => cora.delete("/matches/1")) == [204, 204]

    was_set_last = newest_line(dora, 1) == "Description 1: safe"
    expect statuses_in(dora, 1) == [if was_set_last { "safe" } else { "missing" }, "missing"]
  })
}

test "an incident isn't closed over a person, a team or a task that arrives at the same time" {
  with_staff((dora, cora) => {
    _ = [call(dora), add_team(cora, "Samedan")]
    (path, body) = each(
      ("/calls/1/people", `{"details":"another"}`),
      ("/incidents/1/deployments", `{"team_id":1}`),
      ("/incidents/1/tasks", `{"text":"Ring back"}`),
    )
    statuses = race(() => close(cora, 1), () => dora.post(path, body))
    expect statuses == [204, 409] or statuses == [409, 201]
  })
}

test "merges in a ring, all at once, leave one incident with everyone in it" {
  with_staff((dora, cora) => {
    for _ in 0..3 { _ = call(dora, people: ["someone"]) }
    statuses = at_once(3, i => merge(cora, i + 1, (i + 1) % 3 + 1))
    expect statuses.sorted() == [200, 200, 409] and headcount(dora, 1) == [1, 3, 3]
    expect dora.get("/incidents").int_at("items.size") == 1
  })
}

test "two calls at once from one number have one caller" {
  with_staff((dora, _) => {
    callers = replies_at_once(2, _ => call(dora, `"phone":"079 123 45 67"`))
      .map(reply => reply.int_at("incident.calls.0.caller_id"))
    expect callers[0] == callers[1]
  })
}

test "of a match and a correction that gives both one caller, only one is taken" {
  with_staff((dora, cora) => {
    merge_callers(dora, cora, 2)
    statuses = race(() => correct_caller(cora, 1, `"same_caller_as":2`), () => confirm(cora, 1, 2))
    expect (statuses, headcount(dora, 1)) is ([204, 409], [2, 2, 2]) | ([409, 201], [1, 1, 1])
  })
}

test "a call that comes as its caller is renumbered has the new number" {
  with_staff((dora, cora) => {
    _ = [call(dora, hut_phone), call(dora, hut_phone)]
    expect race(() => correct_caller(cora, 1, a_stranger), () => call(dora, hut_phone))
      == [204, 201]
    expect dora.get("/incidents").int_at("items.size") == 3
    newest = dora.get("/incidents").int_at("items.0.id")
    expect [1, 2, newest].map(id => dora.get("/incidents/{id}").int_at("calls.0.caller_id"))
      == [1, 2, 2]
  })
}

test "of two corrections at once, the second starts from what the first wrote" {
  with_staff((dora, _) => {
    _ = call(dora)
    expect at_once(2, i => correct_call(dora, 1, "\"radius\":{i + 1}")) == [204, 204]

    last = dora.get("/incidents/1").int_at("calls.0.radius")
    expect changes_in(dora, 1) + changes_in(dora, 1, 1)
      == ["radius 0 {3 - last}", "radius {3 - last} {last}"]
  })
}

test "a dispatcher's correction never gets in after the match that rests on it" {
  with_staff((dora, cora) => {
    merge_callers(dora, cora, 2)
    statuses = race(() => correct_description(dora, 1, `"name":"Urs"`), () => confirm(cora, 1, 2))
    expect statuses == [204, 201] or statuses == [403, 201]
    expect newest_line(dora, 1) == "Descriptions 1 and 2 are one person"
  })
}

// Starts with three incidents, of which the first has the team Rega out and an unanswered task.
fn with_team_and_task(scene: fn(TestClient, TestClient)) {
  with_staff((dora, cora) => {
    _ = [call(dora), call(dora), call(dora), add_team(cora, "Rega")]
    _ = [deploy(dora, 1, 1), add_task(dora, 1, "Ring back")]
    scene(dora, cora)
  })
}

// Returns the call of each of an incident's "deployments" or "tasks".
fn calls_with(client: TestClient, id: Int, list: Str) -> List<Text> {
  each_of(client.get("/incidents/{id}"), list, "call_id")
}

test "of two moves at once, the second starts from where the first led" {
  list = each("deployments", "tasks")
  with_team_and_task((dora, _) => {
    expect at_once(2, i => move(dora, "/{list}/1", i + 2)) == [204, 204]

    (first, last) = if calls_with(dora, 2, list).is_empty() { (2, 3) } else { (3, 2) }
    expect [1, first, last].map(id => calls_with(dora, id, list)) == [[], [], ["{last}"]]
    expect newest_line(dora, 1).contains("from call 1 to call {first}")
    for id in [2, 3] {
      expect newest_line(dora, id).contains("from call {first} to call {last}")
    }
  })
}

test "an incident isn't closed over a team or a task that's moved there at the same time" {
  list = each("deployments", "tasks")
  with_team_and_task((dora, cora) => {
    statuses = race(() => close(cora, 2), () => move(dora, "/{list}/1", 2))
    expect (statuses, [1, 2].map(id => calls_with(dora, id, list).size)) is ([204, 409], [1, 0])
      | ([409, 204], [0, 1])
  })
}

test "a return or an answer that comes with a move is logged where the team or the task ends up" {
  (list, path, body, line) = each(
    ("deployments", "/deployments/1/return", "", "Rega is back"),
    ("tasks", "/tasks/1/answer", `{"text":"Done"}`, "Task 1 answered: Done"),
  )
  with_team_and_task((dora, _) => {
    statuses = race(() => dora.post(path, body), () => move(dora, "/{list}/1", 2))
    expect statuses == [204, 204] or statuses == [204, 409]

    (here, other) = if statuses[1] == 204 { (2, 1) } else { (1, 2) }
    expect calls_with(dora, here, list) == ["{here}"] and calls_with(dora, other, list).is_empty()
    expect newest_line(dora, here) == line and not lines_in(dora, other).has(line)
  })
}

test "a team that's moved as its new call is separated ends up with that call" {
  with_team_and_task((dora, cora) => {
    _ = merge(cora, 1, 2)
    expect race(() => separate(cora, 1, [2]), () => move(dora, "/deployments/1", 2)) == [200, 204]
    expect [1, 2].map(id => calls_with(dora, id, "deployments")) == [[], ["2"]]
    for id in [1, 2] {
      expect lines_in(dora, id).count(line => line == "Rega moved from call 1 to call 2") == 1
    }
  })
}

test "whatever fails, a move that's retried happens once, and is in both logs" {
  set_time_limit(5m)
  with_team_and_task((dora, _) => {
    mover = dora.with_header("idempotency-key", "a")
    simulate(() => { _ = move(mover, "/deployments/1", 2) })

    expect move(mover, "/deployments/1", 2).status() == 204
    expect [1, 2].map(id => calls_with(dora, id, "deployments")) == [[], ["2"]]
    for id in [1, 2] {
      expect lines_in(dora, id).count(line => line.contains("moved")) == 1
    }
  })
}

test "whatever fails, a call and a merge that are retried happen once" {
  set_time_limit(5m)
  with_staff((dora, cora) => {
    _ = call(dora, people: ["red jacket"])
    (recorder, merger) =
      (dora.with_header("idempotency-key", "a"), cora.with_header("idempotency-key", "b"))
    simulate(() => {
      recorded = call(recorder, people: ["my son"])
      if recorded.end is :status(201) { _ = merge(merger, 1, recorded.int_at("call_id")) }
    })

    expect merge(merger, 1, call(recorder, people: ["my son"]).int_at("call_id")).status() == 200
    expect headcount(dora, 1) == [1, 2, 2] and dora.get("/incidents").int_at("items.size") == 1
    expect each_of(dora.get("/incidents/1"), "log.items", "kind") == ["merge", "call", "call"]
  })
}
