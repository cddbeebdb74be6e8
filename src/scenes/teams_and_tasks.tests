// Sending teams out, answering tasks, and moving either to another call.
import keys
import server/scenarios
import ../main { admin, test_keys, with_staff }
import ./helpers {
  add_task, add_team, answer, call, close, deploy, each_of, is_refused, lines_in, merge, move,
  separate, statuses_in, teams_and_tasks, urgency_of,
}

with scenarios
with Keys, keys.KeyChecks = test_keys()

// ## Teams

test "a team is out on one incident until it's back" {
  with_staff((dora, cora) => {
    _ = [call(dora), call(dora), add_team(cora, "Pontresina")]
    expect is_refused(add_team(cora, "Pontresina"), "name_taken")
    expect deploy(dora, 1, 2).status() == 400 and deploy(dora, 3, 1).status() == 404

    id = deploy(dora, 1, 1).int_at("id")
    expect dora.get("/teams").int_at("items.0.incident_id") == 1
    expect is_refused(deploy(dora, 2, 1), "team_is_out")
    expect dora.post("/deployments/{id}/return", "").status() == 204
    expect deploy(dora, 2, 1).status() == 201

    // A late report of the first return doesn't bring it back from the second.
    expect is_refused(dora.post("/deployments/{id}/return", ""), "already_back")
    expect dora.get("/teams").int_at("items.0.incident_id") == 2
  })
}

test "teams' names are compared exactly" {
  with_staff((_, cora) => {
    expect ["Samedan", "samedan"].map(name => add_team(cora, name).int_at("id")) == [1, 2]
    expect is_refused(add_team(cora, "Samedan"), "name_taken")
  })
}

test "a team follows the call that it was deployed for" {
  with_staff((dora, cora) => {
    _ = [call(dora), call(dora), add_team(cora, "Pontresina"), add_team(cora, "Samedan")]
    _ = [deploy(dora, 1, 1), merge(cora, 1, 2), deploy(dora, 2, 2)]
    expect each_of(dora.get("/incidents/1"), "deployments", "name") == ["Pontresina", "Samedan"]

    _ = separate(cora, 1, [2])
    expect each_of(dora.get("/incidents/1"), "deployments", "name") == ["Pontresina"]
    expect each_of(dora.get("/incidents/2"), "deployments", "name") == ["Samedan"]
  })
}

// ## Tasks

test "a task outlasts a merge and a separation, and is answered once" {
  with_staff((dora, cora) => {
    _ = [
      call(dora),
      call(dora),
      add_task(dora, 1, "Ask the hut"),
      add_task(dora, 2, "Find the car"),
    ]
    _ = merge(cora, 1, 2)
    expect each_of(dora.get("/incidents/1"), "tasks", "text") == ["Ask the hut", "Find the car"]
    expect answer(dora, 2, "At the pass").status() == 204
    expect is_refused(answer(cora, 2, "Gone"), "already_answered")

    _ = separate(cora, 1, [2])
    expect dora.get("/incidents/1").json_at("tasks")
      == `[{"id":1,"call_id":1,"text":"Ask the hut"}]`
    expect each_of(dora.get("/incidents/2"), "tasks", "answer") == ["At the pass"]
  })
}

// ## Moving a team or a task

test "a team that's sent on to another incident is out there alone, and comes back there" {
  with_staff((dora, cora) => {
    _ = [call(dora), call(dora), add_team(cora, "Rega"), deploy(dora, 1, 1)]
    expect move(cora, "/deployments/1", 2).status() == 204
    expect dora.get("/teams").json_at("items") == `[{"id":1,"name":"Rega","incident_id":2}]`
    expect dora.get("/incidents/1").json_at("deployments") == "[]"
    expect dora.get("/incidents/2").json_at("deployments")
      == `[{"id":1,"call_id":2,"team_id":1,"name":"Rega","is_back":false}]`
    for id in [1, 2] {
      shown = dora.get("/incidents/{id}")
      expect shown.text_at("log.items.0.kind") == "team"
      expect shown.int_at("log.items.0.author_id") == 3
      expect shown.int_at("log.items.0.incident_id") == id
    }

    expect is_refused(deploy(dora, 1, 1), "team_is_out")
    expect dora.post("/deployments/1/return", "").status() == 204

    moved = "Rega moved from call 1 to call 2"
    expect lines_in(dora, 1) == ["Call 1, Piz Palü: A fall", "Rega deployed", moved]
    expect lines_in(dora, 2) == ["Call 2, Piz Palü: A fall", moved, "Rega is back"]
  })
}

test "a team and a task that are moved within an incident go with their new call" {
  with_staff((dora, cora) => {
    _ = [call(dora), call(dora), merge(cora, 1, 2), add_team(cora, "Samedan")]
    _ = [deploy(dora, 1, 1), add_task(dora, 1, "Ring back")]
    earlier = lines_in(dora, 1)
    for what in ["/deployments/1", "/tasks/1"] { expect move(dora, what, 2).status() == 204 }

    team = `[{"id":1,"call_id":2,"team_id":1,"name":"Samedan","is_back":false}]`
    task = `[{"id":1,"call_id":2,"text":"Ring back"}]`
    expect teams_and_tasks(dora, 1) == [team, task]
    expect lines_in(dora, 1)
      == earlier
        + ["Samedan moved from call 1 to call 2", "Task 1 moved from call 1 to call 2: Ring back"]
    expect each_of(dora.get("/incidents/1"), "log.items", "kind")[..2] == ["task", "team"]

    expect separate(cora, 1, [2]).status() == 200
    expect teams_and_tasks(dora, 1) == ["[]", "[]"] and teams_and_tasks(dora, 2) == [team, task]
  })
}

test "a task that's moved there and back is in one incident, and in both logs" {
  with_staff((dora, _) => {
    text = "Ask the warden who signed out"
    _ = [call(dora), call(dora), add_task(dora, 1, text)]
    before = teams_and_tasks(dora, 1)
    for call_id in [2, 1] { expect move(dora, "/tasks/1", call_id).status() == 204 }
    expect teams_and_tasks(dora, 1) == before and teams_and_tasks(dora, 2) == ["[]", "[]"]

    moved: List<Text> = [
      "Task 1 moved from call 1 to call 2: {text}",
      "Task 1 moved from call 2 to call 1: {text}",
    ]
    expect lines_in(dora, 1)[2..] == moved and lines_in(dora, 2)[1..] == moved
  })
}

test "a moved task brings no urgency, leader or people with it" {
  with_staff((dora, cora) => {
    _ = [call(dora, urgency: "low"), call(dora, urgency: "low"), merge(cora, 1, 2)]
    _ = [call(dora, people: ["someone"], urgency: "critical"), add_task(dora, 3, "Ring back")]
    expect move(dora, "/tasks/1", 2).status() == 204

    task = `[{"id":1,"call_id":2,"text":"Ring back"}]`
    expect teams_and_tasks(dora, 1) == ["[]", task] and teams_and_tasks(dora, 3) == ["[]", "[]"]
    expect urgency_of(dora, 1) == "low" and statuses_in(dora, 1).is_empty()
    expect urgency_of(dora, 3) == "critical" and statuses_in(dora, 3) == ["missing"]
    expect [1, 3].map(id => dora.get("/incidents/{id}").text_at("leader.name")) == ["Cora", "Dora"]

    expect separate(cora, 1, [2]).status() == 200
    expect teams_and_tasks(dora, 1) == ["[]", "[]"] and teams_and_tasks(dora, 2) == ["[]", task]
  })
}

test "a move that can't be made is refused, and leaves no trace" {
  with_staff((dora, cora) => {
    // The first team is back and the first task is answered. The second of each isn't.
    _ = [call(dora), call(dora), add_team(cora, "Rega")]
    _ = [deploy(dora, 1, 1), dora.post("/deployments/1/return", ""), deploy(dora, 1, 1)]
    _ = [add_task(dora, 1, "Ask"), answer(dora, 1, "Done"), add_task(dora, 1, "Ring")]
    before = [1, 2].map(id => dora.get("/incidents/{id}").body)
    for (list, code) in [("/deployments", "already_back"), ("/tasks", "already_answered")] {
      for call_id in [1, 2] { expect is_refused(move(dora, "{list}/1", call_id), code) }
      expect is_refused(move(dora, "{list}/2", 1), "unchanged")
      expect move(admin(), "{list}/2", 2).status() == 403
      expect move(dora, "{list}/99", 2).status() == 404
      for id in [1, 2] {
        for body in [`{"call_id":99}`, `{"call_id":null}`, `{"call_id":"2"}`, `{}`] {
          expect dora.post("{list}/{id}/move", body).status() == 400
        }
      }
    }

    expect [1, 2].map(id => dora.get("/incidents/{id}").body) == before
  })
}

test "a move's body is checked first, then what's moved, and then the call that it names" {
  with_staff((dora, _) => {
    for what in ["/tasks/99", "/deployments/99"] {
      expect dora.post("{what}/move", `{}`).status() == 400
      expect move(dora, what, 999).status() == 404
    }
  })
}

test "nothing is moved into a closed incident, and what's moved holds its new one open" {
  (what, code) = each(("/deployments/1", "team_is_out"), ("/tasks/1", "task_unanswered"))
  with_staff((dora, cora) => {
    _ = [call(dora), call(dora), close(cora, 2), add_team(cora, "Rega")]
    _ = if what == "/tasks/1" { add_task(dora, 1, "Ask") } else { deploy(dora, 1, 1) }
    before = [1, 2].map(id => dora.get("/incidents/{id}").body)
    expect is_refused(move(dora, what, 2), "closed")
    expect [1, 2].map(id => dora.get("/incidents/{id}").body) == before

    _ = cora.post("/incidents/2/reopen", "")
    expect move(dora, what, 2).status() == 204
    expect close(cora, 1).status() == 204 and is_refused(close(cora, 2), code)
  })
}

test "a team that's back or an answered task is refused as that, even in a closed incident" {
  with_staff((dora, cora) => {
    _ = [call(dora), call(dora), add_team(cora, "Rega"), deploy(dora, 1, 1)]
    _ = [dora.post("/deployments/1/return", ""), add_task(dora, 1, "Ask"), answer(dora, 1, "Done")]
    expect close(cora, each(1, 2)).status() == 204
    expect is_refused(move(dora, "/deployments/1", 2), "already_back")
    expect is_refused(move(dora, "/tasks/1", 2), "already_answered")
  })
}
