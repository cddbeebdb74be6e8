// When an incident can close, and what a closed one still takes.
import keys
import server/scenarios
import ../main { test_keys, with_staff }
import ./helpers {
  add_task, add_team, answer, call, close, confirm, deploy, is_refused, merge, note, separate,
  set_status,
}

with scenarios
with Keys, keys.KeyChecks = test_keys()

test "an incident closes only when nobody is missing, no team is out and no task is open" {
  with_staff((dora, cora) => {
    _ = [call(dora, people: ["red jacket"]), call(dora, people: ["my son"])]
    _ = [
      add_team(cora, "Samedan"),
      deploy(dora, 2, 1),
      add_task(dora, 2, "Ring back"),
      merge(cora, 1, 2),
    ]
    _ = set_status(dora, 1, "safe")
    expect is_refused(close(cora, 1), "person_missing")
    _ = confirm(cora, 1, 2)
    expect is_refused(close(cora, 1), "team_is_out")
    _ = dora.post("/deployments/1/return", "")
    expect is_refused(close(cora, 1), "task_unanswered")
    _ = answer(dora, 1, "Done")
    expect close(dora, 1).status() == 403 and close(cora, 1).status() == 204
    expect dora.get("/incidents/2").json_at("is_closed") == "true"
  })
}

test "one team's return or one task's answer doesn't stand for another's" {
  with_staff((dora, cora) => {
    _ = [call(dora), add_team(cora, "Pontresina"), add_team(cora, "Samedan")]
    _ = [
      deploy(dora, 1, 1),
      deploy(dora, 1, 2),
      add_task(dora, 1, "Ask"),
      add_task(dora, 1, "Ring"),
    ]
    (first, second) = each((1, 2), (2, 1))
    expect dora.post("/deployments/{first}/return", "").status() == 204
    expect is_refused(close(cora, 1), "team_is_out")
    expect dora.post("/deployments/{second}/return", "").status() == 204

    expect answer(dora, first, "Done").status() == 204
    expect is_refused(close(cora, 1), "task_unanswered")
    expect answer(dora, second, "Done").status() == 204 and close(cora, 1).status() == 204
  })
}

test "a closed incident takes nothing but notes until it's reopened" {
  with_staff((dora, cora) => {
    _ = [call(dora, people: ["red jacket"]), call(dora, people: ["my son"])]
    _ = [
      add_team(cora, "Samedan"),
      merge(cora, 1, 2),
      confirm(cora, 1, 2),
      set_status(dora, 1, "safe"),
      close(cora, 1),
    ]
    for refused in [
      set_status(dora, 1, "missing"),
      set_status(dora, 1, "not_involved"),
      dora.post("/calls/1/people", `{"details":"another"}`),
      cora.delete("/matches/1"),
      deploy(dora, 1, 1),
      add_task(dora, 1, "More"),
      separate(cora, 1, [2]),
      close(cora, 1),
    ] {
      expect is_refused(refused, "closed")
    }

    note(dora, 1, "The family says thanks")
    expect cora.post("/incidents/1/reopen", "").status() == 204
    expect is_refused(cora.post("/incidents/1/reopen", ""), "already_open")
    expect set_status(dora, 1, "missing").status() == 204
  })
}

test "merging a late call into a closed incident opens it again" {
  with_staff((dora, cora) => {
    _ = [call(dora), close(cora, 1)]
    expect merge(cora, 1, call(dora, people: ["my son"]).int_at("call_id")).status() == 200
    expect dora.get("/incidents/1").json_at("is_closed") == "false"
    expect is_refused(close(cora, 1), "person_missing")
  })
}
