// The rules that the database keeps by itself, whoever writes to it.
import keys
import sql
import server/db
import server/scenarios
import server/test_db
import ../main { test_keys, with_staff }
import ../people
import ./helpers {
  add_task, add_team, call, close, confirm, correct_call, correct_description, deploy, headcount,
  merge, merge_callers, merge_three_calls, set_status,
}

with scenarios
with Keys, keys.KeyChecks = test_keys()

// Sends the statements as one transaction, as another program might. Returns "saved", the name of
// the rule that refused them, or the reason for any other refusal.
fn outcome(statements: [Sql]) -> Text {
  with db.Pool = db.new_pool(), db.Db = test_db.of_scene() {
    db.transaction(tx => {
      for statement in statements { tx.execute(db.unchecked(statement)) }
    }) catch e {
      return "{e}".trim_prefix("it broke the rule ")
    }
  }

  "saved"
}

test "the database refuses a write that would break a rule, whoever sends it" {
  with_staff((dora, cora) => {
    _ = call(dora, people: ["red", "blue"])
    _ = [call(dora), call(dora), add_team(cora, "Samedan")]
    _ = [deploy(dora, 2, 1), add_task(dora, 3, "Ring back")]
    expect outcome(["update incident set leader_id = 3"]) == "saved"
    expect outcome(["update incident set leader_id = null"]) == "it failed"
    expect outcome(["update description set person_id = 1"]) == "it already exists"
    expect outcome(["insert into deployment (call_id, team_id, is_back) values (1, 1, false)"])
      == "it already exists"
    for id in 1..=3 {
      expect outcome(["update incident set is_closed = true where id = {id}"])
        == "closed_with_nothing_left"
    }

    expect outcome(["delete from incident"]) == "a link to another record doesn't allow this change"
    expect outcome(["delete from description"]) == "description_is_kept"
    expect outcome(["delete from deployment"]) == "deployment_is_kept"
    expect outcome(["delete from task"]) == "task_is_kept"
    expect outcome(["delete from log_line"]) == "log_line_is_kept"
    expect outcome(["update log_line set text = ''"]) == "log_line_is_final"
  })
}

test "the database lets a description, a deployment or a task change only as the routes may" {
  with_staff((dora, cora) => {
    _ = [call(dora, people: ["red"]), call(dora, `"same_caller_as":1`)]
    _ = [add_team(cora, "Samedan"), add_team(cora, "Pontresina")]
    _ = [deploy(dora, 1, 1), add_task(dora, 1, "Ring back")]
    expect outcome(["update description set call_id = 2"]) == "description_stays_in_its_call"
    expect outcome(["update description set name = 'Urs'"]) == "a value is invalid"
    expect outcome(["update description set details = 'blue'"]) == "a value is invalid"
    expect outcome(["update description set status = 'Missing'"]) == "a value is invalid"
    for status in people.Status.all {
      expect outcome(["update description set status = {status}"]) == "saved"
    }

    team_rule: Str = "deployment_only_moves_or_returns"
    expect outcome(["update deployment set call_id = 2, is_back = true"]) == team_rule
    expect outcome(["update deployment set call_id = 2"]) == "saved"
    expect outcome(["update deployment set id = 2"]) == team_rule
    expect outcome(["update deployment set team_id = 2"]) == team_rule
    expect outcome(["update deployment set is_back = true"]) == "saved"
    expect outcome(["update deployment set is_back = false"]) == team_rule
    expect outcome(["update deployment set call_id = 1"]) == team_rule

    task_rule: Str = "task_only_moves_or_is_answered"
    expect outcome(["update task set call_id = 2, answer = 'Moved'"]) == task_rule
    expect outcome(["update task set call_id = 2"]) == "saved"
    expect outcome(["update task set id = 2"]) == task_rule
    expect outcome(["update task set text = 'Nothing'"]) == task_rule
    expect outcome(["update task set answer = 'Yes'"]) == "saved"
    expect outcome(["update task set answer = 'No'"]) == task_rule
    expect outcome(["update task set answer = null"]) == task_rule
    expect outcome(["update task set call_id = 1"]) == task_rule
  })
}

test "the database refuses to edit or delete a correction" {
  with_staff((dora, _) => {
    _ = [call(dora), correct_call(dora, 1, `"place":"Val Roseg"`)]
    expect outcome(["update correction set reason = 'None'"]) == "correction_is_final"
    expect outcome(["delete from correction"]) == "correction_is_kept"
  })
}

test "the database lets a description's words change only as its latest correction says" {
  with_staff((dora, _) => {
    _ = call(dora, people: ["red", "red"])
    _ = [
      correct_description(dora, 1, `"details":"blue"`),
      correct_description(dora, 1, `"details":"red"`),
    ]
    refused: Str = "a value is invalid"
    reword: Sql = "update description set details = 'blue' where id = 1"
    expect outcome([reword]) == refused

    changes: Str = `[{"field":"details","from":"red","to":"blue"}]`
    record: Sql = """
      insert into correction (call_id, description_id, author_id, reason, changes)
      values (1, 1, 2, 'By hand', {changes}::text::jsonb)
      """
    expect outcome([record, "update description set details = 'green' where id = 1"]) == refused
    expect outcome([record, "update description set details = 'blue' where id = 2"]) == refused
    expect outcome([record, reword, "update description set name = 'Urs' where id = 1"]) == refused
    expect outcome([record, reword]) == "saved"
  })
}

fn insert_match(first_id: Int, second_id: Int) -> Sql {
  "insert into confirmed_match (first_id, second_id, confirmed_by) values ({first_id}, {second_id}, 3)"
}

test "the database counts descriptions as one just when matches in their incident link them" {
  with_staff((dora, cora) => {
    merge_three_calls(dora, cora)
    _ = call(dora, people: ["someone elsewhere"])
    unlinked: Str = "person_is_linked_by_matches"
    expect outcome(["update description set person_id = 1 where id = 3"]) == unlinked
    expect outcome([insert_match(1, 3)]) == "match_is_one_person"
    expect outcome([insert_match(1, 5), "update description set person_id = 1 where id = 5"])
      == "match_is_one_person"

    // Here there are enough matches, but none of them leads to description 1.
    join: Sql = "update description set person_id = 1 where id in (3, 4)"
    expect outcome([join, insert_match(3, 4), insert_match(4, 3)]) == unlinked

    // A chain is followed in both directions, and can't lose a link or be cut by a separation.
    expect outcome([join, insert_match(4, 1), insert_match(4, 3)]) == "saved"
    expect outcome(["delete from confirmed_match where second_id = {each(1, 3)}"]) == unlinked
    expect outcome(["update description set person_id = 3 where id = 3"]) == "match_is_one_person"
    expect outcome(["update call set incident_id = 4 where id = {each(2, 3)}"])
      == "match_is_one_person"
    expect headcount(dora, 1) == [2, 2, 2]
  })
}

test "the database refuses to part descriptions and leave a status that was set for both" {
  with_staff((dora, cora) => {
    merge_callers(dora, cora, 2)
    _ = [confirm(cora, 1, 2), set_status(dora, 1, "safe"), close(cora, 1)]
    parting: List<Sql> = ["delete from confirmed_match", "update description set person_id = id"]
    expect outcome(parting) == "status_is_one_persons"

    _ = cora.post("/incidents/1/reopen", "")
    lapse: Sql = "update description set status = 'missing', set_with = '\{}'"
    expect outcome(parting + ["{lapse} where id = {each(1, 2)}"]) == "status_is_one_persons"
    expect outcome(parting + [lapse]) == "saved"
  })
}

test "the database lets nothing unaccounted for into a closed incident" {
  with_staff((dora, cora) => {
    // Incident 1 is closed over two descriptions of one person, and the next three are open.
    _ = [
      call(dora, people: ["red jacket"]),
      call(dora, people: ["my son"]),
      call(dora, people: ["lost"]),
    ]
    _ = [call(dora), call(dora), add_team(cora, "Samedan"), add_team(cora, "Pontresina")]
    _ = [deploy(dora, 4, 1), add_task(dora, 5, "Ring back")]
    _ = [merge(cora, 1, 2), set_status(dora, 1, "safe"), confirm(cora, 1, 2)]
    expect close(cora, 1).status() == 204

    left: Str = "closed_with_nothing_left"
    describe: Sql = "insert into description (id, call_id, caller_id, person_id, details, status)"
    expect outcome(["{describe} values (9, 2, 2, 9, 'another', 'missing')"]) == left
    expect outcome(["insert into deployment (call_id, team_id, is_back) values (2, 2, false)"])
      == left
    expect outcome(["insert into task (call_id, text) values (2, 'More')"]) == left
    expect outcome(["update deployment set call_id = 2"]) == left
    expect outcome(["update task set call_id = 2"]) == left
    expect outcome(["update description set status = 'missing'"]) == left
    expect outcome(["delete from confirmed_match", "update description set person_id = id"]) == left
    for id in 3..=5 {
      expect outcome(["update call set incident_id = 1 where id = {id}"]) == left
    }

    // Nor can someone who is missing be passed off as the one who was found.
    expect outcome([
      "update call set incident_id = 1 where id = 3",
      "update description set person_id = 1 where id = 3",
    ]) == "person_is_linked_by_matches"

    expect outcome(["{describe} values (9, 2, 2, 9, 'another', 'safe')"]) == "saved"
  })
}
