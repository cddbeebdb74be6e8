// Which descriptions count as one person, and what that means for their status.
import keys
import server/scenarios
import ../main { test_keys, with_staff }
import ./helpers {
  call, close, confirm, each_of, headcount, is_refused, merge, merge_callers, merge_three_calls,
  newest_line, separate, set_status, statuses_in, withdraw,
}

with scenarios
with Keys, keys.KeyChecks = test_keys()

// ## Matching

test "a coordinator confirms a match, and can take it back" {
  with_staff((dora, cora) => {
    merge_three_calls(dora, cora)
    expect confirm(dora, 1, 3).status() == 403
    id = confirm(cora, 1, 3).int_at("id")
    expect set_status(dora, 3, "safe").status() == 204 and headcount(dora, 1) == [2, 3, 2]

    shown = dora.get("/incidents/1")
    expect each_of(shown, "people.0.descriptions", "details") == ["red jacket", "a guest in red"]
    expect shown.text_at("people.0.status") == "safe"
      and shown.int_at("matches.0.confirmed_by") == 3

    expect dora.delete("/matches/{id}").status() == 403
    expect cora.delete("/matches/{id}").status() == 204 and headcount(dora, 1) == [2, 4, 4]
    expect cora.delete("/matches/{id}").status() == 404
  })
}

test "two people from one caller aren't matched, whether in one call or in two" {
  with_staff((dora, cora) => {
    merge_three_calls(dora, cora)
    expect is_refused(confirm(cora, 1, 2), "same_caller")
    expect confirm(cora, 1, 3).status() == 201 and is_refused(confirm(cora, 3, 2), "same_caller")

    again = call(dora, `"same_caller_as":1`, people: ["a third climber"]).int_at("call_id")
    expect is_refused(confirm(cora, 4, 5), "different_incidents")
    expect merge(cora, 1, again).status() == 200 and is_refused(confirm(cora, 2, 5), "same_caller")
  })
}

test "one caller's two people aren't matched, though the number was typed in two ways" {
  (first, second) = each(
    ("079 123 45 67", "79 123 45 67"),
    ("+49 171 1234567", "+49 0171 1234567"),
    ("+39 0471 123456", "+39 (0)471 123456"),
    ("079 123 45 67", "(+41) 79 123 45 67"),
  )
  with_staff((dora, cora) => {
    for phone in [first, second] {
      expect call(dora, "\"phone\":\"{phone}\"", people: ["someone"]).status() == 201
    }

    expect merge(cora, 1, 2).status() == 200
    expect is_refused(confirm(cora, 1, 2), "same_caller") and headcount(dora, 1) == [2, 2, 2]
  })
}

// ## A match that turns out to be wrong

test "a rescue counts for neither of two who were matched, once they're separated" {
  with_staff((dora, cora) => {
    merge_callers(dora, cora, 2)
    _ = [confirm(cora, 1, 2), set_status(dora, each(1, 2), "evacuated")]
    expect statuses_in(dora, 1) == ["evacuated"]
    expect separate(cora, 1, [2]).status() == 200
    for id in [1, 2] {
      expect statuses_in(dora, id) == ["missing"]
      expect newest_line(dora, id)
        == "Separated into incident 1, and incident 2 led by Dora. Missing again: descriptions 1, 2"

      refused = close(cora, id)
      expect is_refused(refused, "person_missing")
    }
  })
}

test "a status that has lapsed doesn't come back with the match" {
  with_staff((dora, cora) => {
    merge_callers(dora, cora, 2)
    _ = [confirm(cora, 1, 2), set_status(dora, 1, "safe")]
    withdraw(cora, 1)
    expect headcount(dora, 1) == [1, 2, 2]
    expect confirm(cora, 1, 2).status() == 201 and statuses_in(dora, 1) == ["missing"]
  })
}

test "a status from before a match outlasts it, unless it was replaced in between" {
  with_staff((dora, cora) => {
    merge_callers(dora, cora, 2)
    _ = [set_status(dora, 2, "evacuated"), confirm(cora, 1, 2)]
    withdraw(cora, 1)
    expect statuses_in(dora, 1) == ["missing", "evacuated"]
    expect newest_line(dora, 1)
      == "Descriptions 1 and 2 no longer count as one person. Missing again: description 1"

    _ = [confirm(cora, 1, 2), set_status(dora, 2, "deceased")]
    withdraw(cora, 2)
    expect statuses_in(dora, 1) == ["missing", "missing"]
    expect newest_line(dora, 1).ends_with("Missing again: descriptions 1, 2")

    // Here both were missing all along.
    withdraw(cora, confirm(cora, 1, 2).int_at("id"))
    expect newest_line(dora, 1) == "Descriptions 1 and 2 no longer count as one person"
  })
}

test "two who were marked together keep their status when a later match is separated" {
  with_staff((dora, cora) => {
    merge_callers(dora, cora, 3)
    _ = [confirm(cora, 1, 2), set_status(dora, 1, "evacuated"), confirm(cora, 3, 2)]
    expect separate(cora, 1, [3]).status() == 200
    expect statuses_in(dora, 3) == ["missing"] and statuses_in(dora, 1) == ["evacuated"]
    expect newest_line(dora, 3).ends_with("Missing again: description 3")
    expect close(cora, 1).status() == 204

    // Whom a status was set with isn't shown.
    expect dora.get("/incidents/1").json_at("people.0.descriptions.1")
      == `{"id":2,"call_id":2,"caller_id":2,"details":"someone","status":"evacuated"}`
  })
}

test "someone whose status lapses is still accounted for by another that stands" {
  with_staff((dora, cora) => {
    merge_callers(dora, cora, 3)
    _ = [confirm(cora, 1, 2), set_status(dora, 1, "safe")]
    _ = [set_status(dora, 3, "safe"), confirm(cora, 3, 2)]
    withdraw(cora, 1)
    expect statuses_in(dora, 1) == ["missing", "safe"]
    expect newest_line(dora, 1).ends_with("Missing again: description 1")
    expect each_of(dora.get("/incidents/1"), "people.1.descriptions", "id") == ["2", "3"]
  })
}

// ## False alarms

test "someone who is matched can't be marked as not involved" {
  with_staff((dora, cora) => {
    merge_callers(dora, cora, 2)
    _ = confirm(cora, 1, 2)
    before = dora.get("/incidents/1").body
    refused = set_status(dora, each(1, 2), "not_involved")
    expect is_refused(refused, "is_matched") and refused.contains("withdraw its matches first")
    expect dora.get("/incidents/1").body == before

    withdraw(cora, 1)
    expect set_status(dora, 1, "not_involved").status() == 204
    expect headcount(dora, 1) == [1, 1, 1]
    expect is_refused(close(cora, 1), "person_missing")
  })
}

test "someone who isn't involved can't be matched until they're missing again" {
  with_staff((dora, cora) => {
    merge_callers(dora, cora, 2)
    _ = set_status(dora, 1, "not_involved")
    (first, second) = each((1, 2), (2, 1))
    expect is_refused(confirm(cora, first, second), "not_involved")
    expect is_refused(close(cora, 1), "person_missing")

    _ = set_status(dora, 1, "missing")
    expect confirm(cora, first, second).status() == 201
  })
}

test "someone who isn't involved is listed and accounted for, but not counted" {
  with_staff((dora, cora) => {
    _ = call(dora, people: ["red jacket", "blue helmet", "a child"])
    _ = [set_status(dora, 1, "not_involved"), set_status(dora, 2, "safe")]
    expect statuses_in(dora, 1) == ["not_involved", "safe", "missing"]
    expect headcount(dora, 1) == [2, 2, 1]

    for id in [2, 3] { _ = set_status(dora, id, "not_involved") }
    expect headcount(dora, 1) == [0, 0, 0] and close(cora, 1).status() == 204
  })
}
