// Correcting who made a call, and from which number.
import keys
import server/scenarios
import ../main { test_keys, with_staff }
import ./helpers {
  a_stranger, call, callers_of, changes_in, close, confirm, correct_caller, corrections_of,
  headcount, hut_phone, is_refused, merge, merge_callers, newest_line, phone_of, set_status,
  statuses_in, withdraw,
}

with scenarios
with Keys, keys.KeyChecks = test_keys()

test "two witnesses who borrowed the hut's phone can be told apart, and then matched" {
  with_staff((dora, cora) => {
    for _ in 0..3 { _ = call(dora, hut_phone, people: ["someone"]) }
    _ = [merge(cora, 1, 2), set_status(dora, 3, "safe")]
    expect close(cora, 3).status() == 204
    expect headcount(dora, 1) == [2, 2, 2] and is_refused(confirm(cora, 1, 2), "same_caller")

    expect correct_caller(dora, 1, a_stranger).status() == 403
    expect correct_caller(cora, 1, a_stranger).status() == 204
    expect callers_of(dora, 3) == [1, 2, 2]
    expect not dora.get("/incidents/1").json_at("calls.0").contains("phone")
    expect [2, 3].map(id => corrections_of(dora, id).int_at("items.size")) == [0, 0]
    expect newest_line(dora, 3) == "Closed"
    expect headcount(dora, 1) == [1, 2, 2] and confirm(cora, 1, 2).status() == 201
    expect changes_in(dora, 1) == [`phone "+41818420000" null`, "same_caller_as 2 null"]
  })
}

test "a caller isn't corrected to one who described the same person, even by way of a third" {
  with_staff((dora, cora) => {
    merge_callers(dora, cora, 3)
    _ = [confirm(cora, 1, 2), confirm(cora, 2, 3)]
    before = dora.get("/incidents/1").body
    (id, other_id) = each((3, 1), (1, 3))
    refused = correct_caller(cora, id, "\"same_caller_as\":{other_id}")
    expect is_refused(refused, "same_caller") and refused.contains("withdraw the match first")
    expect dora.get("/incidents/1").body == before

    withdraw(cora, 2)
    expect correct_caller(cora, id, "\"same_caller_as\":{other_id}").status() == 204
    expect callers_of(dora, 3) == [1, 2, 1] and headcount(dora, 1) == [2, 2, 2]
    expect is_refused(confirm(cora, 2, 3), "same_caller")
  })
}

test "a corrected caller is decided against all other calls, and known so when they ring again" {
  with_staff((dora, cora) => {
    (p, q) = (`"phone":"079 123 45 67"`, `"phone":"078 000 00 00"`)
    _ = [call(dora, p), call(dora, q), call(dora)]
    expect is_refused(correct_caller(cora, 3, p + `,"same_caller_as":2`), "another_caller")
    expect correct_caller(cora, 3, p).status() == 204 and callers_of(dora, 3) == [1, 2, 1]
    expect is_refused(correct_caller(cora, 3, p), "unchanged")

    expect is_refused(correct_caller(cora, 1, `"same_caller_as":2`), "another_caller")
    expect correct_caller(cora, 1, `"phone":null,"same_caller_as":2`).status() == 204
    expect changes_in(dora, 1) == [`phone "+41791234567" null`, "same_caller_as 3 2"]
    _ = [call(dora, p), call(dora, q)]
    expect callers_of(dora, 5) == [1, 1, 3, 3, 1]
  })
}

test "a call's own number doesn't make it another caller's, and may change by itself" {
  with_staff((dora, cora) => {
    _ = [call(dora, hut_phone), call(dora)]
    expect correct_caller(cora, 1, hut_phone + `,"same_caller_as":2`).status() == 204
    expect changes_in(dora, 1) == ["same_caller_as null 2"]
    expect correct_caller(cora, 1, `"phone":"1414","same_caller_as":2`).status() == 204
    expect changes_in(dora, 1, 1) == [`phone "+41818420000" "1414"`]
    _ = call(dora, hut_phone)
    expect callers_of(dora, 3) == [1, 1, 3]
  })
}

test "a call may join the caller of one whom its former caller's other call is matched with" {
  with_staff((dora, cora) => {
    for fields in ["", `"same_caller_as":1`, ""] { _ = call(dora, fields, people: ["someone"]) }
    _ = [merge(cora, 1, 2), merge(cora, 1, 3), confirm(cora, 2, 3), set_status(dora, 2, "safe")]
    expect correct_caller(cora, 1, `"same_caller_as":3`).status() == 204
    expect callers_of(dora, 3) == [1, 2, 1] and statuses_in(dora, 1) == ["missing", "safe"]
  })
}

test "a caller's correction that makes no sense is refused, and closed comes before any conflict" {
  with_staff((dora, cora) => {
    _ = [call(dora, hut_phone), call(dora), call(dora)]
    before = dora.get("/incidents/3").body
    for fields in [`"same_caller_as":3`, `"same_caller_as":4`, `"phone":"unknown"`, `"place":"A"`] {
      expect correct_caller(cora, 3, fields).status() == 400
    }

    expect cora.put("/calls/3/caller", "\{{hut_phone}}").status() == 400
    expect correct_caller(cora, 4).status() == 404
    expect is_refused(correct_caller(cora, 3), "unchanged")
    expect dora.get("/incidents/3").body == before

    _ = close(cora, 3)
    for fields in ["", hut_phone, hut_phone + `,"same_caller_as":2`] {
      expect is_refused(correct_caller(cora, 3, fields), "closed")
    }
  })
}

test "adding a phone number doesn't part a call from its caller" {
  with_staff((dora, cora) => {
    for fields in ["", `"same_caller_as":1`] { _ = call(dora, fields, people: ["someone"]) }
    _ = merge(cora, 1, 2)
    expect correct_caller(cora, 1, `"phone":"078 555 00 11"`).status() == 204
    expect changes_in(dora, 1) == [`phone null "+41785550011"`]
    expect callers_of(dora, 2) == [1, 1] and headcount(dora, 1) == [2, 2, 2]
    expect is_refused(confirm(cora, 1, 2), "same_caller")
  })
}

test "a call's number and its caller are each corrected without the other" {
  with_staff((dora, cora) => {
    for _ in 0..2 {
      _ = call(dora, `"phone":"079 123 45 67"`, people: ["someone"])
    }

    expect correct_caller(cora, 2, `"phone":"078 555 00 22"`).status() == 204
    expect phone_of(dora, 2) == "+41785550022" and callers_of(dora, 2) == [1, 1]
    expect correct_caller(cora, 2, `"same_caller_as":null`).status() == 204
    expect phone_of(dora, 2) == "+41785550022" and callers_of(dora, 2) == [1, 2]
    expect is_refused(correct_caller(cora, 2), "unchanged")
    expect correct_caller(cora, 2, `"phone":null`).status() == 204
    expect phone_of(dora, 2) is none and callers_of(dora, 2) == [1, 2]
  })
}

test "another caller's number takes a call from its caller only if it's asked to, or is alone" {
  with_staff((dora, cora) => {
    phone: Str = `"phone":"079 123 45 67"`
    for fields in [phone, `"phone":"078 555 00 22"`, "", `"same_caller_as":3`] {
      _ = call(dora, fields, people: ["someone"])
    }

    expect correct_caller(cora, 2, `"same_caller_as":1`).status() == 204
    expect phone_of(dora, 2) == "+41785550022" and callers_of(dora, 4) == [1, 1, 3, 3]
    expect is_refused(correct_caller(cora, 4, phone), "another_caller")
    expect correct_caller(cora, 4, phone + `,"same_caller_as":null`).status() == 204
    expect callers_of(dora, 4) == [1, 1, 3, 1]
    expect correct_caller(cora, 3, phone).status() == 204 and callers_of(dora, 4) == [1, 1, 1, 1]
  })
}

test "two phones that have each rung twice take three corrections to join" {
  with_staff((dora, cora) => {
    (one, other) = (`"phone":"078 555 00 33"`, `"phone":"078 555 00 44"`)
    for phone in [one, one, other, other] { _ = call(dora, phone) }
    expect is_refused(correct_caller(cora, 3, `"same_caller_as":1`), "another_caller")

    expect correct_caller(cora, 3, `"same_caller_as":1,"phone":null`).status() == 204
    expect correct_caller(cora, 4, `"same_caller_as":1`).status() == 204
    expect correct_caller(cora, 3, other).status() == 204
    expect callers_of(dora, 4) == [1, 1, 1, 1]
    for id in [1, 2] { expect phone_of(dora, id) == "+41785550033" }
    for id in [3, 4] { expect phone_of(dora, id) == "+41785550044" }
    expect call(dora, other).int_at("incident.calls.0.caller_id") == 1
  })
}

test "a foreign number without its + is refused, in a new call and in a correction" {
  with_staff((dora, cora) => {
    _ = call(dora, hut_phone)
    before = dora.get("/incidents/1").body
    for typed in ["423 791 23 46", "347 123 4567", "0171 1234567"] {
      phone = "\"phone\":\"{typed}\""
      for refused in [call(dora, phone), correct_caller(cora, 1, phone)] {
        expect refused.status() == 400 and refused.text_at("field") == "phone"
        expect refused.text_at("error") == "phone: needs a + and the country's code"
      }
    }

    expect dora.get("/incidents/1").body == before
    for typed in [
      "+423 791 23 46", "00423 791 23 46", "+49 171 1234567", "49 171 1234567", "079 123 45 67",
      "79 123 45 67", "1414",
    ] {
      expect call(dora, "\"phone\":\"{typed}\"").status() == 201
    }

    expect callers_of(dora, 8) == [1, 2, 2, 4, 4, 6, 6, 8]
  })
}
