// The descriptions are numbered from 1, and each is by the caller at its position.
fn described_by(callers: [Int]) -> People {
  var people = People.new()
  for at, caller_id in callers {
    people.add(Description { id: at + 1, call_id: caller_id, caller_id, name: none, details: "" })
  }

  people
}

// Returns "ok" or the code of the refusal. The match's id is its descriptions' ids, side by side.
fn People.try_match(edit self, first_id: Int, second_id: Int) -> Text {
  @confirm(Match { id: first_id * 10 + second_id, first_id, second_id, confirmed_by: 1 }) catch e {
    return e.client_code()
  }

  "ok"
}

fn People.person_ids(self) -> List<Int> { @descriptions.map(one => @person_of(one.id)) }

test "descriptions count as one only once they're matched" {
  var people = described_by([1, 2, 3])
  expect people.person_ids() == [1, 2, 3]
  expect people.try_match(3, 2) == "ok" and people.person_ids() == [1, 2, 2]
  expect people.try_match(1, 3) == "ok" and people.person_ids() == [1, 1, 1]
  expect people.try_match(1, 2) == "already_matched" and people.try_match(1, 1) == "already_matched"
  expect people.try_match(1, 4) == "different_incidents"
}

test "one caller's two people stay apart, even by way of other callers" {
  var people = described_by([1, 1, 2, 3])
  expect people.try_match(1, 2) == "same_caller"
  expect people.try_match(1, 3) == "ok" and people.try_match(2, 4) == "ok"
  expect people.try_match(3, 2) == "same_caller" and people.try_match(3, 4) == "same_caller"
  expect people.person_ids() == [1, 2, 1, 2]
}
