import random

// The descriptions are numbered from 1, and each is by the caller at its position.
fn described_by(callers: [Int]) -> People {
  var people = People.new()
  for at, caller_id in callers {
    people.add(Description { id: at + 1, call_id: caller_id, caller_id, name: none, details: "" })
  }

  people
}

// Returns "ok" or the code of the refusal. The match's id is its descriptions' ids, side by side.
fn People.try_match(edit self, first_id: Int, second_id: Int) -> Text {
  @confirm(Match { id: first_id * 10 + second_id, first_id, second_id, confirmed_by: 1 }) catch e {
    return e.client_code()
  }

  "ok"
}

fn People.person_ids(self) -> List<Int> { @descriptions.map(one => @person_of(one.id)) }

test "descriptions count as one only once they're matched" {
  var people = described_by([1, 2, 3])
  expect people.person_ids() == [1, 2, 3]
  expect people.try_match(3, 2) == "ok" and people.person_ids() == [1, 2, 2]
  expect people.try_match(1, 3) == "ok" and people.person_ids() == [1, 1, 1]
  expect people.try_match(1, 2) == "already_matched" and people.try_match(1, 1) == "already_matched"
  expect people.try_match(1, 4) == "different_incidents"
}

test "one caller's two people stay apart, even by way of other callers" {
  var people = described_by([1, 1, 2, 3])
  expect people.try_match(1, 2) == "same_caller"
  expect people.try_match(1, 3) == "ok" and people.try_match(2, 4) == "ok"
  expect people.try_match(3, 2) == "same_caller" and people.try_match(3, 4) == "same_caller"
  expect people.person_ids() == [1, 2, 1, 2]
}

fn People.counts(self) -> (Int, Int, Int) {
  count = @headcount()
  (count.at_least, count.at_most, count.missing_at_most)
}

test "the possible number of people narrows with each match" {
  expect People.new().counts() == (0, 0, 0) and People.new().are_all_accounted_for()

  var people = described_by([1, 1, 2, 2, 3])
  expect people.counts() == (2, 5, 5)
  expect people.try_match(1, 3) == "ok" and people.counts() == (2, 4, 4)
  people.set_status(3, :safe)
  expect people.counts() == (2, 4, 3)
}

test "a person has one status, through whichever description it's set" {
  var people = described_by([1, 2])
  people.set_status(1, :safe)
  expect not people.are_all_accounted_for()
  expect people.try_match(1, 2) == "ok" and people.are_all_accounted_for()

  people.set_status(2, :evacuated)
  expect people.list().map(person => person.status) == [Status.evacuated]
  people.set_status(1, :missing)
  expect not people.are_all_accounted_for()
}

test "someone who is safe isn't matched with someone who has died" {
  var people = described_by([1, 2, 3])
  people.set_status(1, :safe)
  people.set_status(2, :deceased)
  expect people.try_match(1, 3) == "ok" and people.try_match(3, 2) == "statuses_differ"
}

test "someone who isn't involved is refused a match, after any other refusal" {
  var people = described_by([1, 1, 2, 3, 4])
  people.set_status(1, :not_involved)
  people.set_status(4, :safe)
  people.set_status(5, :not_involved)
  expect [1, 2, 3, 4, 5, 6].map(id => people.try_match(1, id)) == [
    "already_matched", "same_caller", "not_involved", "statuses_differ", "not_involved",
    "different_incidents",
  ]
}

test "when a match is withdrawn, only one who was found before it stays accounted for" {
  var people = described_by([1, 2, 3])
  people.set_status(1, :safe)
  expect people.try_match(1, 2) == "ok" and people.try_match(2, 3) == "ok"
  expect people.counts() == (1, 1, 0)

  apart = people.without_match(12)
  expect apart.person_ids() == [1, 2, 2]
  expect apart.list().map(person => person.status) == [Status.safe, :missing]

  people.set_status(1, :safe)
  expect people.without_match(each(12, 23)).counts() == (1, 2, 2)
}

test "two descriptions that were only linked by a third come apart when it leaves" {
  var people = described_by([1, 2, 3])
  expect people.try_match(1, 2) == "ok" and people.try_match(2, 3) == "ok"

  (ends, middle) = people.split([2])
  expect ends.person_ids() == [1, 3] and middle.person_ids() == [2]

  (rest, first) = people.split([1])
  expect rest.person_ids() == [2, 2] and rest.along_with(first).person_ids() == [2, 2, 1]
}

// ## Drawn histories

// What a dispatcher said, and the descriptions that counted as one when they said it.
data Finding { status: Status, ids: List<Int> }

fn People.same_person(self, id: Int) -> List<Int> {
  @descriptions.map(one => one.id).filter(other => @person_of(other) == @person_of(id))
}

// Five callers' descriptions are matched, marked, and parted again in both ways.
test "someone is accounted for just while a finding about them hasn't been put in doubt" (
  seed: u32,
) {
  var rng = random.new(seed), people = described_by([1, 2, 3, 4, 5]), findings = List<Finding>()
  for _ in 0..60 {
    (id, other_id) = (1 + rng.below(5), 1 + rng.below(5))
    match rng.below(8) {
      0..=3 => _ = people.try_match(id, other_id)
      4 | 5 => {
        status = if rng.below(2) == 0 { Status.safe } else { Status.all[rng.below(5)] }
        ids = people.same_person(id)
        if status == :not_involved and ids.size > 1 {
          expect people.set_status(id, status) fails error.Error { status: 409, .. }
          continue
        }

        people.set_status(id, status)
        findings.retain(earlier => not earlier.ids.any(one => ids.has(one)))
        findings.push(Finding { status, ids })
      }
      6 => people = people.without_match(rng.choice(people.matches)?.id else continue)
      else => {
        (staying, leaving) = people.split([id, other_id])
        people = staying.along_with(leaving)
      }
    }

    findings.retain(found => found.ids.all(one => people.same_person(found.ids[0]).has(one)))
    for person in people.list() {
      about = findings.first_where(found => {
        found.status != :missing and person.descriptions.any(one => found.ids.has(one.id))
      })

      expect person.status == (about?.status else :missing)
      expect person.status != :not_involved or person.descriptions.size == 1
    }
  }
}
