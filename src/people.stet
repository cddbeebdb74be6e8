// The people whom an incident's callers have described, and which descriptions are of one person.
import error
import json { Json }
import sql { Row }

// Anyone who isn't `missing` is accounted for.
pub type Status = missing | safe | evacuated | deceased | not_involved
pub Status is Json
pub Status is Row

// What one caller said about one person.
pub data Description is Row {
  id: Int,
  call_id: Int,
  caller_id: Int,
  name: Text?,
  details: Text,
  status: Status = :missing,
}

// A coordinator's confirmation that two descriptions are of one person.
pub data Match is Json, Row { id: Int, first_id: Int, second_id: Int, confirmed_by: Int }

pub type People {
  pub readonly descriptions: List<Description> = [],
  pub readonly matches: List<Match> = [],
  // Each description's person, who goes by the lowest id among their descriptions.
  pub readonly persons: Map<Int, Int> = Map(),
}
  claim every one in @descriptions { @persons.has(one.id) }
  claim every _, person in @persons { @persons.has(person) }

  // Two people whom the same caller listed never count as one.
  claim every one in @descriptions {
    every other in @descriptions {
      if one.id != other.id and one.caller_id == other.caller_id {
        @persons.get(one.id) != @persons.get(other.id)
      }
    }
  }

  // Descriptions that were confirmed to match count as one.
  claim every pair in @matches {
    @persons.has(pair.first_id) and @persons.get(pair.first_id) == @persons.get(pair.second_id)
  }

  // No others do: however you divide the descriptions in two, a person is only on both sides if a
  // confirmed match is too.
  claim every side: Set<Int> {
    if every pair in @matches { side.has(pair.first_id) == side.has(pair.second_id) } {
      every id, person in @persons { side.has(id) == side.has(person) }
    }
  }

pub fn People.new() -> People {
  claim result.descriptions.is_empty() and result.matches.is_empty()

  People {}
}

pub fn People.has(self, id: Int) -> Bool { @persons.has(id) }

pub fn People.person_of(self, id: Int) -> Int {
  @persons.get(id) else panic("the description is one of this incident's")
}

pub fn People.add(edit self, description: Description) {
  require not @persons.has(description.id)
  claim @descriptions == old @descriptions + [description] and @matches == old @matches

  @descriptions.push(description)
  @persons[description.id] = description.id
}

fn People.descriptions_of(self, person: Int) -> List<Description> {
  @descriptions.filter(one => @persons.get(one.id) == person)
}

// Makes two people one, along with all that has already been matched with either.
pub fn People.confirm(edit self, pair: Match) {
  claim @descriptions == old @descriptions
  claim if succeeds { @matches == old @matches + [pair] }
  claim if fails { identical(self, old self) }

  first = @persons.get(pair.first_id) else fail not_in_one_incident()
  second = @persons.get(pair.second_id) else fail not_in_one_incident()
  if first == second {
    fail error.conflict("they already count as one", code: "already_matched")
  }

  (ones, others) = (@descriptions_of(first), @descriptions_of(second))
  if ones.any(one => others.any(other => one.caller_id == other.caller_id)) {
    fail error.conflict("the same caller listed both", code: "same_caller")
  }

  for _, edit person in @persons {
    if person == max(first, second) { person = min(first, second) }
  }

  @matches.push(pair)
}

fn not_in_one_incident() -> error.Error {
  error.conflict("both have to be in the same incident", code: "different_incidents")
}
