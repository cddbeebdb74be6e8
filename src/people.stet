// The people whom an incident's callers have described, and which descriptions are of one person.
import error
import json { Json }
import sql { Row }

part proofs/people

// Anyone who isn't `missing` is accounted for.
pub type Status = missing | safe | evacuated | deceased | not_involved
pub Status is Json
pub Status is Row

fn Status.contradicts(self, other: Status) -> Bool {
  self != :missing and other != :missing and self != other
}

// What one caller said about one person.
pub data Description is Row {
  id: Int,
  call_id: Int,
  caller_id: Int,
  name: Text?,
  details: Text,
  status: Status = :missing,
  set_with: List<Int> = [],  // the other descriptions that this status was set for
}

pub Description is Json { skip set_with }

// A coordinator's confirmation that two descriptions are of one person.
pub data Match is Json, Row { id: Int, first_id: Int, second_id: Int, confirmed_by: Int }

pub type People {
  pub readonly descriptions: List<Description> = [],
  pub readonly matches: List<Match> = [],
  // Each description's person, who goes by the lowest id among their descriptions.
  pub readonly persons: Map<Int, Int> = Map(),
}
  claim @descriptions.all_distinct(one => one.id)
  claim every one in @descriptions { @persons.has(one.id) }
  claim every _, person in @persons { @persons.has(person) }

  // Two people whom the same caller listed never count as one.
  claim every one in @descriptions {
    every other in @descriptions {
      if one.id != other.id and one.caller_id == other.caller_id {
        @persons.get(one.id) != @persons.get(other.id)
      }
    }
  }

  // Nobody is accounted for in two different ways.
  claim every one in @descriptions {
    every other in @descriptions {
      if @persons.get(one.id) == @persons.get(other.id) {
        one.status == other.status or one.status == :missing or other.status == :missing
      }
    }
  }

  // Descriptions that were confirmed to match count as one.
  claim every pair in @matches {
    @persons.has(pair.first_id) and @persons.get(pair.first_id) == @persons.get(pair.second_id)
  }

  // No others do: however you divide the descriptions in two, a person is only on both sides if a
  // confirmed match is too.
  claim every side: SpecSet<Int> {
    if every pair in @matches { side.has(pair.first_id) == side.has(pair.second_id) } {
      every id, person in @persons { side.has(id) == side.has(person) }
    }
  }

pub fn People.new() -> People {
  claim result.descriptions.is_empty() and result.matches.is_empty()

  People {}
}

pub fn People.person_of(self, id: Int) -> Int {
  @persons.get(id) else panic("the description is one of this incident's")
}

pub fn People.add(edit self, description: Description) {
  require not @persons.has(description.id)
  claim @descriptions == old @descriptions + [description] and @matches == old @matches

  @descriptions.push(description)
  @persons[description.id] = description.id
}

// What decides whether two descriptions may match. It leaves out their text, which is slow to copy.
data Listing { caller_id: Int, status: Status }

fn People.listings_of(self, person: Int) -> List<Listing> {
  @descriptions.filter_map(one => {
    if @persons.get(one.id) == person {
      Listing { caller_id: one.caller_id, status: one.status }
    } else {
      none
    }
  })
}

spec fn People.may_be_one(self, first_id: Int, second_id: Int) -> Bool {
  (first, second) = (@persons.get(first_id), @persons.get(second_id))
  first is not none and second is not none and first != second and every one in @descriptions {
    every other in @descriptions {
      if @persons.get(one.id) == first and @persons.get(other.id) == second {
        one.caller_id != other.caller_id
          and (one.status == other.status or one.status == :missing or other.status == :missing)
      }
    }
  }
}

// This description was marked `not_involved`, or one that counts as the same person was.
spec fn People.is_not_involved(self, id: Int) -> Bool {
  any other in @descriptions {
    @persons.get(other.id) == @persons.get(id) and other.status == :not_involved
  }
}

pub spec fn People.may_match(self, first_id: Int, second_id: Int) -> Bool {
  @may_be_one(first_id, second_id)
    and not @is_not_involved(first_id)
    and not @is_not_involved(second_id)
}

// Makes two people one, along with all that has already been matched with either.
pub fn People.confirm(edit self, pair: Match) {
  claim @descriptions == old @descriptions
  claim if succeeds { @matches == old @matches + [pair] }
  claim if fails { identical(self, old self) }
  claim succeeds == (old self).may_match(pair.first_id, pair.second_id)

  @check_may_be_one(pair)
  not_involved = @persons_with(status => status == :not_involved)
  if not_involved.has(@person_of(pair.first_id)) or not_involved.has(@person_of(pair.second_id)) {
    fail error.conflict("one of them is marked as not involved", code: "not_involved")
  }

  @link(pair)
}

// A stored match passes this too. It may be of someone who's `not_involved`, from an earlier build.
fn People.check_may_be_one(self, pair: Match) {
  claim succeeds == @may_be_one(pair.first_id, pair.second_id)

  first = @persons.get(pair.first_id) else fail not_in_one_incident()
  second = @persons.get(pair.second_id) else fail not_in_one_incident()
  if first == second {
    fail error.conflict("they already count as one", code: "already_matched")
  }

  (ones, others) = (@listings_of(first), @listings_of(second))
  if ones.any(one => others.any(other => one.caller_id == other.caller_id)) {
    fail error.conflict("the same caller listed both", code: "same_caller")
  }

  if ones.any(one => others.any(other => one.status.contradicts(other.status))) {
    fail error.conflict("they were accounted for in different ways", code: "statuses_differ")
  }
}

fn People.link(edit self, pair: Match) {
  proved require @may_be_one(pair.first_id, pair.second_id)
  claim @descriptions == old @descriptions and @matches == old @matches + [pair]

  (first, second) = (@person_of(pair.first_id), @person_of(pair.second_id))
  for _, edit person in @persons {
    if person == max(first, second) { person = min(first, second) }
  }

  @matches.push(pair)
}

fn not_in_one_incident() -> error.Error {
  error.conflict("both have to be in the same incident", code: "different_incidents")
}

// ## Correcting

pub fn People.is_matched(self, id: Int) -> Bool {
  claim result == any other in @descriptions {
    other.id != id and @persons.get(other.id) == @persons.get(id)
  }

  person = @persons.get(id)
  @descriptions.any(other => other.id != id and @persons.get(other.id) == person)
}

pub fn People.reword(edit self, id: Int, name: Text?, details: Str) {
  claim @descriptions == (old self).with_words(id, name, details)
  claim @matches == old @matches and identical(@persons, old @persons)

  for edit one in @descriptions {
    if one.id == id {
      one.name = name
      one.details = details
    }
  }
}

pub spec fn People.with_words(self, id: Int, name: Text?, details: Str) -> [Description] {
  @descriptions.map(one => if one.id == id { Description { ..one, name, details } } else { one })
}

// Gives this call's descriptions to that caller.
pub fn People.set_caller(edit self, call_id: Int, caller_id: Int) {
  claim succeeds == (old self).may_have_caller(call_id, caller_id)
  claim if succeeds { @descriptions == (old self).with_caller(call_id, caller_id) }
  claim if fails { identical(self, old self) }
  claim @matches == old @matches and identical(@persons, old @persons)

  is_listed_twice = @descriptions.any(one => {
    one.call_id == call_id and @descriptions.any(other => {
      (other.call_id == call_id or other.caller_id == caller_id)
        and other.id != one.id
        and @persons.get(other.id) == @persons.get(one.id)
    })
  })

  if is_listed_twice {
    fail error.conflict(
      "one person would have two descriptions from that caller, so withdraw the match first",
      code: "same_caller",
    )
  }

  for edit one in @descriptions {
    if one.call_id == call_id { one.caller_id = caller_id }
  }
}

pub spec fn People.with_caller(self, call_id: Int, caller_id: Int) -> [Description] {
  @descriptions.map(one => if one.call_id == call_id {
    Description { ..one, caller_id }
  } else {
    one
  })
}

// No person would then have two descriptions from one caller.
pub spec fn People.may_have_caller(self, call_id: Int, caller_id: Int) -> Bool {
  after = @with_caller(call_id, caller_id)
  every one in after {
    every other in after {
      if one.id != other.id and one.caller_id == other.caller_id {
        @persons.get(one.id) != @persons.get(other.id)
      }
    }
  }
}

// ## Regrouping
// Who counts as one is always worked out afresh from the matches. So when a match goes, so does
// everything that followed from it.

pub fn People.of(descriptions: [Description], matches: [Match]) -> People {
  claim result.descriptions == descriptions and result.matches == matches

  var people = People.new()
  for description in descriptions { people.add(description) }

  for pair in matches {
    people.check_may_be_one(pair) catch _ { panic("these matches were all confirmed before") }
    people.link(pair)
  }

  people
}

// Like `of`, once some matches have been taken back. If a status was set for descriptions that are
// now parted, nobody knows which of them was found, so it lapses.
fn People.regrouped(descriptions: [Description], matches: [Match]) -> People {
  claim result.keeps_what_stands(descriptions) and result.matches == matches

  var people = People.of(descriptions, matches)
  for edit one in people.descriptions {
    person = people.persons.get(one.id)
    if one.set_with.any(id => people.persons.get(id) != person) {
      one.status = :missing
      one.set_with = []
    }
  }

  people
}

// All whom this description's status was set for count as one.
pub spec fn People.status_stands(self, one: Description) -> Bool {
  every id in one.set_with { @persons.get(id) == @persons.get(one.id) }
}

// It has just these descriptions, and nothing of them has changed but each status that has lapsed.
pub spec fn People.keeps_what_stands(self, earlier: [Description]) -> Bool {
  @descriptions == earlier.map(was => {
    if @status_stands(was) { was } else { Description { ..was, status: :missing, set_with: [] } }
  })
}

pub fn People.without_match(self, id: Int) -> People {
  claim result.keeps_what_stands(@descriptions)
  claim result.matches == @matches.filter(pair => pair.id != id)
  claim result.joins_no_more_than(self)

  apart = People.regrouped(@descriptions, @matches.filter(pair => pair.id != id))
  proof fewer_matches_join_no_more(self, apart)
  apart
}

// The people of two incidents, side by side.
pub fn People.along_with(self, other: People) -> People {
  claim result.descriptions == @descriptions + other.descriptions
  claim result.matches == @matches + other.matches

  People.of(@descriptions + other.descriptions, @matches + other.matches)
}

// Returns those who were described in other calls, and those who were described in these. A match
// between the two sides is dropped.
pub fn People.split(self, call_ids: [Int]) -> (People, People) {
  spec staying = @descriptions.filter(one => not call_ids.has(one.call_id))
  spec leaving = @descriptions.filter(one => call_ids.has(one.call_id))
  claim result.0.keeps_what_stands(staying) and result.0.matches == @matches_among(staying)
  claim result.1.keeps_what_stands(leaving) and result.1.matches == @matches_among(leaving)

  (
    @only(@descriptions.filter(one => not call_ids.has(one.call_id))),
    @only(@descriptions.filter(one => call_ids.has(one.call_id))),
  )
}

// The matches that have both of their ends among these descriptions.
pub spec fn People.matches_among(self, descriptions: [Description]) -> [Match] {
  @matches.filter(pair => {
    descriptions.any(one => one.id == pair.first_id)
      and descriptions.any(one => one.id == pair.second_id)
  })
}

fn People.only(self, descriptions: [Description]) -> People {
  claim result.keeps_what_stands(descriptions) and result.matches == @matches_among(descriptions)

  ids = Set.of(descriptions.map(one => one.id))
  People.regrouped(
    descriptions,
    @matches.filter(pair => ids.has(pair.first_id) and ids.has(pair.second_id)),
  )
}

// ## Accounting for people

// The status is set for all that count as one with this description, and each notes the others.
pub fn People.set_status(edit self, id: Int, status: Status) {
  claim succeeds == (old self).may_have_status(id, status)
  claim if succeeds { @descriptions == (old self).with_status(id, status) }
  claim if fails { identical(self, old self) }

  // Nobody else is accounted for by it.
  claim every one in @descriptions {
    if succeeds and @persons.get(one.id) == @persons.get(id) {
      one.status == status
    } else {
      (old @descriptions).has(one)
    }
  }

  person = @person_of(id)
  ids = @descriptions.map(one => one.id).filter(other => @persons.get(other) == person)
  if status == :not_involved and ids.any(other => other != id) {
    fail error.conflict(
      "it counts as one with another description, so withdraw its matches first",
      code: "is_matched",
    )
  }

  for edit one in @descriptions {
    if @persons.get(one.id) == person {
      one.status = status
      one.set_with = ids.filter(other => other != one.id)
    }
  }
}

pub spec fn People.may_have_status(self, id: Int, status: Status) -> Bool {
  status != :not_involved
    or every other in @descriptions { other.id == id or @persons.get(other.id) != @persons.get(id) }
}

// The descriptions once this one's person has the status. Other people's are as they were.
pub spec fn People.with_status(self, id: Int, status: Status) -> [Description] {
  ids = @descriptions.map(one => one.id).filter(other => @persons.get(other) == @persons.get(id))
  @descriptions.map(one => {
    if @persons.get(one.id) == @persons.get(id) {
      Description { ..one, status, set_with: ids.filter(other => other != one.id) }
    } else {
      one
    }
  })
}

// Either this description was accounted for, or one that counts as the same person was.
pub spec fn People.is_accounted_for(self, one: Description) -> Bool {
  any other in @descriptions {
    @persons.get(other.id) == @persons.get(one.id) and other.status != :missing
  }
}

// Each description has the status that it had, set with the same others.
pub spec fn People.has_statuses_of(self, earlier: People) -> Bool {
  @descriptions.size == earlier.descriptions.size and every at, was in earlier.descriptions {
    now = @descriptions[at]
    now.id == was.id and now.status == was.status and now.set_with == was.set_with
  }
}

// No description is written off by another's `not_involved`, unless it already was.
pub spec fn People.spreads_no_false_alarm(self, earlier: People) -> Bool {
  every one in @descriptions {
    every other in @descriptions {
      if one.status == :not_involved
          and one.id != other.id
          and @persons.get(one.id) == @persons.get(other.id) {
        (any was in earlier.descriptions { was.id == one.id and was.status == :not_involved })
          and earlier.persons.get(one.id) == earlier.persons.get(other.id)
      }
    }
  }
}

pub fn People.are_all_accounted_for(self) -> Bool {
  claim result == every one in @descriptions { @is_accounted_for(one) }

  found = @found_persons()
  @descriptions.all(one => found.has(@person_of(one.id)))
}

// Those who have a description with such a status.
fn People.persons_with(self, suits: fn(Status) -> Bool) -> Set<Int> {
  claim every person: Int {
    result.has(person)
      == any one in @descriptions { @persons.get(one.id) == person and suits(one.status) }
  }

  Set.of(@descriptions.filter(one => suits(one.status)).map(one => @person_of(one.id)))
}

fn People.found_persons(self) -> Set<Int> { @persons_with(status => status != :missing) }

// The ids of the descriptions here that were accounted for earlier, and no longer are.
pub fn People.missing_again(self, earlier: People) -> List<Int> {
  claim result
    == @descriptions
      .filter(one => earlier.is_accounted_for(one) and not @is_accounted_for(one))
      .map(one => one.id)

  (were_found, found) = (earlier.found_persons(), @found_persons())
  prove every one in @descriptions { found.has(@persons[one.id]) == @is_accounted_for(one) }
  prove every one in @descriptions {
    if earlier.persons.get(one.id) is some(person) {
      were_found.has(person) == earlier.is_accounted_for(one)
    }
  }

  @descriptions
    .filter(one => were_found.has(earlier.person_of(one.id)) and not found.has(@person_of(one.id)))
    .map(one => one.id)
}

pub data Person is Json { id: Int, status: Status, descriptions: List<Description> }

// The person has their own descriptions, and the status of those that aren't missing, if any.
spec fn People.is_shown_as(self, person: Person) -> Bool {
  person.descriptions == @descriptions.filter(one => @persons.get(one.id) == person.id)
    and (any one in person.descriptions { one.status == person.status })
    and every one in person.descriptions { one.status == person.status or one.status == :missing }
}

pub fn People.list(self) -> List<Person> {
  // Everyone is listed once, with all of their descriptions, and nobody else is.
  claim result.all_distinct(person => person.id)
  claim every one in @descriptions {
    any person in result { @persons.get(one.id) == person.id }
  }

  claim every person in result { @is_shown_as(person) }

  var list = List<Person>()
  for id, descriptions in @descriptions.group_by(one => @person_of(one.id)) {
    status = descriptions.first_where(one => one.status != :missing)?.status else :missing
    prove descriptions == @descriptions.filter(one => @persons.get(one.id) == id)
    list.push(Person { id, status, descriptions })
  }

  list
}

// How many people there may be. `at_most` takes all who haven't been matched to be different
// people, and `at_least` is the most that one caller listed. Those who aren't involved are left
// out.
pub data Headcount is Json { at_least: Int, at_most: Int, missing_at_most: Int }

spec fn People.listed_by(self, caller_id: Int) -> [Description] {
  @descriptions
    .filter(one => not @is_not_involved(one.id))
    .filter(one => one.caller_id == caller_id)
}

spec fn People.are_apart(self, group: [Description]) -> Bool {
  (every one in group { @descriptions.has(one) })
    and group.all_distinct(one => @persons.get(one.id))
}

pub fn People.headcount(self) -> Headcount {
  claim result.at_most == @list().count(person => person.status != :not_involved)
  claim result.missing_at_most == @list().count(person => person.status == :missing)
  claim every one in @descriptions { @listed_by(one.caller_id).size <= result.at_least }
  claim if @descriptions.is_empty() {
    result.at_least == 0
  } else {
    any one in @descriptions { @listed_by(one.caller_id).size == result.at_least }
  }

  // A leader is never told of too few. Take any descriptions, of which no two count as one. If all
  // are involved there may be that many people, and if none is accounted for, that many may be
  // missing.
  claim every group: List<Description> {
    if @are_apart(group) and every one in group { not @is_not_involved(one.id) } {
      group.size <= result.at_most
    }
  }

  claim every group: List<Description> {
    if @are_apart(group) and every one in group { not @is_accounted_for(one) } {
      group.size <= result.missing_at_most
    }
  }

  // It says that nobody is missing just when that's so, and its range is never empty.
  claim (result.missing_at_most == 0) == every one in @descriptions { @is_accounted_for(one) }
  claim result.at_least <= result.at_most

  list = @list()
  proof counts_everyone(self, list)
  Headcount {
    at_least: @most_listed(),
    at_most: list.count(person => person.status != :not_involved),
    missing_at_most: list.count(person => person.status == :missing),
  }
}

fn People.most_listed(self) -> Int {
  claim every caller_id: Int { @listed_by(caller_id).size <= result }
  claim result == 0 or any one in @descriptions { @listed_by(one.caller_id).size == result }

  not_involved = @persons_with(status => status == :not_involved)
  involved = @descriptions.filter(one => not not_involved.has(@person_of(one.id)))
  prove involved == @descriptions.filter(one => not @is_not_involved(one.id))
  by_caller = involved.group_by(one => one.caller_id)
  prove every caller_id, listed in by_caller { listed == @listed_by(caller_id) }
  prove every caller_id: Int { by_caller.has(caller_id) or @listed_by(caller_id).size == 0 }
  prove every caller_id, _ in by_caller {
    any one in @descriptions { one.caller_id == caller_id }
  }

  by_caller.map((_, listed) => listed.size).max() else 0
}
