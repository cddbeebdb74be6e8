// Why the headcount leaves nobody out, and a match that's taken back accounts for nobody.
part of people

spec fn People.is_listed_in(self, list: [Person]) -> Bool {
  (every one in @descriptions {
    any person in list { @persons.get(one.id) == person.id }
  }) and every person in list { @is_shown_as(person) }
}

// Descriptions that don't count as one each need a person of their own.
proof fn each_needs_a_person(people: People, list: [Person], group: [Description]) {
  require people.are_apart(group)
  require every one in group {
    any person in list { people.persons.get(one.id) == person.id }
  }

  claim group.size <= list.size

  pigeonhole(group, one => people.persons.get(one.id), list.map(person => some(person.id)))
}

proof fn one_callers_are_apart(people: People, caller_id: Int) {
  claim people.are_apart(people.listed_by(caller_id))
}

proof fn counts_everyone(people: People, list: [Person]) {
  require people.is_listed_in(list)

  spec involved = list.filter(person => person.status != :not_involved)
  spec missing = list.filter(person => person.status == :missing)

  claim every group: List<Description> {
    if people.are_apart(group) and every one in group { not people.is_not_involved(one.id) } {
      group.size <= involved.size
    }
  } by {
    each_needs_a_person(people, involved, group)
  }

  claim every group: List<Description> {
    if people.are_apart(group) and every one in group { not people.is_accounted_for(one) } {
      group.size <= missing.size
    }
  } by {
    each_needs_a_person(people, missing, group)
  }

  claim every one in people.descriptions {
    people.listed_by(one.caller_id).size <= involved.size
  } by {
    one_callers_are_apart(people, one.caller_id)
  }

  claim (missing.size == 0) == every one in people.descriptions { people.is_accounted_for(one) }

  prove every person in list {
    every one in people.descriptions {
      if people.persons.get(one.id) == person.id {
        (person.status != :missing) == people.is_accounted_for(one)
      }
    }
  }

  if missing.first() is some(person) { prove people.descriptions.has(person.descriptions[0]) }
}

spec fn People.joins_no_more_than(self, whole: People) -> Bool {
  every one in @descriptions {
    every other in @descriptions {
      if @persons.get(one.id) == @persons.get(other.id) {
        whole.persons.get(one.id) == whole.persons.get(other.id)
      }
    }
  }
}

proof fn fewer_matches_join_no_more(whole: People, apart: People) {
  require every pair in apart.matches { whole.matches.has(pair) }
  require every one in apart.descriptions { whole.persons.has(one.id) }

  claim apart.joins_no_more_than(whole)

  prove every one in apart.descriptions {
    every other in apart.descriptions {
      if apart.persons.get(one.id) == apart.persons.get(other.id) {
        whole.persons.get(one.id) == whole.persons.get(other.id)
      }
    }
  } by {
    no_match_leads_out(whole, apart, whole.persons[one.id])
  }
}

proof fn no_match_leads_out(whole: People, apart: People, of: Int) {
  require every pair in apart.matches { whole.matches.has(pair) }

  claim every id, person in apart.persons {
    (whole.persons.get(id) == of) == (whole.persons.get(person) == of)
  }

  spec side = SpecSet.of(whole.persons.keys()).filter(id => whole.persons.get(id) == of)
  prove every id: Int { side.has(id) == (whole.persons.get(id) == of) }

  // No match crosses this divide, so by the last claim on People, no person does.
  prove every pair in apart.matches { side.has(pair.first_id) == side.has(pair.second_id) }
}

// Set any status, and then regroup any of the descriptions by any matches, as a withdrawal or a
// separation does. Nobody who is now parted from someone whom it was set for still has it.
pub proof fn no_status_outlasts_a_parting(
  marked: People,
  id: Int,
  status: Status,
  kept: [Description],
  later: People,
) {
  require every one in kept { marked.with_status(id, status).has(one) }
  require later.keeps_what_stands(kept)

  claim every one in later.descriptions {
    every other in marked.descriptions {
      if marked.persons.get(one.id) == marked.persons.get(id)
          and marked.persons.get(other.id) == marked.persons.get(id)
          and later.persons.get(one.id) != later.persons.get(other.id) {
        one.status == :missing
      }
    }
  }
}
