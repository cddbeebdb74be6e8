// Why the headcount leaves nobody out.
part of people

spec fn People.is_listed_in(self, list: [Person]) -> Bool {
  (every one in @descriptions {
    any person in list { @persons.get(one.id) == person.id }
  }) and every person in list { @is_shown_as(person) }
}

// Descriptions that don't count as one each need a person of their own.
proof fn each_needs_a_person(people: People, list: [Person], group: [Description]) {
  require people.are_apart(group)
  require every one in group {
    any person in list { people.persons.get(one.id) == person.id }
  }

  claim group.size <= list.size

  pigeonhole(group, one => people.persons.get(one.id), list.map(person => some(person.id)))
}

proof fn one_callers_are_apart(people: People, caller_id: Int) {
  claim people.are_apart(people.listed_by(caller_id))
}

proof fn counts_everyone(people: People, list: [Person]) {
  require people.is_listed_in(list)

  spec involved = list.filter(person => person.status != :not_involved)
  spec missing = list.filter(person => person.status == :missing)

  claim every group: List<Description> {
    if people.are_apart(group) and every one in group { not people.is_not_involved(one.id) } {
      group.size <= involved.size
    }
  } by {
    each_needs_a_person(people, involved, group)
  }

  claim every group: List<Description> {
    if people.are_apart(group) and every one in group { not people.is_accounted_for(one) } {
      group.size <= missing.size
    }
  } by {
    each_needs_a_person(people, missing, group)
  }

  claim every one in people.descriptions {
    people.listed_by(one.caller_id).size <= involved.size
  } by {
    one_callers_are_apart(people, one.caller_id)
  }

  claim (missing.size == 0) == every one in people.descriptions { people.is_accounted_for(one) }

  prove every person in list {
    every one in people.descriptions {
      if people.persons.get(one.id) == person.id {
        (person.status != :missing) == people.is_accounted_for(one)
      }
    }
  }

  if missing.first() is some(person) { prove people.descriptions.has(person.descriptions[0]) }
}
