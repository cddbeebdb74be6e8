// The routes for an incident's people.
import json { Json }
import server/db { Tx }
import server/http { Created }
import server/verbs { Verbs }
import ./access { Coordinator, Member }
import ./corrections { NewCorrection, compare }
import ./fields { Added, Name, Prose }
import ./log
import ./people { Match, Status }
import ./store

pub fn add_routes(edit router: http.Router<Text>) {
  router.change("POST /calls/:id/people", add_person)
  router.change("PATCH /descriptions/:id", correct_description)
  router.change("PUT /descriptions/:id/status", set_status)
  router.change("POST /matches", confirm)
  router.change("DELETE /matches/:id", withdraw)
}

pub data NewPerson is Json { name: Name?, details: Prose }

// For someone whom the caller mentions later.
fn add_person(member: Member, edit tx: Tx, id: Int, new: NewPerson) -> Created<Added> {
  description_id = store.next_id(edit tx, "description_id_seq")
  changed = store.change(
    edit tx,
    id,
    incident => incident.describe(description_id, id, new.name, new.details),
  )
  log.add(
    edit tx,
    changed,
    member.id,
    :person,
    "Description {description_id} added to call {id}: {new.details}",
  )
  Created(Added { id: description_id })
}

// A field that's left out stays as it is, and a null clears the name.
data DescriptionCorrection { reason: Prose, name: Name??, details: Prose? }
DescriptionCorrection is Json { null_is_none = false }

fn correct_description(member: Member, edit tx: Tx, id: Int, wanted: DescriptionCorrection) {
  was = store.find_description(edit tx, id)
  name: Text? = if wanted.name is some(sent) { sent } else { was.name }
  details: Text = wanted.details else was.details
  changed = store.change(edit tx, was.call_id, incident => {
    incident.correct_description(id, name, details, member.is_coordinator)
  })

  corrections.record(edit tx, changed, NewCorrection {
    call_id: was.call_id,
    description_id: id,
    author_id: member.id,
    reason: wanted.reason,
    changes: compare("name", was.name, name) + compare("details", was.details, details),
  })
}

data NewStatus is Json { status: Status }

fn set_status(member: Member, edit tx: Tx, id: Int, new: NewStatus) {
  call_id = store.find_description(edit tx, id).call_id
  changed = store.change(edit tx, call_id, incident => incident.set_status(id, new.status))
  log.add(edit tx, changed, member.id, :person, "Description {id}: {new.status.name}")
}

data NewMatch is Json { first_id: Int, second_id: Int }

fn confirm(coordinator: Coordinator, edit tx: Tx, new: NewMatch) -> Created<Added> {
  call_id = store.find_description(edit tx, new.first_id).call_id
  id = store.next_id(edit tx, "confirmed_match_id_seq")
  pair = Match {
    id,
    first_id: new.first_id,
    second_id: new.second_id,
    confirmed_by: coordinator.id,
  }

  changed = store.change(edit tx, call_id, incident => incident.confirm(pair))
  text = "Descriptions {pair.first_id} and {pair.second_id} are one person"
  log.add(edit tx, changed, coordinator.id, :matching, text)
  Created(Added { id })
}

fn withdraw(coordinator: Coordinator, edit tx: Tx, id: Int) {
  pair = store.find_match(edit tx, id)
  call_id = store.find_description(edit tx, pair.first_id).call_id
  (before, changed) = store.change_with_before(edit tx, call_id, incident => incident.withdraw(id))
  again = changed.people.missing_again(before.people)
  text = "Descriptions {pair.first_id} and {pair.second_id} no longer count as one person"
  log.add(edit tx, changed, coordinator.id, :matching, log.with_missing_again(text, again))
}
