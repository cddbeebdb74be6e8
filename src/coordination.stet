// The decisions that only a coordinator makes.
import error
import json { Json }
import server/db { Tx }
import server/http
import server/verbs { Verbs }
import ./access { Coordinator }
import ./accounts { Account }
import ./incident { Urgency }
import ./log
import ./store

pub fn add_routes(edit router: http.Router<Text>) {
  router.change("POST /incidents/:id/merge", merge)
  router.change("POST /incidents/:id/separate", separate)
  router.change("PUT /incidents/:id/leader", set_leader)
  router.change("PUT /incidents/:id/urgency", set_urgency)
  router.change("POST /incidents/:id/close", close)
  router.change("POST /incidents/:id/reopen", reopen)
}

fn find_leader(edit tx: Tx, id: Int) -> Account {
  error.check_field(
    "leader_id",
    tx.find<Account>(access.members(), id),
    "isn't a dispatcher or a coordinator",
  )
}

// The leader has to be named, so that nobody stops leading without a coordinator's decision.
data Merge is Json { incident_id: Int, leader_id: Int }
data Merged is Json { id: Int }

fn merge(coordinator: Coordinator, edit tx: Tx, id: Int, wanted: Merge) -> Merged {
  store.lock(edit tx, [id, wanted.incident_id])
  one = store.load(edit tx, id)
  other = store.load(edit tx, wanted.incident_id)
  leader = find_leader(edit tx, wanted.leader_id)
  merged = one.merged_with(other, leader.id)
  store.save(edit tx, [one, other], [merged])
  text = "Incidents {one.id()} and {other.id()} merged, led by {leader.name}"
  log.add(edit tx, merged, coordinator.id, :merge, text)
  Merged { id: merged.id() }
}

data Separation is Json { call_ids: List<Int>, leader_id: Int }
data Separated is Json { remaining_id: Int, separated_id: Int }

fn separate(coordinator: Coordinator, edit tx: Tx, id: Int, wanted: Separation) -> Separated {
  store.lock(edit tx, [id])
  whole = store.load(edit tx, id)
  leader = find_leader(edit tx, wanted.leader_id)
  (remaining, separated) = whole.separated(wanted.call_ids, leader.id)
  store.save(edit tx, [whole], [remaining, separated])
  text =
    "Separated into incident {remaining.id()}, and incident {separated.id()} led by {leader.name}"
  again =
    remaining.people.missing_again(whole.people) + separated.people.missing_again(whole.people)
  log.add(edit tx, whole, coordinator.id, :separation, log.with_missing_again(text, again))
  Separated { remaining_id: remaining.id(), separated_id: separated.id() }
}

data NewLeader is Json { leader_id: Int }

fn set_leader(coordinator: Coordinator, edit tx: Tx, id: Int, new: NewLeader) {
  leader = find_leader(edit tx, new.leader_id)
  changed = store.change(edit tx, id, incident => incident.set_leader(leader.id))
  log.add(edit tx, changed, coordinator.id, :leader, "{leader.name} leads")
}

data NewUrgency is Json { urgency: Urgency }

fn set_urgency(coordinator: Coordinator, edit tx: Tx, id: Int, new: NewUrgency) {
  changed = store.change(edit tx, id, incident => incident.set_urgency(new.urgency))
  log.add(edit tx, changed, coordinator.id, :urgency, "Urgency: {new.urgency.name}")
}

fn close(coordinator: Coordinator, edit tx: Tx, id: Int) {
  changed = store.change(edit tx, id, incident => incident.close())
  log.add(edit tx, changed, coordinator.id, :closing, "Closed")
}

fn reopen(coordinator: Coordinator, edit tx: Tx, id: Int) {
  changed = store.change(edit tx, id, incident => incident.reopen())
  log.add(edit tx, changed, coordinator.id, :closing, "Reopened")
}
