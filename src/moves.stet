// Dispatchers hand a team or a task over to another call, which may be in another incident.
import error
import json { Json }
import server/db { Tx }
import server/http
import server/verbs { Verbs }
import ./access { Member }
import ./incident { Incident }
import ./log
import ./store
import ./teams

pub fn add_routes(edit router: http.Router<Text>) {
  router.change("POST /deployments/:id/move", move_deployment)
  router.change("POST /tasks/:id/move", move_task)
}

data Move is Json { call_id: Int }

fn move_deployment(member: Member, edit tx: Tx, id: Int, wanted: Move) {
  claim Incident.with_deployment_moved.calls.size <= 1
  claim if succeeds {
    any Incident.with_deployment_moved(from, _, to, _) returned _ {
      is_logged(from, member, wanted) and is_logged(to, member, wanted)
    }
  }

  team = teams.find_deployment(edit tx, id)
  (source, target) = load_both(edit tx, team.call_id, wanted.call_id)
  (left, joined) = source.with_deployment_moved(id, target, wanted.call_id)
  store.save(edit tx, [source, target], [left, joined])
  text = "{team.name} moved from call {team.call_id} to call {wanted.call_id}"
  log.add_to_both(edit tx, left, joined, member.id, :team, text)
}

fn move_task(member: Member, edit tx: Tx, id: Int, wanted: Move) {
  claim Incident.with_task_moved.calls.size <= 1
  claim if succeeds {
    any Incident.with_task_moved(from, _, to, _) returned _ {
      is_logged(from, member, wanted) and is_logged(to, member, wanted)
    }
  }

  task = store.find_task(edit tx, id)
  (source, target) = load_both(edit tx, task.call_id, wanted.call_id)
  (left, joined) = source.with_task_moved(id, target, wanted.call_id)
  store.save(edit tx, [source, target], [left, joined])
  text = "Task {id} moved from call {task.call_id} to call {wanted.call_id}: {task.text}"
  log.add_to_both(edit tx, left, joined, member.id, :task, text)
}

// This incident's log has been given a line that says where it went, and who sent it.
spec fn is_logged(incident: Incident, member: Member, wanted: Move) -> Bool {
  any log.add(_, about, author_id, _, text) returned _ {
    about.id() == incident.id()
      and author_id == member.id
      and text.contains(" to call {wanted.call_id}")
  }
}

// Locks and returns the incidents of the two calls, which may be the same one.
fn load_both(edit tx: Tx, from_id: Int, to_id: Int) -> (Incident, Incident) {
  found = tx.one<Int>("select id from {store.calls()} where id = {to_id}")
  _ = error.check_field("call_id", found, "isn't a call")
  store.lock(edit tx, [from_id, to_id])
  (store.load(edit tx, from_id), store.load(edit tx, to_id))
}
