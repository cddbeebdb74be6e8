// Dispatchers hand a team or a task over to another call, which may be in another incident.
import error
import json { Json }
import server/db { Tx }
import server/http
import server/verbs { Verbs }
import ./access { Member }
import ./incident { Incident, ItemKind }
import ./log
import ./store
import ./teams

pub fn add_routes(edit router: http.Router<Text>) {
  router.change("POST /deployments/:id/move", move_deployment)
  router.change("POST /tasks/:id/move", move_task)
}

data Move is Json { call_id: Int }

fn move_deployment(member: Member, edit tx: Tx, id: Int, wanted: Move) {
  claim if succeeds { made_one_logged_move(:deployment, member, wanted) }

  team = teams.find_deployment(edit tx, id)
  text = "{team.name} moved from call {team.call_id} to call {wanted.call_id}"
  move(edit tx, member, :deployment, id, team.call_id, wanted.call_id, text)
}

fn move_task(member: Member, edit tx: Tx, id: Int, wanted: Move) {
  claim if succeeds { made_one_logged_move(:task, member, wanted) }

  task = store.find_task(edit tx, id)
  text = "Task {id} moved from call {task.call_id} to call {wanted.call_id}: {task.text}"
  move(edit tx, member, :task, id, task.call_id, wanted.call_id, text)
}

// Moves an item between two calls, which may be in one incident, and logs `text` on both sides.
fn move(edit tx: Tx, member: Member, kind: ItemKind, id: Int, from_id: Int, to_id: Int, text: Str) {
  claim Incident.with_moved.calls.size <= 1

  found = tx.one<Int>("select id from {store.calls()} where id = {to_id}")
  _ = error.check_field("call_id", found, "isn't a call")
  store.lock(edit tx, [from_id, to_id])
  (source, target) = (store.load(edit tx, from_id), store.load(edit tx, to_id))
  (source_after, target_after) = source.with_moved(kind, id, target, to_id)
  store.save(edit tx, [source, target], [source_after, target_after])
  log.add_to_both(edit tx, source_after, target_after, member.id, logged_as(kind), text)
}

table logged_as(kind: ItemKind) -> log.Kind {
  :deployment => :team
  :task       => :task
}

spec fn made_one_logged_move(kind: ItemKind, member: Member, wanted: Move) -> Bool {
  Incident.with_moved.calls.size <= 1
    and any Incident.with_moved(from, moved, _, to, _) returned _ {
      moved == kind and is_logged(from, member, wanted) and is_logged(to, member, wanted)
    }
}

// This incident's log has been given a line that says where it went, and who sent it.
spec fn is_logged(incident: Incident, member: Member, wanted: Move) -> Bool {
  any log.add(_, about, author_id, _, text) returned _ {
    about.id() == incident.id()
      and author_id == member.id
      and text.contains(" to call {wanted.call_id}")
  }
}
