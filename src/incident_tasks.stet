// Tasks, such as "ask the warden who signed out", which stay open until someone answers them.
import json { Json }
import server/db { Tx }
import server/http { Created }
import server/verbs { Verbs }
import ./access { Member }
import ./fields { Added, Prose }
import ./log
import ./store

pub fn add_routes(edit router: http.Router<Text>) {
  router.change("POST /incidents/:id/tasks", add_task)
  router.change("POST /tasks/:id/answer", answer_task)
}

data Written is Json { text: Prose }

fn add_task(member: Member, edit tx: Tx, id: Int, new: Written) -> Created<Added> {
  task_id = store.next_id(edit tx, "task_id_seq")
  changed = store.change(edit tx, id, incident => incident.add_task(task_id, id, new.text))
  log.add(edit tx, changed, member.id, :task, "Task {task_id}: {new.text}")
  Created(Added { id: task_id })
}

fn answer_task(member: Member, edit tx: Tx, id: Int, answer: Written) {
  call_id = store.find_task(edit tx, id).call_id
  changed = store.change(edit tx, call_id, incident => incident.answer_task(id, answer.text))
  log.add(edit tx, changed, member.id, :task, "Task {id} answered: {answer.text}")
}
