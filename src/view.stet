// What dispatchers and coordinators see of an incident.
import json { Json }
import server/db { Page, Tx }
import server/http
import server/row
import server/verbs { Verbs }
import ./access { Member }
import ./accounts { Account }
import ./incident { Task, Urgency }
import ./log
import ./people { Headcount, Match, Person }
import ./report { Report }
import ./store
import ./suggestions { Suggestion }
import ./teams { DeployedTeam }

pub fn add_routes(edit router: http.Router<Text>) {
  router.query("GET /incidents/:id", show_incident)
}

pub data IncidentView is Json {
  id: Int,
  is_closed: Bool,
  urgency: Urgency,
  leader: Account,
  headcount: Headcount,
  people: List<Person>,
  matches: List<Match>,
  deployments: List<DeployedTeam>,
  tasks: List<Task>,
  calls: List<Report>,
  suggestions: List<Suggestion>,
  log: Page<log.Line>,
}

// Shows the incident that this call is in now.
pub fn of(edit tx: Tx, call_id: Int) -> IncidentView {
  shown = store.load(edit tx, call_id)
  IncidentView {
    id: shown.id(),
    is_closed: shown.is_closed,
    urgency: shown.urgency(),
    leader: row.required(tx.find<Account>(access.members(), shown.leader_id)),
    headcount: shown.people.headcount(),
    people: shown.people.list(),
    matches: shown.people.matches,
    deployments: teams.deployed_for(edit tx, shown.call_ids()),
    tasks: shown.tasks,
    calls: tx.all<Report>(
      "select * from {store.calls()} where incident_id = {shown.id()} order by id"
    ),
    suggestions: suggestions.find(edit tx, shown),
    log: log.page(edit tx, shown, db.PageRequest { limit: 100 }),
  }
}

fn show_incident(_: Member, edit tx: Tx, id: Int) -> IncidentView { of(edit tx, id) }
