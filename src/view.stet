// What dispatchers and coordinators see of an incident.
import format
import json { Json }
import sql { Row }
import server/db { Page, Tx }
import server/http
import server/row
import server/verbs { Verbs }
import ./access { Member }
import ./accounts { Account }
import ./corrections
import ./fields { Paging }
import ./incident { Task, Urgency }
import ./log
import ./people { Headcount, Match, Person }
import ./report { Report }
import ./store
import ./suggestions { Suggestion }
import ./teams { DeployedTeam }

pub fn add_routes(edit router: http.Router<Text>) {
  router.read("GET /incidents", list_incidents)
  router.query("GET /incidents/:id", show_incident)
}

pub data IncidentView is Json {
  id: Int,
  is_closed: Bool,
  urgency: Urgency,
  leader: Account,
  headcount: Headcount,
  people: List<Person>,
  matches: List<Match>,
  deployments: List<DeployedTeam>,
  tasks: List<Task>,
  calls: List<ShownCall>,
  suggestions: List<Suggestion>,
  log: Page<log.Line>,
}

// Shows the incident that this call is in now.
pub fn of(edit tx: Tx, call_id: Int) -> IncidentView {
  claim if succeeds {
    last store.load(_, asked) returned loaded
      and asked == call_id
      and result.headcount == loaded.people.headcount()
      and result.people == loaded.people.list()
      and result.urgency == loaded.urgency()
  }

  shown = store.load(edit tx, call_id)
  IncidentView {
    id: shown.id(),
    is_closed: shown.is_closed,
    urgency: shown.urgency(),
    leader: row.required(tx.find<Account>(access.members(), shown.leader_id)),
    headcount: shown.people.headcount(),
    people: shown.people.list(),
    matches: shown.people.matches,
    deployments: teams.deployed_for(edit tx, shown.call_ids()),
    tasks: shown.tasks,
    calls: calls_in(edit tx, shown.id()),
    suggestions: suggestions.find(edit tx, shown),
    log: log.page(edit tx, shown, db.PageRequest { limit: 100 }),
  }
}

pub data ShownCall is Json, Row { report: format.Flat<Report>, correction_count: Int }

fn calls_in(edit tx: Tx, incident_id: Int) -> List<ShownCall> {
  tx.all<ShownCall>("""
    select call.*,
      (select count(*) from {corrections.stored()} where correction.call_id = call.id)
        as correction_count
    from {store.calls()} where incident_id = {incident_id} order by id
    """)
}

fn show_incident(_: Member, edit tx: Tx, id: Int) -> IncidentView { of(edit tx, id) }

data Summary is Json, Row {
  id: Int,
  urgency: Urgency,
  leader_id: Int,
  place: Text,  // this and the next are the first call's
  received_at: Moment,
  call_ids: List<Int>,
}

data Filter is http.Query { is_closed: Bool = false }

// The most urgent come first, and among those the newest.
fn list_incidents(_: Member, filter: Filter, paging: Paging) -> Page<Summary> {
  summaries: sql.Rows<Summary> = """
    select incident.id, incident.leader_id, first.place, first.received_at,
      max(call.urgency) as urgency, array_agg(call.id order by call.id) as call_ids
    from {store.incidents()}
    join {store.calls()} first on first.id = incident.id
    join {store.calls()} on call.incident_id = incident.id
    where incident.is_closed = {filter.is_closed}
    group by incident.id, incident.leader_id, first.place, first.received_at
    """
  db.page<Summary>(summaries, "urgency desc, id desc", paging.page())
}
