// The tables that hold incidents. Only this module writes them.
import error
import sql { Row }
import server/db { Tx }
import server/row
import server/tables
import ./incident { Call, Incident, Urgency }
import ./report { Report }

pub type Incidents {}
Incidents is tables.Shared { name = "incident" }

pub type Calls {}
Calls is tables.Shared { name = "call" }

pub fn calls() -> sql.Rows<Calls> { Calls.rows().read_only() }

data IncidentRow is Row { id: Int, leader_id: Int }

// Returns the incident that this call is in now, or fails with 404.
pub fn load(edit tx: Tx, call_id: Int) -> Incident {
  found = error.found(tx.one<IncidentRow>("""
    select * from {Incidents.rows()}
    where id = (select call.incident_id from {Calls.rows()} where call.id = {call_id})
    """))
  calls = tx.all<Call>("select * from {Calls.rows()} where incident_id = {found.id} order by id")
  Incident.of(found.leader_id, calls)
}

pub fn next_call_id(edit tx: Tx) -> Int {
  row.required(tx.execute_one<Int>("select nextval('call_id_seq')"))
}

data NewCallRow is Row { report: Report, incident_id: Int, urgency: Urgency }

// Each call starts as an incident of its own, led by whoever recorded it.
pub fn open(edit tx: Tx, report: Report) {
  tx.insert(Incidents.rows(), IncidentRow { id: report.id, leader_id: report.recorded_by })
  tx.insert(Calls.rows(), NewCallRow {
    report,
    incident_id: report.id,
    urgency: report.reported_urgency,
  })
}
