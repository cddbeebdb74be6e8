// The tables that hold incidents. Only this module writes them. Apart from a call's report and the
// renumbering of a caller, it only saves what an Incident holds. Transactions are serializable, so
// an incident is still as it was loaded when it's saved.
import error
import sql { Row }
import server/db { Tx }
import server/row
import server/tables
import ./incident { Call, Deployment, Incident, Task, Urgency }
import ./people { Description, Match, People }
import ./report { Report }
import ./spelling

pub type Incidents {}
Incidents is tables.Shared { name = "incident" }

pub type Calls {}
Calls is tables.Shared { name = "call" }

pub type Descriptions {}
Descriptions is tables.Shared { name = "description" }

type Matches {}
Matches is tables.Shared { name = "confirmed_match" }

pub type Deployments {}
Deployments is tables.Shared { name = "deployment" }

type Tasks {}
Tasks is tables.Shared { name = "task" }

pub fn incidents() -> sql.Rows<Incidents> { Incidents.rows().read_only() }
pub fn descriptions() -> sql.Rows<Descriptions> { Descriptions.rows().read_only() }
pub fn deployments() -> sql.Rows<Deployments> { Deployments.rows().read_only() }
pub fn calls() -> sql.Rows<Calls> { Calls.rows().read_only() }

data IncidentRow is Row { id: Int, leader_id: Int, is_closed: Bool = false }
data CallRow is Row { call: Call, incident_id: Int }

// `person_id` is never loaded. It's there so that the database can check the rules too.
data DescriptionRow is Row { description: Description, person_id: Int }
data NewDescriptionRow is Row { saved: DescriptionRow, name_key: Text? }

// ## Loading

// Returns the incident that this call is in now, or fails with 404.
pub fn load(edit tx: Tx, call_id: Int) -> Incident {
  found = error.found(tx.one<IncidentRow>("""
    select * from {Incidents.rows()}
    where id = (select call.incident_id from {Calls.rows()} where call.id = {call_id})
    """))
  calls = tx.all<Call>("select * from {Calls.rows()} where incident_id = {found.id} order by id")
  ids = calls.map(call => call.id)
  descriptions = tx.all<Description>(
    "select * from {Descriptions.rows()} where call_id = any({ids}) order by id"
  )
  matches = tx.all<Match>("""
    select * from {Matches.rows()} where first_id = any({descriptions.map(one => one.id)}) order by id
    """)
  deployed =
    tx.all<Deployment>("select * from {Deployments.rows()} where call_id = any({ids}) order by id")
  tasks = tx.all<Task>("select * from {Tasks.rows()} where call_id = any({ids}) order by id")
  var loaded =
    Incident.of(found.leader_id, calls, People.of(descriptions, matches), deployed, tasks)
  if found.is_closed {
    loaded.close() catch _ { panic("a closed incident has nothing left to do") }
  }

  loaded
}

pub fn find_report(edit tx: Tx, call_id: Int) -> Report {
  error.found(tx.find<Report>(Calls.rows(), call_id))
}

pub fn find_description(edit tx: Tx, id: Int) -> Description {
  error.found(tx.find<Description>(Descriptions.rows(), id))
}

pub fn find_task(edit tx: Tx, id: Int) -> Task { error.found(tx.find<Task>(Tasks.rows(), id)) }

pub fn find_match(edit tx: Tx, id: Int) -> Match { error.found(tx.find<Match>(Matches.rows(), id)) }

// ## Saving

pub fn next_id(edit tx: Tx, sequence: Str) -> Int {
  row.required(tx.execute_one<Int>("select nextval({sequence}::text::regclass)"))
}

data NewCallRow is Row {
  report: Report,
  incident_id: Int,
  urgency: Urgency,
  place_key: Text?,
  place_letters: Text?,
}

// Each call starts as an incident of its own, led by whoever recorded it.
pub fn open(edit tx: Tx, report: Report) {
  tx.insert(Incidents.rows(), IncidentRow { id: report.id, leader_id: report.recorded_by })
  tx.insert(Calls.rows(), NewCallRow {
    report,
    incident_id: report.id,
    urgency: report.reported_urgency,
    place_key: spelling.place_key(report.place),
    place_letters: spelling.substring_key(report.place),
  })
}

// Writes the parts of a corrected report that an Incident doesn't hold.
pub fn save_report(edit tx: Tx, report: Report) {
  tx.must_change("""
    update {Calls.rows()}
    set caller_name = {report.caller_name}, phone = {report.phone}, relation = {report.relation},
      place = {report.place}, place_key = {spelling.place_key(report.place)},
      place_letters = {spelling.substring_key(report.place)},
      east = {report.east}, north = {report.north}, radius = {report.radius},
      happened_at = {report.happened_at}, received_at = {report.received_at},
      summary = {report.summary}
    where id = {report.id}
    """)
}

// Call this first, with a call of each incident that will be saved. It isn't what keeps the rules.
// But without it, two changes to one incident can deadlock in the checks that the database makes as
// they commit, and requests that pile up behind those get 503. It locks all of their calls, since
// an incident's own row comes and goes.
pub fn lock(edit tx: Tx, call_ids: [Int]) {
  _ = tx.all<Int>("""
    select id from {Calls.rows()}
    where incident_id in (
      select named.incident_id from {Calls.rows()} named where named.id = any({call_ids}))
    order by id for no key update
    """)
}

// Edits the incident that this call is in, and returns it as it's saved.
pub fn change(edit tx: Tx, call_id: Int, f: pure fn(edit Incident) fails error.Error) -> Incident {
  (_, after) = change_with_before(edit tx, call_id, f)
  after
}

// The same, but it returns the incident as it was before the edit, and then as it's saved.
pub fn change_with_before(
  edit tx: Tx,
  call_id: Int,
  f: pure fn(edit Incident) fails error.Error,
) -> (Incident, Incident) {
  lock(edit tx, [call_id])
  before = load(edit tx, call_id)
  var after = copy before
  f(edit after)
  save(edit tx, [before], [after])
  (before, after)
}

// Takes a call from the caller of the calls `others_before`, and gives it to the caller of
// `others_after`. Neither list has the call itself, and either may be empty. Both callers then go
// by their lowest call again, in whatever incident, so `lock` all of these calls first.
pub fn change_caller(edit tx: Tx, call_id: Int, others_before: [Int], others_after: [Int]) {
  // This comes first, since those that it leaves may go by its number.
  renumber(edit tx, others_before)
  caller_id = others_after.min() else call_id
  _ = change(edit tx, call_id, incident => incident.correct_caller(call_id, caller_id))
  renumber(edit tx, [call_id] + others_after)
}

// These calls already have one caller, so no Incident has to allow it.
fn renumber(edit tx: Tx, call_ids: [Int]) {
  lowest = call_ids.min() else return
  tx.execute("""
    update {Calls.rows()} set caller_id = {lowest}
    where id = any({call_ids}) and caller_id <> {lowest}
    """)
  tx.execute("""
    update {Descriptions.rows()} set caller_id = {lowest}
    where call_id = any({call_ids}) and caller_id <> {lowest}
    """)
}

// Writes the rows in which `after` differs from `before`. Either may list an incident twice.
pub fn save(edit tx: Tx, before: [Incident], after: [Incident]) {
  if after.any(is_too_large) {
    fail error.conflict("the incident would be larger than one may be", code: "too_large")
  }

  (was, now) = (rows_of(before), rows_of(after))
  save_table(edit tx, Incidents.rows(), was.incidents, now.incidents)
  for id, call in was.calls { tx.save(Calls.rows(), call, now.calls[id]) }  // Only `open` adds one.
  save_descriptions(edit tx, was.descriptions, now.descriptions)
  save_table(edit tx, Matches.rows(), was.matches, now.matches)
  save_table(edit tx, Deployments.rows(), was.deployments, now.deployments)
  save_table(edit tx, Tasks.rows(), was.tasks, now.tasks)
}

// Each change loads a whole incident, so there are limits, far above any real one.
const max_calls = 200
const max_items = 1_000

fn is_too_large(saved: Incident) -> Bool {
  saved.calls.size > max_calls
    or [saved.people.descriptions.size, saved.deployments.size, saved.tasks.size].any(
      size => size > max_items
    )
}

// Each table's rows, by id.
data Rows {
  incidents: Map<Int, IncidentRow> = Map(),
  calls: Map<Int, CallRow> = Map(),
  descriptions: Map<Int, DescriptionRow> = Map(),
  matches: Map<Int, Match> = Map(),
  deployments: Map<Int, Deployment> = Map(),
  tasks: Map<Int, Task> = Map(),
}

fn rows_of(incidents: [Incident]) -> Rows {
  var rows = Rows {}
  for one in incidents {
    id = one.id()
    rows.incidents[id] = IncidentRow { id, leader_id: one.leader_id, is_closed: one.is_closed }
    for call in one.calls { rows.calls[call.id] = CallRow { call, incident_id: id } }
    for deployment in one.deployments { rows.deployments[deployment.id] = deployment }
    for task in one.tasks { rows.tasks[task.id] = task }
    for pair in one.people.matches { rows.matches[pair.id] = pair }
    for description in one.people.descriptions {
      person_id = one.people.person_of(description.id)
      rows.descriptions[description.id] = DescriptionRow { description, person_id }
    }
  }

  rows
}

// A name's key is only worked out when the name is new, since that's slow for a thousand names.
fn save_descriptions(edit tx: Tx, was: Map<Int, DescriptionRow>, now: Map<Int, DescriptionRow>) {
  for id, before in was { tx.save(Descriptions.rows(), before, now[id]) }
  for id, saved in now {
    name = saved.description.name
    if not was.has(id) {
      tx.insert(Descriptions.rows(), NewDescriptionRow { saved, name_key: key_of(name) })
    } else if name != was[id].description.name {
      tx.must_change("update {Descriptions.rows()} set name_key = {key_of(name)} where id = {id}")
    }
  }
}

fn key_of(name: Text?) -> Text? { spelling.name_key(try name) }

inline fn save_table<T: sql.Named, R: Row>(
  edit tx: Tx,
  into: sql.Writable<T, sql.Everyone>,
  was: Map<Int, R>,
  now: Map<Int, R>,
) {
  for id, before in was {
    if not now.has(id) { tx.delete(into, before) }
  }

  for id, after in now {
    if was.get(id) is some(before) { tx.save(into, before, after) } else { tx.insert(into, after) }
  }
}
