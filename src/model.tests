// A plain model of the service, which scenes/nights.tests runs beside the server. It's written from
// SPEC.md, NOTES.md, README.md and the tickets, and calls nothing of the server's. Each list is in
// the order of its ids.
import json { Json }
import random { Rng }
import server/scenarios { Reply, TestClient }

// A night has few of each thing, so that its steps often meet.
const max_calls = 6
const max_descriptions = 9
pub const team_ids = [1, 2, 3]
const leader_ids = [2, 3, 4]
const dispatcher_id = 2

fn name_of(leader_id: Int) -> Text { ["Dora", "Cora", "Curdin"][leader_id - 2] }

const urgencies = ["low", "medium", "high", "critical"]
const accounted_for = ["safe", "evacuated", "deceased", "not_involved"]

// Ways to write a place, each with its plain words.
const places = [
  ("Piz Palü", "piz palu"),
  ("below PIZ-PALUE", "below piz palu"),
  ("Piz Pal", "piz pal"),
  ("Palü Piz", "palu piz"),
  ("Val Roseg", "val roseg"),
  ("Diavolezza", "diavolezza"),
  ("Pizpalügletscher", "pizpalugletscher"),
  ("Piz", "piz"),
]

// Ways to write a name, each with whose it is.
const names = [("Urs Müller", 1), ("Mueller, Urs", 1), ("Urs", 2), ("Zoé", 3), ("ZOE", 3)]

pub data Member { id: Int, client: TestClient }

data Call { id: Int, caller_id: Int, phone: Int?, report: NewCall, urgency: Text }

data Description is Json {
  id: Int,
  call_id: Int,
  caller_id: Int,
  name: Text?,
  details: Text,
  status: Text,
}

data Match is Json { id: Int, first_id: Int, second_id: Int, confirmed_by: Int }
data Deployment is Json { id: Int, call_id: Int, team_id: Int, is_back: Bool }
data Task is Json { id: Int, call_id: Int, text: Text, answer: Text? }
data Incident { call_ids: List<Int>, leader_id: Int, is_closed: Bool = false }
data Line is Json { incident_id: Int, author_id: Int, kind: Text, text: Text }
data Change is Json { field: Text, from: json.Tree, to: json.Tree }

data Correction is Json {
  author_id: Int,
  reason: Text,
  description_id: Int?,
  changes: List<Change>,
}

pub type Model {
  calls: List<Call> = [],
  descriptions: List<Description> = [],
  matches: List<Match> = [],
  marked_together: List<List<Int>> = [],  // the descriptions that each standing status was set for
  deployments: List<Deployment> = [],
  tasks: List<Task> = [],
  incidents: List<Incident> = [],
  log: List<(List<Int>, Line)> = [],          // with the calls that each line is about
  corrections: List<(Int, Correction)> = [],  // with the call that each belongs to
  pub readonly refusals_seen: Set<Text> = Set(),
}

pub fn Model.new() -> Model { Model {} }

fn Model.call(self, id: Int) -> Call {
  @calls.first_where(call => call.id == id) else panic("it's a call")
}

fn Model.description(self, id: Int) -> Description {
  @descriptions.first_where(one => one.id == id) else panic("it's a description")
}

fn Model.incident(self, call_id: Int) -> Incident {
  @incidents.first_where(one => one.call_ids.has(call_id)) else panic("each call is in one")
}

// These take the place of the incidents that had their calls.
fn Model.put(edit self, incidents: [Incident]) {
  @incidents.retain(was => not incidents.any(now => now.call_ids.has(was.call_ids[0])))
  @incidents.extend(incidents)
}

fn Model.write(edit self, by: Member, call_id: Int, kind: Str, text: Str) {
  call_ids = @incident(call_id).call_ids
  line = Line { incident_id: call_ids[0], author_id: by.id, kind, text }
  @log.push((call_ids, line))
}

fn highest(among: [Text]) -> Text {
  urgencies.last_where(urgency => among.any(one => one == urgency)) else panic("there's one")
}

// All the descriptions that matches lead to from this one.
fn Model.same_person(self, id: Int) -> List<Description> {
  var reached: List<Int> = [id]
  for _ in @matches {
    for pair in @matches {
      if reached.has(pair.first_id) { reached.push_unique(pair.second_id) }
      if reached.has(pair.second_id) { reached.push_unique(pair.first_id) }
    }
  }

  @descriptions.filter(one => reached.has(one.id))
}

// Keeps just these matches. A status lapses for all whom it was set for, once any two of them are
// parted. Returns what the log's line has to end with.
fn Model.keep_matches(edit self, keeps: fn(Match) -> Bool) -> Text {
  found = @descriptions.map(one => one.id).filter(id => @person(id).status != "missing")
  @matches.retain(keeps)
  parted = @marked_together.filter(ids => ids.any(id => @person(id).id != @person(ids[0]).id))
  @marked_together.retain(ids => not parted.has(ids))
  for edit one in @descriptions {
    if parted.any(ids => ids.has(one.id)) { one.status = "missing" }
  }

  again = found.filter(id => @person(id).status == "missing").map(id => "{id}")
  match again.size {
    0 => ""
    1 => ". Missing again: description {again[0]}"
    else => ". Missing again: descriptions {again.join(", ")}"
  }
}

fn Model.described_in(self, incident: Incident) -> List<Description> {
  @descriptions.filter(one => incident.call_ids.has(one.call_id))
}

// ## Steps

// Some steps are drawn more often, or incidents would seldom get far enough to close.
pub table Step  | weight: Size | is_for_coordinators: Bool {
  record_call   | 8            | false
  describe      | 1            | false
  merge         | 2            | true
  separate      | 2            | true
  confirm       | 5            | true
  withdraw      | 1            | true
  find          | 4            | false
  lose          | 1            | false
  deploy        | 1            | false
  come_back     | 2            | false
  add_task      | 1            | false
  answer        | 2            | false
  close         | 3            | true
  reopen        | 2            | true
  set_leader    | 1            | true
  set_urgency   | 1            | true
  note          | 1            | false
  correct_call  | 3            | false
  reword        | 2            | false
  change_caller | 3            | true
  move_team     | 2            | false
  move_task     | 2            | false
}

// A step is skipped if there's nothing yet to take it on, or the night has enough of what it adds.
pub type Outcome = done | refused | skipped

fn pick<T: Copy>(edit rng: Rng, items: [T]) -> T {
  copy rng.choice(items) else fail Outcome.skipped
}

// Usually picks one that suits the step, or most steps would be refused.
fn pick_suited<T: Copy>(edit rng: Rng, items: [T], suits: fn(T) -> Bool) -> T {
  takes_any = rng.below(3) == 0
  pick(edit rng, items.filter(item => takes_any or suits(item)))
}

// Each code comes with whether it applies. The reply has to be a refusal with one that does, or a
// success if none does. Those in `then` only count if none of the others applies.
fn Model.check(edit self, reply: Reply, refusals: [(Text, Bool)], then: [(Text, Bool)] = []) {
  counted = if refusals.any(refusal => refusal.1) { refusals } else { then }
  codes = counted.filter(refusal => refusal.1).map(refusal => refusal.0)
  if codes.is_empty() {
    expect 200 <= reply.status() < 300
    return
  }

  expect reply.status() == 409 and codes.has(reply.text_at("code"))
  @refusals_seen.add(reply.text_at("code"))
  fail Outcome.refused
}

// Takes one step on the server and in the model.
pub fn Model.take_step(edit self, by: Member, step: Step, edit rng: Rng) -> Outcome {
  match step {
    :record_call => @record_call(by, edit rng)
    :describe => @describe(by, edit rng)
    :merge => @merge(by, edit rng)
    :separate => @separate(by, edit rng)
    :confirm => @confirm(by, edit rng)
    :withdraw => @withdraw(by, edit rng)
    :find => @set_status(by, pick_suited(edit rng, accounted_for, is_usual), edit rng)
    :lose => @set_status(by, "missing", edit rng)
    :deploy => @deploy(by, edit rng)
    :come_back => @come_back(by, edit rng)
    :add_task => @add_task(by, edit rng)
    :answer => @answer(by, edit rng)
    :close => @close(by, edit rng)
    :reopen => @reopen(by, edit rng)
    :set_leader => @set_leader(by, edit rng)
    :set_urgency => @set_urgency(by, edit rng)
    :note => @note(by, edit rng)
    :correct_call => @correct_call(by, edit rng)
    :reword => @reword(by, edit rng)
    :change_caller => @change_caller(by, edit rng)
    :move_team => @move_team(by, edit rng)
    :move_task => @move_task(by, edit rng)
  } catch outcome {
    return outcome
  }

  :done
}

// People who were accounted for in different ways can't be matched, so most are safe.
fn is_usual(status: Str) -> Bool { status == "safe" }

data NewPerson is Json { name: Text?, details: Text }

data NewCall is Json {
  relation: Text,
  summary: Text,
  caller_name: Text?,
  place: Text,
  east: Int?,
  north: Int?,
  radius: Int,
  happened_at: Moment,
  received_at: Moment,
  phone: Text? = none,
  same_caller_as: Int? = none,
  urgency: Text,
  people: List<NewPerson> = [],
}

fn any_person(edit rng: Rng) -> NewPerson {
  name: Text? = if rng.below(2) == 0 { pick(edit rng, names).0 } else { none }
  NewPerson { name, details: "jacket {rng.below(1_000)}" }
}

fn any_report(edit rng: Rng) -> NewCall {
  has_position = rng.below(4) > 0

  // Positions and times often fall on a limit, or just past it.
  midnight = Moment.from_seconds(1_803_859_200)  // as the tests' first day begins
  received_at = midnight - pick(edit rng, [0s, 24h, 24h + 1s, 60h])
  NewCall {
    relation: pick(edit rng, ["witness", "relative"]),
    summary: pick(edit rng, ["A fall", "An avalanche"]),
    caller_name: any_person(edit rng).name,
    place: pick(edit rng, places).0,
    east: if has_position { 2_600_000 + pick(edit rng, [0, 1_600, 2_001, 4_500]) } else { none },
    north: if has_position { 1_200_000 + pick(edit rng, [0, 0, 1_200]) } else { none },
    radius: pick(edit rng, [0, 0, 500, 2_000]),
    happened_at: received_at - pick(edit rng, [0s, 0s, 36h]),
    received_at,
    urgency: pick(edit rng, urgencies),
  }
}

// The model knows a phone by its last digit.
fn Model.typed(self, phone: Int?) -> Text? {
  phone.map(last => "{["079", "+41 79", "004179"][@calls.size % 3]} 123 45 6{last}")
}

fn as_shown(phone: Int?) -> Text? { phone.map(last => "+4179123456{last}") }

fn Model.record_call(edit self, by: Member, edit rng: Rng) {
  if @calls.size == max_calls { fail Outcome.skipped }
  phone: Int? = if rng.below(3) > 0 { rng.below(5) } else { none }
  named: Call? = if rng.below(5) == 0 { pick(edit rng, @calls) } else { none }
  new = NewCall {
    ..any_report(edit rng),
    phone: @typed(phone),
    same_caller_as: named?.id,
    people: List.filled_by(rng.below(3), _ => any_person(edit rng)),
  }

  reply = by.client.post("/calls", json.encode(new))
  known = @calls.first_where(call => phone is not none and call.phone == phone)?.caller_id
  @check(reply, [
    ("another_caller", named is some(call) and known is some(other) and call.caller_id != other),
  ])

  id = reply.int_at("call_id")
  caller_id = named?.caller_id else known else id
  @calls.push(Call { id, caller_id, phone, report: new, urgency: new.urgency })
  @incidents.push(Incident { call_ids: [id], leader_id: by.id })
  @write(by, id, "call", "Call {id}, {new.place}: {new.summary}")
  for at, person in new.people {
    @add_description(reply.int_at("incident.people.{at}.id"), id, person)
  }
}

fn Model.add_description(edit self, id: Int, call_id: Int, new: NewPerson) {
  caller_id = @call(call_id).caller_id
  @descriptions.push(Description {
    id,
    call_id,
    caller_id,
    name: new.name,
    details: new.details,
    status: "missing",
  })
}

fn Model.closed(self, call_id: Int) -> (Text, Bool) { ("closed", @incident(call_id).is_closed) }

fn Model.describe(edit self, by: Member, edit rng: Rng) {
  if @descriptions.size >= max_descriptions { fail Outcome.skipped }
  (call, new) = (pick(edit rng, @calls), any_person(edit rng))
  reply = by.client.post("/calls/{call.id}/people", json.encode(new))
  @check(reply, [@closed(call.id)])
  id = reply.int_at("id")
  @add_description(id, call.id, new)
  @write(by, call.id, "person", "Description {id} added to call {call.id}: {new.details}")
}

fn Model.merge(edit self, by: Member, edit rng: Rng) {
  (id, other_id) = (pick(edit rng, @calls).id, pick(edit rng, @calls).id)
  (one, other) = (@incident(id), @incident(other_id))
  leader_id = pick(edit rng, leader_ids)
  body = json.object().put("incident_id", other_id).put("leader_id", leader_id).finish()
  reply = by.client.post("/incidents/{id}/merge", body)
  @check(reply, [("already_merged", one == other)])

  call_ids = (one.call_ids + other.call_ids).sorted()
  expect reply.int_at("id") == call_ids[0]
  @put([Incident { call_ids, leader_id }])
  numbers = "{one.call_ids[0]} and {other.call_ids[0]}"
  @write(by, id, "merge", "Incidents {numbers} merged, led by {name_of(leader_id)}")
}

fn Model.separate(edit self, by: Member, edit rng: Rng) {
  id = pick(edit rng, @calls).id
  whole = @incident(id)
  var leaving = whole.call_ids.filter(_ => rng.below(2) == 0)
  if rng.below(5) == 0 { leaving.push_unique(pick(edit rng, @calls).id) }
  staying = whole.call_ids.filter(one => not leaving.has(one))
  leader_id = pick(edit rng, leader_ids)
  body = json.object().put("call_ids", leaving).put("leader_id", leader_id).finish()
  reply = by.client.post("/incidents/{id}/separate", body)
  @check(reply, [
    @closed(id),
    ("not_in_incident", leaving.any(one => not whole.call_ids.has(one))),
    ("nothing_to_separate", leaving.is_empty() or staying.is_empty()),
  ])

  leaving.sort()
  expect reply.int_at("remaining_id") == staying[0] and reply.int_at("separated_id") == leaving[0]
  gone = @descriptions.filter(one => leaving.has(one.call_id)).map(one => one.id)
  again = @keep_matches(pair => gone.has(pair.first_id) == gone.has(pair.second_id))
  for edit call in @calls {
    if whole.call_ids.has(call.id) { call.urgency = highest([call.urgency, call.report.urgency]) }
  }

  sides = "incident {staying[0]}, and incident {leaving[0]}"
  @write(by, id, "separation", "Separated into {sides} led by {name_of(leader_id)}{again}")
  @put([
    Incident { call_ids: staying, leader_id: whole.leader_id },
    Incident { call_ids: leaving, leader_id },
  ])
}

fn Model.confirm(edit self, by: Member, edit rng: Rng) {
  // False alarms are few, so a match would seldom meet one by chance.
  false_alarms = @descriptions.filter(one => one.status == "not_involved")
  among = if not false_alarms.is_empty() and rng.below(3) == 0 {
    false_alarms
  } else {
    @descriptions
  }

  first = pick_suited(edit rng, among, one => {
    @incident(one.call_id).call_ids.size > 1 and not @incident(one.call_id).is_closed
  })

  incident = @incident(first.call_id)
  second = pick_suited(edit rng, @descriptions, one => {
    incident.call_ids.has(one.call_id)
      and one.caller_id != first.caller_id
      and @person(one.id) != @person(first.id)
  })

  both = @same_person(first.id) + @same_person(second.id)
  is_one = @same_person(first.id).has(second)
  body = json.object().put("first_id", first.id).put("second_id", second.id).finish()
  reply = by.client.post("/matches", body)
  @check(
    reply,
    [
      @closed(first.call_id),
      ("different_incidents", not incident.call_ids.has(second.call_id)),
      ("already_matched", is_one),
      ("same_caller", not is_one and Set.of(both.map(one => one.caller_id)).size < both.size),
      ("statuses_differ", accounted_for.count(status => both.any(one => one.status == status)) > 1),
    ],
    then: [("not_involved", both.any(one => one.status == "not_involved"))],
  )
  @matches.push(Match {
    id: reply.int_at("id"),
    first_id: first.id,
    second_id: second.id,
    confirmed_by: by.id,
  })

  @write(by, first.call_id, "matching", "Descriptions {first.id} and {second.id} are one person")
}

fn Model.withdraw(edit self, by: Member, edit rng: Rng) {
  pair = pick(edit rng, @matches)
  call_id = @description(pair.first_id).call_id
  @check(by.client.delete("/matches/{pair.id}"), [@closed(call_id)])
  again = @keep_matches(other => other != pair)
  text = "Descriptions {pair.first_id} and {pair.second_id} no longer count as one person{again}"
  @write(by, call_id, "matching", text)
}

fn Model.set_status(edit self, by: Member, status: Str, edit rng: Rng) {
  named = pick_suited(edit rng, @descriptions, one => {
    (@person(one.id).status == "missing") != (status == "missing")
  })

  body = json.object().put("status", status).finish()
  same = @same_person(named.id).map(one => one.id)
  @check(by.client.put("/descriptions/{named.id}/status", body), [@closed(named.call_id)], then: [
    ("is_matched", status == "not_involved" and same.size > 1),
  ])

  @marked_together.retain(ids => not ids.any(id => same.has(id)))
  @marked_together.push(same)
  for edit one in @descriptions {
    if same.has(one.id) { one.status = status }
  }

  @write(by, named.call_id, "person", "Description {named.id}: {status}")
}

fn Model.deploy(edit self, by: Member, edit rng: Rng) {
  (call_id, team_id) = (pick(edit rng, @calls).id, pick(edit rng, team_ids))
  body = json.object().put("team_id", team_id).finish()
  reply = by.client.post("/incidents/{call_id}/deployments", body)
  is_out = @deployments.any(one => one.team_id == team_id and not one.is_back)
  @check(reply, [@closed(call_id), ("team_is_out", is_out)])
  @deployments.push(Deployment { id: reply.int_at("id"), call_id, team_id, is_back: false })
  @write(by, call_id, "team", "Team {team_id} deployed")
}

fn Model.come_back(edit self, by: Member, edit rng: Rng) {
  named = pick_suited(edit rng, @deployments, one => not one.is_back)
  reply = by.client.post("/deployments/{named.id}/return", "")
  @check(reply, [@closed(named.call_id), ("already_back", named.is_back)])
  for edit one in @deployments {
    if one.id == named.id { one.is_back = true }
  }

  @write(by, named.call_id, "team", "Team {named.team_id} is back")
}

fn Model.add_task(edit self, by: Member, edit rng: Rng) {
  (call_id, text) = (pick(edit rng, @calls).id, "Ask {rng.below(1_000)}")
  reply = by.client.post("/incidents/{call_id}/tasks", json.object().put("text", text).finish())
  @check(reply, [@closed(call_id)])
  id = reply.int_at("id")
  @tasks.push(Task { id, call_id, text, answer: none })
  @write(by, call_id, "task", "Task {id}: {text}")
}

fn Model.answer(edit self, by: Member, edit rng: Rng) {
  named = pick_suited(edit rng, @tasks, task => task.answer is none)
  text = "They say {rng.below(1_000)}"
  reply = by.client.post("/tasks/{named.id}/answer", json.object().put("text", text).finish())
  @check(reply, [@closed(named.call_id), ("already_answered", named.answer is not none)])
  for edit task in @tasks {
    if task.id == named.id { task.answer = text }
  }

  @write(by, named.call_id, "task", "Task {named.id} answered: {text}")
}

fn Model.refusals_to_close(self, call_id: Int) -> List<(Text, Bool)> {
  shown = @view(@incident(call_id))
  [
    @closed(call_id),
    ("person_missing", shown.people.any(person => person.status == "missing")),
    ("team_is_out", shown.deployments.any(one => not one.is_back)),
    ("task_unanswered", shown.tasks.any(task => task.answer is none)),
  ]
}

fn Model.close(edit self, by: Member, edit rng: Rng) {
  id = pick_suited(edit rng, @calls, call => not @refusals_to_close(call.id).any(one => one.1)).id
  @check(by.client.post("/incidents/{id}/close", ""), @refusals_to_close(id))
  @put([Incident { ..@incident(id), is_closed: true }])
  @write(by, id, "closing", "Closed")
}

fn Model.reopen(edit self, by: Member, edit rng: Rng) {
  id = pick_suited(edit rng, @calls, call => @incident(call.id).is_closed).id
  incident = @incident(id)
  @check(by.client.post("/incidents/{id}/reopen", ""), [("already_open", not incident.is_closed)])
  @put([Incident { ..incident, is_closed: false }])
  @write(by, id, "closing", "Reopened")
}

fn Model.set_leader(edit self, by: Member, edit rng: Rng) {
  (id, leader_id) = (pick(edit rng, @calls).id, pick(edit rng, leader_ids))
  body = json.object().put("leader_id", leader_id).finish()
  @check(by.client.put("/incidents/{id}/leader", body), [@closed(id)])
  @put([Incident { ..@incident(id), leader_id }])
  @write(by, id, "leader", "{name_of(leader_id)} leads")
}

fn Model.set_urgency(edit self, by: Member, edit rng: Rng) {
  (id, urgency) = (pick(edit rng, @calls).id, pick(edit rng, urgencies))
  body = json.object().put("urgency", urgency).finish()
  @check(by.client.put("/incidents/{id}/urgency", body), [@closed(id)])

  incident = @incident(id)
  for edit call in @calls {
    if incident.call_ids.has(call.id) { call.urgency = urgency }
  }

  @write(by, id, "urgency", "Urgency: {urgency}")
}

fn Model.note(edit self, by: Member, edit rng: Rng) {
  (id, text) = (pick(edit rng, @calls).id, "Wind at {rng.below(100)} km/h")
  @check(by.client.post("/incidents/{id}/log", json.object().put("text", text).finish()), [])
  @write(by, id, "note", text)
}

// ## Moves

// Sends a move to any call, and returns that call. `final` is the refusal that comes first.
fn Model.send_move(
  edit self,
  by: Member,
  path: Str,
  from_id: Int,
  final: (Text, Bool),
  edit rng: Rng,
) -> Int {
  to_id = pick(edit rng, @calls).id
  reply = by.client.post(path, json.object().put("call_id", to_id).finish())
  @check(reply, [final], then: [("unchanged", to_id == from_id), @closed(to_id)])
  expect reply.status() == 204
  to_id
}

fn Model.write_move(edit self, by: Member, from_id: Int, to_id: Int, kind: Str, text: Str) {
  @write(by, from_id, kind, text)
  if not @incident(from_id).call_ids.has(to_id) { @write(by, to_id, kind, text) }
}

fn Model.move_team(edit self, by: Member, edit rng: Rng) {
  named = pick_suited(edit rng, @deployments, one => not one.is_back)
  final: (Text, Bool) = ("already_back", named.is_back)
  to_id = @send_move(by, "/deployments/{named.id}/move", named.call_id, final, edit rng)
  for edit one in @deployments {
    if one.id == named.id { one.call_id = to_id }
  }

  text = "Team {named.team_id} moved from call {named.call_id} to call {to_id}"
  @write_move(by, named.call_id, to_id, "team", text)
}

fn Model.move_task(edit self, by: Member, edit rng: Rng) {
  named = pick_suited(edit rng, @tasks, task => task.answer is none)
  final: (Text, Bool) = ("already_answered", named.answer is not none)
  to_id = @send_move(by, "/tasks/{named.id}/move", named.call_id, final, edit rng)
  for edit task in @tasks {
    if task.id == named.id { task.call_id = to_id }
  }

  text = "Task {named.id} moved from call {named.call_id} to call {to_id}: {named.text}"
  @write_move(by, named.call_id, to_id, "task", text)
}

// ## Corrections

fn Model.check_status(edit self, reply: Reply, status: Int) {
  expect reply.status() == status
  @refusals_seen.add("{status}")
  fail Outcome.refused
}

fn tree_of<T: Json>(value: T) -> json.Tree {
  json.Tree.read_json(json.encode(value)) else panic("it's JSON")
}

// Returns what differs between two records in these fields, of which an absent one is null.
fn changes_between<T: Json>(fields: [Text], was: T, now: T) -> List<Change> {
  (before, after) = (tree_of(was), tree_of(now))
  fields
    .map(field => Change { field, from: value_in(before, field), to: value_in(after, field) })
    .filter(change => change.from != change.to)
}

fn value_in(record: json.Tree, field: Str) -> json.Tree { copy record.get(field) else :null }

// Takes some of these fields from `drawn`. Returns a body that sends them, and what it makes of
// `was`.
fn patched<T: Json + Owned>(was: T, drawn: T, fields: [Text], edit rng: Rng) -> (Text, T) {
  var body = tree_of(Reason { reason: "Misheard" }), now = tree_of(was)
  for field in fields {
    if rng.below(3) > 0 { continue }
    value = value_in(tree_of(drawn), field)
    _ = [body.put(field, value), now.put(field, value)]
  }

  (body.json(), json.try_decode<T>(now.json()) else panic("each field has its own type"))
}

data Reason is Json { reason: Text }

fn in_words(value: json.Tree) -> Text {
  match value {
    :null => "none"
    :text(text) => "\"{text}\""
    else => value.json()
  }
}

fn Model.keep(edit self, by: Member, call_id: Int, description_id: Int?, changes: [Change]) {
  @corrections.push(
    (
      call_id,
      Correction { author_id: by.id, reason: "Misheard", description_id, changes: copy changes },
    )
  )
  subject = description_id.map(id => "Description {id}") else "Call {call_id}"
  words = changes.map(one => "{one.field} from {in_words(one.from)} to {in_words(one.to)}")
  @write(by, call_id, "correction", "{subject} corrected: {words.join("; ")}. Reason: Misheard")
}

const reported_fields: List<Text> = [
  "place", "east", "north", "radius", "happened_at", "received_at", "summary", "relation",
  "caller_name", "urgency",
]

fn Model.correct_call(edit self, by: Member, edit rng: Rng) {
  was = pick_suited(edit rng, @calls, call => not @incident(call.id).is_closed)
  drawn = any_report(edit rng)
  (body, now) = patched(was.report, drawn, reported_fields, edit rng)
  reply = by.client.patch("/calls/{was.id}", body)
  if (now.east is none) != (now.north is none) or now.happened_at > now.received_at + 5m {
    @check_status(reply, 400)
  }

  changes = changes_between(reported_fields, was.report, now)
  @check(reply, [@closed(was.id)], then: [("unchanged", changes.is_empty())])
  is_raised = highest([was.report.urgency, now.urgency]) != was.report.urgency
  for edit call in @calls {
    if call.id != was.id { continue }
    call.report = now
    if is_raised { call.urgency = highest([call.urgency, now.urgency]) }
  }

  @keep(by, was.id, none, changes)
}

fn Model.reword(edit self, by: Member, edit rng: Rng) {
  was = pick_suited(edit rng, @descriptions, one => not @incident(one.call_id).is_closed)
  (words, drawn) = (NewPerson { name: was.name, details: was.details }, any_person(edit rng))
  (body, now) = patched(words, drawn, ["name", "details"], edit rng)
  reply = by.client.patch("/descriptions/{was.id}", body)
  if by.id == dispatcher_id and @same_person(was.id).size > 1 { @check_status(reply, 403) }

  changes = changes_between(["name", "details"], words, now)
  @check(reply, [@closed(was.call_id)], then: [("unchanged", changes.is_empty())])
  for edit one in @descriptions {
    if one.id == was.id {
      one = Description { ..one, name: now.name, details: now.details }
    }
  }

  @keep(by, was.call_id, was.id, changes)
}

data Caller is Json { phone: Text?, same_caller_as: Int? }

// Each of the last two is left out, null or a value.
data CallerCorrection is Json { reason: Text, phone: Text??, same_caller_as: Int?? }

// The call's number, and the lowest other call of its caller.
fn Model.caller_of(self, id: Int) -> Caller {
  call = @call(id)
  other = @calls.first_where(other => other.id != id and other.caller_id == call.caller_id)
  Caller { phone: as_shown(call.phone), same_caller_as: other?.id }
}

fn Model.change_caller(edit self, by: Member, edit rng: Rng) {
  id = pick_suited(edit rng, @calls, call => not @incident(call.id).is_closed).id
  var phone = @call(id).phone, named = @caller_of(id).same_caller_as.map(other => @call(other))
  var body = CallerCorrection { reason: "Misheard", phone: none, same_caller_as: none }
  if rng.below(3) > 0 {
    phone = if rng.below(3) > 0 { rng.below(5) } else { none }
    body.phone = some(@typed(phone))
  }

  if rng.below(3) > 0 {
    named = if rng.below(2) == 0 { pick(edit rng, @calls) } else { none }
    body.same_caller_as = some(named?.id)
  }

  reply = by.client.put("/calls/{id}/caller", json.encode(body))
  if named?.id == id { @check_status(reply, 400) }

  // A caller of its own is 0, until every caller is numbered afresh.
  known = @calls.first_where(call => call.id != id and phone is not none and call.phone == phone)
  caller_id = named?.caller_id else known?.caller_id else 0
  moved = @calls.map(call => if call.id == id { Call { ..call, phone, caller_id } } else { call })
  var after = copy self
  after.calls = moved.map(call => {
    lowest = moved.filter(other => other.caller_id == call.caller_id)[0].id
    Call { ..call, caller_id: lowest }
  })

  after.descriptions =
    @descriptions.map(one => Description { ..one, caller_id: after.call(one.call_id).caller_id })

  is_listed_twice = after.descriptions.any(one => {
    after.same_person(one.id).count(other => other.caller_id == one.caller_id) > 1
  })

  changes = changes_between(["phone", "same_caller_as"], @caller_of(id), after.caller_of(id))
  is_anothers = known is some(call) and call.caller_id != caller_id
  @check(reply, [@closed(id)], then: [
    ("another_caller", is_anothers),
    ("same_caller", not is_anothers and is_listed_twice),
    ("unchanged", not is_anothers and changes.is_empty()),
  ])

  @calls = after.calls
  @descriptions = after.descriptions
  @keep(by, id, none, changes)
}

fn Model.corrections_of(self, call_id: Int) -> List<Correction> {
  @corrections.filter(kept => kept.0 == call_id).map(kept => kept.1)
}

// ## What the server has to show

data Page<T> { items: List<T>, next: Text? }

Page<T: Json> is Json
data Newest is Json { items: List<Line> }
data Leader is Json { id: Int, name: Text }

data ShownCall is Json {
  id: Int,
  caller_id: Int,
  caller_name: Text?,
  phone: Text?,
  relation: Text,
  place: Text,
  east: Int?,
  north: Int?,
  radius: Int,
  happened_at: Moment,
  received_at: Moment,
  reported_urgency: Text,
  summary: Text,
  correction_count: Int,
}

data Person is Json { id: Int, status: Text, descriptions: List<Description> }
data Headcount is Json { at_least: Int, at_most: Int, missing_at_most: Int }

data View is Json {
  id: Int,
  is_closed: Bool,
  urgency: Text,
  leader: Leader,
  headcount: Headcount,
  people: List<Person>,
  matches: List<Match>,
  deployments: List<Deployment>,
  tasks: List<Task>,
  calls: List<ShownCall>,
  suggestions: List<Suggestion>,
  log: Newest,
}

fn Model.person(self, id: Int) -> Person {
  descriptions = @same_person(id)
  status = accounted_for.first_where(status => descriptions.any(one => one.status == status))
  Person { id: descriptions[0].id, status: status else "missing", descriptions }
}

fn Model.lines(self, incident: Incident) -> List<Line> {
  @log
    .filter(((call_ids, _)) => call_ids.any(id => incident.call_ids.has(id)))
    .map(((_, line)) => line)
    .reversed()
}

fn Model.view(self, incident: Incident) -> View {
  calls = incident.call_ids.map(id => @call(id))
  described = @described_in(incident)
  var people = List<Person>()
  for one in described { people.push_unique(@person(one.id)) }
  involved = people.filter(person => person.status != "not_involved")
  listed = calls.map(call => {
    involved.count(person => person.descriptions.any(one => one.caller_id == call.caller_id))
  })

  View {
    id: incident.call_ids[0],
    is_closed: incident.is_closed,
    urgency: highest(calls.map(call => call.urgency)),
    leader: Leader { id: incident.leader_id, name: name_of(incident.leader_id) },
    headcount: Headcount {
      at_least: listed.max() else panic("an incident has a call"),
      at_most: involved.size,
      missing_at_most: people.count(person => person.status == "missing"),
    },
    people,
    matches: @matches.filter(pair => described.any(one => one.id == pair.first_id)),
    deployments: @deployments.filter(one => incident.call_ids.has(one.call_id)),
    tasks: @tasks.filter(task => incident.call_ids.has(task.call_id)),
    calls: calls.map(call => ShownCall {
      id: call.id,
      caller_id: call.caller_id,
      caller_name: call.report.caller_name,
      phone: as_shown(call.phone),
      relation: call.report.relation,
      place: call.report.place,
      east: call.report.east,
      north: call.report.north,
      radius: call.report.radius,
      happened_at: call.report.happened_at,
      received_at: call.report.received_at,
      reported_urgency: call.report.urgency,
      summary: call.report.summary,
      correction_count: @corrections_of(call.id).size,
    }),
    suggestions: @suggestions(incident),
    log: Newest { items: @lines(incident).first_items(100) },
  }
}

fn read_as<T: Json + Owned>(client: TestClient, path: Str) -> T {
  reply = client.get(path)
  expect reply.status() == 200
  json.decode<T>(reply.body) catch e { panic("{path} has another shape: {e}") }
}

// Reads a whole list, a page at a time.
fn read_all<T: Json + Owned>(client: TestClient, path: Str) -> List<T> {
  var items = List<T>(), after = ""
  loop {
    Page { items: more, next } = take read_as<Page<T>>(client, "{path}&after={after}")
    items.append(more)
    after = next else return items
  }
}

data Summary is Json {
  id: Int,
  urgency: Text,
  leader_id: Int,
  place: Text,
  received_at: Moment,
  call_ids: List<Int>,
}

data Team is Json { id: Int, incident_id: Int? }

// The most urgent come first, and among those the newest.
fn Model.summaries(self, is_closed: Bool) -> List<Summary> {
  @incidents
    .filter(one => one.is_closed == is_closed)
    .map(one => Summary {
      id: one.call_ids[0],
      urgency: highest(one.call_ids.map(id => @call(id).urgency)),
      leader_id: one.leader_id,
      place: @call(one.call_ids[0]).report.place,
      received_at: @call(one.call_ids[0]).report.received_at,
      call_ids: one.call_ids,
    })
    .sorted_by(one => (urgencies.find(one.urgency) else panic("it's an urgency"), one.id))
    .reversed()
}

fn Model.team(self, id: Int) -> Team {
  out = @deployments.first_where(one => one.team_id == id and not one.is_back)
  Team { id, incident_id: out.map(one => @incident(one.call_id).call_ids[0]) }
}

// Any of an incident's calls reaches it.
pub fn Model.compare(self, client: TestClient, edit rng: Rng) {
  for incident in @incidents {
    id = incident.call_ids[rng.below(incident.call_ids.size)]
    expect read_as<View>(client, "/incidents/{id}") == @view(incident)
  }

  for is_closed in [false, true] {
    expect read_all<Summary>(client, "/incidents?is_closed={is_closed}&limit=3")
      == @summaries(is_closed)
  }

  expect read_all<Team>(client, "/teams?limit=3") == team_ids.map(id => @team(id))
}

pub fn Model.compare_whole_logs(self, client: TestClient) {
  for incident in @incidents {
    path = "/incidents/{incident.call_ids[0]}/log?limit=30"
    expect read_all<Line>(client, path) == @lines(incident)
  }
}

pub fn Model.compare_corrections(self, client: TestClient) {
  for call in @calls {
    expect read_all<Correction>(client, "/calls/{call.id}/corrections?limit=3")
      == @corrections_of(call.id)
  }
}

// ## Suggestions

data Suggestion is Json { incident_id: Int, is_closed: Bool, reasons: List<Text>, distance: Int? }

const reasons = ["nearby", "same_place", "same_caller", "same_name", "close_in_time"]

fn distance(one: NewCall, other: NewCall) -> F64? {
  (east, north) = ((try one.east) - (try other.east), (try one.north) - (try other.north))
  F64(east * east + north * north).sqrt()
}

fn words_of(place: Str) -> Text {
  " {places.first_where(known => known.0 == place)?.1 else panic("it's one of the places")} "
}

fn is_part_of(place: Str, other: Str) -> Bool {
  letters = words_of(place).replace(" ", "")
  words_of(other).contains(words_of(place))
    or (letters.size >= 4 and words_of(other).replace(" ", "").contains(letters))
}

fn Model.people_named(self, call: Call) -> List<Int> {
  described = @descriptions.filter(one => one.call_id == call.id)
  names.filter(known => described.any(one => one.name == known.0)).map(known => known.1)
}

fn Model.shared_by(self, one: Call, other: Call) -> List<Text> {
  (ours, theirs) = (one.report, other.report)
  gap = max(ours.happened_at - theirs.received_at, theirs.happened_at - ours.received_at)
  var found = List<Text>()
  if distance(ours, theirs) is some(meters) and meters <= F64(2_000 + ours.radius + theirs.radius) {
    found.push("nearby")
  }

  if is_part_of(ours.place, theirs.place) or is_part_of(theirs.place, ours.place) {
    found.push("same_place")
  }

  if one.caller_id == other.caller_id { found.push("same_caller") }
  if @people_named(one).any(who => @people_named(other).has(who)) { found.push("same_name") }

  // The time isn't a reason by itself.
  if not found.is_empty() and gap <= 24h { found.push("close_in_time") }
  found
}

fn Model.suggestion(self, shown: Incident, other: Incident) -> Suggestion? {
  var found = List<Text>(), distances = List<Int>()
  for ours in shown.call_ids.map(id => @call(id)) {
    for theirs in other.call_ids.map(id => @call(id)) {
      shared = @shared_by(ours, theirs)
      if shared.is_empty() { continue }
      if (shown.is_closed or other.is_closed) and not shared.has("close_in_time") { continue }
      found.extend(shared)
      if distance(ours.report, theirs.report) is some(meters) {
        distances.push(meters.round().to_int() else panic("it's a few kilometers"))
      }
    }
  }

  if found.is_empty() { return none }
  Suggestion {
    incident_id: other.call_ids[0],
    is_closed: other.is_closed,
    reasons: reasons.filter(reason => found.has(reason)).map(reason => copy reason),
    distance: distances.min(),
  }
}

// Those with the most reasons come first, then the nearest, and then the newest.
fn Model.suggestions(self, shown: Incident) -> List<Suggestion> {
  @incidents
    .filter(other => other != shown)
    .filter_map(other => @suggestion(shown, other))
    .sorted_by(one => (-one.reasons.size, one.distance else Int.max_value(), -one.incident_id))
}
