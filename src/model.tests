// A plain model of the service, which main.tests runs beside the server. It's written from SPEC.md,
// NOTES.md and README.md, and calls nothing of the server's. Each list is in the order of its ids.
import json { Json }
import random { Rng }
import server/scenarios { Reply, TestClient }

// A night has few of each thing, so that its steps often meet.
const max_calls = 6
const max_descriptions = 9
pub const team_ids = [1, 2, 3]

const urgencies = ["low", "medium", "high", "critical"]
const accounted_for = ["safe", "evacuated", "deceased", "not_involved"]

data Call { id: Int, caller_id: Int, phone: Int?, urgency: Text }
data Description is Json { id: Int, call_id: Int, caller_id: Int, details: Text, status: Text }
data Match is Json { id: Int, first_id: Int, second_id: Int }
data Deployment is Json { id: Int, call_id: Int, team_id: Int, is_back: Bool }
data Task is Json { id: Int, call_id: Int, text: Text, answer: Text? }
data Incident { call_ids: List<Int>, is_closed: Bool = false }

pub type Model {
  calls: List<Call> = [],
  descriptions: List<Description> = [],
  matches: List<Match> = [],
  deployments: List<Deployment> = [],
  tasks: List<Task> = [],
  incidents: List<Incident> = [],
  pub readonly refusals_seen: Set<Text> = Set(),
}

pub fn Model.new() -> Model { Model {} }

fn Model.call(self, id: Int) -> Call {
  @calls.first_where(call => call.id == id) else panic("it's a call")
}

fn Model.description(self, id: Int) -> Description {
  @descriptions.first_where(one => one.id == id) else panic("it's a description")
}

fn Model.incident(self, call_id: Int) -> Incident {
  @incidents.first_where(one => one.call_ids.has(call_id)) else panic("each call is in one")
}

// These take the place of the incidents that had their calls.
fn Model.put(edit self, incidents: [Incident]) {
  @incidents.retain(was => not incidents.any(now => now.call_ids.has(was.call_ids[0])))
  @incidents.extend(incidents)
}

// All the descriptions that matches lead to from this one.
fn Model.same_person(self, id: Int) -> List<Description> {
  var reached: List<Int> = [id]
  for _ in @matches {
    for pair in @matches {
      if reached.has(pair.first_id) { reached.push_unique(pair.second_id) }
      if reached.has(pair.second_id) { reached.push_unique(pair.first_id) }
    }
  }

  @descriptions.filter(one => reached.has(one.id))
}

fn Model.described_in(self, incident: Incident) -> List<Description> {
  @descriptions.filter(one => incident.call_ids.has(one.call_id))
}

// ## Steps

pub type Step =
  | record_call
  | describe
  | merge
  | separate
  | confirm
  | withdraw
  | find
  | lose
  | deploy
  | come_back
  | add_task
  | answer
  | close
  | reopen

// The server refused a step, and the model agrees.
type Refused {}

// There's nothing yet to take the step on, or the night has enough of what it adds.
type Skipped {}

fn pick<T: Copy>(edit rng: Rng, items: [T]) -> T { copy rng.choice(items) else fail Skipped {} }

// Usually picks one that suits the step, or most steps would be refused.
fn pick_suited<T: Copy>(edit rng: Rng, items: [T], suits: fn(T) -> Bool) -> T {
  takes_any = rng.below(3) == 0
  pick(edit rng, items.filter(item => takes_any or suits(item)))
}

// Each code comes with whether it applies. The reply has to be a refusal with one that does, or a
// success if none does.
fn Model.check(edit self, reply: Reply, refusals: [(Text, Bool)]) {
  codes = refusals.filter(refusal => refusal.1).map(refusal => refusal.0)
  if codes.is_empty() {
    expect 200 <= reply.status() < 300
    return
  }

  expect reply.status() == 409 and codes.has(reply.text_at("code"))
  @refusals_seen.add(reply.text_at("code"))
  fail Refused {}
}

// Takes one step on the server and in the model, and returns whether it changed anything.
pub fn Model.take_step(edit self, cora: TestClient, step: Step, edit rng: Rng) -> Bool {
  match step {
    :record_call => @record_call(cora, edit rng)
    :describe => @describe(cora, edit rng)
    :merge => @merge(cora, edit rng)
    :separate => @separate(cora, edit rng)
    :confirm => @confirm(cora, edit rng)
    :withdraw => @withdraw(cora, edit rng)
    :find => @set_status(cora, pick_suited(edit rng, accounted_for, is_usual), edit rng)
    :lose => @set_status(cora, "missing", edit rng)
    :deploy => @deploy(cora, edit rng)
    :come_back => @come_back(cora, edit rng)
    :add_task => @add_task(cora, edit rng)
    :answer => @answer(cora, edit rng)
    :close => @close(cora, edit rng)
    :reopen => @reopen(cora, edit rng)
  } catch _ {
    return false
  }

  true
}

// People who were accounted for in different ways can't be matched, so most are safe.
fn is_usual(status: Str) -> Bool { status == "safe" }

data NewPerson is Json { details: Text }

data NewCall is Json {
  relation: Text = "witness",
  summary: Text = "A fall",
  place: Text = "Piz Palü",
  phone: Text?,
  same_caller_as: Int?,
  urgency: Text,
  people: List<NewPerson>,
}

fn any_person(edit rng: Rng) -> NewPerson { NewPerson { details: "jacket {rng.below(1_000)}" } }

fn Model.record_call(edit self, cora: TestClient, edit rng: Rng) {
  if @calls.size == max_calls { fail Skipped {} }
  phone: Int? = if rng.below(3) > 0 { rng.below(5) } else { none }
  named: Call? = if rng.below(5) == 0 { pick(edit rng, @calls) } else { none }
  new = NewCall {
    phone: phone.map(last => "{["079", "+41 79", "004179"][@calls.size % 3]} 123 45 6{last}"),
    same_caller_as: named?.id,
    urgency: pick(edit rng, urgencies),
    people: List.filled_by(rng.below(3), _ => any_person(edit rng)),
  }

  reply = cora.post("/calls", json.encode(new))
  known = @calls.first_where(call => phone is not none and call.phone == phone)?.caller_id
  @check(reply, [
    ("another_caller", named is some(call) and known is some(other) and call.caller_id != other),
  ])

  id = reply.int_at("call_id")
  caller_id = named?.caller_id else known else id
  @calls.push(Call { id, caller_id, phone, urgency: new.urgency })
  @incidents.push(Incident { call_ids: [id] })
  for at, person in new.people {
    @add_description(reply.int_at("incident.people.{at}.id"), id, person)
  }
}

fn Model.add_description(edit self, id: Int, call_id: Int, new: NewPerson) {
  caller_id = @call(call_id).caller_id
  @descriptions.push(Description {
    id,
    call_id,
    caller_id,
    details: new.details,
    status: "missing",
  })
}

fn Model.closed(self, call_id: Int) -> (Text, Bool) { ("closed", @incident(call_id).is_closed) }

fn Model.describe(edit self, cora: TestClient, edit rng: Rng) {
  if @descriptions.size >= max_descriptions { fail Skipped {} }
  (call, new) = (pick(edit rng, @calls), any_person(edit rng))
  reply = cora.post("/calls/{call.id}/people", json.encode(new))
  @check(reply, [@closed(call.id)])
  @add_description(reply.int_at("id"), call.id, new)
}

fn Model.merge(edit self, cora: TestClient, edit rng: Rng) {
  (id, other_id) = (pick(edit rng, @calls).id, pick(edit rng, @calls).id)
  (one, other) = (@incident(id), @incident(other_id))
  body = json.object().put("incident_id", other_id).put("leader_id", 3).finish()
  reply = cora.post("/incidents/{id}/merge", body)
  @check(reply, [("already_merged", one == other)])

  call_ids = (one.call_ids + other.call_ids).sorted()
  expect reply.int_at("id") == call_ids[0]
  @put([Incident { call_ids }])
}

fn Model.separate(edit self, cora: TestClient, edit rng: Rng) {
  id = pick(edit rng, @calls).id
  whole = @incident(id)
  var leaving = whole.call_ids.filter(_ => rng.below(2) == 0)
  if rng.below(5) == 0 { leaving.push_unique(pick(edit rng, @calls).id) }
  staying = whole.call_ids.filter(one => not leaving.has(one))
  body = json.object().put("call_ids", leaving).put("leader_id", 2).finish()
  reply = cora.post("/incidents/{id}/separate", body)
  @check(reply, [
    @closed(id),
    ("not_in_incident", leaving.any(one => not whole.call_ids.has(one))),
    ("nothing_to_separate", leaving.is_empty() or staying.is_empty()),
  ])

  leaving.sort()
  expect reply.int_at("remaining_id") == staying[0] and reply.int_at("separated_id") == leaving[0]
  gone = @descriptions.filter(one => leaving.has(one.call_id)).map(one => one.id)
  @matches.retain(pair => gone.has(pair.first_id) == gone.has(pair.second_id))
  @put([Incident { call_ids: staying }, Incident { call_ids: leaving }])
}

fn Model.confirm(edit self, cora: TestClient, edit rng: Rng) {
  first = pick_suited(edit rng, @descriptions, one => {
    @incident(one.call_id).call_ids.size > 1 and not @incident(one.call_id).is_closed
  })

  incident = @incident(first.call_id)
  second = pick_suited(edit rng, @descriptions, one => {
    incident.call_ids.has(one.call_id)
      and one.caller_id != first.caller_id
      and @person(one.id) != @person(first.id)
  })

  both = @same_person(first.id) + @same_person(second.id)
  is_one = @same_person(first.id).has(second)
  body = json.object().put("first_id", first.id).put("second_id", second.id).finish()
  reply = cora.post("/matches", body)
  @check(reply, [
    @closed(first.call_id),
    ("different_incidents", not incident.call_ids.has(second.call_id)),
    ("already_matched", is_one),
    ("same_caller", not is_one and Set.of(both.map(one => one.caller_id)).size < both.size),
    ("statuses_differ", accounted_for.count(status => both.any(one => one.status == status)) > 1),
  ])
  @matches.push(Match { id: reply.int_at("id"), first_id: first.id, second_id: second.id })
}

fn Model.withdraw(edit self, cora: TestClient, edit rng: Rng) {
  pair = pick(edit rng, @matches)
  call_id = @description(pair.first_id).call_id
  @check(cora.delete("/matches/{pair.id}"), [@closed(call_id)])
  @matches.retain(other => other != pair)
}

fn Model.set_status(edit self, cora: TestClient, status: Str, edit rng: Rng) {
  named = pick_suited(edit rng, @descriptions, one => {
    (@person(one.id).status == "missing") != (status == "missing")
  })

  body = json.object().put("status", status).finish()
  @check(cora.put("/descriptions/{named.id}/status", body), [@closed(named.call_id)])

  same = @same_person(named.id)
  for edit one in @descriptions {
    if same.has(one) {
      one.status = if one.id == named.id { status } else { "missing" }
    }
  }
}

fn Model.deploy(edit self, cora: TestClient, edit rng: Rng) {
  (call_id, team_id) = (pick(edit rng, @calls).id, pick(edit rng, team_ids))
  body = json.object().put("team_id", team_id).finish()
  reply = cora.post("/incidents/{call_id}/deployments", body)
  is_out = @deployments.any(one => one.team_id == team_id and not one.is_back)
  @check(reply, [@closed(call_id), ("team_is_out", is_out)])
  @deployments.push(Deployment { id: reply.int_at("id"), call_id, team_id, is_back: false })
}

fn Model.come_back(edit self, cora: TestClient, edit rng: Rng) {
  named = pick_suited(edit rng, @deployments, one => not one.is_back)
  reply = cora.post("/deployments/{named.id}/return", "")
  @check(reply, [@closed(named.call_id), ("already_back", named.is_back)])
  for edit one in @deployments {
    if one.id == named.id { one.is_back = true }
  }
}

fn Model.add_task(edit self, cora: TestClient, edit rng: Rng) {
  (call_id, text) = (pick(edit rng, @calls).id, "Ask {rng.below(1_000)}")
  reply = cora.post("/incidents/{call_id}/tasks", json.object().put("text", text).finish())
  @check(reply, [@closed(call_id)])
  @tasks.push(Task { id: reply.int_at("id"), call_id, text, answer: none })
}

fn Model.answer(edit self, cora: TestClient, edit rng: Rng) {
  named = pick_suited(edit rng, @tasks, task => task.answer is none)
  text = "They say {rng.below(1_000)}"
  reply = cora.post("/tasks/{named.id}/answer", json.object().put("text", text).finish())
  @check(reply, [@closed(named.call_id), ("already_answered", named.answer is not none)])
  for edit task in @tasks {
    if task.id == named.id { task.answer = text }
  }
}

fn Model.close(edit self, cora: TestClient, edit rng: Rng) {
  id = pick(edit rng, @calls).id
  incident = @incident(id)
  shown = @view(incident)
  @check(cora.post("/incidents/{id}/close", ""), [
    @closed(id),
    ("person_missing", shown.people.any(person => person.status == "missing")),
    ("team_is_out", shown.deployments.any(one => not one.is_back)),
    ("task_unanswered", shown.tasks.any(task => task.answer is none)),
  ])
  @put([Incident { ..incident, is_closed: true }])
}

fn Model.reopen(edit self, cora: TestClient, edit rng: Rng) {
  id = pick_suited(edit rng, @calls, call => @incident(call.id).is_closed).id
  incident = @incident(id)
  @check(cora.post("/incidents/{id}/reopen", ""), [("already_open", not incident.is_closed)])
  @put([Incident { ..incident, is_closed: false }])
}

// ## What the server has to show

data ShownCall is Json { id: Int, caller_id: Int }
data Person is Json { id: Int, status: Text, descriptions: List<Description> }
data Headcount is Json { at_least: Int, at_most: Int, missing_at_most: Int }

data View is Json {
  id: Int,
  is_closed: Bool,
  urgency: Text,
  headcount: Headcount,
  people: List<Person>,
  matches: List<Match>,
  deployments: List<Deployment>,
  tasks: List<Task>,
  calls: List<ShownCall>,
}

fn Model.person(self, id: Int) -> Person {
  descriptions = @same_person(id)
  status = accounted_for.first_where(status => descriptions.any(one => one.status == status))
  Person { id: descriptions[0].id, status: status else "missing", descriptions }
}

fn Model.view(self, incident: Incident) -> View {
  calls = incident.call_ids.map(id => @call(id))
  described = @described_in(incident)
  var people = List<Person>()
  for one in described { people.push_unique(@person(one.id)) }
  listed = calls.map(call => described.count(one => one.caller_id == call.caller_id))
  View {
    id: incident.call_ids[0],
    is_closed: incident.is_closed,
    urgency: urgencies.last_where(urgency => calls.any(call => call.urgency == urgency))
      else panic("each call has one"),
    headcount: Headcount {
      at_least: listed.max() else panic("an incident has a call"),
      at_most: people.size,
      missing_at_most: people.count(person => person.status == "missing"),
    },
    people,
    matches: @matches.filter(pair => described.any(one => one.id == pair.first_id)),
    deployments: @deployments.filter(one => incident.call_ids.has(one.call_id)),
    tasks: @tasks.filter(task => incident.call_ids.has(task.call_id)),
    calls: calls.map(call => ShownCall { id: call.id, caller_id: call.caller_id }),
  }
}

fn read_as<T: Json + Owned>(client: TestClient, path: Str) -> T {
  reply = client.get(path)
  expect reply.status() == 200
  json.decode<T>(reply.body) catch e { panic("{path} has another shape: {e}") }
}

// Any of an incident's calls reaches it.
pub fn Model.compare(self, client: TestClient, edit rng: Rng) {
  for incident in @incidents {
    id = incident.call_ids[rng.below(incident.call_ids.size)]
    expect read_as<View>(client, "/incidents/{id}") == @view(incident)
  }
}
