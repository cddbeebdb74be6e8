// An incident, and the rules for changing one. Nothing here touches the database.
//
// An incident is a set of calls, and everything else in it belongs to one of those. So to merge or
// separate is only to regroup the calls.
import error
import json { Json }
import sql { Row }
import ./people { Description, Match, People, Status }

pub table Urgency | rank: Int {
  low             | 1
  medium          | 2
  high            | 3
  critical        | 4
}

pub Urgency is Json
pub Urgency is Row

// The claims below compare urgencies by their rank, so they rely on this.
claim Urgency.low.rank < Urgency.medium.rank < Urgency.high.rank < Urgency.critical.rank

// What the rules need to know of a call. Its `urgency` starts as the reported one. A coordinator
// may change it, and a correction may raise it.
pub data Call is Row { id: Int, caller_id: Int, reported_urgency: Urgency, urgency: Urgency }

pub data Deployment is Row { id: Int, call_id: Int, team_id: Int, is_back: Bool = false }

pub data Task is Json, Row { id: Int, call_id: Int, text: Text, answer: Text? = none }

pub type Incident {
  pub readonly leader_id: Int,
  pub readonly calls: List<Call>,
  pub readonly people: People,
  pub readonly deployments: List<Deployment>,
  pub readonly tasks: List<Task>,
  pub readonly is_closed: Bool = false,
}
  claim @calls.size > 0

  // A closed incident has nobody missing, no team out and no task unanswered.
  claim if @is_closed { nothing_is_left(@people, @deployments, @tasks) }

  // No edit drops a description, a team or a task, or gives one to another call. A move isn't an
  // edit, since it may take two incidents, and has its own claims.
  claim every method { @has_all_of(old self) }

  // One caller's false alarm never cancels another's accident.
  claim every method { @people.spreads_no_false_alarm(old @people) }

  // Nothing but a confirmation makes a match.
  claim every method except [confirm] {
    every pair in @people.matches { (old @people).matches.has(pair) }
  }

  // Only the changes that are about people, matches, teams or tasks touch those.
  claim every method except [describe, set_status, withdraw, correct_description, correct_caller] {
    @people.descriptions == (old @people).descriptions
  }

  claim every method except [confirm, withdraw] { @people.matches == (old @people).matches }
  claim every method except [deploy, record_return] { @deployments == old @deployments }
  claim every method except [add_task, answer_task] { @tasks == old @tasks }

  // No correction changes a status, or who counts as one.
  claim every method except [describe, set_status, confirm, withdraw] {
    @people.has_statuses_of(old @people) and @people.persons == (old @people).persons
  }

  // The urgency, which is kept on the calls, and the leader only change when they're set or
  // corrected.
  claim every method except [set_urgency, correct_urgency, correct_caller] { @calls == old @calls }
  claim every method except [set_leader] { @leader_id == old @leader_id }

  // No correction makes an incident less urgent. Only setting its urgency does.
  claim every method except [set_urgency] { @urgency().rank >= (old self).urgency().rank }

  // A closed incident refuses every change but a reopening, and a refusal changes nothing.
  claim every method except [close, reopen] { @is_closed == old @is_closed }
  claim every method except [reopen] {
    if old @is_closed { fails }
  }
  claim every method {
    if fails { identical(self, old self) }
  }

  // A return or an answer is final.
  claim every method {
    (every was in old @deployments {
      if was.is_back { @deployments.has(was) }
    })
      and (every was in old @tasks {
        if was.answer is not none { @tasks.has(was) }
      })
  }

spec fn nothing_is_left(described: People, deployments: [Deployment], tasks: [Task]) -> Bool {
  (every one in described.descriptions { described.is_accounted_for(one) })
    and (every deployment in deployments { deployment.is_back })
    and (every task in tasks { task.answer is not none })
}

spec fn Incident.has_all_of(self, earlier: Incident) -> Bool {
  (every was in earlier.people.descriptions {
    any now in @people.descriptions { now.id == was.id and now.call_id == was.call_id }
  })
    and (every was in earlier.deployments {
      any now in @deployments { now.id == was.id and now.call_id == was.call_id }
    })
    and (every was in earlier.tasks {
      any now in @tasks { now.id == was.id and now.call_id == was.call_id }
    })
}

// Returns an open incident.
pub fn Incident.of(
  leader_id: Int,
  take calls: List<Call>,
  take described: People,
  take deployments: List<Deployment>,
  take tasks: List<Task>,
) -> Incident {
  require calls.size > 0

  Incident { leader_id, calls, people: described, deployments, tasks }
}

// An incident has the number of its first call.
pub fn Incident.id(self) -> Int { @call_ids().min() else panic("an incident has a call") }

pub fn Incident.call_ids(self) -> List<Int> { @calls.map(call => call.id) }

pub fn Incident.urgency(self) -> Urgency {
  claim every call in @calls { call.urgency.rank <= result.rank }
  claim any call in @calls { call.urgency == result }

  @calls.max_by(call => call.urgency.rank)?.urgency else panic("an incident has a call")
}

pub fn Incident.set_leader(edit self, leader_id: Int) {
  claim succeeds == not @is_closed
  claim if succeeds { @leader_id == leader_id }

  @check_open()
  @leader_id = leader_id
}

// This is set on every call, so both sides keep it if they're separated.
pub fn Incident.set_urgency(edit self, urgency: Urgency) {
  claim succeeds == not @is_closed
  claim if succeeds { @urgency() == urgency }
  claim if succeeds { @calls == (old @calls).map(call => Call { ..call, urgency }) }

  @check_open()
  for edit call in @calls { call.urgency = urgency }
}

// A report that's raised makes its call at least that urgent. Any other leaves it as it is, so it
// doesn't undo a coordinator's lowering.
pub fn Incident.correct_urgency(edit self, call_id: Int, reported: Urgency) {
  claim succeeds == not @is_closed
  claim @calls.size == (old @calls).size
  claim if succeeds {
    every at, was in old @calls {
      now = @calls[at]
      if was.id != call_id {
        now == was
      } else if reported.rank > was.reported_urgency.rank {
        now == Call { ..was, reported_urgency: reported, urgency: now.urgency }
          and now.urgency.rank == max(was.urgency.rank, reported.rank)
      } else {
        now == Call { ..was, reported_urgency: reported }
      }
    }
  }

  @check_open()
  for edit call in @calls {
    if call.id != call_id { continue }
    if reported.rank > max(call.reported_urgency.rank, call.urgency.rank) {
      call.urgency = reported
    }

    call.reported_urgency = reported
  }
}

// ## Merging and separating

// The result is open even if either was closed, since a late call may bring someone new.
pub fn Incident.merged_with(self, other: Incident, leader_id: Int) -> Incident {
  claim fails == any call in @calls { other.call_ids().has(call.id) }
  claim if succeeds { result.leader_id == leader_id and not result.is_closed }
  claim if succeeds {
    result.urgency().rank == max(@urgency().rank, other.urgency().rank)
  }

  // Nothing is lost, and no match is made.
  claim if succeeds {
    result.calls == @calls + other.calls
      and result.people.descriptions == @people.descriptions + other.people.descriptions
      and result.people.matches == @people.matches + other.people.matches
      and result.deployments == @deployments + other.deployments
      and result.tasks == @tasks + other.tasks
  }

  other_ids = other.call_ids()
  if @calls.any(call => other_ids.has(call.id)) {
    fail error.conflict("they're already one incident", code: "already_merged")
  }

  Incident {
    leader_id,
    calls: @calls + other.calls,
    people: @people.along_with(other.people),
    deployments: @deployments + other.deployments,
    tasks: @tasks + other.tasks,
  }
}

// Returns what stays, which keeps its leader, and a new incident of these calls.
pub fn Incident.separated(self, call_ids: [Int], leader_id: Int) -> (Incident, Incident) {
  claim succeeds == (not @is_closed and @can_separate(call_ids))
  claim if succeeds {
    result.0.leader_id == @leader_id and result.1.leader_id == leader_id
  }

  claim if succeeds { result.0.is_part_of(self, call_ids, false) }
  claim if succeeds { result.1.is_part_of(self, call_ids, true) }

  @check_open()
  own_ids = @call_ids()
  if not call_ids.all(id => own_ids.has(id)) {
    fail error.conflict("one of those calls isn't in this incident", code: "not_in_incident")
  }

  if call_ids.is_empty() or own_ids.all(id => call_ids.has(id)) {
    fail error.conflict("each side needs a call", code: "nothing_to_separate")
  }

  (staying, leaving) = @people.split(call_ids)
  (
    @part(id => not call_ids.has(id), @leader_id, staying),
    @part(id => call_ids.has(id), leader_id, leaving),
  )
}

fn Incident.part(
  self,
  has_call: fn(Int) -> Bool,
  leader_id: Int,
  take described: People,
) -> Incident {
  Incident.of(
    leader_id,
    @calls.filter(call => has_call(call.id)).map(at_least_as_reported),
    described,
    @deployments.filter(one => has_call(one.call_id)),
    @tasks.filter(one => has_call(one.call_id)),
  )
}

// If the urgency was lowered, that may have been on news that was only about the other side.
fn at_least_as_reported(call: Call) -> Call {
  if call.urgency.rank >= call.reported_urgency.rank { return call }
  Call { ..call, urgency: call.reported_urgency }
}

spec fn Incident.can_separate(self, call_ids: [Int]) -> Bool {
  call_ids.size > 0
    and (every id in call_ids {
      any call in @calls { call.id == id }
    })
    and (any call in @calls { not call_ids.has(call.id) })
}

// This is open, and has exactly what belongs to the calls that are leaving, or to those that
// aren't, less any status that has lapsed. It's as urgent as any of those calls was, or was
// reported to be.
spec fn Incident.is_part_of(self, whole: Incident, leaving: [Int], is_leaving: Bool) -> Bool {
  calls = whole.calls.filter(call => leaving.has(call.id) == is_leaving)
  described = whole.people.descriptions.filter(one => leaving.has(one.call_id) == is_leaving)
  not @is_closed
    and @people.keeps_what_stands(described)
    and @people.matches == whole.people.matches_among(described)
    and @deployments == whole.deployments.filter(one => leaving.has(one.call_id) == is_leaving)
    and @tasks == whole.tasks.filter(one => leaving.has(one.call_id) == is_leaving)
    and @calls.size == calls.size
    and every at, kept in @calls {
      kept == Call { ..calls[at], urgency: kept.urgency }
        and kept.urgency.rank == max(calls[at].urgency.rank, calls[at].reported_urgency.rank)
    }
}

// ## People

pub fn Incident.describe(edit self, id: Int, call_id: Int, name: Text?, details: Str) {
  claim succeeds == (not @is_closed and any call in @calls { call.id == call_id })

  // They start out missing, and as one of those whom that call's caller has listed.
  claim if succeeds {
    any call in @calls {
      call.id == call_id
        and @people.descriptions
          == (old @people).descriptions + [
            Description { id, call_id, caller_id: call.caller_id, name, details, status: :missing },
          ]
    }
  }

  claim if succeeds {
    every one in @people.descriptions {
      if one.id == id { not @people.is_accounted_for(one) }
    }
  }

  @check_open()
  caller_id = error.found(@calls.first_where(call => call.id == call_id)?.caller_id)
  @people.add(Description { id, call_id, caller_id, name, details })
}

// A match rests on a description's words, so only a coordinator corrects one that's matched.
pub fn Incident.correct_description(
  edit self,
  id: Int,
  name: Text?,
  details: Str,
  is_by_coordinator: Bool,
) {
  claim succeeds == (not @is_closed and (is_by_coordinator or not (old @people).is_matched(id)))
  claim if succeeds {
    @people.descriptions == (old @people).with_words(id, name, details)
  }

  if not is_by_coordinator and @people.is_matched(id) {
    fail error.forbidden("it counts as one with another description, so ask a coordinator")
  }

  @check_open()
  @people.reword(id, name, details)
}

// Only this call changes hands, with its descriptions.
pub fn Incident.correct_caller(edit self, call_id: Int, caller_id: Int) {
  claim succeeds == (not @is_closed and (old @people).may_have_caller(call_id, caller_id))
  claim if succeeds {
    @people.descriptions == (old @people).with_caller(call_id, caller_id)
  }

  claim if succeeds {
    @calls == (old @calls).map(call => if call.id == call_id {
      Call { ..call, caller_id }
    } else {
      call
    })
  }

  @check_open()
  @people.set_caller(call_id, caller_id)
  for edit call in @calls {
    if call.id == call_id { call.caller_id = caller_id }
  }
}

pub fn Incident.set_status(edit self, description_id: Int, status: Status) {
  claim succeeds == (not @is_closed and (old @people).may_have_status(description_id, status))
  claim if succeeds {
    @people.descriptions == (old @people).with_status(description_id, status)
  }

  @check_open()
  @people.set_status(description_id, status)
}

pub fn Incident.confirm(edit self, pair: Match) {
  claim succeeds == (not @is_closed and (old @people).may_match(pair.first_id, pair.second_id))
  claim if succeeds { @people.matches == (old @people).matches + [pair] }

  @check_open()
  @people.confirm(pair)
}

pub fn Incident.withdraw(edit self, match_id: Int) {
  claim succeeds == not @is_closed
  claim if succeeds {
    @people.matches == (old @people).matches.filter(pair => pair.id != match_id)
  }

  claim if succeeds { @people.keeps_what_stands((old @people).descriptions) }

  @check_open()
  @people = @people.without_match(match_id)
}

// ## Teams

pub fn Incident.deploy(edit self, id: Int, call_id: Int, team_id: Int) {
  claim succeeds == not @is_closed
  claim if succeeds {
    @deployments == old @deployments + [Deployment { id, call_id, team_id, is_back: false }]
  }

  @check_open()
  @deployments.push(Deployment { id, call_id, team_id })
}

pub fn Incident.record_return(edit self, deployment_id: Int) {
  spec named = (old @deployments).find_where(one => one.id == deployment_id)
  claim succeeds == (named is some(at) and not (old @deployments)[at].is_back)

  // That team is back, and every other is as it was.
  claim if succeeds and named is some(at) {
    @deployments
      == (old @deployments).with_item_at(at, Deployment { ..(old @deployments)[at], is_back: true })
  }

  @check_open()
  edit deployment =
    @deployments.first_where(one => one.id == deployment_id) else fail error.not_found()
  deployment.check_not_back()
  deployment.is_back = true
}

fn Deployment.check_not_back(self) {
  if @is_back {
    fail error.conflict("that team is already back", code: "already_back")
  }
}

// ## Tasks

pub fn Incident.add_task(edit self, id: Int, call_id: Int, text: Str) {
  claim succeeds == not @is_closed
  claim if succeeds {
    @tasks == old @tasks + [Task { id, call_id, text, answer: none }]
  }

  @check_open()
  @tasks.push(Task { id, call_id, text })
}

pub fn Incident.answer_task(edit self, task_id: Int, answer: Str) {
  spec named = (old @tasks).find_where(one => one.id == task_id)
  claim succeeds == (named is some(at) and (old @tasks)[at].answer is none)

  // That task has this answer, and every other is as it was.
  claim if succeeds and named is some(at) {
    @tasks == (old @tasks).with_item_at(at, Task { ..(old @tasks)[at], answer })
  }

  @check_open()
  edit task = @tasks.first_where(one => one.id == task_id) else fail error.not_found()
  task.check_unanswered()
  task.answer = answer
}

fn Task.check_unanswered(self) {
  if @answer is not none {
    fail error.conflict("that task has an answer", code: "already_answered")
  }
}

// ## Moving to another call

// An item is a deployment or a task. Each kind is numbered by itself.
pub type ItemKind = deployment | task
type Item = deployment(Deployment) | task(Task)

// Returns this incident, which has the item, and `target`, which has the call, as they are after
// the move. The two may be the same incident, and then so are the results.
pub fn Incident.with_moved(
  self,
  kind: ItemKind,
  id: Int,
  target: Incident,
  call_id: Int,
) -> (Incident, Incident) {
  require target.call_ids().has(call_id)

  spec items = @items(kind)
  spec named = items.find_where(one => one.id() == id)
  claim succeeds
    == (named is some(at)
      and not items[at].is_finished()
      and items[at].call_id() != call_id
      and not target.is_closed)

  claim if succeeds and named is some(at) {
    now = items[at].with_call(call_id)
    result.0.differs_by(self, now) and result.1.differs_by(target, now)
  }

  // No item is lost, none ends up in two incidents, and none is taken to be back or answered.
  claim if succeeds {
    (before, after) = (items + target.items(kind), result.0.items(kind) + result.1.items(kind))
    (every was in before {
      any now in after { now.id() == was.id() }
    })
      and (@call_ids().has(call_id) or after.count(now => now.id() == id) == 1)
      and every now in after { not now.is_finished() or before.has(now) }
  }

  moved: Item = match kind {
    :deployment =>
      :deployment(error.found(@deployments.first_where(one => one.id == id)).moved_to(call_id))
    :task => :task(error.found(@tasks.first_where(one => one.id == id)).moved_to(call_id))
  }

  target.check_open()
  (source_after, target_after) = (@placing(moved), target.placing(moved))
  prove @call_ids().has(call_id) or source_after.items(kind).count(now => now.id() == id) == 0
  prove target_after.items(kind).count(now => now.id() == id) == 1
  (source_after, target_after)
}

fn Deployment.moved_to(self, call_id: Int) -> Deployment {
  @check_not_back()
  check_another_call(@call_id, call_id)
  Deployment { ..self, call_id }
}

fn Task.moved_to(self, call_id: Int) -> Task {
  @check_unanswered()
  check_another_call(@call_id, call_id)
  Task { ..self, call_id }
}

fn check_another_call(from_id: Int, to_id: Int) {
  if from_id == to_id {
    fail error.conflict("that call already has it", code: "unchanged")
  }
}

// The result has this item only if it has its call.
fn Incident.placing(self, moved: Item) -> Incident {
  proved require not @is_closed
  claim result.differs_by(self, moved)

  match moved {
    :deployment(now) => Incident {
      ..self,
      deployments: @placed(now, now.call_id, @deployments, one => one.id),
    }
    :task(now) => Incident { ..self, tasks: @placed(now, now.call_id, @tasks, one => one.id) }
  }
}

// Returns the list without the one that was moved, and then with it at the end if its call is here.
fn Incident.placed<T: Copy>(
  self,
  moved: T,
  call_id: Int,
  among: [T],
  id_of: fn(T) -> Int,
) -> List<T> {
  var items = among.filter(one => id_of(one) != id_of(moved))
  if @call_ids().has(call_id) { items.push(moved) }
  items
}

// This has the item once if it has its call, and otherwise not at all. All else is as it was.
spec fn Incident.differs_by(self, earlier: Incident, moved: Item) -> Bool {
  (before, after) = (earlier.items(moved.kind()), @items(moved.kind()))
  has_call = any call in @calls { call.id == moved.call_id() }
  after.filter(one => one.id() == moved.id()) == (if has_call { [moved] } else { [] })
    and after.filter(one => one.id() != moved.id()) == before.filter(one => one.id() != moved.id())
    and match moved {
      :deployment(_) => identical(self, Incident { ..earlier, deployments: @deployments })
      :task(_) => identical(self, Incident { ..earlier, tasks: @tasks })
    }
}

// These let one claim speak of both kinds. Only claims use them.

spec fn Incident.items(self, kind: ItemKind) -> [Item] {
  match kind {
    :deployment => @deployments.map(one => Item.deployment(one))
    :task => @tasks.map(one => Item.task(one))
  }
}

spec fn Item.kind(self) -> ItemKind {
  match self {
    :deployment(_) => :deployment
    :task(_) => :task
  }
}

spec fn Item.id(self) -> Int {
  match self {
    :deployment(one) => one.id
    :task(one) => one.id
  }
}

spec fn Item.call_id(self) -> Int {
  match self {
    :deployment(one) => one.call_id
    :task(one) => one.call_id
  }
}

spec fn Item.is_finished(self) -> Bool {
  match self {
    :deployment(one) => one.is_back
    :task(one) => one.answer is not none
  }
}

spec fn Item.with_call(self, call_id: Int) -> Item {
  match self {
    :deployment(one) => :deployment(Deployment { ..one, call_id })
    :task(one) => :task(Task { ..one, call_id })
  }
}

// ## Closing

pub fn Incident.check_open(self) {
  if @is_closed {
    fail error.conflict("the incident is closed", code: "closed")
  }
}

pub fn Incident.close(edit self) {
  claim succeeds == (not old @is_closed and nothing_is_left(@people, @deployments, @tasks))
  claim if succeeds { identical(self, Incident { ..old self, is_closed: true }) }

  @check_open()
  if not @people.are_all_accounted_for() {
    fail error.conflict("someone is still missing", code: "person_missing")
  }

  if @deployments.any(one => not one.is_back) {
    fail error.conflict("a team is still out", code: "team_is_out")
  }

  if @tasks.any(task => task.answer is none) {
    fail error.conflict("a task has no answer", code: "task_unanswered")
  }

  @is_closed = true
}

pub fn Incident.reopen(edit self) {
  claim succeeds == old @is_closed
  claim not @is_closed

  if not @is_closed {
    fail error.conflict("the incident is open", code: "already_open")
  }

  @is_closed = false
}
