// Dispatchers record calls, and correct them.
import error
import json { Json }
import server/db { Tx }
import server/http { Created }
import server/verbs { Verbs }
import ./access { Coordinator, Member }
import ./callers { Named, Revision }
import ./corrections { NewCorrection, compare }
import ./descriptions { NewPerson }
import ./fields { Name, Prose }
import ./incident { Incident, Urgency }
import ./log
import ./phone
import ./report { Relation, Report }
import ./store
import ./view { IncidentView }

pub fn add_routes(edit router: http.Router<Text>) {
  router.change_then("POST /calls", record_call, show_recorded)
  router.change("PATCH /calls/:id", correct_call)
  router.change("PUT /calls/:id/caller", correct_caller)
}

// Meters on the Swiss grid, LV95, as far as it reaches across the borders.
type East = Int where 2_400_000 <= it <= 2_900_000
type North = Int where 1_000_000 <= it <= 1_400_000
type Radius = Int where 0 <= it <= 500_000

type Listed = List<NewPerson> where it.size <= 200

data NewCall is Json {
  caller_name: Name?,
  phone: Name?,
  same_caller_as: Int?,  // an earlier call, for a caller who has no number or is on another phone
  relation: Relation,
  place: Name,
  east: East?,
  north: North?,
  radius: Radius = 0,  // how far off the position may be
  happened_at: Moment?,
  received_at: Moment?,
  urgency: Urgency,
  summary: Prose,
  people: Listed = [],
}

fn record_call(member: Member, edit tx: Tx, new: NewCall) -> http.Noted<db.NoNote, Int> {
  now = Clock.now()
  received_at = new.received_at else now
  happened_at = new.happened_at else received_at
  check_position(new.east, new.north)
  check_times(happened_at, received_at, now)
  number = number_of(new.phone)
  decision = callers.decide(edit tx, Named.by(new.same_caller_as), number)
  decision.check_undisputed()
  id = store.next_id(edit tx, "call_id_seq")
  report = Report {
    id,
    caller_id: decision.caller_id else id,
    caller_name: new.caller_name,
    phone: number,
    relation: new.relation,
    place: new.place,
    east: new.east,
    north: new.north,
    radius: new.radius,
    happened_at,
    received_at,
    reported_urgency: new.urgency,
    summary: new.summary,
    recorded_by: member.id,
  }

  store.open(edit tx, report)

  description_ids = new.people.map(_ => store.next_id(edit tx, "description_id_seq"))
  opened = store.change(edit tx, id, incident => {
    for at, person in new.people {
      incident.describe(description_ids[at], id, person.name, person.details)
    }
  })

  log.add(edit tx, opened, member.id, :call, "Call {id}, {new.place}: {new.summary}")
  http.Noted { note: (), reply: id }
}

fn check_position(east: Int?, north: Int?) {
  if (east is none) != (north is none) {
    fail error.bad_request("send both east and north, or neither")
  }
}

// How far a dispatcher's clock may be ahead of the server's.
const clock_leeway = 5m

fn check_times(happened_at: Moment, received_at: Moment, now: Moment) {
  if received_at > now + clock_leeway { fail error.bad_request("received_at is in the future") }
  if happened_at > received_at + clock_leeway {
    fail error.bad_request("happened_at is after the call")
  }
}

fn number_of(typed: Name?) -> Text? {
  phone.normalize(try typed) catch refusal {
    problem = match refusal {
      :not_a_number => error.bad_request("isn't a phone number")
      :needs_code => error.bad_request("needs a + and the country's code")
    }

    fail error.with_logged_field(problem, "phone")
  }
}

data Recorded is Json { call_id: Int, incident: IncidentView }

fn show_recorded(_: Member, edit tx: Tx, call_id: Int) -> Created<Recorded>? {
  Created(Recorded { call_id, incident: view.of(edit tx, call_id) })
}

// ## Correcting

// A field that's left out stays as it is. Only those with `??` may be null, which clears them.
data CallCorrection {
  reason: Prose,
  caller_name: Name??,
  relation: Relation?,
  place: Name?,
  east: East??,
  north: North??,
  radius: Radius?,
  happened_at: Moment?,
  received_at: Moment?,
  urgency: Urgency?,
  summary: Prose?,
}

CallCorrection is Json { null_is_none = false }

fn CallCorrection.applied_to(self, was: Report) -> Report {
  Report {
    ..was,
    caller_name: if @caller_name is some(sent) { sent } else { was.caller_name },
    relation: @relation else was.relation,
    place: @place else was.place,
    east: if @east is some(sent) { sent } else { was.east },
    north: if @north is some(sent) { sent } else { was.north },
    radius: @radius else was.radius,
    happened_at: @happened_at else was.happened_at,
    received_at: @received_at else was.received_at,
    reported_urgency: @urgency else was.reported_urgency,
    summary: @summary else was.summary,
  }
}

fn correct_call(member: Member, edit tx: Tx, id: Int, wanted: CallCorrection) {
  claim before store.save_report(_, report) { keeps_stored_phone(report) }

  was = store.find_report(edit tx, id)
  report = wanted.applied_to(was)
  check_position(report.east, report.north)
  check_times(report.happened_at, report.received_at, Clock.now())
  changed =
    store.change(edit tx, id, incident => incident.correct_urgency(id, report.reported_urgency))
  corrections.record(edit tx, changed, NewCorrection {
    call_id: was.id,
    author_id: member.id,
    reason: wanted.reason,
    changes: was.changes_to(report),
  })

  store.save_report(edit tx, report)
}

// A field that's left out stays as it is. A null is no number, or no call that's named.
data CallerCorrection is Json { reason: Prose, phone: Name??, same_caller_as: Int?? }

fn correct_caller(coordinator: Coordinator, edit tx: Tx, id: Int, wanted: CallerCorrection) {
  claim before store.save_report(_, report) {
    wanted.phone is not none or keeps_stored_phone(report)
  }

  // Only this call changes hands, and it isn't parted from others unless that was asked for.
  claim before Incident.correct_caller(_, call_id, _) {
    call_id == id and (wanted.same_caller_as is not none or is_callers_only_call(id))
  }

  was = store.find_report(edit tx, id)
  number = if wanted.phone is some(sent) { number_of(sent) } else { was.phone }
  report = Report { ..was, phone: number }
  named = wanted.same_caller_as.map(Named.by)
  Revision { decision, changes_caller, others_before, others_after } =
    callers.decide_again(edit tx, id, was.caller_id, named, number)

  store.lock(edit tx, [id] + others_before + others_after)
  about = store.load(edit tx, id)
  about.check_open()  // before any other conflict
  decision.check_undisputed()
  if changes_caller {
    store.change_caller(edit tx, id, others_before, others_after)
  }

  corrections.record(edit tx, about, NewCorrection {
    call_id: was.id,
    author_id: coordinator.id,
    reason: wanted.reason,
    changes: was.changes_to(report)
      + compare("same_caller_as", others_before.min(), others_after.min()),
  })

  store.save_report(edit tx, report)
}

spec fn keeps_stored_phone(report: Report) -> Bool {
  any store.find_report(_, _) returned was { was.id == report.id and was.phone == report.phone }
}

spec fn is_callers_only_call(id: Int) -> Bool {
  any store.find_report(_, asked) returned was {
    asked == id and any callers.other_calls(_, caller_id, own_call_id) returned others {
      caller_id == was.caller_id and own_call_id == id and others.is_empty()
    }
  }
}
