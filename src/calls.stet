// Dispatchers record calls.
import error
import json { Json }
import server/db { Tx }
import server/http { Created }
import server/verbs { Verbs }
import ./access { Member }
import ./descriptions { NewPerson }
import ./fields { Name, Prose }
import ./incident { Urgency }
import ./log
import ./phone
import ./report { Relation, Report }
import ./store
import ./view { IncidentView }

pub fn add_routes(edit router: http.Router<Text>) {
  router.change_then("POST /calls", record_call, show_recorded)
}

// Meters on the Swiss grid, LV95, as far as it reaches across the borders.
type East = Int where 2_400_000 <= it <= 2_900_000
type North = Int where 1_000_000 <= it <= 1_400_000
type Radius = Int where 0 <= it <= 500_000

type Listed = List<NewPerson> where it.size <= 200

data NewCall is Json {
  caller_name: Name?,
  phone: Name?,
  same_caller_as: Int?,  // an earlier call, for a caller who has no number or is on another phone
  relation: Relation,
  place: Name,
  east: East?,
  north: North?,
  radius: Radius = 0,  // how far off the position may be
  happened_at: Moment?,
  received_at: Moment?,
  urgency: Urgency,
  summary: Prose,
  people: Listed = [],
}

fn record_call(member: Member, edit tx: Tx, new: NewCall) -> http.Noted<db.NoNote, Int> {
  if (new.east is none) != (new.north is none) {
    fail error.bad_request("send both east and north, or neither")
  }

  (happened_at, received_at) = times_of(new, Clock.now())
  var number: Text? = none
  if new.phone is some(typed) {
    number = error.check_field("phone", phone.normalize(typed), "isn't a phone number")
  }

  known_id = known_caller(edit tx, number, new.same_caller_as)
  id = store.next_id(edit tx, "call_id_seq")
  report = Report {
    id,
    caller_id: known_id else id,
    caller_name: new.caller_name,
    phone: number,
    relation: new.relation,
    place: new.place,
    east: new.east,
    north: new.north,
    radius: new.radius,
    happened_at,
    received_at,
    reported_urgency: new.urgency,
    summary: new.summary,
    recorded_by: member.id,
  }

  store.open(edit tx, report)

  description_ids = new.people.map(_ => store.next_id(edit tx, "description_id_seq"))
  opened = store.change(edit tx, id, incident => {
    for at, person in new.people {
      incident.describe(description_ids[at], id, person.name, person.details)
    }
  })

  log.add(edit tx, opened, member.id, :call, "Call {id}, {new.place}: {new.summary}")
  http.Noted { note: (), reply: id }
}

// How far a dispatcher's clock may be ahead of the server's.
const clock_leeway = 5m

// Returns when the accident happened and when the call came in.
fn times_of(new: NewCall, now: Moment) -> (Moment, Moment) {
  received_at = new.received_at else now
  happened_at = new.happened_at else received_at
  if received_at > now + clock_leeway { fail error.bad_request("received_at is in the future") }
  if happened_at > received_at + clock_leeway {
    fail error.bad_request("happened_at is after the call")
  }

  (happened_at, received_at)
}

// Returns the caller's id if they have rung before. Calls from before the migration
// `respell_phones` may have two callers for one number, and then it's the latest.
fn known_caller(edit tx: Tx, number: Text?, same_caller_as: Int?) -> Int? {
  by_phone = tx.one<Int>(
    "select caller_id from {store.calls()} where phone = {number} order by id desc limit 1"
  )
  call_id = same_caller_as else return by_phone
  named = tx.one<Int>("select caller_id from {store.calls()} where id = {call_id}")
  caller_id = error.check_field("same_caller_as", named, "isn't a call")
  if by_phone is some(other) and other != caller_id {
    fail error.conflict("that phone number is another caller's", code: "another_caller")
  }

  caller_id
}

data Recorded is Json { call_id: Int, incident: IncidentView }

fn show_recorded(_: Member, edit tx: Tx, call_id: Int) -> Created<Recorded>? {
  Created(Recorded { call_id, incident: view.of(edit tx, call_id) })
}
