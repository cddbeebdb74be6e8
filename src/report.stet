// A call as the dispatcher recorded it. It only changes by a correction.
import json { Json }
import sql { Row }
import ./corrections { Change, compare }
import ./incident { Urgency }

pub type Relation = witness | hut_warden | relative | involved | other
pub Relation is Json
pub Relation is Row

pub data Report is Json, Row {
  id: Int,
  caller_id: Int,  // the lowest number among this caller's calls
  caller_name: Text?,
  phone: Text?,
  relation: Relation,
  place: Text,
  east: Int?,
  north: Int?,
  radius: Int,
  happened_at: Moment,
  received_at: Moment,
  reported_urgency: Urgency,
  summary: Text,
  recorded_by: Int,
}

// Each change has the name that a request gives its field.
pub fn Report.changes_to(self, now: Report) -> List<Change> {
  // No field is left out, including any that's added later.
  claim result.is_empty()
    == (now
      == Report { ..self, id: now.id, caller_id: now.caller_id, recorded_by: now.recorded_by })

  compare("place", @place, now.place)
    + compare("east", @east, now.east)
    + compare("north", @north, now.north)
    + compare("radius", @radius, now.radius)
    + compare("happened_at", @happened_at, now.happened_at)
    + compare("received_at", @received_at, now.received_at)
    + compare("summary", @summary, now.summary)
    + compare("relation", @relation, now.relation)
    + compare("caller_name", @caller_name, now.caller_name)
    + compare("phone", @phone, now.phone)
    + compare("urgency", @reported_urgency, now.reported_urgency)
}
