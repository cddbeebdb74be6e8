// A call as the dispatcher recorded it. It never changes afterward.
import json { Json }
import sql { Row }
import ./incident { Urgency }

pub type Relation = witness | hut_warden | relative | involved | other
pub Relation is Json
pub Relation is Row

pub data Report is Json, Row {
  id: Int,
  caller_id: Int,  // the number of this caller's first call
  caller_name: Text?,
  phone: Text?,
  relation: Relation,
  place: Text,
  east: Int?,
  north: Int?,
  radius: Int,
  happened_at: Moment,
  received_at: Moment,
  reported_urgency: Urgency,
  summary: Text,
  recorded_by: Int,
}
