// An incident, and the rules for changing one. Nothing here touches the database.
//
// An incident is a set of calls, and everything else in it belongs to one of those. So to merge or
// separate is only to regroup the calls.
import json { Json }
import sql { Row }

pub type Urgency = low | medium | high | critical
pub Urgency is Json
pub Urgency is Row

// What the rules need to know of a call. Its `urgency` is the reported one until a coordinator
// changes it.
pub data Call is Row { id: Int, caller_id: Int, reported_urgency: Urgency, urgency: Urgency }

pub type Incident { pub readonly leader_id: Int, pub readonly calls: List<Call> }
  claim @calls.size > 0

pub fn Incident.of(leader_id: Int, take calls: List<Call>) -> Incident {
  require calls.size > 0

  Incident { leader_id, calls }
}

// An incident has the number of its first call.
pub fn Incident.id(self) -> Int { @call_ids().min() else panic("an incident has a call") }

pub fn Incident.call_ids(self) -> List<Int> { @calls.map(call => call.id) }

pub fn Incident.urgency(self) -> Urgency {
  claim every call in @calls { Int(call.urgency) <= Int(result) }
  claim any call in @calls { call.urgency == result }

  @calls.max_by(call => Int(call.urgency))?.urgency else panic("an incident has a call")
}
