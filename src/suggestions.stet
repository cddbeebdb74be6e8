// Finds other incidents that may be the same as this one. It only suggests, and changes nothing.
import json { Json }
import sql { Row }
import server/db { Tx }
import ./incident { Incident }
import ./store

// In meters, on top of how far off each position may be.
const nearby_distance = 2_000

// A relative may not worry until the next morning.
const time_window = 24h

const max_suggestions = 20

pub type Reason = nearby | same_place | same_caller | same_name | close_in_time
pub Reason is Json
pub Reason is Row

pub data Suggestion is Json, Row {
  incident_id: Int,
  is_closed: Bool,
  reasons: List<Reason>,
  distance: Int?,  // the fewest meters between a call of each, if both have a position
}

// An incident is suggested if one of its calls shares a position, a place, a caller or a person's
// name with one of this one's. Those two calls have to be close in time, unless both incidents are
// still open, since a search can go on for days.
pub fn find(edit tx: Tx, shown: Incident) -> List<Suggestion> {
  tx.all<Suggestion>("""
    with period as (
      select min(happened_at) - {time_window}::interval as since,
        max(received_at) + {time_window}::interval as until
      from {store.calls()} where incident_id = {shown.id()}
    ), candidate as materialized (
      select call.incident_id, incident.is_closed, call.caller_id, call.place_key,
        call.place_letters, call.east, call.north, call.radius, call.happened_at, call.received_at,
        array(
          select distinct description.name_key from {store.descriptions()}
          where description.call_id = call.id) as name_keys
      from {store.calls()} join {store.incidents()} on incident.id = call.incident_id, period
      where not incident.is_closed or (call.received_at >= since and call.happened_at <= until)
    ), pair as (
      select
        theirs.incident_id,
        theirs.is_closed,
        sqrt((ours.east - theirs.east) ^ 2 + (ours.north - theirs.north) ^ 2) as distance,
        ours.radius + theirs.radius + {nearby_distance} as reach,
        strpos(ours.place_key, theirs.place_key) > 0
          or strpos(theirs.place_key, ours.place_key) > 0
          or strpos(ours.place_letters, theirs.place_letters) > 0
          or strpos(theirs.place_letters, ours.place_letters) > 0 as same_place,
        ours.caller_id = theirs.caller_id as same_caller,
        ours.name_keys && theirs.name_keys as same_name,
        theirs.received_at >= ours.happened_at - {time_window}::interval
          and theirs.happened_at <= ours.received_at + {time_window}::interval as close_in_time
      from candidate ours, candidate theirs
      where ours.incident_id = {shown.id()} and theirs.incident_id <> {shown.id()}
    ), found as (
      select incident_id, is_closed, round(min(distance))::bigint as distance, array_remove(array[
        case when bool_or(distance <= reach) then 'nearby' end,
        case when bool_or(same_place) then 'same_place' end,
        case when bool_or(same_caller) then 'same_caller' end,
        case when bool_or(same_name) then 'same_name' end,
        case when bool_or(close_in_time) then 'close_in_time' end], null) as reasons
      from pair
      where (close_in_time or (not is_closed and not {shown.is_closed}))
        and (distance <= reach or same_place or same_caller or same_name)
      group by incident_id, is_closed
    )
    select * from found
    order by cardinality(reasons) desc, distance nulls last, incident_id desc
    limit {max_suggestions}
    """)
}
