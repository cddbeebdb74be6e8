// Decides who made a call, from its phone number and the request's `same_caller_as`.
import error
import server/db { Tx }
import ./store

// Whom a request names as the caller.
pub type Named = nobody | caller_of_call(Int) | caller(Int)

pub fn Named.by(same_caller_as: Int?) -> Named {
  if same_caller_as is some(call_id) { :caller_of_call(call_id) } else { :nobody }
}

pub data Decision {
  caller_id: Int?,    // none if this caller has made no other call
  is_disputed: Bool,  // the request names one caller, and the number is another's
}

// The caller is whoever is named, or else whoever has rung from this number. `own_call_id` is the
// call itself, if it's already stored.
pub fn decide(edit tx: Tx, named: Named, number: Text?, own_call_id: Int? = none) -> Decision {
  by_name: Int? = match named {
    :nobody => none
    :caller(caller_id) => caller_id
    :caller_of_call(call_id) => caller_of_other_call(edit tx, call_id, own_call_id)
  }

  by_phone = caller_by_phone(edit tx, number, own_call_id)
  Decision {
    caller_id: by_name else by_phone,
    is_disputed: by_name is not none and by_phone is not none and by_name != by_phone,
  }
}

// `decide` leaves this refusal to the route, since in a correction `closed` comes before it.
pub fn Decision.check_undisputed(self) {
  if @is_disputed {
    fail error.conflict("that phone number is another caller's", code: "another_caller")
  }
}

// What a correction does to a call's caller.
pub data Revision {
  decision: Decision,
  changes_caller: Bool,
  others_before: List<Int>,  // its caller's other calls, before the correction and after it
  others_after: List<Int>,
}

// Decides for a stored call that's being corrected. `sent` is none if the request left
// `same_caller_as` out, which counts as naming the call's own caller if they have other calls.
pub fn decide_again(
  edit tx: Tx,
  call_id: Int,
  stored_caller_id: Int,
  sent: Named?,
  number: Text?,
) -> Revision {
  others_before = other_calls(edit tx, stored_caller_id, call_id)
  caller_before: Int? = if others_before.is_empty() { none } else { stored_caller_id }
  named = sent else caller_before.map(caller_id => Named.caller(caller_id)) else :nobody
  decision = decide(edit tx, named, number, call_id)
  changes_caller = decision.caller_id != caller_before
  others_after = if changes_caller {
    other_calls(edit tx, decision.caller_id, call_id)
  } else {
    others_before
  }

  Revision { decision, changes_caller, others_before, others_after }
}

fn caller_of_other_call(edit tx: Tx, call_id: Int, own_call_id: Int?) -> Int {
  if call_id == own_call_id { fail error.bad_request("same_caller_as is the call itself") }
  found = tx.one<Int>("select caller_id from {store.calls()} where id = {call_id}")
  error.check_field("same_caller_as", found, "isn't a call")
}

// Returns the caller of another call from this number. In a group that the migration
// `join_callers_by_phone` left apart, a number may have several callers, and then it's the latest.
fn caller_by_phone(edit tx: Tx, number: Text?, own_call_id: Int?) -> Int? {
  tx.one<Int>("""
    select caller_id from {store.calls()}
    where phone = {number} and id is distinct from {own_call_id} order by id desc limit 1
    """)
}

fn other_calls(edit tx: Tx, caller_id: Int?, own_call_id: Int) -> List<Int> {
  tx.all<Int>(
    "select id from {store.calls()} where caller_id = {caller_id} and id <> {own_call_id} order by id"
  )
}
