// What was corrected in a call or its descriptions, by whom and why. Those rows only have the
// latest values, so this is where the earlier ones are kept. A correction belongs to its call, and
// so goes wherever that does.
import error
import json { Json, RawJson }
import sql { Row }
import server/db { Page, Tx }
import server/http
import server/tables
import server/verbs { Verbs }
import ./access { Member }
import ./fields { Paging }
import ./incident { Incident }
import ./log
import ./store

pub fn add_routes(edit router: http.Router<Text>) {
  router.query("GET /calls/:id/corrections", list_corrections)
}

pub type Corrections {}
Corrections is tables.Shared { name = "correction" }

pub data Change is Json { field: Text, from: RawJson, to: RawJson }

// Returns the field's change, or nothing if it's as it was.
pub fn compare<T: Json + Equal>(field: Str, from: T, to: T) -> List<Change> {
  if from == to { return [] }
  [Change { field, from: json.encode_raw(from), to: json.encode_raw(to) }]
}

pub data NewCorrection {
  call_id: Int,
  description_id: Int? = none,
  author_id: Int,
  reason: Text,
  changes: List<Change>,
}

// Keeps the correction and writes its line in the log, or refuses one that changes nothing.
pub fn record(edit tx: Tx, about: Incident, new: NewCorrection) {
  if new.changes.is_empty() {
    fail error.conflict("that would change nothing", code: "unchanged")
  }

  tx.execute("""
    insert into {Corrections.rows()} (call_id, description_id, author_id, reason, changes)
    values ({new.call_id}, {new.description_id}, {new.author_id}, {new.reason},
      {json.AsText(new.changes)})
    """)
  log.add(edit tx, about, new.author_id, :correction, new.log_text())
}

fn NewCorrection.log_text(self) -> Text {
  changes = @changes.map(one => "{one.field} from {in_words(one.from)} to {in_words(one.to)}")
  subject = if @description_id is some(id) { "Description {id}" } else { "Call {@call_id}" }
  "{subject} corrected: {changes.join("; ")}. Reason: {@reason}"
}

// A text is written as it was typed, without JSON's escapes.
fn in_words(value: RawJson) -> Text {
  if value.text() == "null" { return "none" }
  if json.try_decode<Text>(value.text()) is some(text) { "\"{text}\"" } else { value.text() }
}

pub fn stored() -> sql.Rows<Corrections> { Corrections.rows().read_only() }

data Correction is Json, Row {
  id: Int,
  at: Moment,
  author_id: Int,
  reason: Text,
  description_id: Int?,
  changes: json.AsText<List<Change>>,
}

// Lists those of the call and of its descriptions, oldest first.
fn list_corrections(_: Member, edit tx: Tx, id: Int, paging: Paging) -> Page<Correction> {
  call = store.find_report(edit tx, id)
  tx.page<Correction>(Corrections.rows().where("call_id = {call.id}"), "id", paging.page())
}
