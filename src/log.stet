// The log. A line belongs to every call that was in its incident when it was written. So a merged
// incident has all of its calls' lines, and after a separation both sides have those from the time
// that they were one.
import json { Json }
import sql { Row }
import server/db { Page, Tx }
import server/http { Created }
import server/row
import server/tables
import server/verbs { Verbs }
import ./access { Member }
import ./fields { Added, Paging, Prose }
import ./incident { Incident }
import ./store

pub fn add_routes(edit router: http.Router<Text>) {
  router.query("GET /incidents/:id/log", list_lines)
  router.change("POST /incidents/:id/log", add_note)
}

type Lines {}
Lines is tables.Shared { name = "log_line" }

pub type Kind =
  | call
  | note
  | person
  | team
  | task
  | matching
  | merge
  | separation
  | leader
  | urgency
  | closing
  | correction

pub Kind is Json
pub Kind is Row

pub data Line is Json, Row {
  id: Int,
  at: Moment,
  incident_id: Int,  // the incident's number at the time
  author_id: Int,
  kind: Kind,
  text: Text,
}

pub fn add(edit tx: Tx, about: Incident, author_id: Int, kind: Kind, text: Str) {
  _ = insert(edit tx, about, author_id, kind, text)
}

// Each incident gets a line of its own, so there's just one if they're the same.
pub fn add_to_both(
  edit tx: Tx,
  one: Incident,
  other: Incident,
  author_id: Int,
  kind: Kind,
  text: Str,
) {
  add(edit tx, one, author_id, kind, text)
  if other.id() != one.id() { add(edit tx, other, author_id, kind, text) }
}

// Ends the line of a withdrawal or a separation with the descriptions that it left missing again.
pub fn with_missing_again(text: Str, ids: [Int]) -> Text {
  if ids.is_empty() { return text }
  noun = if ids.size == 1 { "description" } else { "descriptions" }
  "{text}. Missing again: {noun} {ids.sorted().map(id => "{id}").join(", ")}"
}

fn insert(edit tx: Tx, about: Incident, author_id: Int, kind: Kind, text: Str) -> Added {
  row.required(tx.execute_one<Added>("""
    insert into {Lines.rows()} (incident_id, call_ids, author_id, kind, text)
    values ({about.id()}, {about.call_ids()}::bigint[], {author_id}, {kind}, {text})
    returning id
    """))
}

// The newest line comes first.
pub fn page(edit tx: Tx, about: Incident, wanted: db.PageRequest) -> Page<Line> {
  lines = Lines.rows().where("call_ids && {about.call_ids()}::bigint[]")
  tx.page<Line>(lines, "id desc", wanted)
}

fn list_lines(_: Member, edit tx: Tx, id: Int, paging: Paging) -> Page<Line> {
  page(edit tx, store.load(edit tx, id), paging.page())
}

data NewNote is Json { text: Prose }

fn add_note(member: Member, edit tx: Tx, id: Int, new: NewNote) -> Created<Added> {
  Created(insert(edit tx, store.load(edit tx, id), member.id, :note, new.text))
}
