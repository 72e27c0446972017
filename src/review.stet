// The one way that a change is made. Each is logged, with who made it.
import error
import json { Json }
import sql { Row }
import server/db { Page, Tx }
import server/http
import server/owned
import server/row
import server/verbs { Verbs }
import ./access { Member }
import ./changes { Change }

pub fn add_routes(edit router: http.Router<Text>) {
  router.query("GET /changes", list_changes)
  router.query("GET /changes/:id", show_change)
}

// ## Making a change

// `id` is that of the grant or other row that the change added.
pub data Receipt { change_id: Int, id: Int? }
Receipt is Json

pub Receipt is http.Reply {
  fn respond(take self) -> http.Response {
    http.json(if @id is none { 200 } else { 201 }, json.encode(self))
  }
}

pub fn submit(edit tx: Tx, me: Member, change: Change) -> Receipt {
  person_id = change.scope(edit tx, me).person_id()
  if person_id == me.id {
    fail error.forbidden("Someone else has to handle your own options.", code: "own_record")
  }

  id = change.apply(edit tx, me)
  change_id = row.required(tx.execute_one<Int>("""
    insert into {access.changes_to_log()} (person_id, change, added_id, made_by)
    values ({person_id}, {json.AsText(copy change)}, {id}, {me.id})
    returning id
    """))
  Receipt { change_id, id }
}

// ## The log

data Logged is Json, Row {
  id: Int,
  person_id: Int?,
  change: json.AsText<Change>,
  added_id: Int?,
  made_by: Int,
  made_at: Moment,
}

data Filter is http.Query { person_id: Int? = none }

fn list_changes(
  me: Member,
  edit tx: Tx,
  filter: Filter,
  paging: owned.Wanted<100>,
) -> Page<Logged> {
  var rows = access.changes(me)
  if filter.person_id is some(id) { rows = rows.where("person_id = {id}") }
  tx.page<Logged>(rows, "id", paging.page())
}

fn show_change(me: Member, edit tx: Tx, id: Int) -> Logged {
  error.found(tx.find<Logged>(access.changes(me), id))
}
