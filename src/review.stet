// The one way that a change is made. Each is logged, with who made it, and one that would undo
// exercised options is held for a director.
import error
import json { Json }
import sql { Row }
import time
import server/db { Page, Tx }
import server/http
import server/owned
import server/row
import server/verbs { Verbs }
import ./access { Member }
import ./changes { Change, Scope }
import ./holdings
import ./undoing { Undone }

pub fn add_routes(edit router: http.Router<Text>) {
  router.query("GET /changes", list_changes)
  router.query("GET /changes/:id", show_change)
}

pub type Status = applied | held | approved | rejected
pub Status is Json
pub Status is Row

// This is a type of its own so that its layout is recorded as saved data.
pub type Undoes = distinct List<Undone>
pub Undoes is Json { is_saved = true }

// ## Making a change

// `id` is that of the grant or other row that the change added.
pub data Receipt { change_id: Int, status: Status, id: Int?, undoes: List<Undone> }
Receipt is Json

pub Receipt is http.Reply {
  fn respond(take self) -> http.Response {
    code: u16 = if @status == :held { 202 } else if @id is none { 200 } else { 201 }
    http.json(code, json.encode(self))
  }
}

pub fn submit(edit tx: Tx, me: Member, change: Change) -> Receipt {
  scope = change.scope(edit tx, me)
  if scope == :person(me.id) {
    fail error.forbidden("Someone else has to handle your own options.", code: "own_record")
  }

  Attempt { is_applied, added_id, undoes } = attempt(edit tx, me, change, scope)
  status: Status = if is_applied { :applied } else { :held }
  change_id = row.required(tx.execute_one<Int>("""
    insert into {access.changes_to_log()} (person_id, change, status, added_id, undoes, made_by)
    values ({scope.person_id()}, {json.AsText(copy change)}, {status}, {added_id},
      {json.AsText(Undoes(copy undoes))}, {me.id})
    returning id
    """))
  Receipt { change_id, status, id: added_id, undoes }
}

data Attempt { is_applied: Bool, added_id: Int?, undoes: List<Undone> }

// Makes the change, and takes it back if it has undone exercised options. Since this compares what
// the tables hold before and after, it needn't know what each kind of change can do.
fn attempt(edit tx: Tx, me: Member, change: Change, scope: Scope) -> Attempt {
  before = holdings.exercised_in(edit tx, me, scope)
  tx.savepoint(trial => {
    added_id = change.apply(edit trial, me)
    after = holdings.exercised_in(edit trial, me, scope)
    undoes = undoing.compare(before, after, time.date(Clock.now()).day_number())
    if undoes.is_empty() { return Attempt { is_applied: true, added_id, undoes } }

    trial.rollback()
    Attempt { is_applied: false, added_id: none, undoes }
  })
}

// ## The log

data Logged is Json, Row {
  id: Int,
  person_id: Int?,
  change: json.AsText<Change>,
  status: Status,
  added_id: Int?,
  undoes: json.AsText<Undoes>,
  made_by: Int,
  made_at: Moment,
}

data Filter is http.Query { person_id: Int? = none, status: Status? = none }

fn list_changes(
  me: Member,
  edit tx: Tx,
  filter: Filter,
  paging: owned.Wanted<100>,
) -> Page<Logged> {
  var rows = access.changes(me)
  if filter.person_id is some(id) { rows = rows.where("person_id = {id}") }
  if filter.status is some(status) { rows = rows.where("status = {status}") }
  tx.page<Logged>(rows, "id", paging.page())
}

fn show_change(me: Member, edit tx: Tx, id: Int) -> Logged {
  error.found(tx.find<Logged>(access.changes(me), id))
}
