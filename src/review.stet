// The one way that a change is made. Each is logged, with who made it, and one that would undo
// exercised options is held, until a director decides on it in decisions.stet.
import error
import json { Json }
import server/db { Tx }
import server/http
import server/row
import ./access { Member }
import ./blocking { check_not_blocked }
import ./change_log { Status }
import ./changes { Change, Scope }
import ./holdings
import ./undoing { Undone }

// `id` is that of the grant or other row that the change added.
pub data Receipt { change_id: Int, status: Status, id: Int?, undoes: List<Undone> }
Receipt is Json

pub Receipt is http.Reply {
  fn respond(take self) -> http.Response {
    code: u16 = match @status {
      :applied => if @id is none { 200 } else { 201 }
      :held => 202
      :approved | :rejected => 200
    }

    http.json(code, json.encode(self))
  }
}

pub fn submit(edit tx: Tx, me: Member, change: Change) -> Receipt {
  // The log and the reply both say what became of it.
  claim if succeeds {
    last attempt(change: change) returned tried
      and result.status == (if tried.is_applied { Status.applied } else { Status.held })
      and result.undoes == tried.undoes
      and last log_change(_, me, change, _, result.status, tried) returned result.change_id
  }

  claim before attempt(_, _, _, scope, allowed) {
    allowed.is_empty() and scope != :person(me.id) and check_not_blocked(change: change) returned _
  }

  scope = change.scope(edit tx, me)
  check_not_own(me, scope.person_id())
  check_not_blocked(edit tx, me, change, scope)

  tried = attempt(edit tx, me, change, scope, allowed: [])
  status: Status = if tried.is_applied { :applied } else { :held }
  change_id = log_change(edit tx, me, change, scope, status, tried)
  Receipt { change_id, status, id: tried.added_id, undoes: tried.undoes }
}

fn log_change(
  edit tx: Tx,
  me: Member,
  change: Change,
  scope: Scope,
  status: Status,
  tried: Attempt,
) -> Int {
  row.required(tx.execute_one<Int>("""
    insert into {access.changes_to_log()} (person_id, change, status, added_id, undoes, made_by)
    values ({scope.person_id()}, {json.AsText(copy change)}, {status}, {tried.added_id},
      {json.AsText(copy tried.undoes)}, {me.id})
    returning id
    """))
}

pub fn check_not_own(me: Member, person_id: Int?) {
  if person_id == me.id {
    fail error.forbidden("Someone else has to handle your own options.", code: "own_record")
  }
}

pub data Attempt { is_applied: Bool, added_id: Int?, undoes: List<Undone> }

// Makes the change, and takes it back if it has undone more than is allowed. Since this compares
// what the tables hold before and after, it needn't know what each kind of change can do.
pub fn attempt(
  edit tx: Tx,
  me: Member,
  change: Change,
  scope: Scope,
  allowed: [Undone],
) -> Attempt {
  // The scope's grants are read once before the change is made, and once after it.
  claim before holdings.exercised_in(_, reader, read) {
    reader == me and read == scope and holdings.exercised_in.calls.size == Change.apply.calls.size
  }

  claim before Change.apply(applied, _, _) {
    applied == change and not Change.apply called and holdings.exercised_in.calls.size == 1
  }

  // It stands if, and only if, it loses no more than is allowed.
  claim if succeeds {
    holdings.exercised_in.calls is [first, second]
      and first.result is some(before)
      and second.result is some(after)
      and result.is_applied == undoing.is_allowed(before, after, allowed)
      and undoing.lists_losses(result.undoes, before, after)
  }

  claim if succeeds { result.is_applied == (not Tx.rollback called) }

  before = holdings.exercised_in(edit tx, me, scope)
  tx.savepoint(trial => {
    added_id = change.apply(edit trial, me)
    after = holdings.exercised_in(edit trial, me, scope)
    undoes = undoing.compare(before, after)
    if undoing.is_within(undoes, allowed) { return Attempt { is_applied: true, added_id, undoes } }

    trial.rollback()
    Attempt { is_applied: false, added_id: none, undoes }
  })
}
