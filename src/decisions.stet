// A director approves or rejects a change that's held.
import error
import server/db { Tx }
import server/http
import server/verbs { Verbs }
import ./access { Director, Member }
import ./change_log { Logged, Status }
import ./changes { Change }
import ./outdating
import ./review { Attempt, Receipt, attempt }
import ./undoing { Undone }

pub fn add_routes(edit router: http.Router<Text>) {
  router.change("POST /changes/:id/approve", approve)
  router.change("POST /changes/:id/reject", reject)
}

// The director approves the loss that the log shows. If those grants have since changed, or the
// loss has grown, the correction has to be rejected and entered again.
fn approve(director: Director, edit tx: Tx, id: Int) -> Receipt {
  claim before attempt(_, me, change, _, allowed) {
    me == director.member and find_entry(id: id) returned _ and is_held_for(me, change, allowed)
  }

  claim if succeeds {
    last attempt returned tried
      and tried.is_applied
      and log_decision(_, director, id, :approved) returned _
  }

  me = director.member
  held = find_held(edit tx, me, id)
  change = held.change.value

  // A certification is let off, since a board may have only one director.
  if held.made_by == me.id and change.target() is not some(:certification(_)) {
    fail error.forbidden("Another director has to approve what you entered.", code: "own_change")
  }

  scope = change.scope(edit tx, me) catch error.Error { status: 404, .. } {
    fail error.conflict("What it corrects has been removed.", code: "out_of_date")
  }

  if outdating.has_changed_since(edit tx, me, held.id, change, held.undoes.value) {
    fail error.conflict("A grant that it lists has changed since it was held.", code: "out_of_date")
  }

  Attempt { is_applied, added_id, undoes } = attempt(edit tx, me, change, scope, held.undoes.value)
  if not is_applied {
    fail error.conflict("It would now undo more than it did when it was held.", code: "out_of_date")
  }

  log_decision(edit tx, director, id, :approved, added_id)
  Receipt { change_id: id, status: :approved, id: added_id, undoes }
}

fn reject(director: Director, edit tx: Tx, id: Int) -> Receipt {
  claim never uses Change.apply
  claim if succeeds { log_decision(_, director, id, :rejected) returned _ }

  _ = find_held(edit tx, director.member, id)
  log_decision(edit tx, director, id, :rejected, none)
  Receipt { change_id: id, status: :rejected, id: none, undoes: [] }
}

// Whether the log says that this change is held, for this loss, on grants that haven't changed
// since, and isn't to the caller's record.
pub spec fn is_held_for(me: Member, change: Change, loss: [Undone]) -> Bool {
  last find_entry returned logged
    and logged.status == :held
    and logged.change.value == change
    and logged.undoes.value == loss
    and logged.person_id != me.id
    and last outdating.has_changed_since(_, me, logged.id, change, loss) returned false
}

fn find_held(edit tx: Tx, me: Member, id: Int) -> Logged {
  logged = find_entry(edit tx, me, id)
  review.check_not_own(me, logged.person_id)
  if logged.status != :held {
    fail error.conflict("That change isn't held.", code: "not_held")
  }

  logged
}

fn find_entry(edit tx: Tx, me: Member, id: Int) -> Logged {
  // A decision goes by the whole entry, just as it was read.
  claim if succeeds { last Tx.find<Logged> returned some(result) }

  error.found(tx.find<Logged>(access.changes(me), id))
}

fn log_decision(edit tx: Tx, director: Director, id: Int, status: Status, added_id: Int?) {
  tx.must_change("""
    update {access.changes_to_log()}
    set status = {status}, added_id = {added_id}, decided_by = {director.member.id}, decided_at = now(),
      newest_hold_id = (select max(id) from {access.changes(director.member)} where status = 'held')
    where id = {id}
    """)
}
