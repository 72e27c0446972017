// The one way that a change is made. Each is logged, with who made it, and one that would undo
// exercised options is held for a director.
import error
import json { Json }
import sql { Row }
import server/db { Page, Tx }
import server/http
import server/owned
import server/row
import server/verbs { Verbs }
import ./access { Director, Member }
import ./changes { Change, Scope }
import ./holdings
import ./outdating
import ./queries
import ./undoing { Undone }

pub fn add_routes(edit router: http.Router<Text>) {
  router.query("GET /changes", list_changes)
  router.query("GET /changes/:id", show_change)
  router.change("POST /changes/:id/approve", approve)
  router.change("POST /changes/:id/reject", reject)
}

pub type Status = applied | held | approved | rejected
pub Status is Json
pub Status is Row

// ## Making a change

// `id` is that of the grant or other row that the change added.
pub data Receipt { change_id: Int, status: Status, id: Int?, undoes: List<Undone> }
Receipt is Json

pub Receipt is http.Reply {
  fn respond(take self) -> http.Response {
    code: u16 = match @status {
      :applied => if @id is none { 200 } else { 201 }
      :held => 202
      :approved | :rejected => 200
    }

    http.json(code, json.encode(self))
  }
}

pub fn submit(edit tx: Tx, me: Member, change: Change) -> Receipt {
  // The log and the reply both say what became of it.
  claim if succeeds {
    last attempt(change: change) returned tried
      and result.status == (if tried.is_applied { Status.applied } else { Status.held })
      and result.undoes == tried.undoes
      and last log_change(_, me, change, _, result.status, tried) returned result.change_id
  }

  claim before attempt(_, _, _, scope, allowed) {
    allowed.is_empty() and scope != :person(me.id) and check_not_blocked(change: change) returned _
  }

  scope = change.scope(edit tx, me)
  check_not_own(me, scope.person_id())
  check_not_blocked(edit tx, me, change)

  tried = attempt(edit tx, me, change, scope, allowed: [])
  status: Status = if tried.is_applied { :applied } else { :held }
  change_id = log_change(edit tx, me, change, scope, status, tried)
  Receipt { change_id, status, id: tried.added_id, undoes: tried.undoes }
}

fn log_change(
  edit tx: Tx,
  me: Member,
  change: Change,
  scope: Scope,
  status: Status,
  tried: Attempt,
) -> Int {
  row.required(tx.execute_one<Int>("""
    insert into {access.changes_to_log()} (person_id, change, status, added_id, undoes, made_by)
    values ({scope.person_id()}, {json.AsText(copy change)}, {status}, {tried.added_id},
      {json.AsText(copy tried.undoes)}, {me.id})
    returning id
    """))
}

fn check_not_own(me: Member, person_id: Int?) {
  if person_id == me.id {
    fail error.forbidden("Someone else has to handle your own options.", code: "own_record")
  }
}

// Options that are in dispute aren't exercised. Nor is the same row corrected again, since an
// approval would then overwrite the newer correction.
fn check_not_blocked(edit tx: Tx, me: Member, change: Change) {
  for held in tx.all<Logged>("select * from {access.changes(me)} where status = 'held'") {
    is_blocked = if change is :add_exercise(new) {
      holdings.is_in(edit tx, me, new.grant_id, held.scope())
    } else {
      change.target() is some(target) and held.change.value.target() == target
    }

    if is_blocked {
      fail error.conflict(
        "A director has to decide on change {held.id} first.",
        code: "awaiting_director",
      )
    }
  }
}

data Attempt { is_applied: Bool, added_id: Int?, undoes: List<Undone> }

// Makes the change, and takes it back if it has undone more than is allowed. Since this compares
// what the tables hold before and after, it needn't know what each kind of change can do.
fn attempt(edit tx: Tx, me: Member, change: Change, scope: Scope, allowed: [Undone]) -> Attempt {
  // The scope's grants are read once before the change is made, and once after it.
  claim before holdings.exercised_in(_, reader, read) {
    reader == me and read == scope and holdings.exercised_in.calls.size == Change.apply.calls.size
  }

  claim before Change.apply(applied, _, _) {
    applied == change and not Change.apply called and holdings.exercised_in.calls.size == 1
  }

  // It stands if, and only if, it loses no more than is allowed.
  claim if succeeds {
    holdings.exercised_in.calls is [first, second]
      and first.result is some(before)
      and second.result is some(after)
      and result.is_applied == undoing.is_allowed(before, after, allowed)
      and undoing.lists_losses(result.undoes, before, after)
  }

  claim if succeeds { result.is_applied == (not Tx.rollback called) }

  before = holdings.exercised_in(edit tx, me, scope)
  tx.savepoint(trial => {
    added_id = change.apply(edit trial, me)
    after = holdings.exercised_in(edit trial, me, scope)
    undoes = undoing.compare(before, after)
    if undoing.is_within(undoes, allowed) { return Attempt { is_applied: true, added_id, undoes } }

    trial.rollback()
    Attempt { is_applied: false, added_id: none, undoes }
  })
}

// ## Deciding

// The director approves the loss that the log shows. If those grants have since changed, or the
// loss has grown, the correction has to be rejected and entered again.
fn approve(director: Director, edit tx: Tx, id: Int) -> Receipt {
  claim before attempt(_, me, change, _, allowed) {
    me == director.member and show_change(id: id) returned _ and is_held_for(me, change, allowed)
  }

  claim if succeeds {
    last attempt returned tried
      and tried.is_applied
      and log_decision(_, director, id, :approved) returned _
  }

  me = director.member
  held = find_held(edit tx, me, id)
  change = held.change.value

  // A certification is let off, since a board may have only one director.
  if held.made_by == me.id and change.target() is not some(:certification(_)) {
    fail error.forbidden("Another director has to approve what you entered.", code: "own_change")
  }

  scope = change.scope(edit tx, me) catch error.Error { status: 404, .. } {
    fail error.conflict("What it corrects has been removed.", code: "out_of_date")
  }

  if outdating.has_changed_since(edit tx, me, held.id, change, held.undoes.value) {
    fail error.conflict("A grant that it lists has changed since it was held.", code: "out_of_date")
  }

  Attempt { is_applied, added_id, undoes } = attempt(edit tx, me, change, scope, held.undoes.value)
  if not is_applied {
    fail error.conflict("It would now undo more than it did when it was held.", code: "out_of_date")
  }

  log_decision(edit tx, director, id, :approved, added_id)
  Receipt { change_id: id, status: :approved, id: added_id, undoes }
}

fn reject(director: Director, edit tx: Tx, id: Int) -> Receipt {
  claim never uses Change.apply
  claim if succeeds { log_decision(_, director, id, :rejected) returned _ }

  _ = find_held(edit tx, director.member, id)
  log_decision(edit tx, director, id, :rejected, none)
  Receipt { change_id: id, status: :rejected, id: none, undoes: [] }
}

// Whether the log says that this change is held, for this loss, on grants that haven't changed
// since, and isn't to the caller's record.
pub spec fn is_held_for(me: Member, change: Change, loss: [Undone]) -> Bool {
  last show_change returned logged
    and logged.status == :held
    and logged.change.value == change
    and logged.undoes.value == loss
    and logged.person_id != me.id
    and last outdating.has_changed_since(_, me, logged.id, change, loss) returned false
}

fn find_held(edit tx: Tx, me: Member, id: Int) -> Logged {
  logged = show_change(me, edit tx, id)
  check_not_own(me, logged.person_id)
  if logged.status != :held {
    fail error.conflict("That change isn't held.", code: "not_held")
  }

  logged
}

fn log_decision(edit tx: Tx, director: Director, id: Int, status: Status, added_id: Int?) {
  tx.must_change("""
    update {access.changes_to_log()}
    set status = {status}, added_id = {added_id}, decided_by = {director.member.id}, decided_at = now(),
      newest_hold_id = (select max(id) from {access.changes(director.member)} where status = 'held')
    where id = {id}
    """)
}

// ## The log

pub data Logged is Json, Row {
  id: Int,
  person_id: Int?,
  change: json.AsText<Change>,
  status: Status,
  added_id: Int?,
  undoes: json.AsText<List<Undone>>,
  made_by: Int,
  made_at: Moment,
  decided_by: Int?,
  decided_at: Moment?,
}

fn Logged.scope(self) -> Scope {
  if @change.value.target() is some(:certification(id)) { return :milestone(id) }
  :person(@person_id else panic("only a certification is logged without a person"))
}

data Filter { person_id: Int? = none, status: Status? = none }
Filter is http.Query { null_is_none = false }  // An empty value is refused.

fn list_changes(
  me: Member,
  edit tx: Tx,
  filter: Filter,
  paging: owned.Wanted<100>,
  request: http.Request,
) -> Page<Logged> {
  claim if succeeds {
    last Tx.page<Logged> returned found
      and is_view_for(me, result.items, found.items)
      and result.next == found.next
  }

  queries.check_names(request, ["person_id", "status", "after", "limit"])
  var rows = access.changes_to_show(me)
  if filter.person_id is some(id) { rows = rows.where("person_id = {id}") }
  if filter.status is some(status) { rows = rows.where("status = {status}") }
  page = tx.page<Logged>(rows, "id", paging.page())
  Page { items: view_for(edit tx, me, page.items), next: page.next }
}

fn show_change(me: Member, edit tx: Tx, id: Int) -> Logged {
  claim if succeeds {
    last Tx.find<Logged> returned some(found) and is_view_for(me, [result], [found])
  }

  logged = error.found(tx.find<Logged>(access.changes_to_show(me), id))
  view_for(edit tx, me, [logged])[0]
}

// Returns the held changes that stop this person's exercises, in order of id.
pub fn holds_on(edit tx: Tx, me: Member, person_id: Int) -> List<Logged> {
  claim if succeeds {
    last Tx.all<Logged> returned found and is_view_for(me, result, found)
  }

  holds = tx.all<Logged>("""
    select * from {access.changes(me)} where status = 'held' and person_id = {person_id}
    union all select * from {access.certification_holds(me, person_id)}
    order by id
    """)
  view_for(edit tx, me, holds)
}

// ## What an employee is shown

// A change to a certification lists every holder's loss, so an employee is only shown their own.
fn view_for(edit tx: Tx, me: Member, take entries: List<Logged>) -> List<Logged> {
  if me.sees_everyone() or entries.is_empty() { return entries }

  own = own_grant_ids(edit tx, me)
  entries.map(entry => entry.narrowed_to(own))
}

// An entry may list a grant that has since been removed, and the log says whose that was.
fn own_grant_ids(edit tx: Tx, me: Member) -> List<Int> {
  tx.all<Int>("""
    select id from {access.grants(me)} where person_id = {me.id}
    union select (change ->> 'id')::bigint from {access.changes(me)}
      where person_id = {me.id} and change ->> 'type' = 'remove_grant'
    """)
}

fn Logged.narrowed_to(self, grant_ids: [Int]) -> Logged {
  Logged { ..self, undoes: json.AsText(@undoes.value.filter(each => grant_ids.has(each.grant_id))) }
}

// No entry that was read is left out, and an officer gets them whole.
spec fn is_view_for(me: Member, view: [Logged], found: [Logged]) -> Bool {
  if me.role != :employee or found.is_empty() {
    view == found
  } else {
    view.size == found.size
      and last own_grant_ids(_, me) returned own
      and every at, shown in view { is_own_part(shown, found[at], own) }
  }
}

// An employee is shown no loss but their own, and all of those.
spec fn is_own_part(shown: Logged, whole: Logged, own: [Int]) -> Bool {
  Logged { ..shown, undoes: whole.undoes } == whole and every each: Undone {
    shown.undoes.value.has(each) == (whole.undoes.value.has(each) and own.has(each.grant_id))
  }
}
