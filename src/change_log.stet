// Shows the log of changes, and keeps a colleague's losses from an employee.
import error
import json { Json }
import sql { Row }
import server/db { Page, Tx }
import server/http
import server/owned
import server/verbs { Verbs }
import ./access { Member }
import ./blocking
import ./changes { Change }
import ./queries
import ./undoing { Undone }

pub fn add_routes(edit router: http.Router<Text>) {
  router.query("GET /changes", list_changes)
  router.query("GET /changes/:id", show_change)
}

pub type Status = applied | held | approved | rejected
pub Status is Json
pub Status is Row

pub data Logged is Json, Row {
  id: Int,
  person_id: Int?,
  change: json.AsText<Change>,
  status: Status,
  added_id: Int?,
  undoes: json.AsText<List<Undone>>,
  made_by: Int,
  made_at: Moment,
  decided_by: Int?,
  decided_at: Moment?,
}

data Filter { person_id: Int? = none, status: Status? = none }
Filter is http.Query { null_is_none = false }  // An empty value is refused.

fn list_changes(
  me: Member,
  edit tx: Tx,
  filter: Filter,
  paging: owned.Wanted<100>,
  request: http.Request,
) -> Page<Logged> {
  claim if succeeds {
    last Tx.page<Logged> returned found
      and is_view_for(me, result.items, found.items)
      and result.next == found.next
  }

  queries.check_names(request, ["person_id", "status", "after", "limit"])
  var rows = access.changes_to_show(me)
  if filter.person_id is some(id) { rows = rows.where("person_id = {id}") }
  if filter.status is some(status) { rows = rows.where("status = {status}") }
  page = tx.page<Logged>(rows, "id", paging.page())
  Page { items: view_for(edit tx, me, page.items), next: page.next }
}

fn show_change(me: Member, edit tx: Tx, id: Int) -> Logged {
  claim if succeeds {
    last Tx.find<Logged> returned some(found) and is_view_for(me, [result], [found])
  }

  logged = error.found(tx.find<Logged>(access.changes_to_show(me), id))
  view_for(edit tx, me, [logged])[0]
}

// Returns the holds that stop any of this person's exercises, as their statement shows them.
pub fn holds_on(edit tx: Tx, me: Member, person_id: Int) -> List<Logged> {
  claim if succeeds {
    last blocking.holds_on_exercises(_, me, person_id) returned found
      and is_view_for(me, result, found)
  }

  holds = blocking.holds_on_exercises(edit tx, me, person_id, access.grants_of(me, person_id))
  view_for(edit tx, me, holds)
}

// ## What an employee is shown

// A change to a certification lists every holder's loss, so an employee is only shown their own.
fn view_for(edit tx: Tx, me: Member, take entries: List<Logged>) -> List<Logged> {
  if me.sees_everyone() or entries.is_empty() { return entries }

  own = own_grant_ids(edit tx, me)
  entries.map(entry => entry.narrowed_to(own))
}

// An entry may list a grant that has since been removed, and the log says whose that was.
fn own_grant_ids(edit tx: Tx, me: Member) -> List<Int> {
  tx.all<Int>("""
    select id from {access.grants_of(me, me.id)}
    union select (change ->> 'id')::bigint from {access.changes(me)}
      where person_id = {me.id} and change ->> 'type' = 'remove_grant'
    """)
}

fn Logged.narrowed_to(self, grant_ids: [Int]) -> Logged {
  Logged { ..self, undoes: json.AsText(@undoes.value.filter(each => grant_ids.has(each.grant_id))) }
}

// No entry that was read is left out, and an officer gets them whole.
spec fn is_view_for(me: Member, view: [Logged], found: [Logged]) -> Bool {
  if me.role != :employee or found.is_empty() {
    view == found
  } else {
    view.size == found.size
      and last own_grant_ids(_, me) returned own
      and every at, shown in view { is_own_part(shown, found[at], own) }
  }
}

// An employee is shown no loss but their own, and all of those.
spec fn is_own_part(shown: Logged, whole: Logged, own: [Int]) -> Bool {
  Logged { ..shown, undoes: whole.undoes } == whole and every each: Undone {
    shown.undoes.value.has(each) == (whole.undoes.value.has(each) and own.has(each.grant_id))
  }
}
