// What a hold stops while it waits for a director.
import error
import sql
import server/db { Tx }
import ./access { Grants, Member }
import ./change_log { Logged }
import ./changes { Change, Scope }

pub fn check_not_blocked(edit tx: Tx, me: Member, change: Change, scope: Scope) {
  in_the_way = if change is :add_exercise(new) {
    holder = scope.person_id() else panic("an exercise is on its holder's record")
    holds_on_exercises(edit tx, me, holder, access.grants(me).where("id = {new.grant_id}"))
  } else {
    holds_on_row(edit tx, me, change)
  }

  held = in_the_way.first() else return
  fail error.conflict(
    "A director has to decide on change {held.id} first.",
    code: "awaiting_director",
  )
}

// Options that are in dispute aren't exercised. Returns the holds on this person's record, and on
// the certifications of the milestones that these grants of theirs name, in order of id.
pub fn holds_on_exercises(
  edit tx: Tx,
  me: Member,
  person_id: Int,
  grants: sql.Rows<Grants>,
) -> List<Logged> {
  claim if succeeds { last Tx.all<Logged> returned result }

  tx.all<Logged>("""
    select * from {access.changes(me)} where status = 'held' and person_id = {person_id}
    union all select * from {access.certification_holds(me, grants)}
    order by id
    """)
}

// A row isn't corrected again, since an approval would then overwrite the newer correction. This
// reads the holds even for a change that adds a row, since outdating.stet relies on that.
fn holds_on_row(edit tx: Tx, me: Member, change: Change) -> List<Logged> {
  holds = tx.all<Logged>("select * from {access.changes(me)} where status = 'held'")
  holds.filter(held => change.target() is some(target) and held.change.value.target() == target)
}
