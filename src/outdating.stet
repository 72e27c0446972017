// Whether the grants that a hold lists have changed since it was entered. This goes by the log, so
// a change counts even if it has been reversed.
import sql
import server/db { Tx }
import ./access { Changes, Member }
import ./changes { Change }
import ./undoing { Undone }

pub fn has_changed_since(
  edit tx: Tx,
  me: Member,
  hold_id: Int,
  held: Change,
  undoes: [Undone],
) -> Bool {
  grant_ids = undoes.map(each => each.grant_id)
  holders = tx.all<Int>("select person_id from {access.grants(me)} where id = any({grant_ids})")
  if holders.size < grant_ids.size { return true }  // One of them has been removed.

  milestone_ids = named_by(held) + tx.all<Int>(
    "select distinct milestone_id from {access.accelerations(me)} where grant_id = any({grant_ids})"
  )

  // A removed exercise's row is gone, but its grant is the one that the removal undid. The `else`
  // is for arrangements and departures, which bear on all of a person's grants.
  tx.one<Int>("""
    select id from {took_effect_since(me, hold_id)}
    where (person_id = any({holders}) or person_id is null) and case
      when change ->> 'type' in ('add_grant', 'remove_grant') then false
      when change ->> 'type' = 'amend_grant' then (change ->> 'id')::bigint = any({grant_ids})
      when change ->> 'type' = 'add_exercise'
        then (change ->> 'grant_id')::bigint = any({grant_ids})
      when change ->> 'type' = 'remove_exercise'
        then (undoes -> 0 ->> 'grant_id')::bigint = any({grant_ids})
      when change ->> 'type' in ('set_certification', 'remove_certification')
        then (change ->> 'milestone_id')::bigint = any({milestone_ids})
      else true end
    limit 1
    """)
    is not none
}

// A corrected grant may name milestones that it doesn't name yet.
fn named_by(held: Change) -> List<Int> {
  :amend_grant(amended) = held else return []
  amended.grant.accelerations.map(each => each.milestone_id)
}

// Before it's logged, every change reads the holds that it could put out of date, in blocking.stet.
// Transactions are serializable, so one that a hold didn't see has a higher id. But a change may
// also be entered before a hold and approved after it. Clocks can put overlapping requests in the
// wrong order, so times are only compared for an approval that has no `newest_hold_id`.
fn took_effect_since(me: Member, hold_id: Int) -> sql.Rows<Changes> {
  access.changes(me).where("""
    (status in ('applied', 'approved') and id > {hold_id})
      or (status = 'approved' and coalesce(
        newest_hold_id >= {hold_id},
        decided_at >= (select hold.made_at from {access.changes(me)} hold where hold.id = {hold_id})))
    """)
}
